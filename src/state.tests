// These tests break each rule in `State.rules` on purpose. The routes never do, so nothing else
// would notice if a rule were weakened or removed.
import ./ball { Runs }
import ./broadcast { Progress }
import ./samples
import ./wording

// Returns whether the rules let `user_id` make this edit, in a match "m" that Sam scores, and
// on which Ann has a line "a".
fn is_allowed(user_id: Str, make_edit: fn(edit State)) -> Bool {
  var before = State {}
  before.matches.insert("m", match_of("sam"))
  before.entries.insert(("m", 1), entry_of(1))
  before.lines.insert(("m", "a"), Private("m", anns_line()))
  var after = copy before, tx = saved_state.fake_tx(user_id, Moment.epoch())
  after.last_paused.put("m", PausedWrite { tx_now: tx.now, at: tx.now })
  make_edit(edit after)
  saved_state.run_rules(before, after, edit tx)
  tx.broken_rule is none
}

fn match_of(scorer: Str) -> Match {
  commentators = ["ann", "cy"].map(id => Commentator { id, name: id })
  Match { scorer, fixture: samples.final(), commentators }
}

fn anns_line(text: wording.Source = "Four!") -> Line {
  book = samples.book_of([samples.faced("kohli", 4)])
  Line {
    writer: "ann",
    language: "en",
    delivery: 1,
    wording: wording.draft(samples.final(), book, 1, text, samples.second(1)),
  }
}

fn may_save(user_id: Str, line_id: Str, line: Line) -> Bool {
  is_allowed(user_id, state => state.lines.put(("m", line_id), Private("m", line)))
}

fn entry_of(runs: Runs) -> Private<Entry> {
  Private("m", Entry { at: Moment.epoch(), delivery: 1, ball: samples.faced("kohli", runs) })
}

test "only its scorer changes a match" {
  expect is_allowed("bo", state => state.matches.insert("n", match_of("bo")))
  expect not is_allowed("bo", state => state.matches.insert("n", match_of("sam")))
  expect not is_allowed("bo", state => state.matches.put("m", match_of("bo")))
}

test "only its scorer writes in a scorebook" {
  expect is_allowed("sam", state => state.entries.insert(("m", 2), entry_of(4)))
  expect not is_allowed("bo", state => state.entries.insert(("m", 2), entry_of(4)))
}

test "a match keeps its teams and its languages" {
  var renamed = match_of("sam"), widened = match_of("sam"), narrowed = match_of("sam")
  renamed.fixture.teams[0].players[0].id = "root"
  widened.fixture.delay_seconds["ta"] = 5
  _ = narrowed.fixture.delay_seconds.swap_remove("hi")

  expect is_allowed("sam", state => state.matches.put("m", widened))
  expect not is_allowed("sam", state => state.matches.put("m", renamed))
  expect not is_allowed("sam", state => state.matches.put("m", narrowed))
  expect not is_allowed("sam", state => state.matches.remove("m"))
}

test "an entry has the time at which it was made" {
  entry = Entry {
    at: Moment.epoch() + each(-60_001ms, 1ms),
    delivery: 2,
    ball: samples.faced("kohli", 4),
  }

  expect not is_allowed("sam", state => state.entries.insert(("m", 2), Private("m", entry)))
}

test "an entry is never changed" {
  expect not is_allowed("sam", state => state.entries.put(("m", 1), entry_of(4)))
  expect not is_allowed("sam", state => state.entries.remove(("m", 1)))
}

test "only its crew changes a match's lines" {
  expect may_save("ann", "b", anns_line())
  expect not may_save("bo", "b", Line { ..anns_line(), writer: "bo" })
  expect not is_allowed("bo", state => state.lines.remove(("m", "a")))
}

test "a line keeps its delivery, its language and its writer" {
  expect may_save("ann", "a", anns_line("What a shot!"))
  expect not may_save("ann", "a", Line { ..anns_line(), delivery: 2 })
  expect not may_save("ann", "a", Line { ..anns_line(), language: "hi" })
  expect not may_save("ann", "a", Line { ..anns_line(), writer: "cy" })
}

test "a line only changes while its match is paused" {
  line_id = each("a", "b")
  expect (line_id == "b") == is_allowed("ann", state => {
    state.last_paused.put("m", PausedWrite { tx_now: Moment.epoch() - 1ms, at: Moment.epoch() })
    state.lines.put(("m", line_id), Private("m", anns_line("What a shot!")))
  })

  expect not is_allowed("ann", state => {
    state.last_paused.remove("m")
    state.lines.remove(("m", "a"))
  })
}

test "only its writer words a line, though the scorer may remove it" {
  for other in ["cy", "sam"] {
    expect not may_save(other, "a", anns_line("What a shot!"))
    expect not may_save(other, "b", anns_line())
    expect not may_save(other, "a", Line { ..anns_line(), previous: anns_line("Edged").wording })
  }

  var withdrawn = anns_line()
  withdrawn.wording.withdraw(2, Progress { revision: 1, delay: 0, now: samples.second(1) })
  expect may_save("sam", "a", withdrawn) and not may_save("cy", "a", withdrawn)

  expect not is_allowed("cy", state => state.lines.remove(("m", "a")))
  expect is_allowed("ann", state => state.lines.remove(("m", "a")))
  expect is_allowed("sam", state => state.lines.remove(("m", "a")))
}
