// These tests break each rule in `State.rules` on purpose. The routes never do, so nothing else
// would notice if a rule were weakened or removed.
import ./ball { Runs }
import ./samples

// Returns whether the rules let `user_id` make this edit, in a match "m" that Sam scores.
fn is_allowed(user_id: Str, make_edit: fn(edit State)) -> Bool {
  var before = State {}
  before.matches.insert("m", match_of("sam"))
  before.entries.insert(("m", 1), entry_of(1))
  var after = copy before, tx = saved_state.fake_tx(user_id, Moment.epoch())
  make_edit(edit after)
  saved_state.run_rules(before, after, edit tx)
  tx.broken_rule is none
}

fn match_of(scorer: Str) -> Match { Match { scorer, fixture: samples.final() } }

fn entry_of(runs: Runs) -> Private<Entry> {
  Private("m", Entry { at: Moment.epoch(), delivery: 1, ball: samples.faced("kohli", runs) })
}

test "only its scorer changes a match" {
  expect is_allowed("bo", state => state.matches.insert("n", match_of("bo")))
  expect not is_allowed("bo", state => state.matches.insert("n", match_of("sam")))
  expect not is_allowed("bo", state => state.matches.put("m", match_of("bo")))
}

test "only its scorer writes in a scorebook" {
  expect is_allowed("sam", state => state.entries.insert(("m", 2), entry_of(4)))
  expect not is_allowed("bo", state => state.entries.insert(("m", 2), entry_of(4)))
}

test "an entry is never changed" {
  expect not is_allowed("sam", state => state.entries.put(("m", 1), entry_of(4)))
  expect not is_allowed("sam", state => state.entries.remove(("m", 1)))
}
