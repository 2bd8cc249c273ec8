// These tests break each rule in `State.rules` on purpose. The routes never do, so nothing else
// would notice if a rule were weakened or removed.
import ./samples

// Returns whether the rules let `user_id` make this edit, in a match "m" that Sam scores.
fn is_allowed(user_id: Str, make_edit: fn(edit State)) -> Bool {
  var before = State {}
  before.matches.insert("m", match_of("sam"))
  var after = copy before, tx = saved_state.fake_tx(user_id, Moment.epoch())
  make_edit(edit after)
  saved_state.run_rules(before, after, edit tx)
  tx.broken_rule is none
}

fn match_of(scorer: Str) -> Match { Match { scorer, fixture: samples.final() } }

test "only its scorer changes a match" {
  expect is_allowed("bo", state => state.matches.insert("n", match_of("bo")))
  expect not is_allowed("bo", state => state.matches.insert("n", match_of("sam")))
  expect not is_allowed("bo", state => state.matches.put("m", match_of("bo")))
}
