// The lemmas behind `State.has_true_milestones`.
part of state

pub proof fn starts_with_true_milestones() { claim State {}.has_true_milestones() }

// A change to one match only has to look after that match's lines.
pub proof fn changes_one_match(
  before: State,
  after: State,
  match_id: Str,
  was: [Entry],
  now: [Entry],
) {
  require before.has_scorebook(match_id, was) and after.has_scorebook(match_id, now)
  require every key: (MatchId, Int) {
    key.0 == match_id or identical(before.entries.row(key), after.entries.row(key))
  }

  require every key: (MatchId, LineId) {
    key.0 == match_id or identical(before.lines.row(key), after.lines.row(key))
  }

  claim if before.has_true_milestones() {
    before.is_borne_out(match_id, was)
      and if after.is_borne_out(match_id, now) { after.has_true_milestones() } else { true }
  }
}
