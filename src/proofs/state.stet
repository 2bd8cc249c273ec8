// The lemmas behind `State.has_true_milestones`.
part of state

pub proof fn starts_with_true_milestones() { claim State {}.has_true_milestones() }

// A change to one match only has to look after that match's lines.
pub proof fn changes_one_match(
  before: State,
  after: State,
  match_id: Str,
  was: [Entry],
  now: [Entry],
) {
  require before.has_scorebook(match_id, was) and after.has_scorebook(match_id, now)
  require every key: (MatchId, Int) {
    key.0 == match_id or identical(before.entries.row(key), after.entries.row(key))
  }

  require every key: (MatchId, LineId) {
    key.0 == match_id or identical(before.lines.row(key), after.lines.row(key))
  }

  claim if before.has_true_milestones() {
    before.is_borne_out(match_id, was)
      and if after.is_borne_out(match_id, now) { after.has_true_milestones() } else { true }
  }

  prove every entries: List<Entry> {
    if after.has_scorebook(match_id, entries) { identical(entries[..], now) }
  } by {
    has_one_scorebook(after, match_id, entries, now)
  }

  prove every other: MatchId, entries: List<Entry> {
    if other != match_id and after.has_scorebook(other, entries) {
      before.has_scorebook(other, entries)
    }
  }
}

pub proof fn has_one_scorebook(state: State, match_id: Str, first: [Entry], second: [Entry]) {
  claim if state.has_scorebook(match_id, first) and state.has_scorebook(match_id, second) {
    identical(first, second)
  }

  prove if state.has_scorebook(match_id, first) and state.has_scorebook(match_id, second) {
    first.size == second.size
  } by {
    prove first.size == 0 or state.entries.row((match_id, first.size)) is not none
    prove second.size == 0 or state.entries.row((match_id, second.size)) is not none
  }
}
