// The stored data, and the rules that every change to it has to pass.
import server/saved_state { Tx }
import server/store
import ./fixture { Fixture }

pub type MatchId = Text
pub type MemberId = Text

pub data Match { scorer: MemberId, fixture: Fixture }
pub data MatchIndexes { scorer: store.Index<MemberId> }

pub MatchIndexes is store.Indexes<MatchId, Match> {
  fn add_keys(edit self, _id: MatchId, game: Match) { @scorer.add(game.scorer) }
}

pub type State {
  pub matches: store.Table<MatchId, Match, store.InMemory, MatchIndexes> = store.Table(),
}

pub State is store.Tables

pub const database = saved_state.Database<State>.new()

pub State is saved_state.Stored {
  keeps_members = true

  fn rules(before: State, after: State, edit tx: Tx) {
    // A new table won't compile until it's listed here.
    State { matches } = after

    is_own_match = matches.all_old_rows(before.matches, game => game.scorer == tx.user_id)
      and matches.all_new_values(before.matches, game => game.scorer, id => id == tx.user_id)
    tx.guard_rule("only its scorer changes a match", is_own_match)
  }
}
