// Who may see and do what. Handlers look inside a match's rows only through these functions, and
// don't test the caller themselves.
import error
import server/http { SignedIn }
import server/private_rows { Reader }
import server/saved_state { Tx }
import ./fixture { Fixture }
import ./scorebook { Scorebook }
import ./state { State }

// Someone who works on a match, and so sees its play live.
pub check Crew { pub readonly fixture: Fixture, reader: Reader }

pub fn crew_for(state: State, caller: SignedIn<Text>, match_id: Str) -> Crew {
  admit(state, caller.id, match_id)
}

// Use this inside a change, so that a proof of the rules knows who it's for.
pub fn writer_for(state: State, tx: Tx, match_id: Str) -> Crew {
  admit(state, tx.user_id, match_id)
}

// Anyone else gets 404.
fn admit(state: State, member: Str, match_id: Str) -> Crew {
  claim if succeeds {
    result.reader.owner == match_id and state.is_scorer(match_id, member)
  }

  game = error.found(state.matches.get(match_id))
  if game.scorer != member { fail error.not_found() }
  Crew { fixture: game.fixture, reader: private_rows.read_as(match_id) }
}

pub fn Crew.match_id(self) -> Str { @reader.owner }

pub fn Crew.scorebook(self, state: State) -> Scorebook {
  Scorebook(state.entries.all().under(@match_id()).map(row => {
    row.value().read(@reader) else panic("an entry belongs to the match in its key")
  }))
}
