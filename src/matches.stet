// The routes that set a match up.
import error
import format
import json { Json }
import server/http { Created, Reply, Request, Response, SignedIn }
import server/verbs { Verbs }
import ./fixture { Fixture }
import ./state { database, Match, MatchId }

const max_matches_per_scorer = 10_000

pub fn add_routes(edit router: http.Router<Text>) { router.write("POST /matches", create) }

data MatchView is Json { id: MatchId, fixture: format.Flat<Fixture> }

fn create(caller: SignedIn<Text>, request: Request, new: Fixture) -> Response {
  database.write(request, caller, (state, tx) => {
    if state.matches.count_by(it => it.scorer, tx.user_id) >= max_matches_per_scorer {
      fail error.conflict("you already score {max_matches_per_scorer} matches", code: "quota")
    }

    id = tx.new_id()
    state.matches.insert(id, Match { scorer: tx.user_id, fixture: new })
    Created(MatchView { id, fixture: format.Flat(new) }).respond()
  })
}
