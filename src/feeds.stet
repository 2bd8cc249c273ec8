// What an audience reads, which needs no account. It's all worked out from the part of the
// scorebook that their broadcast has shown, so nothing has to be scheduled.
import json { Json }
import server/http { Anyone, Request }
import server/verbs { Verbs }
import ./access
import ./fixture { Language }
import ./scorecard { Scorecard, scorecards }
import ./state { database }

pub fn add_routes(edit router: http.Router<Text>) {
  router.read("GET /matches/:id/feeds/:language/score", show_score)
}

data ScoreView is Json { innings: List<Scorecard> }

fn show_score(_: Anyone, request: Request, id: Str, language: Language) -> ScoreView {
  now = Clock.now()
  database.read(request, state => {
    ScoreView { innings: scorecards(access.audience_for(state, id, language, now).book.balls) }
  })
}
