// What an audience reads, which needs no account. It's all worked out from the part of the
// scorebook that their broadcast has shown, so nothing has to be scheduled.
import json { Json }
import server/http { Anyone, Request }
import server/verbs { Verbs }
import ./access
import ./ball { InningsNumber }
import ./fixture { Language }
import ./paging { Paging }
import ./scorebook { DeliveryId }
import ./scorecard { Scorecard, scorecards }
import ./state { database, LineId }
import ./template { Play }

pub fn add_routes(edit router: http.Router<Text>) {
  router.read("GET /matches/:id/feeds/:language/score", show_score)
  router.read("GET /matches/:id/feeds/:language/lines", list_lines)
}

data ScoreView is Json { innings: List<Scorecard> }

fn show_score(_: Anyone, request: Request, id: Str, language: Language) -> ScoreView {
  now = Clock.now()
  database.read(request, state => {
    ScoreView { innings: scorecards(access.audience_for(state, id, language, now).book.balls) }
  })
}

data LineView is Json {
  id: LineId,
  delivery: DeliveryId,
  innings: InningsNumber,
  label: Text,
  text: Text,
}

data LinesView is Json { lines: List<LineView>, next: Text? }

// The latest delivery comes first, and so does the latest line on each.
fn list_lines(
  _: Anyone,
  request: Request,
  id: Str,
  language: Language,
  paging: Paging,
) -> LinesView {
  now = Clock.now()
  database.read(request, state => {
    audience = access.audience_for(state, id, language, now)
    balls = audience.book.balls
    play = Play(audience.fixture, audience.book)
    feed =
      state.lines.all_by(it => it.feed).under((id, language)).through((id, language, balls.size))
    page = feed.reversed().page(paging.from, paging.limit, ((_, line_id), stored) => {
      line = try audience.open(stored)
      LineView {
        id: line_id,
        delivery: line.delivery,
        innings: audience.book.ball(line.delivery).innings,
        label: play.label(line.delivery),
        text: play.render(line.wording.parts, language),
      }
    })

    LinesView { lines: page.items, next: page.next }
  })
}
