// What an audience reads, which needs no account. It's all worked out from the part of the
// scorebook that their broadcast has shown, so nothing has to be scheduled.
import json { Json }
import server/http { Anyone, Request }
import server/verbs { Verbs }
import ./access
import ./airtime
import ./ball { InningsNumber }
import ./fixture { Language }
import ./paging { Feed, Paging }
import ./scorebook { DeliveryId }
import ./scorecard { ScoreView }
import ./state { LineId }
import ./template { Play }

pub fn add_routes(edit router: http.Router<Text>) {
  router.read("GET /matches/:id/feeds/:language/score", show_score)
  router.read("GET /matches/:id/feeds/:language/lines", list_lines)
}

fn show_score(_: Anyone, request: Request, id: Str, language: Language) -> ScoreView {
  airtime.read(request, id, (state, now) => {
    ScoreView(access.audience_for(state, id, language, now).book.balls)
  })
}

data LineView is Json {
  id: LineId,
  delivery: DeliveryId,
  innings: InningsNumber,
  label: Text,
  text: Text,
}

data LinesView is Json { lines: List<LineView>, next: Text? }

// The latest delivery comes first, and so does the latest line on each.
fn list_lines(
  _: Anyone,
  request: Request,
  id: Str,
  language: Language,
  paging: Paging,
) -> LinesView {
  airtime.read(request, id, (state, now) => {
    audience = access.audience_for(state, id, language, now)
    play = Play(audience.fixture, audience.book)
    feed = Feed { state, audience, match_id: id, language }
    page = feed.page(paging, (line_id, line) => LineView {
      id: line_id,
      delivery: line.delivery,
      innings: audience.book.ball(line.delivery).innings,
      label: play.label(line.delivery),
      text: play.render(line.wording.parts, language),
    })

    LinesView { lines: page.items, next: page.next }
  })
}
