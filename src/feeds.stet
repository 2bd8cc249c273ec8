// What an audience reads, which needs no account. It's all worked out from the part of the
// scorebook that their broadcast has shown, so nothing has to be scheduled.
import json { Json }
import server/http { Anyone, Request }
import server/private_rows { Private }
import server/store { Page }
import server/verbs { Verbs }
import ./access { Audience }
import ./ball { InningsNumber }
import ./fixture { Language }
import ./line { Line }
import ./paging { Paging }
import ./scorebook { DeliveryId }
import ./scorecard { Scorecard, scorecards }
import ./state { database, LineId, State }
import ./template { Play }

pub fn add_routes(edit router: http.Router<Text>) {
  router.read("GET /matches/:id/feeds/:language/score", show_score)
  router.read("GET /matches/:id/feeds/:language/lines", list_lines)
}

data ScoreView is Json { innings: List<Scorecard> }

fn show_score(_: Anyone, request: Request, id: Str, language: Language) -> ScoreView {
  now = Clock.now()
  database.read(request, state => {
    ScoreView { innings: scorecards(access.audience_for(state, id, language, now).book.balls) }
  })
}

data LineView is Json {
  id: LineId,
  delivery: DeliveryId,
  innings: InningsNumber,
  label: Text,
  text: Text,
}

data LinesView is Json { lines: List<LineView>, next: Text? }

// The latest delivery comes first, and so does the latest line on each.
fn list_lines(
  _: Anyone,
  request: Request,
  id: Str,
  language: Language,
  paging: Paging,
) -> LinesView {
  now = Clock.now()
  database.read(request, state => {
    audience = access.audience_for(state, id, language, now)
    play = Play(audience.fixture, audience.book)
    page = Feed { state, audience, play, match_id: id, language }.page(paging)
    LinesView { lines: page.items, next: page.next }
  })
}

type Feed {
  state: read State,
  audience: read Audience,
  play: Play,
  match_id: Str,
  language: Language,
}

// Returns none if the line isn't on air.
fn Feed.view(self, id: Str, stored: Private<Line>) -> LineView? {
  line = try @audience.open(stored)
  LineView {
    id,
    delivery: line.delivery,
    innings: @audience.book.ball(line.delivery).innings,
    label: @play.label(line.delivery),
    text: @play.render(line.wording.parts, @language),
  }
}

// The last line that a viewer has been sent. It names the delivery by its id, since a missed ball
// would change its place.
data Bookmark { delivery: DeliveryId, line_id: LineId }

fn Bookmark.text(self) -> Text { "{@delivery}.{@line_id}" }

fn Bookmark.parse(cursor: Str) -> Bookmark? {
  (digits, line_id) = cursor.cut('.')
  Bookmark { delivery: try DeliveryId.of(try digits.to_int()), line_id: try line_id }
}

// Until a missed ball has aired, the index is in the order of play, and the store makes the pages.
fn Feed.page(self, paging: Paging) -> Page<LineView> {
  bookmark = Bookmark.parse(paging.from)
  if bookmark is none and @audience.book.recorded_in_turn() == @audience.book.order.size {
    return @page_by_index(paging.from, paging.limit)
  }

  @page_by_play(bookmark else @bookmark_for(paging.from), paging.limit)
}

// This only has the deliveries that were recorded before the first missed ball.
fn Feed.page_by_index(self, cursor: Str, limit: Int) -> Page<LineView> {
  @state.lines
    .all_by(it => it.feed)
    .under((@match_id, @language))
    .through((@match_id, @language, @audience.book.recorded_in_turn()))
    .reversed()
    .page(cursor, limit, ((_, id), stored) => @view(id, stored))
}

// A bookmark on a delivery that hasn't aired gives the first page. If it were looked up in the live
// scorebook, a made-up one would tell where a missed ball has gone.
fn Feed.page_by_play(self, bookmark: Bookmark?, limit: Int) -> Page<LineView> {
  book = @audience.book
  top = if bookmark is some(read_to) and book.has(read_to.delivery) {
    book.place_of(read_to.delivery)
  } else {
    book.order.size
  }

  var items = List<LineView>()
  for delivery in reverse book.order[..top] {
    var rows = @state.lines.all_with_key(it => it.feed, (@match_id, @language, delivery))
    if bookmark is some(read_to) and read_to.delivery == delivery {
      rows = rows.before((@match_id, read_to.line_id))
    }

    for row in rows.reversed() {
      line = @view(row.key().1, row.value()) else continue
      if items.size == limit {
        last = items[limit - 1]
        return Page { next: Bookmark { delivery: last.delivery, line_id: last.id }.text(), items }
      }

      items.push(line)
    }
  }

  Page { items }
}

// For a viewer who was part way through when the first missed ball aired. Only the store can read
// their cursor, so this asks it what they'd have been sent next, and marks the line above that.
fn Feed.bookmark_for(self, cursor: Str) -> Bookmark? {
  if cursor.is_empty() { return none }

  unread = @page_by_index(cursor, 1).items.first().map(line => (line.delivery, line.id))
  for delivery in (unread?.0 else 1)..=@audience.book.recorded_in_turn() {
    for row in @state.lines.all_with_key(it => it.feed, (@match_id, @language, delivery)) {
      line_id = row.key().1
      if unread is some(next) and (delivery, line_id) <= next { continue }
      if @audience.open(row.value()) is not none { return Bookmark { delivery, line_id } }
    }
  }

  none
}
