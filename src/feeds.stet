// What an audience reads, which needs no account. It's all worked out from the part of the
// scorebook that their broadcast has shown, so nothing has to be scheduled.
import json { Json }
import server/http { Anyone, Request }
import server/private_rows { Private }
import server/store { Page }
import server/verbs { Verbs }
import ./access { Audience }
import ./airtime
import ./ball { InningsNumber }
import ./fixture { Language }
import ./line { Line }
import ./paging { Paging }
import ./scorebook { DeliveryId }
import ./scorecard { Scorecard, scorecards }
import ./state { LineId, MatchId, State }
import ./template { Play }

pub fn add_routes(edit router: http.Router<Text>) {
  router.read("GET /matches/:id/feeds/:language/score", show_score)
  router.read("GET /matches/:id/feeds/:language/lines", list_lines)
}

data ScoreView is Json { innings: List<Scorecard> }

fn show_score(_: Anyone, request: Request, id: Str, language: Language) -> ScoreView {
  airtime.read(request, id, (state, now) => {
    ScoreView { innings: scorecards(access.audience_for(state, id, language, now).book.balls) }
  })
}

data LineView is Json {
  id: LineId,
  delivery: DeliveryId,
  innings: InningsNumber,
  label: Text,
  text: Text,
}

data LinesView is Json { lines: List<LineView>, next: Text? }

// The latest delivery comes first, and so does the latest line on each.
fn list_lines(
  _: Anyone,
  request: Request,
  id: Str,
  language: Language,
  paging: Paging,
) -> LinesView {
  airtime.read(request, id, (state, now) => {
    audience = access.audience_for(state, id, language, now)
    play = Play(audience.fixture, audience.book)
    page = Feed { state, audience, play, match_id: id, language }.page(paging)
    LinesView { lines: page.items, next: page.next }
  })
}

type Feed {
  state: read State,
  audience: read Audience,
  play: Play,
  match_id: Str,
  language: Language,
}

// Returns none if the line isn't on air.
fn Feed.view(self, id: Str, stored: Private<Line>) -> LineView? {
  line = try @audience.open(stored)
  LineView {
    id,
    delivery: line.delivery,
    innings: @audience.book.ball(line.delivery).innings,
    label: @play.label(line.delivery),
    text: @play.render(line.wording.parts, @language),
  }
}

// The last line that a viewer has been sent. It names the delivery by its id, since a missed ball
// would change its place.
data Bookmark is Ordered { delivery: DeliveryId, line_id: LineId }

fn Bookmark.text(self) -> Text { "{@delivery}.{@line_id}" }

fn Bookmark.parse(cursor: Str) -> Bookmark? {
  (digits, line_id) = cursor.cut('.')
  Bookmark { delivery: try DeliveryId.of(try digits.to_int()), line_id: try line_id }
}

// Until a missed ball has aired, the index is in the order of play, and the store makes the pages.
fn Feed.page(self, paging: Paging) -> Page<LineView> {
  bookmark = Bookmark.parse(paging.from)
  if bookmark is not none or @audience.book.has_missed_ball() {
    return @page_by_play(bookmark else @bookmark_for(paging.from), paging.limit)
  }

  @by_id().reversed().page(paging.from, paging.limit, ((_, id), stored) => @view(id, stored))
}

type Rows =
  store.Iter<(MatchId, LineId), Private<Line>, store.InMemory, store.ByIndex<(MatchId, Text, Int)>>

// The lines on the deliveries that have aired, in the order of those deliveries' ids.
fn Feed.by_id(self) -> Rows {
  @state.lines
    .all_by(it => it.feed)
    .under((@match_id, @language))
    .through((@match_id, @language, @audience.book.order.size))
}

// A bookmark on a delivery that hasn't aired gives the first page. If it were looked up in the live
// scorebook, a made-up one would tell where a missed ball has gone.
fn Feed.page_by_play(self, bookmark: Bookmark?, limit: Int) -> Page<LineView> {
  book = @audience.book
  top = if bookmark is some(read_to) and book.has(read_to.delivery) {
    book.place_of(read_to.delivery)
  } else {
    book.order.size
  }

  var items = List<LineView>()
  for delivery in reverse book.order[..top] {
    var rows = @state.lines.all_with_key(it => it.feed, (@match_id, @language, delivery))
    if bookmark is some(read_to) and read_to.delivery == delivery {
      rows = rows.before((@match_id, read_to.line_id))
    }

    for row in rows.reversed() {
      line = @view(row.key().1, row.value()) else continue
      if items.size == limit {
        last = items[limit - 1]
        return Page { next: Bookmark { delivery: last.delivery, line_id: last.id }.text(), items }
      }

      items.push(line)
    }
  }

  Page { items }
}

// For a viewer who was part way through when the first missed ball aired. Only the store can read
// their cursor, so this asks it for the lines on either side, and looks for theirs in between.
fn Feed.bookmark_for(self, cursor: Str) -> Bookmark? {
  if cursor.is_empty() { return none }

  below = @first_on_air(@by_id().reversed(), cursor)
  above = @first_on_air(@by_id(), cursor)

  // If it isn't one of the store's cursors, each walk has begun at its own end.
  if below is some(low) and above is some(high) and high <= low { return none }

  between = @first_on_air(@by_id().from((@match_id, @language, below?.delivery else 1)), "", below)
  if between != above { return between }

  // Their line is off the air, so they go on with the one below it, or else are at the end. A
  // bookmark that was any higher could send them their line again, if it came back.
  unread = below else return Bookmark { delivery: @audience.book.order[0], line_id: "" }
  Bookmark { ..unread, line_id: "{unread.line_id}-" }  // This sorts just above that line.
}

fn Feed.first_on_air(self, take rows: Rows, cursor: Str, after: Bookmark? = none) -> Bookmark? {
  page = rows.page(cursor, 1, ((_, line_id), stored) => {
    line = Bookmark { delivery: (try @audience.open(stored)).delivery, line_id }
    if after is some(floor) and line <= floor { none } else { line }
  })

  page.items.first()
}
