// How a client asks for one page of a list, and how a feed is cut into pages. The store makes the
// pages of every other list.
import server/http
import server/private_rows { Private }
import server/store { Page }
import ./access { AiredLine, Audience }
import ./fixture { Language }
import ./line { Line }
import ./scorebook { DeliveryId }
import ./state { LineId, MatchId, State }

type PageSize = Int where 1 <= it <= 100

// `from` is the `next` of the page before.
pub data Paging is http.Query { from: Text = "", limit: PageSize = 50 }

// The lines that one audience has on air.
pub data Feed { state: read State, audience: read Audience, match_id: Str, language: Language }

// A feed has two kinds of cursor. The store's can only follow its index, which goes by the
// deliveries' ids. That's the order of play until a missed ball airs, and from then on it takes a
// `Bookmark`.
//
// Bookmarks would work from the start, but they came later. Viewers still hold the store's cursors,
// and a match with no missed ball has kept the same replies. The store is also quicker, since it
// passes over the deliveries that have no lines.
pub fn Feed.page<Item: Owned>(
  self,
  paging: Paging,
  view: fn(Str, AiredLine) -> Item,
) -> Page<Item> {
  bookmark = Bookmark.parse(paging.from)

  // This asks the audience's own book, or a new kind of cursor would give a missed ball away.
  if bookmark is not none or @audience.book.has_missed_ball() {
    return @page_by_play(bookmark else @bookmark_for(paging.from), paging.limit, view)
  }

  @by_id().reversed().page<Item>(paging.from, paging.limit, ((_, id), stored) => {
    view(id, try @audience.open(stored))
  })
}

type Rows =
  store.Iter<(MatchId, LineId), Private<Line>, store.InMemory, store.ByIndex<(MatchId, Text, Int)>>

// The lines on the deliveries that have aired, in the order of those deliveries' ids.
fn Feed.by_id(self) -> Rows {
  @state.lines
    .all_by(it => it.feed)
    .under((@match_id, @language))
    .through((@match_id, @language, @audience.book.order.size))
}

// The last line that a viewer has been sent. It names the delivery by its id, since a missed ball
// would change its place.
data Bookmark is Ordered { delivery: DeliveryId, line_id: LineId }

fn Bookmark.text(self) -> Text { "{@delivery}.{@line_id}" }

fn Bookmark.parse(cursor: Str) -> Bookmark? {
  (digits, line_id) = cursor.cut('.')
  Bookmark { delivery: try DeliveryId.of(try digits.to_int()), line_id: try line_id }
}

// A bookmark on a delivery that hasn't aired gives the first page. If it were looked up in the live
// scorebook, a made-up one would tell where a missed ball has gone.
fn Feed.page_by_play<Item: Owned>(
  self,
  bookmark: Bookmark?,
  limit: Int,
  view: fn(Str, AiredLine) -> Item,
) -> Page<Item> {
  book = @audience.book
  top = if bookmark is some(read_to) and book.has(read_to.delivery) {
    book.place_of(read_to.delivery)
  } else {
    book.order.size
  }

  var items = List<Item>(), last: Bookmark? = none
  for delivery in reverse book.order[..top] {
    var rows = @state.lines.all_with_key(it => it.feed, (@match_id, @language, delivery))
    if bookmark is some(read_to) and read_to.delivery == delivery {
      rows = rows.before((@match_id, read_to.line_id))
    }

    for row in rows.reversed() {
      line = @audience.open(row.value()) else continue
      if items.size == limit { return Page { items, next: last?.text() } }

      items.push(view(row.key().1, line))
      last = Bookmark { delivery, line_id: row.key().1 }
    }
  }

  Page { items }
}

// Turns the store's cursor into a bookmark, for a viewer who was part way through when the first
// missed ball aired. Only the store can read their cursor, so this asks it for the lines on either
// side, and looks for theirs in between.
fn Feed.bookmark_for(self, cursor: Str) -> Bookmark? {
  if cursor.is_empty() { return none }

  below = @first_on_air(@by_id().reversed(), cursor)
  above = @first_on_air(@by_id(), cursor)

  // If it isn't one of the store's cursors, each walk has begun at its own end.
  if below is some(low) and above is some(high) and high <= low { return none }

  between = @first_on_air(@by_id().from((@match_id, @language, below?.delivery else 1)), "", below)
  if between != above { return between }

  // Their line is off the air, so they go on with the one below it, or else are at the end. A
  // bookmark that was any higher could send them their line again, if it came back.
  unread = below else return Bookmark { delivery: @audience.book.order[0], line_id: "" }
  Bookmark { ..unread, line_id: "{unread.line_id}-" }  // This sorts just above that line.
}

fn Feed.first_on_air(self, take rows: Rows, cursor: Str, after: Bookmark? = none) -> Bookmark? {
  page = rows.page(cursor, 1, ((_, line_id), stored) => {
    line = Bookmark { delivery: (try @audience.open(stored)).delivery, line_id }
    if after is some(floor) and line <= floor { none } else { line }
  })

  page.items.first()
}
