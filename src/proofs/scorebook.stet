// The lemmas about the order of play.
part of scorebook

// Whether `previous` gives the id before each in `order`, with 0 at both ends.
spec fn links(previous: [Int], order: [Int]) -> Bool {
  previous.size == order.size + 1 and every at in 0..=order.size {
    previous.get(order.get(at) else 0) == (order.get(at - 1) else 0)
  }
}

proof fn links_one_more(previous: [Int], entries: [Entry], entry: Entry) {
  spec next = entry.before else 0
  claim if links(previous, order_in(entries))
      and entry.delivery == previous.size
      and next < previous.size {
    links(
      (previous + [previous[next]]).with_item_at(next, entry.delivery),
      order_in(entries + [entry]),
    )
  }

  one_more(entries, entry)
}

// Where a new delivery goes.
spec fn gap_for(entries: [Entry], entry: Entry) -> Int {
  place = place_in(entries, entry.before else 0)
  if place > 0 { place - 1 } else { order_in(entries).size }
}

// What one entry does to the play.
proof fn one_more(entries: [Entry], entry: Entry) {
  spec order = order_in(entries)
  spec balls = replayed(entries)
  spec gap = gap_for(entries, entry)
  claim if entry.delivery == order.size + 1 {
    order_in(entries + [entry]) == order[..gap] + [entry.delivery] + order[gap..]
      and replayed(entries + [entry]) == balls[..gap] + [entry.ball] + balls[gap..]
  } else {
    order_in(entries + [entry]) == order
  }

  claim if entry.delivery <= order.size {
    replayed(entries + [entry])
      == balls.with_item_at(place_in(entries, entry.delivery) - 1, entry.ball)
  }

  claim if entry.delivery > order.size + 1 { replayed(entries + [entry]) == balls }
}

// Whether the two have the same deliveries up to that place.
pub spec fn agree_up_to(entries: [Entry], others: [Entry], reach: Int) -> Bool {
  0 <= reach <= order_in(entries).size
    and reach <= order_in(others).size
    and order_in(entries)[..reach] == order_in(others)[..reach]
    and replayed(entries)[..reach] == replayed(others)[..reach]
}

// Whether the entry records a delivery last, or is otherwise about a later one than `delivery`.
pub spec fn is_after(entries: [Entry], entry: Entry, delivery: Int) -> Bool {
  (entry.delivery > order_in(entries).size and entry.before is none)
    or place_in(entries + [entry], delivery) < place_in(entries + [entry], entry.delivery)
}

// Such an entry leaves the play up to `delivery` alone.
pub proof fn keeps_play_up_to(entries: [Entry], entry: Entry, delivery: Int) {
  require is_after(entries, entry, delivery)
  claim agree_up_to(entries, entries + [entry], place_in(entries, delivery))
}

// Play that no later entry touches is already, at that revision, as it is now.
pub proof fn stays_settled(entries: [Entry], revision: Int, reach: Int) {
  require 0 <= revision <= entries.size and 0 <= reach <= order_in(entries).size
  require every entry in entries[revision..] {
    not (1 <= place_in(entries, entry.delivery) <= reach)
  }

  claim agree_up_to(entries[..revision], entries, reach)

  if revision < entries.size { stays_settled(entries[..entries.size - 1], revision, reach) }
}
