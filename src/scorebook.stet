// A match's scorebook is a list of entries that only grows. An entry gives what happened on one
// delivery, so a correction is just a later entry for the same delivery. The first n entries are
// the book's revision n, from which everything is rebuilt as it stood at that time.
part proofs/scorebook

import ./ball { Ball, InningsNumber }
import ./fixture { Fixture, PlayerId }
import ./laws

// Counts a match's deliveries from 1, legal or not, as they were entered. Unlike a label, it never
// changes. It doesn't give the order of play, since a missed ball takes the next one too.
pub type DeliveryId = Int where it >= 1

// Counts a match's deliveries from 1 in the order of play. A missed ball moves the later ones
// along, so a place holds for one revision, and is never stored.
pub type Place = Int where it >= 1

// A new delivery goes last, unless it was missed, and has the one that it goes just `before`.
pub data Entry { at: Moment, delivery: DeliveryId, ball: Ball, before: DeliveryId? = none }

pub const max_wickets = 10

// `balls` has each delivery as it now stands, in the order of play, and `order` has their ids.
pub type Scorebook {
  pub readonly entries: List<Entry>,
  pub readonly order: List<DeliveryId>,
  pub readonly balls: List<Ball>,
  places: List<Place>,  // by id
}
  claim @order == order_in(@entries)
  claim @balls == replayed(@entries)
  claim every entry in @entries { entry.delivery <= @order.size }
  claim @places.size == @order.size
    and every at, place in @places { place == place_in(@entries, at + 1) }

// The deliveries' ids, in the order of play. No book has an entry that skips an id, or that goes
// before one that isn't there, so what those would do doesn't matter.
pub spec fn order_in(entries: [Entry]) -> [Int] {
  // It has each id exactly once.
  claim every id in result { 1 <= id <= result.size }
  claim every id in 1..=result.size { result.has(id) }
  claim every later, id in result {
    every at in 0..later { result[at] != id }
  }

  last = entries.last() else return []
  order = order_in(entries[..entries.size - 1])
  if last.delivery != order.size + 1 { return order }
  gap = order.find_where(id => id == last.before) else order.size
  order[..gap] + [last.delivery] + order[gap..]
}

// This is 0 for a delivery that hasn't been entered.
pub spec fn place_in(entries: [Entry], delivery: Int) -> Int {
  opaque

  claim 0 <= result <= order_in(entries).size
  claim (result > 0) == (1 <= delivery <= order_in(entries).size)
  claim every at, id in order_in(entries) { (id == delivery) == (result == at + 1) }
  claim result == 0 or order_in(entries)[result - 1] == delivery

  if order_in(entries).find(delivery) is some(at) { at + 1 } else { 0 }
}

// Each delivery has its latest entry's ball, and nothing else decides it.
spec fn balls_by_id(entries: [Entry]) -> [Ball] {
  claim result.size == order_in(entries).size

  last = entries.last() else return []
  before = balls_by_id(entries[..entries.size - 1])
  if last.delivery > before.size + 1 { return before }
  if last.delivery > before.size { return before + [last.ball] }
  before[..last.delivery - 1] + [last.ball] + before[last.delivery..]
}

pub spec fn replayed(entries: [Entry]) -> [Ball] {
  opaque

  claim result.size == order_in(entries).size

  order_in(entries).map(id => balls_by_id(entries)[id - 1])
}

pub fn Scorebook.new(take entries: List<Entry>) -> Scorebook {
  claim result.entries == old entries

  (order, latest) = (order_of_play(entries), latest_entries(entries))
  var places = List.filled(order.size, Place(1))
  for at, id in order { places[id - 1] = at + 1 }

  balls = order.map(id => entries[latest[id - 1]].ball)
  Scorebook { entries, order, balls, places }
}

pub fn Scorebook.enter(edit self, take entry: Entry) {
  require (entry.before else 0) <= @order.size
  claim @entries == old @entries + [old entry]

  // A correction changes its own ball, and moves nothing.
  spec id = (old entry).delivery
  spec ball = (old entry).ball
  claim if id <= old @order.size {
    @order == old @order
      and @balls == (old @balls).with_item_at(place_in(old @entries, id) - 1, ball)
  }

  // A new delivery goes just before the one that it names, or else last. All the others keep their
  // ids, their balls and their order.
  spec gap = if (old entry).before is some(next) {
    place_in(old @entries, next) - 1
  } else {
    old @order.size
  }

  claim if id > old @order.size {
    @order == (old @order)[..gap] + [id] + (old @order)[gap..]
      and @balls == (old @balls)[..gap] + [ball] + (old @balls)[gap..]
  }

  proof one_more(@entries, entry)
  @entries.push(entry)
  self = Scorebook(replace(edit @entries, []))
}

// Returns where each id's latest entry is.
fn latest_entries(entries: [Entry]) -> List<Size> {
  claim result.size == balls_by_id(entries).size
  claim every index, at in result {
    at < entries.size and entries[at].ball == balls_by_id(entries)[index]
  }

  claim every entry in entries { entry.delivery <= result.size }

  var latest = List<Size>()
  for at, entry in entries {
    invariant latest.size == balls_by_id(entries[..at]).size
    invariant every index, found in latest {
      found < at and entries[found].ball == balls_by_id(entries[..at])[index]
    }

    if entry.delivery == latest.size + 1 {
      latest.push(at)
    } else {
      latest[entry.delivery - 1] = at
    }
  }

  latest
}

// Every request replays the book, so this links the deliveries up, and doesn't shift a list along
// for each missed ball.
fn order_of_play(entries: [Entry]) -> List<DeliveryId> {
  claim result == order_in(entries)

  // For each id, the delivery just before it. 0 stands for both ends of the match.
  var previous: List<Int> = [0]
  for at, entry in entries {
    invariant links(previous, order_in(entries[..at]))

    if entry.delivery != previous.size { continue }
    next = entry.before else 0
    proof links_one_more(previous, entries[..at], entry)
    previous.push(previous[next])
    previous[next] = entry.delivery
  }

  var order = List.filled(previous.size - 1, DeliveryId(1)), id = 0
  for at in reverse 0..order.size {
    invariant id == (order_in(entries).get(at) else 0)
    invariant every done in at..order.size { order[done] == order_in(entries)[done] }

    id = previous[id]
    order[at] = id
  }

  order
}

pub fn Scorebook.has(self, delivery: DeliveryId) -> Bool { delivery <= @order.size }

pub fn Scorebook.place_of(self, delivery: DeliveryId) -> Place {
  require @has(delivery)
  claim result == place_in(@entries, delivery) and result <= @balls.size

  @places[delivery - 1]
}

pub fn Scorebook.ball(self, delivery: DeliveryId) -> read Ball {
  require @has(delivery)

  @balls[@place_of(delivery) - 1]
}

pub fn Scorebook.revision(self) -> Int { @entries.size }

pub fn Scorebook.has_missed_ball(self) -> Bool { @entries.any(entry => entry.before is not none) }

// Returns the revision since which no delivery up to that place has been entered or corrected.
pub fn Scorebook.revision_settling(self, reach: Place) -> Size {
  claim result <= @entries.size
  claim every at, entry in @entries {
    if place_in(@entries, entry.delivery) <= reach { at < result }
  }

  claim result == 0 or place_in(@entries, @entries[result - 1].delivery) <= reach

  @entries.find_last_where(entry => @place_of(entry.delivery) <= reach).map(at => at + 1) else 0
}

// Whether the entry strikes a delivery out or gives it to the other team, so that nothing that has
// been said of it stands.
pub fn Scorebook.has_ball_voided_by(self, fixture: Fixture, entry: Entry) -> Bool {
  if not @has(entry.delivery) { return false }

  (was, now) = (@ball(entry.delivery), entry.ball)
  (was.counts() and not now.counts()) or fixture.team_of(now.batter) != fixture.team_of(was.batter)
}

// Returns why the entry can't go in this book, or none if it can. This stops slips of the pen, and
// leaves the strike, the bowling changes and declarations to the umpires.
pub fn Scorebook.objection(self, fixture: Fixture, entry: Entry) -> Literal? {
  // However it's entered, no ball is bowled to a batter who was out by its turn.
  spec place = place_in(@entries, entry.delivery)
  spec played = @balls[..if place > 0 { place - 1 } else { gap_for(@entries, entry) }]
  claim if result is none { not laws.comes_too_late(entry.ball, played) }

  ball = entry.ball
  if (ball.impossibility() else wrong_players(fixture, ball)) is some(reason) { return reason }
  if not ball.counts() { return none }

  (earlier, later) = @play_around(entry)
  clash_with_innings(fixture, ball, earlier, later) else bowled_too_late(ball, earlier)
}

// The play before the entry's delivery, and after it. Neither has a ball that the entry replaces.
fn Scorebook.play_around(self, entry: Entry) -> ([Ball], [Ball]) {
  if @has(entry.delivery) {
    place = @place_of(entry.delivery)
    return (@balls[..place - 1], @balls[place..])
  }

  gap = if entry.before is some(next) { @place_of(next) - 1 } else { @balls.size }
  (@balls[..gap], @balls[gap..])
}

fn wrong_players(fixture: Fixture, ball: Ball) -> Literal? {
  batting = fixture.team_of(ball.batter) else return "the batter isn't in either team"
  bowling = fixture.team_of(ball.bowler) else return "the bowler isn't in either team"
  if batting == bowling { return "the batter and the bowler are in the same team" }
  if ball.wicket is some(wicket) and fixture.team_of(wicket.player) != batting {
    return "the player who's out isn't in the batting team"
  }

  none
}

// An innings has one batting side, one dismissal for each player and at most ten in all. No
// scorecard could show anything else, so later balls matter here as much as earlier ones.
fn clash_with_innings(fixture: Fixture, ball: Ball, earlier: [Ball], later: [Ball]) -> Literal? {
  if other_team_bats(fixture, ball, earlier) or other_team_bats(fixture, ball, later) {
    return "the other team bats in that innings"
  }

  wicket = try ball.wicket
  out = players_out(earlier, ball.innings) + players_out(later, ball.innings)
  why_not_in(wicket.player, out, "that player is already out in that innings")
}

// The batter has to be in when the ball is bowled, so only earlier wickets matter here. That lets
// the scorer add a wicket that later balls contradict, and mend those next.
fn bowled_too_late(ball: Ball, earlier: [Ball]) -> Literal? {
  claim (result is not none) == laws.comes_too_late(ball, earlier)

  if ball.kind is :dead { return none }

  out = players_out(earlier, ball.innings)
  why_not_in(ball.batter, out, "the batter is already out in that innings")
}

fn other_team_bats(fixture: Fixture, ball: Ball, others: [Ball]) -> Bool {
  batting = fixture.team_of(ball.batter)
  others.any(other => {
    other.innings == ball.innings and other.counts() and fixture.team_of(other.batter) != batting
  })
}

fn players_out(balls: [Ball], innings: InningsNumber) -> List<PlayerId> {
  spec played = laws.innings_of(balls, innings)
  claim result.size == laws.wickets(played)
  claim every player: PlayerId {
    result.has(player) == any ball in played { ball.wicket?.player == player }
  }

  balls.filter_map(ball => if ball.innings == innings { ball.wicket?.player } else { none })
}

// Returns why the player can't be batting once those players are out, or none if they can.
fn why_not_in(player: PlayerId, out: [PlayerId], if_already_out: Literal) -> Literal? {
  if out.has(player) { return if_already_out }
  if out.size >= max_wickets { "that innings is all out" } else { none }
}
