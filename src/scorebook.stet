// A match's scorebook is a list of entries that only grows. An entry gives what happened on one
// delivery, so a correction is just a later entry for the same delivery. The first n entries are
// the book's revision n, from which everything is rebuilt as it stood at that time.
import ./ball { Ball }
import ./fixture { Fixture }

// Counts a match's deliveries from 1, legal or not. Unlike a label, it never changes.
pub type DeliveryId = Int where it >= 1

pub data Entry { at: Moment, delivery: DeliveryId, ball: Ball }

const max_wickets = 10

// `balls` has each delivery as it now stands, in the order that they were bowled.
pub type Scorebook { pub readonly entries: List<Entry> = [], pub readonly balls: List<Ball> = [] }
  claim @balls == replayed(@entries)

// Each delivery has its latest entry's ball, and nothing else decides it. No book has an entry that
// skips a delivery, so what that would do doesn't matter.
pub spec fn replayed(entries: [Entry]) -> [Ball] {
  last = entries.last() else return []
  before = replayed(entries[..entries.size - 1])
  if last.delivery > before.size + 1 { return before }
  if last.delivery > before.size { return before + [last.ball] }
  before[..last.delivery - 1] + [last.ball] + before[last.delivery..]
}

// A delivery that no later entry touches is already, at that revision, as it is now.
pub proof fn stays_settled(entries: [Entry], revision: Int, delivery: Int) {
  require 0 <= revision <= entries.size
  require every entry in entries[revision..] { entry.delivery > delivery }
  claim replayed(entries[..revision]).size <= replayed(entries).size
  claim every at, ball in replayed(entries) {
    if at < delivery { replayed(entries[..revision]).get(at) == ball }
  }
}

pub fn Scorebook.new(take entries: List<Entry>) -> Scorebook {
  claim result.entries == old entries

  var balls = List<Ball>()
  for entry in entries { apply(edit balls, entry) }

  Scorebook { entries, balls }
}

pub fn Scorebook.enter(edit self, take entry: Entry) {
  claim @entries == old @entries + [old entry]

  apply(edit @balls, entry)
  @entries.push(entry)
}

fn apply(edit balls: List<Ball>, entry: Entry) {
  require entry.delivery <= balls.size + 1
  claim balls.size == max((old balls).size, entry.delivery)
    and balls[entry.delivery - 1] == entry.ball

  // No other delivery moves or changes.
  claim every at, ball in old balls { at == entry.delivery - 1 or balls[at] == ball }

  if entry.delivery > balls.size {
    balls.push(entry.ball)
  } else {
    balls[entry.delivery - 1] = entry.ball
  }
}

pub fn Scorebook.revision(self) -> Int { @entries.size }

// Returns the revision since which no delivery up to this one has been recorded or corrected.
pub fn Scorebook.revision_settling(self, delivery: DeliveryId) -> Size {
  claim result <= @entries.size
  claim every at, entry in @entries {
    if entry.delivery <= delivery { at < result }
  }

  claim result == 0 or @entries[result - 1].delivery <= delivery

  @entries.find_last_where(entry => entry.delivery <= delivery).map(at => at + 1) else 0
}

// Returns why the entry can't go in this book, or none if it can. This stops slips of the pen, and
// leaves the strike, the bowling changes and the end of an innings to the umpires.
pub fn Scorebook.objection(self, fixture: Fixture, entry: Entry) -> Literal? {
  ball = entry.ball
  if ball.impossibility() is some(reason) { return reason }

  batting = fixture.team_of(ball.batter) else return "the batter isn't in either team"
  bowling = fixture.team_of(ball.bowler) else return "the bowler isn't in either team"
  if batting == bowling { return "the batter and the bowler are in the same team" }
  if ball.wicket is some(wicket) and fixture.team_of(wicket.player) != batting {
    return "the player who's out isn't in the batting team"
  }

  if ball.counts_for_nothing() { return none }

  var wickets = 0
  for at, other in @balls {
    is_replaced = at + 1 == entry.delivery
    if is_replaced or other.innings != ball.innings or other.counts_for_nothing() { continue }
    if fixture.team_of(other.batter) != batting { return "the other team bats in that innings" }
    if ball.wicket is some(wicket) and other.dismisses(wicket.player) {
      return "that player is already out in that innings"
    }

    if other.wicket is not none { wickets += 1 }
  }

  if ball.wicket is not none and wickets >= max_wickets { return "that innings is all out" }
  none
}
