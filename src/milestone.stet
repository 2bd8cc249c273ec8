// What a line can celebrate, and whether the score bears it out.
import json { Json }
import ./ball { Ball }
import ./fixture { PlayerId }
import ./laws
import ./scorebook { Entry, Place, place_in, replayed }
import ./tally { Tally }

type Mark = Int where it >= 1

pub data BatterRuns { player: PlayerId, runs: Mark }
pub data TeamRuns { runs: Mark }
pub data BowlerWickets { player: PlayerId, wickets: Mark }
pub data FallOfWicket { player: PlayerId }

pub type Milestone =
  | batter_runs(BatterRuns)
  | team_runs(TeamRuns)
  | bowler_wickets(BowlerWickets)
  | wicket(FallOfWicket)

pub Milestone is Json { tag = :member("kind") }

// It has to happen on this very delivery. "That's his fifty!" is as wrong a ball late as it is a
// ball early.
pub spec fn Milestone.happens_on(self, balls: [Ball], place: Int) -> Bool {
  ball = balls.get(place - 1) else return false
  before = laws.innings_of(balls[..place - 1], ball.innings)
  after = laws.innings_of(balls[..place], ball.innings)
  match self {
    :batter_runs(it) => laws.runs_of(before, it.player) < it.runs <= laws.runs_of(after, it.player)
    :team_runs(it) => laws.total(before) < it.runs <= laws.total(after)
    :bowler_wickets(it) =>
      laws.wickets_of(before, it.player) < it.wickets <= laws.wickets_of(after, it.player)
    :wicket(it) => ball.wicket is some(wicket) and wicket.player == it.player
  }
}

// The same, of a delivery in the play that these entries give.
pub spec fn Milestone.holds_in(self, entries: [Entry], delivery: Int) -> Bool {
  @happens_on(replayed(entries), place_in(entries, delivery))
}

pub fn Milestone.is_reached(self, balls: [Ball], place: Place) -> Bool {
  require place <= balls.size
  claim result == @happens_on(balls, place)

  match self {
    :batter_runs(it) => passes(:runs_of(it.player), it.runs, balls, place)
    :team_runs(it) => passes(:total, it.runs, balls, place)
    :bowler_wickets(it) => passes(:wickets_of(it.player), it.wickets, balls, place)
    :wicket(it) => balls[place - 1].dismisses(it.player)
  }
}

fn passes(tally: Tally, mark: Mark, balls: [Ball], place: Place) -> Bool {
  require place <= balls.size

  count = tally.after(balls, place)
  count - tally.gain(balls[place - 1]) < mark <= count
}
