// What a line can celebrate, and whether the score bears it out.
import json { Json }
import ./ball { Ball }
import ./fixture { PlayerId }
import ./laws
import ./scorebook { DeliveryId }
import ./tally { Tally }

type Mark = Int where it >= 1

pub data BatterRuns { player: PlayerId, runs: Mark }
pub data TeamRuns { runs: Mark }
pub data BowlerWickets { player: PlayerId, wickets: Mark }
pub data FallOfWicket { player: PlayerId }

pub type Milestone =
  | batter_runs(BatterRuns)
  | team_runs(TeamRuns)
  | bowler_wickets(BowlerWickets)
  | wicket(FallOfWicket)

pub Milestone is Json { tag = :member("kind") }

// It has to happen on this very delivery. "That's his fifty!" is as wrong a ball late as it is a
// ball early.
pub spec fn Milestone.happens_on(self, balls: [Ball], delivery: Int) -> Bool {
  ball = balls.get(delivery - 1) else return false
  before = laws.innings_of(balls[..delivery - 1], ball.innings)
  after = laws.innings_of(balls[..delivery], ball.innings)
  match self {
    :batter_runs(it) => laws.runs_of(before, it.player) < it.runs <= laws.runs_of(after, it.player)
    :team_runs(it) => laws.total(before) < it.runs <= laws.total(after)
    :bowler_wickets(it) =>
      laws.wickets_of(before, it.player) < it.wickets <= laws.wickets_of(after, it.player)
    :wicket(it) => ball.wicket is some(wicket) and wicket.player == it.player
  }
}

pub fn Milestone.is_reached(self, balls: [Ball], delivery: DeliveryId) -> Bool {
  require delivery <= balls.size
  claim result == @happens_on(balls, delivery)

  match self {
    :batter_runs(it) => passes(:runs_of(it.player), it.runs, balls, delivery)
    :team_runs(it) => passes(:total, it.runs, balls, delivery)
    :bowler_wickets(it) => passes(:wickets_of(it.player), it.wickets, balls, delivery)
    :wicket(it) => balls[delivery - 1].dismisses(it.player)
  }
}

fn passes(tally: Tally, mark: Mark, balls: [Ball], delivery: DeliveryId) -> Bool {
  require delivery <= balls.size

  count = tally.after(balls, delivery)
  count - tally.gain(balls[delivery - 1]) < mark <= count
}
