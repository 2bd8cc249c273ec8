// What happened on one delivery, and what the Laws of Cricket make of it.
import json { Json }
import ./fixture { PlayerId }

pub type InningsNumber = Int where 1 <= it <= 4
pub type Runs = Int where 0 <= it <= 20

// A legal ball is one of its over's six. A wide or a no-ball costs the bowling side a run by
// itself. `dead` is also how a scorer strikes out a delivery that was recorded by mistake.
pub table Kind    | is_legal: Bool | costs_a_run: Bool | is_off_the_bat: Bool {
  fair            | true           | false             | true
  bye             | true           | false             | false
  leg_bye         | true           | false             | false
  wide            | false          | true              | false
  no_ball         | false          | true              | true
  no_ball_bye     | false          | true              | false
  no_ball_leg_bye | false          | true              | false
  dead            | false          | false             | false
}

pub table Dismissal | is_bowlers: Bool {
  bowled            | true
  caught            | true
  lbw               | true
  stumped           | true
  hit_wicket        | true
  run_out           | false
  obstructing       | false
  hit_twice         | false
  timed_out         | false
  retired_out       | false
}

pub data Wicket { player: PlayerId, how: Dismissal }

// `runs` were run or hit to the boundary, and don't include the one for a wide or a no-ball.
// `penalty` is what the umpire awarded the batting side on top of those.
pub data Ball is Json {
  innings: InningsNumber,
  batter: PlayerId,
  bowler: PlayerId,
  kind: Kind = :fair,
  runs: Runs = 0,
  penalty: Runs = 0,
  wicket: Wicket? = none,
} where kind is not :dead or runs == 0, "a dead ball has no runs"

// What the delivery adds to the team's total.
pub fn Ball.team_runs(self) -> Int {
  @runs + @penalty + if @kind.costs_a_run { 1 } else { 0 }
}

// What the delivery adds to the batter's own score.
pub fn Ball.batter_runs(self) -> Int {
  if @kind.is_off_the_bat { @runs } else { 0 }
}

// Every delivery counts but a dead ball with no penalty and no wicket.
pub fn Ball.counts(self) -> Bool { not (@kind is :dead and @penalty == 0 and @wicket is none) }

pub fn Ball.dismisses(self, player: Str) -> Bool {
  @wicket is some(wicket) and wicket.player == player
}

pub fn Ball.involves(self, player: Str) -> Bool {
  @counts() and (@batter == player or @bowler == player or @dismisses(player))
}

// Returns why no delivery could go this way, or none if one could.
pub fn Ball.impossibility(self) -> Literal? {
  wicket = try @wicket
  if not can_fall(wicket.how, @kind) { return "nobody can be out that way off that kind of ball" }
  if wicket.how.is_bowlers and @runs > 0 { return "no runs count when the bowler takes a wicket" }
  if (wicket.how.is_bowlers or wicket.how is :hit_twice) and wicket.player != @batter {
    return "only the batter on strike can be out that way"
  }

  none
}

// A non-striker who backs up too far is run out off a dead ball.
table can_fall(how: Dismissal, kind: Kind) -> Bool {
  :run_out or :timed_out or :retired_out | _        => true
  _                                      | :dead    => false
  :obstructing                           | _        => true
  _                                      | :fair    => true
  :stumped or :hit_wicket                | :wide    => true
  :hit_twice                             | :no_ball => true
  _                                      | _        => false
}
