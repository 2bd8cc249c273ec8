// What a score is, for claims to measure the code against. None of this runs. It spells out each
// kind of ball and dismissal, and mustn't use the columns and methods in ball.stet, or one slip
// there would change both the code and its claims.
import ./ball { Ball }

pub spec fn innings_of(balls: [Ball], innings: Int) -> [Ball] {
  balls.filter(ball => ball.innings == innings)
}

// A dead ball with no penalty or wicket may never have been bowled.
pub spec fn counts(ball: Ball) -> Bool {
  ball.kind is not :dead or ball.penalty > 0 or ball.wicket is not none
}

pub spec fn has_begun(balls: [Ball], innings: Int) -> Bool {
  any ball in balls { ball.innings == innings and counts(ball) }
}

pub spec fn takes_part(player: Str, ball: Ball) -> Bool {
  (ball.batter == player or ball.bowler == player or ball.wicket?.player == player) and counts(ball)
}

// Whether it's bowled, after that play, to a batter who's out or to a side that's all out.
pub spec fn comes_too_late(ball: Ball, earlier: [Ball]) -> Bool {
  played = innings_of(earlier, ball.innings)
  ball.kind is not :dead
    and (wickets(played) >= 10 or any other in played { other.wicket?.player == ball.batter })
}

// The rest are given the deliveries of one innings.

pub spec fn total(played: [Ball]) -> Int {
  played.sum(
    ball => ball.runs
      + ball.penalty
      + if ball.kind is :wide | :no_ball | :no_ball_bye | :no_ball_leg_bye { 1 } else { 0 }
  )
}

pub spec fn wickets(played: [Ball]) -> Int { played.count(ball => ball.wicket is not none) }

pub spec fn runs_of(played: [Ball], batter: Str) -> Int {
  played.sum(ball => if ball.batter == batter and ball.kind is :fair | :no_ball {
    ball.runs
  } else {
    0
  })
}

pub spec fn wickets_of(played: [Ball], bowler: Str) -> Int {
  played.count(ball => {
    ball.bowler == bowler
      and ball.wicket?.how is some(:bowled | :caught | :lbw | :stumped | :hit_wicket)
  })
}
