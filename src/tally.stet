// The running counts that commentary can quote.
import ./ball { Ball }
import ./fixture { PlayerId }
import ./laws
import ./scorebook { Place }
import ./scorecard { scorecards }

pub type Tally = total | wickets | runs_of(PlayerId) | wickets_of(PlayerId)

pub spec fn Tally.by_the_laws(self, played: [Ball]) -> Int {
  match self {
    :total => laws.total(played)
    :wickets => laws.wickets(played)
    :runs_of(batter) => laws.runs_of(played, batter)
    :wickets_of(bowler) => laws.wickets_of(played, bowler)
  }
}

// How much one ball adds to the count.
pub fn Tally.gain(self, ball: Ball) -> Int {
  match self {
    :total => ball.team_runs()
    :wickets => if ball.wicket is none { 0 } else { 1 }
    :runs_of(batter) => if ball.batter == batter { ball.batter_runs() } else { 0 }
    :wickets_of(bowler) => {
      if ball.wicket is some(wicket) and wicket.how.is_bowlers and ball.bowler == bowler {
        1
      } else {
        0
      }
    }
  }
}

// The count just after the delivery at that place, in its innings.
pub fn Tally.after(self, balls: [Ball], place: Place) -> Int {
  require place <= balls.size
  claim result == @by_the_laws(laws.innings_of(balls[..place], balls[place - 1].innings))

  innings = balls[place - 1].innings
  balls[..place].sum(ball => if ball.innings == innings { @gain(ball) } else { 0 })
}

// A line never quotes one score while the scorecard for the same ball gives another. The two are
// counted separately, since a line needs only one number. A card has no bowlers' figures.
pub proof fn agrees_with_scorecard(balls: [Ball], place: Place, batter: PlayerId) {
  require place <= balls.size

  spec innings = balls[place - 1].innings

  // If the innings has no card yet, then there's nothing to quote.
  claim (any card in scorecards(balls[..place]) { card.innings == innings })
    or (Tally.total.after(balls, place) == 0
      and Tally.wickets.after(balls, place) == 0
      and Tally.runs_of(batter).after(balls, place) == 0)

  claim every card in scorecards(balls[..place]) {
    if card.innings == innings {
      card.total == Tally.total.after(balls, place)
        and card.wickets == Tally.wickets.after(balls, place)
        and card.runs_of(batter) == Tally.runs_of(batter).after(balls, place)
    }
  }
}

pub fn Tally.player(self) -> PlayerId? {
  match self {
    :total | :wickets => none
    :runs_of(id) | :wickets_of(id) => id
  }
}
