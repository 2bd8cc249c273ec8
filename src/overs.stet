// Ball labels, such as 12.3. No label is ever stored: each is worked out from the deliveries before
// it, which is how a correction renumbers the rest of the innings.
import ./ball { Ball, InningsNumber }

const balls_per_over = 6

// `over` counts the finished overs, and `ball` is from 1 to 6. A delivery that isn't legal has the
// same label as the legal ball that replaces it.
pub data Label { over: Int, ball: Int }

pub fn Label.text(self) -> Text { "{@over}.{@ball}" }

spec fn legal_balls(balls: [Ball], innings: Int) -> Int {
  balls.count(ball => ball.innings == innings and ball.kind is :fair | :bye | :leg_bye)
}

// Returns the label of each of a match's deliveries.
pub fn labels(balls: [Ball]) -> List<Label> {
  claim result.size == balls.size
  claim every at, label in result {
    1 <= label.ball <= 6
      and 6 * label.over + label.ball - 1 == legal_balls(balls[..at], balls[at].innings)
  }

  var found = List<Label>(), bowled = [0; 4]
  for at, ball in balls {
    invariant every innings in 1..=4 { bowled[innings - 1] == legal_balls(balls[..at], innings) }

    before = bowled[ball.innings - 1]
    found.push(Label { over: before / balls_per_over, ball: before % balls_per_over + 1 })
    if ball.kind.is_legal { bowled[ball.innings - 1] += 1 }
  }

  found
}

// How far an innings has got, as a scoreboard shows it. The sixth ball is 0.6, and makes this 1.0.
pub fn overs_bowled(balls: [Ball], innings: InningsNumber) -> Text {
  legal = balls.count(ball => ball.innings == innings and ball.kind.is_legal)
  "{legal / balls_per_over}.{legal % balls_per_over}"
}
