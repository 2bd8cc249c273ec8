import ./ball { Kind }
import ./samples { faced }

fn of_kinds(kinds: [Kind]) -> List<Ball> { kinds.map(kind => faced("kohli", 0, kind)) }
fn labelled(balls: [Ball]) -> Text { labels(balls).map(label => label.text()).join(" ") }

test "an over is six legal balls" {
  balls = of_kinds([:fair, :wide, :bye, :no_ball, :dead, :leg_bye, :fair, :fair, :fair, :wide])
  expect labelled(balls) == "0.1 0.2 0.2 0.3 0.3 0.3 0.4 0.5 0.6 1.1"
  expect overs_bowled(balls, 1) == "1.0"
}

test "a ball that becomes a wide pulls the next over's first ball into its own" {
  var balls = List.filled(8, faced("kohli", 0))
  expect labelled(balls) == "0.1 0.2 0.3 0.4 0.5 0.6 1.1 1.2"

  balls[2].kind = :wide
  expect labelled(balls) == "0.1 0.2 0.3 0.3 0.4 0.5 0.6 1.1"
}

test "each innings starts again" {
  balls = of_kinds([:fair, :fair]) + [Ball { innings: 2, batter: "starc", bowler: "kohli" }]
  expect labelled(balls) == "0.1 0.2 0.1"
  expect overs_bowled(balls, 2) == "0.1"
}

expect labelled([]) == ""
