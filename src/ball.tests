import ./samples { bowled, faced }

test "each kind of ball splits its runs between the batter and the team" {
  splits: List<(Kind, Int, Int)> = [
    (:fair, 2, 2),
    (:bye, 0, 2),
    (:leg_bye, 0, 2),
    (:wide, 0, 3),
    (:no_ball, 2, 3),
    (:no_ball_bye, 0, 3),
    (:no_ball_leg_bye, 0, 3),
  ]

  for (kind, batter_runs, team_runs) in splits {
    ball = faced("kohli", 2, kind)
    expect (ball.batter_runs(), ball.team_runs()) == (batter_runs, team_runs)
  }

  expect Ball { ..faced("kohli", 0, :dead), penalty: 5 }.team_runs() == 5
}

fn is_possible(how: Dismissal, kind: Kind, player: PlayerId = "kohli", runs: Runs = 0) -> Bool {
  Ball { ..faced("kohli", runs, kind), wicket: Wicket { player, how } }.impossibility() is none
}

test "a wicket has to suit its ball" {
  expect Dismissal.all.all(how => is_possible(how, :fair))
  expect Kind.all.all(kind => is_possible(:run_out, kind, "gill"))
  expect Kind.all.filter(kind => is_possible(:bowled, kind)) == [:fair]
  expect Kind.all.filter(kind => is_possible(:stumped, kind)) == [:fair, :wide]
  expect not is_possible(:obstructing, :dead)
  expect not is_possible(:caught, :fair, "gill")
  expect is_possible(:run_out, :fair, runs: 1) and not is_possible(:caught, :fair, runs: 1)
}

test "a dead ball has no runs" {
  dead = `{"innings":1,"batter":"kohli","bowler":"starc","kind":"dead","runs":0}`
  expect json.try_decode<Ball>(dead) is not none
  expect json.try_decode<Ball>(dead.replace("0", "1")) is none
}

expect bowled("kohli").dismisses("kohli") and not bowled("kohli").dismisses("gill")
