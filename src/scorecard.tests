import ./ball { Wicket }
import ./samples { bowled, faced }

test "a card credits each run to a batter or to the right kind of extra" {
  balls = [
    faced("kohli", 4),
    faced("kohli", 4, :wide),
    faced("kohli", 6, :no_ball),
    faced("kohli", 1, :bye),
    faced("gill", 2, :no_ball_bye),
    faced("gill", 3, :leg_bye),
    faced("kohli", 1, :no_ball_leg_bye),
    Ball { ..faced("pant", 0, :dead), penalty: 5 },
    bowled("gill"),
  ]

  [card] = scorecards(balls) else panic("one innings")
  expect (card.total, card.wickets, card.overs) == (30, 1, "0.4")
  expect card.extras == Extras { wides: 5, no_balls: 3, byes: 3, leg_byes: 4, penalty: 5 }
  expect card.batters.keys() == ["kohli", "gill"]
  expect card.batters.values()
    == [Batting { runs: 10, balls: 4 }, Batting { runs: 0, balls: 3, out: :bowled }]
}

test "a batter who's run out before facing is on the card" {
  ball = Ball { ..faced("kohli", 1), wicket: Wicket { player: "gill", how: :run_out } }
  expect scorecards([ball])[0].batters.get("gill") == Batting { out: :run_out }
}

test "each innings has its own card" {
  balls = [faced("kohli", 4), Ball { innings: 2, batter: "starc", bowler: "kohli", runs: 1 }]
  expect scorecards(balls).map(card => (card.innings, card.total)) == [(1, 4), (2, 1)]
  expect scorecards([]).is_empty()
}

test "a wicket off a dead ball or a dot ball begins an innings, and a struck-out ball doesn't" {
  dead = faced("kohli", 0, :dead)
  run_out = Ball { ..dead, innings: 2, wicket: Wicket { player: "gill", how: :run_out } }
  balls = [
    dead,
    run_out,
    Ball { ..faced("kohli", 0), innings: 3 },
    Ball { ..dead, innings: 3 },
    dead,
  ]
  expect scorecards(balls).map(card => (card.innings, card.wickets)) == [(2, 1), (3, 0)]
  expect scorecards([dead]).is_empty()
}
