import ./ball { Wicket }
import ./samples { bowled, faced }

// The places on which the milestone is reached.
fn reached_on(milestone: Milestone, balls: [Ball]) -> List<Int> {
  List.filled_by(balls.size, at => at + 1).filter(place => milestone.is_reached(balls, place))
}

fn kohli_reaches(runs: Mark) -> Milestone { :batter_runs(BatterRuns { player: "kohli", runs }) }

test "a batter reaches a score on the ball that takes them to it or past it" {
  balls = [
    faced("kohli", 4),
    faced("gill", 6),
    faced("kohli", 4, :bye),
    faced("kohli", 2),
    faced("kohli", 0),
  ]
  expect reached_on(kohli_reaches(4), balls) == [1]
  expect reached_on(kohli_reaches(5), balls) == [4]
  expect reached_on(kohli_reaches(6), balls) == [4]
  expect reached_on(kohli_reaches(7), balls).is_empty()
}

test "a team can reach a total by an extra, and again in another innings" {
  balls = [faced("kohli", 4), faced("kohli", 0, :wide), Ball { ..faced("gill", 6), innings: 3 }]
  expect reached_on(:team_runs(TeamRuns { runs: 5 }), balls) == [2, 3]
}

test "a run out is a wicket, but not the bowler's" {
  run_out = Ball { ..faced("gill", 0), wicket: Wicket { player: "pant", how: :run_out } }
  balls = [bowled("kohli"), run_out, bowled("gill")]
  expect reached_on(:bowler_wickets(BowlerWickets { player: "starc", wickets: 2 }), balls) == [3]
  expect reached_on(:bowler_wickets(BowlerWickets { player: "lyon", wickets: 1 }), balls).is_empty()
  expect reached_on(:wicket(FallOfWicket { player: "pant" }), balls) == [2]
}
