import ./ball { Wicket }
import ./fixture { Player }
import ./samples { book_of, bowled, faced, second, with_missed }

test "a correction replaces its delivery, and an earlier revision doesn't have it" {
  var book = book_of([faced("kohli", 4), faced("kohli", 1)])
  book.enter(Entry { at: second(9), delivery: 1, ball: faced("kohli", 4, :bye) })

  expect book.balls == [faced("kohli", 4, :bye), faced("kohli", 1)]
  expect Scorebook(book.entries).balls == book.balls
  expect Scorebook(book.entries[..2]).balls == [faced("kohli", 4), faced("kohli", 1)]
}

test "a missed ball goes just before the delivery named, and is then like any other" {
  var book = with_missed(book_of([faced("kohli", 1), faced("kohli", 2)]), 2, faced("kohli", 3))
  book = with_missed(with_missed(book, 2, faced("kohli", 4)), 3, faced("kohli", 5))
  book.enter(Entry { at: second(9), delivery: 6, ball: faced("kohli", 6) })
  book.enter(Entry { at: second(9), delivery: 3, ball: faced("kohli", 0) })

  expect book.order == [1, 5, 3, 4, 2, 6]
  expect book.balls.map(ball => ball.runs) == [1, 5, 0, 4, 2, 6]
  expect book.order.map(id => book.place_of(id)) == [1, 2, 3, 4, 5, 6]
  expect Scorebook(book.entries[..3]).order == [1, 3, 2]
}

fn takes(book: Scorebook, delivery: DeliveryId, ball: Ball) -> Bool {
  book.objection(samples.final(), Entry { at: second(9), delivery, ball }) is none
}

test "a ball has to be between the two teams" {
  book = book_of([])
  expect takes(book, 1, faced("kohli", 1))
  expect not takes(book, 1, faced("root", 1))
  expect not takes(book, 1, faced("lyon", 1))
  expect not takes(book, 1, Ball { ..faced("kohli", 1), bowler: "root" })
  expect not takes(book, 1, Ball {
    ..bowled("kohli"),
    wicket: Wicket { player: "lyon", how: :run_out },
  })

  expect not takes(book, 1, Ball { ..bowled("kohli"), kind: :no_ball })
}

test "one team bats in an innings" {
  reply = Ball { innings: 1, batter: "starc", bowler: "kohli" }
  book = book_of([faced("kohli", 1)])
  expect not takes(book, 2, reply)
  expect takes(book, 2, Ball { ..reply, innings: 2 })
  expect takes(book, 1, reply)

  // So a scorer who began with the teams swapped can strike those balls out.
  expect takes(book_of([faced("kohli", 0, :dead)]), 2, reply)
}

test "a player is out once in an innings" {
  book = book_of([bowled("kohli")])
  expect not takes(book, 2, bowled("kohli"))
  expect takes(book, 1, bowled("kohli"))
  expect takes(book, 2, bowled("gill"))
  expect takes(book, 2, Ball { ..bowled("kohli"), innings: 3 })
}

test "a correction isn't checked against the ball that it replaces, wherever that has moved" {
  book = with_missed(book_of([bowled("kohli")]), 1, faced("kohli", 1))
  expect takes(book, 1, bowled("kohli"))
  expect not takes(book, 2, bowled("kohli"))
}

test "a batter is out from the ball after their wicket, at whichever end they were" {
  book = book_of([faced("gill", 1), samples.dismissal("gill", :run_out), faced("kohli", 1)])
  expect [1, 2, 3, 4].map(id => takes(book, id, faced("gill", 0, :wide)))
    == [true, true, false, false]
  expect takes(book, 4, faced("kohli", 0)) and takes(book, 4, faced("gill", 0, :dead))
}

test "an innings has at most ten wickets" {
  var fixture = samples.final()
  players = List.filled_by(11, n => Player { id: "p{n}", name: "Player {n}" })
  fixture.teams[0].players = players
  book = book_of(players[..10].map(player => bowled(player.id)))

  entry = Entry { at: second(11), delivery: 11, ball: bowled("p10") }
  expect book.objection(fixture, entry) == "that innings is all out"
  expect book.objection(fixture, Entry { ..entry, delivery: 10 }) is none

  six = Entry { ..entry, ball: faced("p10", 6) }
  expect book.objection(fixture, six) == "that innings is all out"
  expect book.objection(fixture, Entry { ..six, before: 10 }) is none
  expect book.objection(fixture, Entry { ..six, ball: Ball { ..six.ball, innings: 3 } }) is none
}
