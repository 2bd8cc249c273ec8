import ./ball { Wicket }
import ./fixture { Player }
import ./samples { book_of, bowled, faced, second }

test "a correction replaces its delivery, and an earlier revision doesn't have it" {
  var book = book_of([faced("kohli", 4), faced("kohli", 1)])
  book.enter(Entry { at: second(9), delivery: 1, ball: faced("kohli", 4, :bye) })

  expect book.balls == [faced("kohli", 4, :bye), faced("kohli", 1)]
  expect Scorebook(book.entries).balls == book.balls
  expect Scorebook(book.entries[..2]).balls == [faced("kohli", 4), faced("kohli", 1)]
}

fn takes(book: Scorebook, delivery: DeliveryId, ball: Ball) -> Bool {
  book.objection(samples.final(), Entry { at: second(9), delivery, ball }) is none
}

test "a ball has to be between the two teams" {
  book = book_of([])
  expect takes(book, 1, faced("kohli", 1))
  expect not takes(book, 1, faced("root", 1))
  expect not takes(book, 1, faced("lyon", 1))
  expect not takes(book, 1, Ball { ..faced("kohli", 1), bowler: "root" })
  expect not takes(book, 1, Ball {
    ..bowled("kohli"),
    wicket: Wicket { player: "lyon", how: :run_out },
  })

  expect not takes(book, 1, Ball { ..bowled("kohli"), kind: :no_ball })
}

test "one team bats in an innings" {
  reply = Ball { innings: 1, batter: "starc", bowler: "kohli" }
  book = book_of([faced("kohli", 1)])
  expect not takes(book, 2, reply)
  expect takes(book, 2, Ball { ..reply, innings: 2 })
  expect takes(book, 1, reply)

  // So a scorer who began with the teams swapped can strike those balls out.
  expect takes(book_of([faced("kohli", 0, :dead)]), 2, reply)
}

test "a player is out once in an innings" {
  book = book_of([bowled("kohli")])
  expect not takes(book, 2, bowled("kohli"))
  expect takes(book, 1, bowled("kohli"))
  expect takes(book, 2, bowled("gill"))
  expect takes(book, 2, Ball { ..bowled("kohli"), innings: 3 })
}

test "an innings has at most ten wickets" {
  var fixture = samples.final()
  players = List.filled_by(11, n => Player { id: "p{n}", name: "Player {n}" })
  fixture.teams[0].players = players
  book = book_of(players[..10].map(player => bowled(player.id)))

  entry = Entry { at: second(11), delivery: 11, ball: bowled("p10") }
  expect book.objection(fixture, entry) == "that innings is all out"
  expect book.objection(fixture, Entry { ..entry, delivery: 10 }) is none
}
