import ./ball { Ball }
import ./samples { book_of, bowled, faced, second, with_missed }
import ./scorebook { Entry }

fn four_balls() -> Scorebook {
  book_of([faced("kohli", 4), bowled("kohli"), faced("gill", 1), faced("gill", 0)])
}

fn airs_from(book: Scorebook, delivery: DeliveryId, source: Source) -> Int {
  draft(samples.final(), book, delivery, source, second(10)).airs_from
}

test "a line waits for its own delivery and those that it cites, and no longer" {
  expect airs_from(four_balls(), 2, "Gone!") == 2
  expect airs_from(four_balls(), 2, `Four at {ball@1}, and now this`) == 2
  expect airs_from(four_balls(), 1, `It would be {total@3} two balls later`) == 3
}

test "a line waits for a player that it names to come into the match" {
  expect airs_from(four_balls(), 1, `{player:starc} to {player:kohli}`) == 1
  expect airs_from(four_balls(), 1, `{player:gill} will be next`) == 3
  expect airs_from(four_balls(), 1, `He has {runs:gill}`) == 3
  expect airs_from(four_balls(), 1, `{player:pant} is padded up`) == 4
}

test "a player's runs wait for their first delivery in the innings that's quoted" {
  first = [faced("gill", 4)]
  third = four_balls().balls.map(ball => Ball { ..ball, innings: 3 })
  book = book_of(first + third)
  expect airs_from(book, 2, `He has {runs:gill}`) == 4
  expect airs_from(book, 2, `He had {runs:gill@1}`) == 2
  expect airs_from(book, 1, `He'll have {runs:gill@2}`) == 4
  expect airs_from(book, 1, `{runs:gill@6}`) fails :unrecorded_delivery
}

test "only a player who has yet to take part in that innings makes a line wait for the clock" {
  book =
    book_of([faced("gill", 4), faced("pant", 0, :dead), Ball { ..faced("kohli", 1), innings: 3 }])
  for source in [`{player:kohli}`, `{player:pant}`, `{wickets:lyon}`, `{runs:gill@3}`] {
    expect draft(samples.final(), book, 1, source, second(10)).written_at == second(10)
  }

  for source in ["Kohli", `{player:gill}`, `{wickets:starc}`, `{runs:kohli@3}`, `{batter@3}`] {
    expect draft(samples.final(), book, 1, source, second(10)).written_at is none
  }
}

test "a line waits for a correction of its own ball or an earlier one" {
  var book = four_balls()
  book.enter(Entry { at: second(9), delivery: 3, ball: bowled("gill") })
  expect [2, 3, 4].map(delivery => airs_from(book, delivery, "Out!")) == [2, 5, 5]
}

test "a line waits for a missed ball if it needs that ball or a later one" {
  book = with_missed(four_balls(), 3, faced("pant", 0))
  expect book.order.map(delivery => airs_from(book, delivery, "Shot!")) == [1, 2, 5, 5, 5]
  expect book.order.map(cited => airs_from(book, 1, "\{ball@{cited}}")) == [1, 2, 5, 5, 5]
  expect ["kohli", "pant", "gill"].map(id => airs_from(book, 1, "\{player:{id}}")) == [1, 5, 5]
}

test "earlier and later go by the order of play, and not by id" {
  var book = with_missed(four_balls(), 2, faced("gill", 0))
  book.enter(Entry { at: second(9), delivery: 2, ball: faced("kohli", 0) })
  expect book.order.map(delivery => airs_from(book, delivery, "Shot!")) == [1, 5, 6, 6, 6]
  expect airs_from(book, 1, `{player:gill} is in`) == 5

  book.enter(Entry { at: second(9), delivery: 5, ball: faced("gill", 1) })
  expect book.order.map(delivery => airs_from(book, delivery, "Shot!")) == [1, 7, 7, 7, 7]
}

test "a line can't refer to what isn't in the book" {
  expect airs_from(four_balls(), 5, "Out!") fails :unrecorded_delivery
  expect airs_from(book_of([]), 1, "Play!") fails :unrecorded_delivery
  expect airs_from(four_balls(), 1, `{ball@5}`) fails :unrecorded_delivery
  expect airs_from(four_balls(), 1, `{player:root}`) fails :unknown_player
  expect airs_from(four_balls(), 1, `{wickets:root}`) fails :unknown_player
  expect airs_from(four_balls(), 1, `{total`) fails :malformed(_)
}
