// Values that several test files start from.
import json
import ./ball { Ball, Dismissal, Kind, Runs, Wicket }
import ./fixture { DelaySeconds, Fixture, Language, Player, PlayerId }
import ./scorebook { DeliveryId, Entry, Scorebook }

// English is 30 seconds behind the ground, and Hindi is two minutes behind.
pub const final_json = `
  {"title":"The final","teams":[
  {"name":"India","players":[
    {"id":"kohli","name":"Virat Kohli","names":{"hi":"विराट कोहली"}},
    {"id":"gill","name":"Shubman Gill"},
    {"id":"pant","name":"Rishabh Pant"}]},
  {"name":"Australia","players":[
    {"id":"starc","name":"Mitchell Starc"},
    {"id":"lyon","name":"Nathan Lyon"}]}],
  "delay_seconds":{"en":30,"hi":120}}
  `

pub fn final() -> Fixture {
  json.try_decode<Fixture>(final_json) else panic("a valid sample")
}

// The same, but India have ten more batters, and Australia have Head.
pub fn full_sides() -> Fixture {
  var fixture = final()
  for n in 1..=10 {
    fixture.teams[0].players.push(Player { id: "batter-{n}", name: "Batter {n}" })
  }

  fixture.teams[1].players.push(Player { id: "head", name: "Travis Head" })
  fixture
}

// That match, with only these broadcasts, each of which is so many seconds behind.
pub fn with_delays(take fixture: Fixture, delays: [(Language, DelaySeconds)]) -> Fixture {
  Fixture { ..fixture, delay_seconds: Map.of_pairs(delays) }
}

// A ball from Starc in India's first innings.
pub fn faced(batter: PlayerId, runs: Runs, kind: Kind = :fair) -> Ball {
  Ball { innings: 1, batter, bowler: "starc", kind, runs }
}

pub fn bowled(batter: PlayerId) -> Ball {
  Ball { ..faced(batter, 0), wicket: Wicket { player: batter, how: :bowled } }
}

// A ball to Kohli on which `player` is out.
pub fn dismissal(player: PlayerId, how: Dismissal, runs: Runs = 0) -> Ball {
  Ball { ..faced("kohli", runs), wicket: Wicket { player, how } }
}

// The milestone of Kohli's wicket, as it's sent.
pub const kohli_out = `{"kind":"wicket","player":"kohli"}`

pub fn second(n: Int) -> Moment { Moment.epoch() + Duration.from_seconds(n) }

// A book in which delivery n was recorded at second n.
pub fn book_of(balls: [Ball]) -> Scorebook {
  var book = Scorebook([])
  for at, ball in balls {
    book.enter(Entry { at: second(at + 1), delivery: at + 1, ball })
  }

  book
}

// The book, with a missed ball put in before that delivery.
pub fn with_missed(take book: Scorebook, before: DeliveryId, ball: Ball) -> Scorebook {
  book.enter(Entry { at: second(book.revision() + 1), delivery: book.order.size + 1, ball, before })
  book
}
