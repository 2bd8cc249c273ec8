import json { Json }
import server/scenarios { TestClient, anonymous, kill, start, wait }
import ./ball { Runs }
import ./fixture { DelaySeconds, Language }
import ./samples { bowled, faced, final, full_sides, with_delays }
import ./scenes { correct, put_before, record, sign_up, with_crew, with_server }

const to_starc = Ball { innings: 1, batter: "starc", bowler: "kohli" }

test "there's no headline until something counts" {
  expect headline(final(), []) is none
  expect headline(final(), [faced("kohli", 0, :dead)]) is none
  expect headline(final(), [faced("kohli", 0)]) == "India 0/0 (0.1)"
}

test "a side is all out at ten wickets, and no sooner" {
  expect headline(final(), List.filled(9, bowled("kohli"))) == "India 0/9 (1.3)"
  expect headline(final(), List.filled(10, bowled("kohli"))) == "India 0 all out (1.4)"
}

test "innings go by their numbers, and a side may bat twice running" {
  balls = [
    Ball { ..faced("kohli", 4), innings: 4 },
    Ball { ..faced("gill", 3), innings: 3 },
    Ball { ..to_starc, runs: 1 },
  ]

  expect headline(final(), balls) == "Australia 1/0 (0.1), India 3/0 (0.1), India 4/0 (0.1)"
}

test "a struck-out ball doesn't say who's batting" {
  struck_out = Ball { ..to_starc, kind: :dead }
  expect headline(final(), [struck_out, faced("kohli", 2), struck_out]) == "India 2/0 (0.1)"
}

// The rest read the headline from the server, by `GET /matches/:id`.

// Full sides, and one broadcast, which has no delay.
fn live_match() -> Fixture { with_delays(full_sides(), [("en", 0)]) }

fn head(innings: InningsNumber, runs: Runs) -> Ball {
  Ball { innings, batter: "head", bowler: "kohli", runs }
}

// A null is refused, so this is none only if the field is left out.
data Listed { headline: Text? }
Listed is Json { null_is_none = false }

fn headline_of(game: Str, reader: TestClient = anonymous()) -> Text? {
  reply = reader.get(game)
  expect reply.status() == 200
  json.decode<Listed>(reply.body).headline
}

test "a match has no headline until something counts, and then nothing else changes"
    with scenarios {
  with_server(() => {
    sam = sign_up("sam")
    created = sam.post("/matches", json.encode(live_match()))
    game = "/matches/{created.text_at("id")}"
    expect not created.body.contains("headline")
    expect anonymous().get(game).body == created.body

    expect record(sam, game, faced("kohli", 0, :dead)).status() == 201
    expect anonymous().get(game).body == created.body

    _ = record(sam, game, faced("kohli", 0))
    expect anonymous().get(game).body.replace(`,"headline":"India 0/0 (0.1)"`, "") == created.body
    expect headline_of(game) == "India 0/0 (0.1)"
    expect anonymous().get("/matches/nowhere").status() == 404
  })
}

test "everyone gets the same headline, and it outlasts a restart" with scenarios {
  with_crew(live_match(), (game, sam, _) => {
    readers = [sam, sign_up("bo"), anonymous()]
    for runs in [1, 0, 0, 6, 1, 2] { _ = record(sam, game, faced("kohli", runs)) }
    for ball in [faced("kohli", 0, :wide), bowled("kohli")] { _ = record(sam, game, ball) }
    for reader in readers { expect headline_of(game, reader) == "India 11/1 (1.1)" }

    kill()
    start([])
    for reader in readers { expect headline_of(game, reader) == "India 11/1 (1.1)" }
  })
}

test "a side is all out until its tenth wicket is corrected" with scenarios {
  with_crew(live_match(), (game, sam, _) => {
    _ = record(sam, game, faced("kohli", 4))
    for n in 1..=10 { _ = record(sam, game, bowled("batter-{n}")) }
    expect headline_of(game) == "India 4 all out (1.5)"

    _ = record(sam, game, head(2, 6))
    expect headline_of(game) == "India 4 all out (1.5), Australia 6/0 (0.1)"

    _ = correct(sam, game, 11, faced("batter-10", 0))
    expect headline_of(game) == "India 4/9 (1.5), Australia 6/0 (0.1)"
  })
}

test "a card with only penalty runs has its team" with scenarios {
  with_crew(live_match(), (game, sam, _) => {
    expect record(sam, game, Ball { ..head(1, 0), kind: :dead }).status() == 201
    _ = record(sam, game, Ball { ..faced("kohli", 0, :dead), penalty: 5 })
    expect headline_of(game) == "India 5/0 (0.0)"
  })
}

test "a headline has the innings by their numbers, and drops one that loses its card"
    with scenarios {
  with_crew(live_match(), (game, sam, _) => {
    for ball in [faced("kohli", 4), head(3, 2), head(2, 1)] { _ = record(sam, game, ball) }
    expect headline_of(game) == "India 4/0 (0.1), Australia 1/0 (0.1), Australia 2/0 (0.1)"

    _ = correct(sam, game, 3, Ball { ..head(2, 0), kind: :dead })
    expect headline_of(game) == "India 4/0 (0.1), Australia 2/0 (0.1)"
  })
}

test "a headline follows a missed ball" with scenarios {
  with_crew(live_match(), (game, sam, _) => {
    for _ in 0..6 { _ = record(sam, game, faced("kohli", 1)) }
    expect headline_of(game) == "India 6/0 (1.0)"

    _ = put_before(sam, game, 3, faced("kohli", 4))
    expect headline_of(game) == "India 10/0 (1.1)"
  })
}

test "a team's name is printed as it was given" with scenarios {
  var fixture = live_match()
  fixture.teams[0].name = `भारत {A}`
  with_crew(fixture, (game, sam, _) => {
    for ball in [head(1, 1), Ball { ..faced("kohli", 2), innings: 2 }] {
      _ = record(sam, game, ball)
    }

    expect headline_of(game) == `Australia 1/0 (0.1), भारत {A} 2/0 (0.1)`
  })
}

test "a headline waits for the slowest broadcast, even for the crew" with scenarios {
  delays: List<(Language, DelaySeconds)> = each(
    [("en", 120), ("hi", 30), ("ta", 0)],
    [("en", 0), ("hi", 120), ("ta", 30)],
    [("en", 30), ("hi", 0), ("ta", 120)],
    [("en", 120), ("hi", 120)],
  )

  with_crew(with_delays(full_sides(), delays), (game, sam, _) => {
    readers = [sam, sign_up("bo"), anonymous()]
    _ = record(sam, game, bowled("kohli"))
    wait(119s)
    for reader in readers { expect headline_of(game, reader) is none }
    wait(1s)
    for reader in readers { expect headline_of(game, reader) == "India 0/1 (0.1)" }
  })
}

test "a headline doesn't give away a correction, a missed ball or who bats next" with scenarios {
  with_crew((game, sam, _) => {
    _ = record(sam, game, faced("kohli", 4))
    wait(120s)
    _ = correct(sam, game, 1, Ball { innings: 1, batter: "starc", bowler: "kohli", runs: 4 })
    _ = put_before(sam, game, 1, Ball { innings: 1, batter: "lyon", bowler: "kohli", runs: 1 })
    _ = record(sam, game, Ball { ..faced("kohli", 0), innings: 2 })
    wait(119s)
    expect headline_of(game) == "India 4/0 (0.1)"
    wait(1s)
    expect headline_of(game) == "Australia 5/0 (0.2), India 0/0 (0.1)"
  })
}

test "a match with no broadcast has no headline, and a new delay applies at once" with scenarios {
  with_crew(with_delays(full_sides(), []), (game, sam, _) => {
    _ = record(sam, game, faced("kohli", 4))
    wait(1h)
    _ = record(sam, game, bowled("kohli"))
    expect headline_of(game) is none and headline_of(game, sam) is none

    _ = sam.put("{game}/feeds/en", `{"delay_seconds":0}`)
    expect headline_of(game) == "India 4/1 (0.2)"
    _ = sam.put("{game}/feeds/hi", `{"delay_seconds":60}`)
    expect headline_of(game) == "India 4/0 (0.1)"
    _ = sam.put("{game}/feeds/en", `{"delay_seconds":604800}`)
    expect headline_of(game) is none
  })
}
