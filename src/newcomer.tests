// Lines that name a player whom viewers have yet to see take part in the innings.
import server/scenarios { TestClient, consistently, kill, start, wait }
import ./ball { Ball, InningsNumber }
import ./samples { bowled, faced }
import ./scenes {
  cards, celebrate, comment, correct, feed, hold_rewrite, path_of, record, with_crew,
}

with scenarios

// Kohli is bowled while English is still on the ball before, and a line on that ball names Gill.
fn expect_next_batter_to_wait(game: Str, sam: TestClient, ann: TestClient, innings: InningsNumber) {
  dot = record(sam, game, Ball { ..faced("kohli", 0), innings }).int_at("id")
  wait(60s)
  for ball in [bowled("kohli"), faced("gill", 0)] {
    _ = record(sam, game, Ball { ..ball, innings })
  }

  _ = comment(ann, game, "en", dot, `{player:gill} walks out`)
  wait(29s)
  expect feed(game, "en").is_empty()
  wait(1s)
  expect feed(game, "en").size == 1
}

test "the next batter's name waits for the wicket, though they played in an earlier innings" {
  with_crew((game, sam, ann) => {
    _ = record(sam, game, each(faced("gill", 4), Ball {
      innings: 2,
      batter: "lyon",
      bowler: "gill",
    }))

    expect_next_batter_to_wait(game, sam, ann, 3)
  })
}

test "the next batter's name waits for the wicket, though it's on a ball that was struck out" {
  with_crew((game, sam, ann) => {
    _ = record(sam, game, faced("gill", 4))
    _ = correct(sam, game, 1, faced("gill", 0, :dead))
    expect_next_batter_to_wait(game, sam, ann, 1)
  })
}

test "a newcomer's name waits for the moment when it was written, across a restart" {
  with_crew((game, sam, ann) => {
    began = Clock.now()
    _ = record(sam, game, faced("kohli", 0))
    wait(20s)
    _ = comment(ann, game, "en", 1, `No run for {player:kohli}`)
    line = path_of(game, comment(ann, game, "en", 1, `In comes {player:gill}`))
    wait(5s)
    _ = record(sam, game, bowled("kohli"))

    for second in [31s, 49s] {
      wait(began + second - Clock.now())
      expect feed(game, "en") == ["0.1 No run for Virat Kohli"]
      expect ann.get(line).text_at("status") == "held"
      kill()
      start([])
    }

    wait(began + 51s - Clock.now())
    expect feed(game, "en") == ["0.1 In comes Shubman Gill", "0.1 No run for Virat Kohli"]
    expect cards(game, "en") == ["0/0 (0.1)"]
    wait(5s)
    expect cards(game, "en") == ["0/1 (0.2)"]
  })
}

test "a newcomer's name waits in a rewrite too, and a new delay applies to it at once" {
  with_crew((game, sam, ann) => {
    _ = record(sam, game, faced("kohli", 0))
    line = path_of(game, comment(ann, game, "en", 1, "Quiet"))
    wait(5m)
    hold_rewrite(ann, line, `{player:gill} is padded up`)
    wait(29s)
    expect feed(game, "en") == ["0.1 Quiet"]
    wait(2s)
    expect feed(game, "en") == ["0.1 Shubman Gill is padded up"]

    wait(9s)
    expect comment(ann, game, "en", 1, `{runs:gill} so far`).text_at("status") == "held"
    wait(15s)
    expect feed(game, "en") == ["0.1 Shubman Gill is padded up"]
    _ = sam.put("{game}/feeds/en", `{"delay_seconds":10}`)
    expect feed(game, "en") == ["0.1 0 so far", "0.1 Shubman Gill is padded up"]
  })
}

test "a newcomer's name that comes back while it waits for the clock never airs" {
  with_crew((game, sam, ann) => {
    _ = record(sam, game, faced("kohli", 4))
    wait(5m)
    _ = celebrate(ann, game, 1, `Four up, says {player:gill}`, `{"kind":"team_runs","runs":4}`)
    wait(20s)
    expect correct(sam, game, 1, faced("kohli", 1)).int_at("returned_lines.size") == 1
    expect consistently(40s, () => feed(game, "en").is_empty())
  })
}

test "a longer delay takes a newcomer's name back, though the score keeps its ball" {
  with_crew((game, sam, ann) => {
    _ = record(sam, game, faced("kohli", 0))
    wait(2m)
    line = path_of(game, comment(ann, game, "en", 1, `In comes {player:gill}`))
    wait(31s)
    expect ann.get(line).text_at("status") == "on_air"
    expect feed(game, "en") == ["0.1 In comes Shubman Gill"]

    wait(9s)
    _ = sam.put("{game}/feeds/en", `{"delay_seconds":60}`)
    expect ann.get(line).text_at("status") == "held" and feed(game, "en").is_empty()
    expect cards(game, "en") == ["0/0 (0.1)"]
    wait(19s)
    expect feed(game, "en").is_empty()
    wait(2s)
    expect feed(game, "en") == ["0.1 In comes Shubman Gill"]
  })
}

test "a rewrite waits only for what it names, and the wording that it replaces never airs" {
  with_crew((game, sam, ann) => {
    _ = record(sam, game, faced("kohli", 0))
    wait(30s)
    lines = [`A {player:gill}`, `B {player:gill}`, `C {player:gill}`].map(text => {
      path_of(game, comment(ann, game, "en", 1, text))
    })

    wait(10s)
    _ = record(sam, game, faced("gill", 1))
    wait(5s)
    hold_rewrite(ann, lines[1], `B {player:gill}`)
    expect ann.put(lines[2], `{"text":"C"}`).status() == 200
    for pause in [0s, 14s] {
      wait(pause)
      expect feed(game, "en") == ["0.1 C"]
    }

    for pause in [2s, 8s] {
      wait(pause)
      expect feed(game, "en") == ["0.1 C", "0.1 A Shubman Gill"]
    }

    wait(2s)
    expect feed(game, "en") == ["0.1 C", "0.1 B Shubman Gill", "0.1 A Shubman Gill"]
  })
}
