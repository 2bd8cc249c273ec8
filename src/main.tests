// Tests of the whole server, which find each route by themselves.
import server/access_test { Customer }
import server/request_search
import server/scenarios { Reply, TestClient, anonymous, wait }
import server/two_worlds
import ./ball { Ball, Dismissal }
import ./fixture { Fixture, Player, PlayerId }
import ./samples { bowled, dismissal, faced }
import ./scenes {
  celebrate, comment, correct, hire, hold_rewrite, new_match, path_of, put_before, record, sign_up,
  with_server,
}

with scenarios

// A score has no text but its players' ids. So India get a batter for each way of being out, with
// the customer's name in their id, by which the test can tell whose score it's been sent.
fn fixture_for(name: Str) -> Fixture {
  var fixture = samples.final()
  fixture.title = "The final of {name}"
  for at, how in Dismissal.all {
    fixture.teams[0].players.push(Player { id: "{name}-{at}", name: how.name })
  }

  fixture
}

// A customer is the crew of one match.
fn set_up_customer(name: Str) -> Customer {
  (scorer, commentator, spare) = (sign_up(name), sign_up("{name}-voice"), sign_up("{name}-spare"))
  game = new_match(scorer, fixture_for(name))
  _ = hire(scorer, game, "{name}-voice")
  spare_id = hire(scorer, game, "{name}-spare")
  for ball in [faced("kohli", 4), bowled("gill"), faced("kohli", 0, :dead)] {
    _ = record(scorer, game, ball)
  }

  _ = correct(scorer, game, 1, faced("kohli", 4, :no_ball))
  _ = scorer.put("{game}/feeds/en", `{"delay_seconds":0}`)
  _ = comment(commentator, game, "en", 1, "Four, says {name}")
  for writer in [scorer, commentator] {
    _ = celebrate(writer, game, 1, "Five up, says {name}", `{"kind":"team_runs","runs":5}`)
    _ = celebrate(writer, game, 2, "Out, says {name}", `{"kind":"wicket","player":"gill"}`)
  }

  for at, how in Dismissal.all {
    batter: PlayerId = "{name}-{at}"
    _ = record(scorer, game, Ball { ..dismissal(batter, how), innings: 3, batter })
  }

  milestones = [
    (1, `{"kind":"batter_runs","player":"kohli","runs":4}`),
    (1, `{"kind":"team_runs","runs":4}`),
    (4, `{"kind":"bowler_wickets","player":"starc","wickets":1}`),
    (4, `{"kind":"wicket","player":"` + name + `-0"}`),
  ]

  for (delivery, milestone) in milestones {
    line = path_of(game, celebrate(scorer, game, delivery, "At last, says {name}", milestone))
    body = `{"text":"There it is, says ` + name + `","milestone":` + milestone + `}`
    expect scorer.put(line, body).status() == 200
  }

  _ = correct(scorer, game, 2, faced("gill", 0, :dead))
  _ = correct(scorer, game, 3, bowled("pant"))
  _ = put_before(scorer, game, 2, faced("kohli", 0, :dead))
  for at, how in Dismissal.all {
    batter: PlayerId = "{name}-{at}"
    _ = put_before(scorer, game, 3, Ball { ..dismissal(batter, how), innings: 4, batter })
  }

  Customer {
    people: [scorer, commentator],
    leavers: [(spare, scorer.new_request("DELETE", "{game}/commentators/{spare_id}", ""))],
    refused: [
      (commentator, "PUT /matches/:id/feeds/:language"),
      (commentator, "POST PUT /matches/:id/deliveries/*"),
      (commentator, "POST DELETE /matches/:id/commentators/*"),
    ],
  }
}

test "each route keeps crews apart" {
  set_time_limit(5m)

  access_test.run(with_server, set_up_customer, [
    // A scorer may take on any member, including one who also commentates for someone else.
    :shared_input("POST /matches/:id/commentators", "name"),
    // These are for the public.
    :shared("GET /matches/:id"),
    :shared("GET /matches/:id/feeds/:language/score"),
    :shared("GET /matches/:id/feeds/:language/lines"),
  ])
}

test "no sequence of requests breaks a rule" (seed: request_search.Seed) {
  request_search.run(with_server, seed, set_up_customer)
}

// Each of these runs in two worlds, and fails if any route tells an outsider which one they're in.
// `secret` is given the scorer, the match's path and that of a line that's on air, which rests on
// the second ball's single. A review gave a wicket on that ball, and has just aired when the
// outsiders look.
fn hides_from_viewers(secret: fn(TestClient, Str, Str) -> Reply) {
  // An outsider would log in with Sam's password from the scene, and be sent a random token.
  two_worlds.run(with_server, except: ["POST /login"], worlds => {
    (sam, bo) = (sign_up("sam"), sign_up("bo"))
    game = new_match(sam)
    for language in ["en", "hi"] {
      _ = sam.put("{game}/feeds/{language}", `{"delay_seconds":600}`)
    }

    for runs in [0, 1] { _ = record(sam, game, faced("kohli", runs)) }
    _ = comment(sam, game, "hi", 1, `{total}/{wickets}`)
    line = path_of(game, celebrate(sam, game, 2, "They're away", `{"kind":"team_runs","runs":1}`))
    wait(10m)
    _ = correct(sam, game, 2, dismissal("gill", :run_out, runs: 1))
    wait(8m)
    _ = worlds.secretly(owner: sam, outsiders: [bo, anonymous()], () => secret(sam, game, line))

    wait(2m)
    for language in ["en", "hi"] {
      worlds.also_get(["{game}/feeds/{language}/score", "{game}/feeds/{language}/lines?limit=1"])
    }
  })
}

test "viewers can't tell that a wicket has fallen" {
  set_time_limit(5m)
  hides_from_viewers((scorer, game, _) => record(scorer, game, bowled("kohli")))
}

test "viewers can't tell that a ball has been corrected" {
  set_time_limit(5m)
  hides_from_viewers((scorer, game, _) => correct(scorer, game, 1, bowled("kohli")))
}

test "viewers can't tell that a ball has been put in" {
  set_time_limit(5m)
  hides_from_viewers((scorer, game, line) => {
    missed = put_before(scorer, game, 1, faced("kohli", 4))
    expect missed.int_at("returned_lines.size") == 1
    _ = comment(scorer, game, "hi", missed.int_at("delivery.id"), "Four!")
    _ = scorer.delete(line)
    missed
  })
}

test "viewers can't tell that a line is waiting for them" {
  set_time_limit(5m)
  hides_from_viewers((scorer, game, _) => {
    _ = correct(scorer, game, 1, bowled("kohli"))
    comment(scorer, game, "hi", 1, "Out on review!")
  })
}

test "viewers can't tell that a rewrite is waiting for them" {
  set_time_limit(5m)
  hides_from_viewers((scorer, game, line) => {
    hold_rewrite(scorer, line, "A mix-up")
    _ = record(scorer, game, bowled("kohli"))
    hold_rewrite(scorer, line, `A mix-up, and another goes at {ball@3}`)
    scorer.get(line)
  })
}

test "viewers can't tell that a newcomer's name is waiting for them" {
  set_time_limit(5m)
  hides_from_viewers((scorer, game, line) => {
    hold_rewrite(scorer, line, `In comes {player:pant}`)
    comment(scorer, game, "hi", 1, `In comes {player:pant}`)
  })
}

test "viewers can't tell that a milestone has been returned" {
  set_time_limit(5m)
  hides_from_viewers((scorer, game, _) => {
    corrected = correct(scorer, game, 1, faced("kohli", 4))
    expect corrected.int_at("returned_lines.size") == 1
    corrected
  })
}

test "viewers can't tell that a rewrite was returned while it was held" {
  set_time_limit(5m)
  hides_from_viewers((scorer, game, line) => {
    hold_rewrite(scorer, line, "Run out!", `{"kind":"wicket","player":"gill"}`)
    corrected = correct(scorer, game, 2, faced("kohli", 1))
    expect corrected.int_at("returned_lines.size") == 1
    corrected
  })
}

test "viewers can't tell that a returned line's writer has tried to remove it" {
  set_time_limit(5m)
  hides_from_viewers((scorer, game, line) => {
    corrected = correct(scorer, game, 1, faced("kohli", 4))
    _ = scorer.delete(line)
    corrected
  })
}
