import tasks
import server/scenarios { TestClient, anonymous, wait }
import ./ball { Ball }
import ./samples { bowled, dismissal, faced }
import ./scenes { live_cards, new_match, sign_up, with_server }

with scenarios

test "the score is rebuilt from the deliveries" {
  with_server(() => {
    sam = sign_up("sam")
    game = new_match(sam)
    first =
      sam.post("{game}/deliveries", `{"innings":1,"batter":"kohli","bowler":"starc","runs":4}`)
    expect (first.status(), first.int_at("id"), first.text_at("label")) == (201, 1, "0.1")
    expect scenes.record(sam, game, faced("kohli", 0, :wide)).text_at("label") == "0.2"
    expect scenes.record(sam, game, bowled("kohli")).text_at("label") == "0.2"

    expect sam.get("{game}/deliveries").text_at("deliveries.1.kind") == "wide"
    expect sam.get("{game}/score").json_at("innings.0")
      == `{"innings":1,"total":5,"wickets":1,"overs":"0.2",`
        + `"batters":{"kohli":{"runs":4,"balls":2,"out":"bowled"}},`
        + `"extras":{"wides":1,"no_balls":0,"byes":0,"leg_byes":0,"penalty":0}}`
  })
}

test "an impossible delivery is refused, with the reason" {
  with_server(() => {
    sam = sign_up("sam")
    game = new_match(sam)
    refused = scenes.record(sam, game, faced("root", 1))
    expect (refused.status(), refused.text_at("message"))
      == (422, "the batter isn't in either team")
    expect sam.get("{game}/deliveries").int_at("deliveries.size") == 0
  })
}

test "a reclassified delivery renumbers the balls after it, and moves its runs" {
  with_server(() => {
    sam = sign_up("sam")
    game = new_match(sam)
    for _ in 0..7 { _ = scenes.record(sam, game, faced("kohli", 2)) }

    corrected = scenes.correct(sam, game, 5, faced("kohli", 2, :wide))
    expect (corrected.int_at("delivery.id"), corrected.text_at("delivery.label")) == (5, "0.5")
    expect corrected.json_at("renumbered")
      == `[{"id":6,"was":"0.6","now":"0.5"},{"id":7,"was":"1.1","now":"0.6"}]`

    score = sam.get("{game}/score")
    expect score.int_at("innings.0.total") == 15
    expect score.int_at("innings.0.batters.kohli.runs") == 12
    expect score.int_at("innings.0.extras.wides") == 3

    expect scenes.correct(sam, game, 5, faced("kohli", 2, :wide)).int_at("renumbered.size") == 0
    expect scenes.correct(sam, game, 5, faced("kohli", 2)).text_at("renumbered.1.now") == "1.1"
  })
}

test "a correction has to be possible, and of a recorded delivery" {
  with_server(() => {
    sam = sign_up("sam")
    game = new_match(sam)
    _ = scenes.record(sam, game, faced("kohli", 2))
    expect scenes.correct(sam, game, 1, faced("root", 1)).status() == 422
    for delivery in [-1, 0, 2, Int.max_value()] {
      expect scenes.correct(sam, game, delivery, faced("kohli", 1)).status() == 404
    }
  })
}

fn expect_impossible(reply: scenarios.Reply) {
  expect (reply.status(), reply.text_at("error")) == (422, "impossible_delivery")
}

// Why that ball can't be recorded next.
fn refusal(scorer: TestClient, game: Str, ball: Ball) -> Text {
  reply = scenes.record(scorer, game, ball)
  expect_impossible(reply)
  reply.text_at("message")
}

test "a batter who's out faces no later ball in that innings, however it's entered" {
  with_server(() => {
    sam = sign_up("sam")
    game = new_match(sam)
    _ = scenes.record(sam, game, bowled("kohli"))
    expect_impossible(scenes.record(sam, game, faced("kohli", 4)))
    expect scenes.record(sam, game, faced("gill", 4)).int_at("id") == 2
    expect_impossible(scenes.correct(sam, game, 2, faced("kohli", 4)))
    expect_impossible(scenes.put_before(sam, game, 2, faced("kohli", 1)))

    expect scenes.put_before(sam, game, 1, faced("kohli", 1)).status() == 201
    expect scenes.record(sam, game, Ball { ..faced("kohli", 1), innings: 3 }).status() == 201
  })
}

test "only a dead ball can follow the tenth wicket" {
  with_server(() => {
    sam = sign_up("sam")
    game = new_match(sam, samples.full_sides())
    for n in 1..=10 { _ = scenes.record(sam, game, bowled("batter-{n}")) }
    expect_impossible(scenes.record(sam, game, faced("kohli", 6)))

    expect scenes.record(sam, game, Ball { ..faced("kohli", 0, :dead), penalty: 5 }).status() == 201
    wait(2m)
    expect anonymous().get(game).text_at("headline") == "India 5 all out (1.4)"
  })
}

test "a ball that has several things wrong with it is refused for the first" {
  with_server(() => {
    sam = sign_up("sam")
    game = new_match(sam, samples.full_sides())
    _ = scenes.record(sam, game, bowled("kohli"))
    expect refusal(sam, game, bowled("kohli")) == "that player is already out in that innings"
    expect refusal(sam, game, faced("kohli", 4)) == "the batter is already out in that innings"
    expect refusal(sam, game, Ball { innings: 1, batter: "head", bowler: "kohli", runs: 1 })
      == "the other team bats in that innings"
    run_out = Ball { ..dismissal("gill", :run_out), kind: :dead }
    expect scenes.record(sam, game, run_out).status() == 201

    for n in 1..=8 {
      expect scenes.record(sam, game, bowled("batter-{n}")).status() == 201
    }

    expect refusal(sam, game, faced("kohli", 4)) == "the batter is already out in that innings"
    expect refusal(sam, game, faced("pant", 4)) == "that innings is all out"
    expect refusal(sam, game, Ball { ..dismissal("pant", :run_out), kind: :dead })
      == "that innings is all out"
  })
}

test "a correction may add a wicket that later balls contradict, and they can then be mended" {
  with_server(() => {
    sam = sign_up("sam")
    game = new_match(sam)
    for _ in 0..3 { _ = scenes.record(sam, game, faced("kohli", 1)) }
    expect scenes.correct(sam, game, 1, bowled("kohli")).status() == 200
    expect_impossible(scenes.correct(sam, game, 2, faced("kohli", 2)))

    // This changes nothing, so it isn't entered.
    expect scenes.correct(sam, game, 2, faced("kohli", 1)).status() == 200

    expect scenes.correct(sam, game, 2, faced("gill", 1)).status() == 200
    expect scenes.correct(sam, game, 3, faced("kohli", 0, :dead)).status() == 200
    expect live_cards(sam, game) == ["1/1 (0.2)"]
  })
}

test "an outsider can't score a match or see it live" {
  with_server(() => {
    (game, bo) = (new_match(sign_up("sam")), sign_up("bo"))
    expect scenes.record(bo, game, faced("kohli", 1)).status() == 404
    for path in ["{game}/score", "{game}/deliveries"] {
      expect bo.get(path).status() == 404 and anonymous().get(path).status() == 401
    }
  })
}

fn record_single(scorer: TestClient, game: Str, key: Int) -> scenarios.Reply {
  scenes.record(scorer.with_header("idempotency-key", "ball-{key}"), game, faced("kohli", 1))
}

test "whatever fails, an acknowledged delivery is kept and a retry doesn't score it twice" {
  with_server(() => {
    sam = sign_up("sam")
    game = new_match(sam)
    replies = simulate(() => tasks.map_index(3, i => record_single(sam, game, i)))
    acknowledged = replies.count(reply => reply.end is :status(201))
    expect sam.get("{game}/deliveries").int_at("deliveries.size") >= acknowledged

    retries = tasks.map_index(3, i => record_single(sam, game, i))
    expect retries.map(reply => reply.int_at("id")).sorted() == [1, 2, 3]
    expect sam.get("{game}/score").int_at("innings.0.total") == 3
  })
}
