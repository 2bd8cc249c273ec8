// Putting a missed ball in its place.
import json
import tasks
import server/scenarios { TestClient, anonymous, kill, start, wait }
import ./ball { Ball }
import ./samples { bowled, dismissal, faced }
import ./scenes {
  cards, celebrate, comment, correct, feed, hire, put_before, record, sign_up, with_server,
}

with scenarios

const fixture = `
  {"title":"The final","delay_seconds":{"en":3},"teams":[
  {"name":"India","players":[
    {"id":"kohli","name":"Kohli"},{"id":"gill","name":"Gill"},{"id":"rohit","name":"Rohit"}]},
  {"name":"Australia","players":[{"id":"starc","name":"Starc"}]}]}
  `

// These balls have all aired. The scenario is given the match's path, Sam and Ann.
fn after(balls: [Ball], scenario: fn(Text, TestClient, TestClient)) {
  with_server(() => {
    (sam, ann) = (sign_up("sam"), sign_up("ann"))
    game = "/matches/{sam.post("/matches", fixture).text_at("id")}"
    _ = hire(sam, game, "ann")
    for ball in balls { _ = record(sam, game, ball) }
    wait(3s)
    scenario(game, sam, ann)
  })
}

fn the_over() -> List<Ball> { [1, 0, 0, 6, 1, 2].map(runs => faced("kohli", runs)) }

fn english_cards(game: Str) -> List<Text> { cards(anonymous(), "{game}/feeds/en/score") }

data Listed is json.Json { id: Int, label: Text }
data Listing is json.Json { deliveries: List<Listed> }

fn listed(crew: TestClient, game: Str) -> List<Listed> {
  json.decode<Listing>(crew.get("{game}/deliveries").body).deliveries
}

// The bodies of the English score and feed.
fn english(game: Str) -> List<Text> {
  ["score", "lines"].map(route => "{anonymous().get("{game}/feeds/en/{route}").body}")
}

test "a missed ball renumbers the later ones, for the crew at once and for viewers when it airs" {
  after(the_over(), (game, sam, ann) => {
    _ = comment(ann, game, "en", 2, `No run, {total}`)
    _ = comment(ann, game, "en", 4, `Six! {total}`)
    _ = comment(ann, game, "en", 6, `Two, after the six at {ball@4}`)
    before = english(game)

    missed = put_before(sam, game, 3, faced("kohli", 4))
    expect (missed.status(), missed.int_at("delivery.id"), missed.text_at("delivery.label"))
      == (201, 7, "0.3")
    expect missed.json_at("returned_lines") == "[]"
    expect missed.json_at("renumbered")
      == `[{"id":3,"was":"0.3","now":"0.4"},{"id":4,"was":"0.4","now":"0.5"},`
        + `{"id":5,"was":"0.5","now":"0.6"},{"id":6,"was":"0.6","now":"1.1"}]`
    expect english(game) == before and english_cards(game) == ["10/0 (1.0)"]

    wait(3s)
    if each(false, true) {
      kill()
      start([])
    }

    expect listed(ann, game).map(it => it.id) == [1, 2, 7, 3, 4, 5, 6]
    expect cards(ann, "{game}/score") == ["14/0 (1.1)"] and english_cards(game) == ["14/0 (1.1)"]
    expect feed(game, "en") == ["1.1 Two, after the six at 0.5", "0.5 Six! 11", "0.2 No run, 1"]
    next = record(sam, game, faced("kohli", 0))
    expect (next.int_at("id"), next.text_at("label")) == (8, "1.2")
  })
}

test "a milestone that a missed ball moves comes back, and stays on air until that ball does" {
  after(the_over(), (game, sam, ann) => {
    ten = `{"kind":"team_runs","runs":10}`
    id = celebrate(ann, game, 6, "Ten up", ten).text_at("id")
    _ = celebrate(ann, game, 4, "He's away", `{"kind":"batter_runs","player":"kohli","runs":6}`)

    expect put_before(sam, game, 3, faced("kohli", 4)).json_at("returned_lines")
      == json.encode([id])
    expect ann.get("{game}/lines/{id}").int_at("returned.corrected_delivery") == 7
    refused = ann.delete("{game}/lines/{id}")
    expect (refused.status(), refused.text_at("error")) == (409, "still_on_air")
    expect celebrate(ann, game, 4, "Ten up with a six", ten).text_at("status") == "held"
    expect feed(game, "en") == ["0.6 Ten up", "0.4 He's away"]

    wait(3s)
    expect feed(game, "en") == ["0.5 Ten up with a six", "0.5 He's away"]
  })
}

test "a missed ball can have another put before it, and can be struck out" {
  after(the_over(), (game, sam, ann) => {
    wide = put_before(sam, game, 1, faced("kohli", 0, :wide))
    expect (wide.int_at("delivery.id"), wide.text_at("delivery.label")) == (7, "0.1")
    expect wide.json_at("renumbered") == "[]"
    expect put_before(sam, game, 1, faced("rohit", 2)).int_at("delivery.id") == 8
    expect put_before(sam, game, 7, faced("rohit", 1)).int_at("delivery.id") == 9

    expect listed(ann, game).map(it => it.id) == [9, 7, 8, 1, 2, 3, 4, 5, 6]
    expect listed(ann, game).map(it => it.label).join(" ") == "0.1 0.2 0.2 0.3 0.4 0.5 0.6 1.1 1.2"
    expect cards(ann, "{game}/score") == ["14/0 (1.2)"]
    expect ann.get("{game}/score").json_at("innings.0.batters")
      == `{"rohit":{"runs":3,"balls":2},"kohli":{"runs":10,"balls":6}}`

    expect correct(sam, game, 8, faced("rohit", 0, :dead)).int_at("delivery.id") == 8
    expect cards(ann, "{game}/score") == ["12/0 (1.1)"]
    expect listed(ann, game).last() == Listed { id: 6, label: "1.1" }
  })
}

test "any number of missed balls can go in one gap" {
  after([faced("kohli", 1)], (game, sam, ann) => {
    for id in 1..=300 {
      expect put_before(sam, game, id, faced("kohli", 1)).status() == 201
    }

    all = listed(ann, game)
    expect all.map(it => it.id) == List.filled_by(301, at => 301 - at)
    expect (all[0].label, all[300].label) == ("0.1", "50.1")
    expect cards(ann, "{game}/score") == ["301/0 (50.1)"]
  })
}

test "a refused ball changes nothing, and uses up no id" {
  after([faced("kohli", 1), bowled("kohli")], (game, sam, ann) => {
    (before, dot) = (listed(sam, game), faced("kohli", 0))
    others = [ann, sign_up("bo"), anonymous()]
    for delivery in [1, 99] {
      expect others.map(it => put_before(it, game, delivery, dot).status()) == [403, 404, 401]
    }

    for delivery in [-1, 0, 3, Int.max_value()] {
      expect put_before(sam, game, delivery, dot).status() == 404
    }

    expect sam.post("{game}/deliveries/1/before", `{"innings":1}`).status() == 400
    swapped = Ball { innings: 1, batter: "starc", bowler: "kohli" }
    for ball in [faced("root", 1), dismissal("kohli", :lbw), swapped] {
      expect put_before(sam, game, 1, ball).status() == 422
    }

    expect listed(sam, game) == before
    expect put_before(sam, game, 1, dot).int_at("delivery.id") == 3
  })
}

fn put_single(scorer: TestClient, game: Str, key: Int) -> scenarios.Reply {
  put_before(scorer.with_header("idempotency-key", "ball-{key}"), game, 2, faced("kohli", 1))
}

test "whatever fails, an acknowledged missed ball is kept and a retry doesn't put it in twice" {
  after([faced("kohli", 0), faced("kohli", 0)], (game, sam, _) => {
    replies = simulate(() => tasks.map_index(3, key => put_single(sam, game, key)))
    expect listed(sam, game).size >= 2 + replies.count(reply => reply.end is :status(201))

    retries = tasks.map_index(3, key => put_single(sam, game, key))
    expect retries.map(reply => reply.int_at("delivery.id")).sorted() == [3, 4, 5]
    expect listed(sam, game).map(it => it.id) == [1, 3, 4, 5, 2]
  })
}

test "whatever fails, a milestone that races a missed ball is refused or returned" {
  after([faced("kohli", 1)], (game, sam, ann) => {
    _ = simulate(() => tasks.map_index(3, task => {
      if task == 1 { return put_before(sam, game, 1, faced("kohli", 4)) }
      celebrate(ann, game, 1, "They're away", `{"kind":"team_runs","runs":1}`)
    }))

    written = ann.get("{game}/lines").int_at("lines.size")
    returned = if listed(sam, game).size == 2 { written } else { 0 }
    expect ann.get("{game}/returned-lines").int_at("lines.size") == returned
    wait(96h)  // The simulation may have set the clock back.
    expect feed(game, "en").size == written - returned
  })
}
