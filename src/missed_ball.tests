// Putting a missed ball in its place.
import json
import tasks
import server/scenarios { TestClient, anonymous, kill, start, wait }
import ./ball { Ball }
import ./fixture { Fixture }
import ./samples { bowled, dismissal, faced, kohli_out }
import ./scenes {
  cards, celebrate, comment, correct, feed, live_cards, path_of, put_before, record, sign_up,
  with_crew,
}

with scenarios

// With the sample's longer names, the last simulation here has more faults than `--thorough` tries.
const short_names = `
  {"title":"The final","delay_seconds":{"en":3},"teams":[
  {"name":"India","players":[
    {"id":"kohli","name":"Kohli"},{"id":"gill","name":"Gill"},{"id":"rohit","name":"Rohit"}]},
  {"name":"Australia","players":[{"id":"starc","name":"Starc"}]}]}
  `

// English is 3 seconds behind, and has shown these balls. The scenario is given the match's path,
// Sam and Ann.
fn after(balls: [Ball], scenario: fn(Text, TestClient, TestClient)) {
  with_crew(json.decode<Fixture>(short_names), (game, sam, ann) => {
    for ball in balls { _ = record(sam, game, ball) }
    wait(3s)
    scenario(game, sam, ann)
  })
}

fn the_over() -> List<Ball> { [1, 0, 0, 6, 1, 2].map(runs => faced("kohli", runs)) }

data Listed is json.Json { id: Int, label: Text }
data Listing is json.Json { deliveries: List<Listed> }

fn listed(crew: TestClient, game: Str) -> List<Listed> {
  json.decode<Listing>(crew.get("{game}/deliveries").body).deliveries
}

// The bodies of the English score and feed.
fn viewer_replies(game: Str) -> List<Text> {
  ["score", "lines"].map(route => "{anonymous().get("{game}/feeds/en/{route}").body}")
}

test "a missed ball renumbers the later ones, for the crew at once and for viewers when it airs" {
  after(the_over(), (game, sam, ann) => {
    _ = comment(ann, game, "en", 2, `No run, {total}`)
    _ = comment(ann, game, "en", 4, `Six! {total}`)
    _ = comment(ann, game, "en", 6, `Two, after the six at {ball@4}`)
    before = viewer_replies(game)

    missed = put_before(sam, game, 3, faced("kohli", 4))
    expect (missed.status(), missed.int_at("delivery.id"), missed.text_at("delivery.label"))
      == (201, 7, "0.3")
    expect missed.json_at("returned_lines") == "[]"
    expect missed.json_at("renumbered")
      == `[{"id":3,"was":"0.3","now":"0.4"},{"id":4,"was":"0.4","now":"0.5"},`
        + `{"id":5,"was":"0.5","now":"0.6"},{"id":6,"was":"0.6","now":"1.1"}]`
    expect viewer_replies(game) == before and cards(game, "en") == ["10/0 (1.0)"]

    wait(3s)
    if each(false, true) {
      kill()
      start([])
    }

    expect listed(ann, game).map(it => it.id) == [1, 2, 7, 3, 4, 5, 6]
    expect live_cards(ann, game) == ["14/0 (1.1)"] and cards(game, "en") == ["14/0 (1.1)"]
    expect feed(game, "en") == ["1.1 Two, after the six at 0.5", "0.5 Six! 11", "0.2 No run, 1"]
    next = record(sam, game, faced("kohli", 0))
    expect (next.int_at("id"), next.text_at("label")) == (8, "1.2")
  })
}

test "a line waits for a missed ball unless it needs only earlier play" {
  after(the_over(), (game, sam, ann) => {
    _ = put_before(sam, game, 3, faced("kohli", 4))
    for (delivery, text) in [
      (7, `Four! {total}`),
      (3, `No run, {total}`),
      (2, "Quiet start"),
      (1, `More at {ball@7}`),
    ] {
      _ = comment(ann, game, "en", delivery, text)
    }

    expect feed(game, "en") == ["0.2 Quiet start"]
    wait(3s)
    expect feed(game, "en")
      == ["0.4 No run, 5", "0.3 Four! 5", "0.2 Quiet start", "0.1 More at 0.3"]

    _ = correct(sam, game, 4, faced("kohli", 4))
    _ = comment(ann, game, "en", 7, "Through the covers")
    expect feed(game, "en")[1] == "0.3 Through the covers"
  })
}

test "a missed wicket stays off the air until its broadcast shows it" {
  after([faced("kohli", 1), faced("gill", 4), faced("gill", 1)], (game, sam, ann) => {
    _ = comment(ann, game, "en", 2, `{batter} for four, {total}/{wickets}`)
    expect put_before(sam, game, 2, bowled("kohli")).int_at("delivery.id") == 4
    _ = celebrate(ann, game, 4, "Bowled him!", kohli_out)
    expect cards(game, "en") == ["6/0 (0.3)"] and feed(game, "en") == ["0.2 Gill for four, 5/0"]

    wait(3s)
    expect cards(game, "en") == ["6/1 (0.4)"]
    expect feed(game, "en") == ["0.3 Gill for four, 5/1", "0.2 Bowled him!"]
    expect put_before(sam, game, 1, dismissal("kohli", :lbw)).status() == 422
    expect put_before(sam, game, 99, faced("kohli", 0)).status() == 404
    expect put_before(ann, game, 1, faced("kohli", 0)).status() == 403
    expect record(sam, game, faced("gill", 0)).int_at("id") == 5
  })
}

test "an innings' last ball goes in before the next innings' first" {
  after([faced("kohli", 4), Ball { ..faced("kohli", 1), innings: 2 }], (game, sam, ann) => {
    _ = comment(ann, game, "en", 2, "The chase is on")
    for _ in 0..2 {
      six = put_before(sam.with_header("idempotency-key", "six"), game, 2, faced("kohli", 6))
      expect (six.status(), six.int_at("delivery.id"), six.text_at("delivery.label"))
        == (201, 3, "0.2")
      expect six.json_at("renumbered") == "[]"
    }

    _ = comment(ann, game, "en", 3, "Six to finish")
    wait(3s)
    expect cards(game, "en") == ["10/0 (0.2)", "1/0 (0.1)"]
    expect feed(game, "en") == ["0.1 The chase is on", "0.2 Six to finish"]
  })
}

test "a milestone that a missed ball moves comes back, and stays on air until that ball does" {
  after(the_over(), (game, sam, ann) => {
    ten = `{"kind":"team_runs","runs":10}`
    written = celebrate(ann, game, 6, "Ten up", ten)
    _ = celebrate(ann, game, 4, "He's away", `{"kind":"batter_runs","player":"kohli","runs":6}`)

    expect put_before(sam, game, 3, faced("kohli", 4)).json_at("returned_lines")
      == json.encode([written.text_at("id")])
    expect ann.get(path_of(game, written)).int_at("returned.corrected_delivery") == 7
    refused = ann.delete(path_of(game, written))
    expect (refused.status(), refused.text_at("error")) == (409, "still_on_air")
    expect celebrate(ann, game, 4, "Ten up with a six", ten).text_at("status") == "held"
    expect feed(game, "en") == ["0.6 Ten up", "0.4 He's away"]

    wait(3s)
    expect feed(game, "en") == ["0.5 Ten up with a six", "0.5 He's away"]
  })
}

test "a missed ball can have another put before it, and can be struck out" {
  after(the_over(), (game, sam, ann) => {
    wide = put_before(sam, game, 1, faced("kohli", 0, :wide))
    expect (wide.int_at("delivery.id"), wide.text_at("delivery.label")) == (7, "0.1")
    expect wide.json_at("renumbered") == "[]"
    expect put_before(sam, game, 1, faced("rohit", 2)).int_at("delivery.id") == 8
    expect put_before(sam, game, 7, faced("rohit", 1)).int_at("delivery.id") == 9

    expect listed(ann, game).map(it => it.id) == [9, 7, 8, 1, 2, 3, 4, 5, 6]
    expect listed(ann, game).map(it => it.label).join(" ") == "0.1 0.2 0.2 0.3 0.4 0.5 0.6 1.1 1.2"
    expect live_cards(ann, game) == ["14/0 (1.2)"]
    expect ann.get("{game}/score").json_at("innings.0.batters")
      == `{"rohit":{"runs":3,"balls":2},"kohli":{"runs":10,"balls":6}}`

    expect correct(sam, game, 8, faced("rohit", 0, :dead)).int_at("delivery.id") == 8
    expect live_cards(ann, game) == ["12/0 (1.1)"]
    expect listed(ann, game).last() == Listed { id: 6, label: "1.1" }
  })
}

test "any number of missed balls can go in one gap" {
  after([faced("kohli", 1)], (game, sam, ann) => {
    for id in 1..=300 {
      expect put_before(sam, game, id, faced("kohli", 1)).status() == 201
    }

    all = listed(ann, game)
    expect all.map(it => it.id) == List.filled_by(301, at => 301 - at)
    expect (all[0].label, all[300].label) == ("0.1", "50.1")
    expect live_cards(ann, game) == ["301/0 (50.1)"]
  })
}

fn page(game: Str, limit: Int, from: Str = "") -> scenarios.Reply {
  anonymous().get("{game}/feeds/en/lines?limit={limit}&from={from}")
}

// The rest of the English feed, read a line at a time.
fn read_on(game: Str, from: Str) -> List<Text> {
  reply = page(game, 1, from)
  texts = List.filled_by(reply.int_at("lines.size"), at => reply.text_at("lines.{at}.text"))
  if reply.body.contains(`"next"`) { texts + read_on(game, reply.text_at("next")) } else { texts }
}

test "a viewer's page doesn't change until a missed ball airs, and they can then carry on" {
  after(the_over(), (game, sam, ann) => {
    for at, text in ["A", "B", "C"] { _ = comment(ann, game, "en", at + 2, text) }
    first = page(game, 2)
    expect (first.text_at("lines.0.text"), first.text_at("lines.1.text")) == ("C", "B")

    _ = put_before(sam, game, 1, faced("kohli", 0))
    expect page(game, 2).body == first.body
    wait(3s)
    expect read_on(game, first.text_at("next")) == ["A"]
    expect page(game, 2, first.text_at("next")).text_at("lines.0.label") == "0.3"
  })
}

test "a viewer carries on wherever a missed ball goes, even if their last line has been removed" {
  (had_missed_ball, sent, gap, is_removed) =
    (each(false, true), each(1..=3), each(1..=3), each(false, true))
  after(the_over()[..3], (game, sam, ann) => {
    if had_missed_ball { _ = put_before(sam, game, 1, faced("kohli", 0)) }
    for (delivery, text) in [(1, "A"), (2, "B"), (2, "C"), (3, "D")] {
      _ = comment(ann, game, "en", delivery, text)
    }

    wait(3s)
    first = page(game, sent)
    missed = put_before(sam, game, gap, faced("kohli", 0)).int_at("delivery.id")
    _ = comment(ann, game, "en", missed, "Missed")
    wait(3s)

    whole = read_on(game, "")
    var expected: List<Text> = ["D", "C", "B", "A"]
    expected.insert([4, 3, 1][gap - 1], "Missed")
    expect whole == expected

    last = "lines.{sent - 1}"
    var resumes = (whole.find(first.text_at("{last}.text")) else panic("it's on air")) + 1
    if is_removed { _ = ann.delete("{game}/lines/{first.text_at("{last}.id")}") }

    // With their line gone, the store's cursor only tells which of the old lines is next.
    if is_removed and not had_missed_ball and whole[resumes] == "Missed" { resumes += 1 }
    expect read_on(game, first.text_at("next")) == whole[resumes..]
  })
}

test "a viewer isn't sent their last line again if a missed ball takes it down and it's rewritten" {
  after(the_over(), (game, sam, ann) => {
    _ = comment(ann, game, "en", 1, "Away")
    ten = path_of(game, celebrate(ann, game, 6, "Ten up", `{"kind":"team_runs","runs":10}`))
    first = page(game, 1)
    _ = put_before(sam, game, 3, faced("kohli", 4))
    _ = comment(ann, game, "en", record(sam, game, faced("kohli", 0)).int_at("id"), "New over")
    wait(3s)

    expect read_on(game, first.text_at("next")) == ["Away"]
    expect ann.put(ten, `{"text":"Two more"}`).text_at("status") == "on_air"
    expect read_on(game, first.text_at("next")) == ["Away"]
  })
}

test "a viewer is at the end if every line that was left for them has gone" {
  after(the_over(), (game, sam, ann) => {
    lines = [1, 2, 3].map(delivery => path_of(game, comment(ann, game, "en", delivery, "A single")))
    first = page(game, 2)
    _ = put_before(sam, game, 1, faced("kohli", 0))
    for line in lines[..each(1..=3)] { _ = ann.delete(line) }
    wait(3s)
    expect read_on(game, first.text_at("next")).is_empty()
  })
}

test "a viewer carries on when the ball that they'd got to is struck out" {
  with_crew((game, sam, ann) => {
    for at, text in ["A", "B", "C"] {
      _ = record(sam, game, faced("kohli", 1))
      _ = comment(ann, game, "en", at + 1, text)
    }

    if each(false, true) { _ = put_before(sam, game, 1, faced("kohli", 0)) }
    wait(30s)
    first = page(game, 1)
    expect (first.int_at("lines.size"), first.text_at("lines.0.text")) == (1, "C")

    for delivery in [2, 3] { _ = correct(sam, game, delivery, faced("kohli", 0, :dead)) }
    wait(30s)
    rest = page(game, 1, first.text_at("next"))
    expect (rest.int_at("lines.size"), rest.text_at("lines.0.text")) == (1, "A")
    expect not rest.body.contains(`"next"`)
  })
}

test "a made-up cursor doesn't find a missed ball that's on its way" {
  after(the_over(), (game, sam, ann) => {
    if each(false, true) { _ = put_before(sam, game, 6, faced("kohli", 0)) }
    for delivery in [1, 5] { _ = comment(ann, game, "en", delivery, "On {delivery}") }
    wait(3s)

    cursors = ["7.z", "8.z", "9.", "3.", "3.%00", "3." + "z".repeat(20_000), "0.z", ".", "junk"]
    before = cursors.map(cursor => read_on(game, cursor))
    missed = put_before(sam, game, 3, faced("kohli", 0)).int_at("delivery.id")
    _ = comment(ann, game, "en", missed, "Missed")
    expect cursors.map(cursor => read_on(game, cursor)) == before

    wait(3s)
    expect read_on(game, "junk") == ["On 5", "Missed", "On 1"]
  })
}

test "a viewer starts again if a longer delay takes back the missed ball that they'd got to" {
  after(the_over(), (game, sam, ann) => {
    for delivery in [1, 2, 5] { _ = comment(ann, game, "en", delivery, "On {delivery}") }
    wait(60s)
    _ = put_before(sam, game, 3, faced("kohli", 0))
    _ = comment(ann, game, "en", 7, "Missed")
    wait(3s)
    (on_missed, on_two) = (page(game, 2).text_at("next"), page(game, 3).text_at("next"))

    _ = sam.put("{game}/feeds/en", `{"delay_seconds":30}`)
    expect read_on(game, on_missed) == ["On 5", "On 2", "On 1"]
    expect read_on(game, on_two) == ["On 1"]
  })
}

test "a refused ball changes nothing, and uses up no id" {
  after([faced("kohli", 1), bowled("kohli")], (game, sam, ann) => {
    (before, dot) = (listed(sam, game), faced("kohli", 0))
    others = [ann, sign_up("bo"), anonymous()]
    for delivery in [1, 99] {
      expect others.map(it => put_before(it, game, delivery, dot).status()) == [403, 404, 401]
    }

    for delivery in [-1, 0, 3, Int.max_value()] {
      expect put_before(sam, game, delivery, dot).status() == 404
    }

    expect sam.post("{game}/deliveries/1/before", `{"innings":1}`).status() == 400
    swapped = Ball { innings: 1, batter: "starc", bowler: "kohli" }
    for ball in [faced("root", 1), dismissal("kohli", :lbw), swapped] {
      expect put_before(sam, game, 1, ball).status() == 422
    }

    expect listed(sam, game) == before
    expect put_before(sam, game, 1, dot).int_at("delivery.id") == 3
  })
}

fn put_single(scorer: TestClient, game: Str, key: Int) -> scenarios.Reply {
  put_before(scorer.with_header("idempotency-key", "ball-{key}"), game, 2, faced("kohli", 1))
}

test "whatever fails, an acknowledged missed ball is kept and a retry doesn't put it in twice" {
  after([faced("kohli", 0), faced("kohli", 0)], (game, sam, _) => {
    replies = simulate(() => tasks.map_index(3, key => put_single(sam, game, key)))
    expect listed(sam, game).size >= 2 + replies.count(reply => reply.end is :status(201))

    retries = tasks.map_index(3, key => put_single(sam, game, key))
    expect retries.map(reply => reply.int_at("delivery.id")).sorted() == [3, 4, 5]
    expect listed(sam, game).map(it => it.id) == [1, 3, 4, 5, 2]
  })
}

test "whatever fails, a milestone that races a missed ball is refused or returned" {
  after([faced("kohli", 1)], (game, sam, ann) => {
    _ = simulate(() => tasks.map_index(3, task => {
      if task == 1 { return put_before(sam, game, 1, faced("kohli", 4)) }
      celebrate(ann, game, 1, "They're away", `{"kind":"team_runs","runs":1}`)
    }))

    written = ann.get("{game}/lines").int_at("lines.size")
    returned = if listed(sam, game).size == 2 { written } else { 0 }
    expect ann.get("{game}/returned-lines").int_at("lines.size") == returned
    wait(96h)  // The simulation may have set the clock back.
    expect feed(game, "en").size == written - returned
  })
}
