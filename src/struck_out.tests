// The lines on a delivery that's struck out, or given to the other team.
import json
import server/scenarios { TestClient, anonymous, consistently, wait }
import ./ball { Ball }
import ./samples { bowled, faced }
import ./scenes { cards, celebrate, comment, correct, feed, hire, hold_rewrite, record, with_crew }

with scenarios

const struck_out = Ball { innings: 1, batter: "kohli", bowler: "starc", kind: :dead }
const australias_six = Ball { innings: 2, batter: "lyon", bowler: "kohli", runs: 6 }

fn returned_by(scorer: TestClient, game: Str, delivery: Int, ball: Ball) -> List<Text> {
  json.decode<List<Text>>(correct(scorer, game, delivery, ball).json_at("returned_lines"))
}

test "striking a delivery out returns its lines, and repairs those that only cite it" {
  with_crew((game, sam, ann) => {
    for runs in [4, 1] { _ = record(sam, game, faced("kohli", runs)) }
    four = comment(ann, game, "en", 1, `Four more, {total}`).text_at("id")
    _ = comment(ann, game, "en", 2, `After {ball@1}, {total}`)
    wait(60s)
    _ = record(sam, game, faced("kohli", 0))
    see = comment(ann, game, "en", 1, `See {ball@3}`).text_at("id")
    wait(5s)

    expect returned_by(sam, game, 1, struck_out) == [four, see]
    for id in [four, see] {
      expect ann.get("{game}/lines/{id}").int_at("returned.corrected_delivery") == 1
    }

    refused = ann.delete("{game}/lines/{four}")
    expect (refused.status(), refused.text_at("error")) == (409, "still_on_air")
    expect consistently(29s, () => feed(game, "en") == ["0.2 After 0.1, 5", "0.1 Four more, 4"])
    wait(1s)
    expect feed(game, "en") == ["0.1 After 0.1, 1"]

    expect ann.put("{game}/lines/{four}", `{"text":"Dead ball"}`).text_at("status") == "on_air"
    expect feed(game, "en") == ["0.1 After 0.1, 1", "0.1 Dead ball"]
  })
}

test "a delivery's lines follow it to another batter, but not to the other team" {
  with_crew((game, sam, ann) => {
    _ = record(sam, game, faced("kohli", 6))
    six = comment(ann, game, "en", 1, `Six for {batter}`).text_at("id")
    five =
      celebrate(ann, game, 1, "India reach five", `{"kind":"team_runs","runs":5}`).text_at("id")
    wait(30s)
    expect returned_by(sam, game, 1, faced("gill", 6)).is_empty()
    wait(30s)
    on_air: List<Text> = ["0.1 India reach five", "0.1 Six for Shubman Gill"]
    expect feed(game, "en") == on_air

    expect returned_by(sam, game, 1, australias_six) == [six, five]
    wait(29s)
    expect feed(game, "en") == on_air
    wait(1s)
    expect feed(game, "en").is_empty()
  })
}

test "an old wording comes down with its delivery, and a returned line isn't listed again" {
  with_crew((game, sam, ann) => {
    _ = record(sam, game, bowled("kohli"))
    out = celebrate(ann, game, 1, "Out!", `{"kind":"wicket","player":"kohli"}`).text_at("id")
    appeal = comment(ann, game, "en", 1, "Big appeal").text_at("id")
    hindi = comment(ann, game, "hi", 1, "आउट!").text_at("id")
    wait(60s)
    expect returned_by(sam, game, 1, faced("kohli", 0)) == [out]
    first_return = ann.get("{game}/lines/{out}").json_at("returned")
    hold_rewrite(ann, "{game}/lines/{appeal}", "Not out")

    wait(10s)
    expect returned_by(sam, game, 1, each(struck_out, australias_six)) == [appeal, hindi]
    expect ann.get("{game}/lines/{out}").json_at("returned") == first_return
    _ = comment(ann, game, "en", 1, "Scrub that")
    wait(29s)
    expect feed(game, "en") == ["0.1 Big appeal"]
    wait(1s)
    expect feed(game, "en") == ["0.1 Scrub that"]
    expect consistently(2m, () => feed(game, "hi").is_empty())
  })
}

test "a dead ball keeps its lines unless it stops counting or changes sides" {
  with_crew((game, sam, ann) => {
    _ = record(sam, game, struck_out)
    line = comment(ann, game, "en", 1, "He pulls out of his run-up").text_at("id")
    expect returned_by(sam, game, 1, Ball { ..struck_out, batter: "gill" }).is_empty()
    if each(false, true) {
      expect returned_by(sam, game, 1, Ball { ..australias_six, kind: :dead, runs: 0 }) == [line]
      return
    }

    for ball in [Ball { ..faced("kohli", 1), innings: 3 }, Ball { ..struck_out, penalty: 5 }] {
      expect returned_by(sam, game, 1, ball).is_empty()
    }

    expect returned_by(sam, game, 1, struck_out) == [line]
  })
}

test "a line stays returned when its ball is struck out and then restored" {
  with_crew((game, sam, ann) => {
    _ = record(sam, game, faced("kohli", 4))
    four = comment(ann, game, "en", 1, "Four!").text_at("id")
    wait(30s)
    expect returned_by(sam, game, 1, struck_out) == [four]
    wait(10s)
    expect returned_by(sam, game, 1, faced("kohli", 4)).is_empty()

    wait(19s)
    expect cards(anonymous(), "{game}/feeds/en/score") == ["4/0 (0.1)"]
    expect feed(game, "en") == ["0.1 Four!"]
    wait(2s)
    expect cards(anonymous(), "{game}/feeds/en/score").is_empty() and feed(game, "en").is_empty()
    wait(10s)
    expect cards(anonymous(), "{game}/feeds/en/score") == ["4/0 (0.1)"]
    expect feed(game, "en").is_empty()
    expect ann.get("{game}/lines/{four}").text_at("status") == "returned"
  })
}

fn returned_texts(writer: TestClient, game: Str) -> List<Text> {
  page = writer.get("{game}/returned-lines")
  List.filled_by(page.int_at("lines.size"), at => page.text_at("lines.{at}.text"))
}

test "each line comes back once and oldest first, even to a writer who has left the crew" {
  with_crew((game, sam, ann) => {
    for runs in [4, 6] { _ = record(sam, game, faced("kohli", runs)) }
    four = comment(ann, game, "en", 1, "Four").text_at("id")
    ten_up = celebrate(ann, game, 2, "Ten up", `{"kind":"team_runs","runs":10}`).text_at("id")
    four_up = celebrate(sam, game, 1, "Four up", `{"kind":"team_runs","runs":4}`).text_at("id")
    _ = comment(ann, game, "en", 2, "Six")
    ann_id = sam.get("{game}/commentators").text_at("commentators.0.id")
    expect sam.delete("{game}/commentators/{ann_id}").status() == 204

    expect returned_by(sam, game, 1, struck_out) == [four, ten_up, four_up]
    expect returned_texts(sam, game) == ["Four up"]
    expect ann.get("{game}/returned-lines").status() == 404
    _ = hire(sam, game, "ann")
    expect returned_texts(ann, game) == ["Four", "Ten up"]
  })
}

test "a delivery has at most 5,000 lines, in all its languages together" {
  set_time_limit(5m)
  with_crew((game, sam, ann) => {
    for _ in 0..2 { _ = record(sam, game, faced("kohli", 1)) }
    ids = List.filled_by(5_000, n => {
      comment(ann, game, if n % 2 == 0 { "en" } else { "hi" }, 1, "A single").text_at("id")
    })

    refused = comment(sam, game, "en", 1, "A single")
    expect (refused.status(), refused.text_at("error")) == (409, "quota")
    expect comment(ann, game, "en", 2, `As at {ball@1}`).status() == 201
    expect ann.put("{game}/lines/{ids[0]}", `{"text":"One"}`).status() == 200
    expect returned_by(sam, game, 1, struck_out) == ids

    expect comment(ann, game, "en", 1, "Dead ball").status() == 409
    expect ann.delete("{game}/lines/{ids[1]}").status() == 204
    expect comment(ann, game, "en", 1, "Dead ball").status() == 201
  })
}
