// The lines on a delivery that's struck out, or given to the other team.
import json
import server/scenarios { TestClient, consistently, wait }
import ./ball { Ball }
import ./samples { bowled, faced, kohli_out }
import ./scenes {
  cards, celebrate, comment, correct, feed, hire, hold_rewrite, path_of, record, with_crew,
}

with scenarios

const struck_out = Ball { innings: 1, batter: "kohli", bowler: "starc", kind: :dead }
const australias_six = Ball { innings: 2, batter: "lyon", bowler: "kohli", runs: 6 }

// Makes the correction, and gives the paths of the lines that it returns.
fn returned_by(scorer: TestClient, game: Str, delivery: Int, ball: Ball) -> List<Text> {
  ids = json.decode<List<Text>>(correct(scorer, game, delivery, ball).json_at("returned_lines"))
  ids.map(id => "{game}/lines/{id}")
}

test "striking a delivery out returns its lines, and repairs those that only cite it" {
  with_crew((game, sam, ann) => {
    for runs in [4, 1] { _ = record(sam, game, faced("kohli", runs)) }
    four = path_of(game, comment(ann, game, "en", 1, `Four more, {total}`))
    _ = comment(ann, game, "en", 2, `After {ball@1}, {total}`)
    wait(60s)
    _ = record(sam, game, faced("kohli", 0))
    see = path_of(game, comment(ann, game, "en", 1, `See {ball@3}`))
    wait(5s)

    expect returned_by(sam, game, 1, struck_out) == [four, see]
    for line in [four, see] {
      expect ann.get(line).int_at("returned.corrected_delivery") == 1
    }

    refused = ann.delete(four)
    expect (refused.status(), refused.text_at("error")) == (409, "still_on_air")
    expect consistently(29s, () => feed(game, "en") == ["0.2 After 0.1, 5", "0.1 Four more, 4"])
    wait(1s)
    expect feed(game, "en") == ["0.1 After 0.1, 1"]

    expect ann.put(four, `{"text":"Dead ball"}`).text_at("status") == "on_air"
    expect feed(game, "en") == ["0.1 After 0.1, 1", "0.1 Dead ball"]
  })
}

test "a delivery's lines follow it to another batter, but not to the other team" {
  with_crew((game, sam, ann) => {
    _ = record(sam, game, faced("kohli", 6))
    six = path_of(game, comment(ann, game, "en", 1, `Six for {batter}`))
    five =
      path_of(game, celebrate(ann, game, 1, "India reach five", `{"kind":"team_runs","runs":5}`))
    wait(30s)
    expect returned_by(sam, game, 1, faced("gill", 6)).is_empty()
    wait(30s)
    on_air: List<Text> = ["0.1 India reach five", "0.1 Six for Shubman Gill"]
    expect feed(game, "en") == on_air

    expect returned_by(sam, game, 1, australias_six) == [six, five]
    wait(29s)
    expect feed(game, "en") == on_air
    wait(1s)
    expect feed(game, "en").is_empty()
  })
}

test "an old wording comes down with its delivery, and a returned line isn't listed again" {
  with_crew((game, sam, ann) => {
    _ = record(sam, game, bowled("kohli"))
    out = path_of(game, celebrate(ann, game, 1, "Out!", kohli_out))
    appeal = path_of(game, comment(ann, game, "en", 1, "Big appeal"))
    hindi = path_of(game, comment(ann, game, "hi", 1, "आउट!"))
    wait(60s)
    expect returned_by(sam, game, 1, faced("kohli", 0)) == [out]
    first_return = ann.get(out).json_at("returned")
    hold_rewrite(ann, appeal, "Not out")

    wait(10s)
    expect returned_by(sam, game, 1, each(struck_out, australias_six)) == [appeal, hindi]
    expect ann.get(out).json_at("returned") == first_return
    _ = comment(ann, game, "en", 1, "Scrub that")
    wait(29s)
    expect feed(game, "en") == ["0.1 Big appeal"]
    wait(1s)
    expect feed(game, "en") == ["0.1 Scrub that"]
    expect consistently(2m, () => feed(game, "hi").is_empty())
  })
}

test "a dead ball keeps its lines unless it stops counting or changes sides" {
  with_crew((game, sam, ann) => {
    _ = record(sam, game, struck_out)
    line = path_of(game, comment(ann, game, "en", 1, "He pulls out of his run-up"))
    expect returned_by(sam, game, 1, Ball { ..struck_out, batter: "gill" }).is_empty()
    if each(false, true) {
      expect returned_by(sam, game, 1, Ball { ..australias_six, kind: :dead, runs: 0 }) == [line]
      return
    }

    for ball in [Ball { ..faced("kohli", 1), innings: 3 }, Ball { ..struck_out, penalty: 5 }] {
      expect returned_by(sam, game, 1, ball).is_empty()
    }

    expect returned_by(sam, game, 1, struck_out) == [line]
  })
}

test "a line stays returned when its ball is struck out and then restored" {
  with_crew((game, sam, ann) => {
    _ = record(sam, game, faced("kohli", 4))
    four = path_of(game, comment(ann, game, "en", 1, "Four!"))
    wait(30s)
    expect returned_by(sam, game, 1, struck_out) == [four]
    wait(10s)
    expect returned_by(sam, game, 1, faced("kohli", 4)).is_empty()

    wait(19s)
    expect cards(game, "en") == ["4/0 (0.1)"]
    expect feed(game, "en") == ["0.1 Four!"]
    wait(2s)
    expect cards(game, "en").is_empty() and feed(game, "en").is_empty()
    wait(10s)
    expect cards(game, "en") == ["4/0 (0.1)"]
    expect feed(game, "en").is_empty()
    expect ann.get(four).text_at("status") == "returned"
  })
}

fn returned_texts(writer: TestClient, game: Str) -> List<Text> {
  page = writer.get("{game}/returned-lines")
  List.filled_by(page.int_at("lines.size"), at => page.text_at("lines.{at}.text"))
}

test "each line comes back once and oldest first, even to a writer who has left the crew" {
  with_crew((game, sam, ann) => {
    for runs in [4, 6] { _ = record(sam, game, faced("kohli", runs)) }
    four = path_of(game, comment(ann, game, "en", 1, "Four"))
    ten_up = path_of(game, celebrate(ann, game, 2, "Ten up", `{"kind":"team_runs","runs":10}`))
    four_up = path_of(game, celebrate(sam, game, 1, "Four up", `{"kind":"team_runs","runs":4}`))
    _ = comment(ann, game, "en", 2, "Six")
    ann_id = sam.get("{game}/commentators").text_at("commentators.0.id")
    expect sam.delete("{game}/commentators/{ann_id}").status() == 204

    expect returned_by(sam, game, 1, struck_out) == [four, ten_up, four_up]
    expect returned_texts(sam, game) == ["Four up"]
    expect ann.get("{game}/returned-lines").status() == 404
    _ = hire(sam, game, "ann")
    expect returned_texts(ann, game) == ["Four", "Ten up"]
  })
}

test "a delivery has at most 5,000 lines, in all its languages together" {
  set_time_limit(5m)
  with_crew((game, sam, ann) => {
    for _ in 0..2 { _ = record(sam, game, faced("kohli", 1)) }
    lines = List.filled_by(5_000, n => {
      path_of(game, comment(ann, game, if n % 2 == 0 { "en" } else { "hi" }, 1, "A single"))
    })

    refused = comment(sam, game, "en", 1, "A single")
    expect (refused.status(), refused.text_at("error")) == (409, "quota")
    expect comment(ann, game, "en", 2, `As at {ball@1}`).status() == 201
    expect ann.put(lines[0], `{"text":"One"}`).status() == 200
    expect returned_by(sam, game, 1, struck_out) == lines

    expect comment(ann, game, "en", 1, "Dead ball").status() == 409
    expect ann.delete(lines[1]).status() == 204
    expect comment(ann, game, "en", 1, "Dead ball").status() == 201
  })
}
