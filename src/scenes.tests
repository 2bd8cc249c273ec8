// Steps that the scenario tests share. They run the real server on a simulated network, disk and
// clock.
import json
import server/scenarios { Reply, TestClient, anonymous, as_user }
import ./ball { Ball }
import ./fixture { Fixture }
import ./main
import ./samples

pub fn with_server(scenario: fn()) { scenarios.run(main.main, scenario) }

pub fn sign_up(name: Str) -> TestClient {
  as_user(name).with_login(anonymous().post("/join", "name={name}&password={name}+password", :form))
}

// Sets up a match, and returns its path.
pub fn new_match(scorer: TestClient, fixture: Fixture = samples.final()) -> Text {
  id = scorer.post("/matches", json.encode(fixture)).text_at("id")
  "/matches/{id}"
}

pub fn record(scorer: TestClient, game: Str, ball: Ball) -> Reply {
  scorer.post("{game}/deliveries", json.encode(ball))
}

pub fn correct(scorer: TestClient, game: Str, delivery: Int, ball: Ball) -> Reply {
  scorer.put("{game}/deliveries/{delivery}", json.encode(ball))
}

pub fn put_before(scorer: TestClient, game: Str, delivery: Int, ball: Ball) -> Reply {
  scorer.post("{game}/deliveries/{delivery}/before", json.encode(ball))
}

// Returns the commentator's id.
pub fn hire(scorer: TestClient, game: Str, name: Str) -> Text {
  scorer.post("{game}/commentators", json.object().put("name", name).finish()).text_at("id")
}

// Gives the scenario a new match's path, its scorer Sam and its commentator Ann.
pub fn with_crew(fixture: Fixture = samples.final(), scenario: fn(Text, TestClient, TestClient)) {
  with_server(() => {
    (sam, ann) = (sign_up("sam"), sign_up("ann"))
    game = new_match(sam, fixture)
    _ = hire(sam, game, "ann")
    scenario(game, sam, ann)
  })
}

pub fn comment(writer: TestClient, game: Str, language: Str, delivery: Int, text: Str) -> Reply {
  body = json.object().put("language", language).put("delivery", delivery).put("text", text)
  writer.post("{game}/lines", body.finish())
}

// The path of the line that `comment` or `celebrate` has written.
pub fn path_of(game: Str, written: Reply) -> Text { "{game}/lines/{written.text_at("id")}" }

// What that audience reads, from the top of their feed down.
pub fn feed(game: Str, language: Str) -> List<Text> {
  page = anonymous().get("{game}/feeds/{language}/lines?limit=100")
  List.filled_by(page.int_at("lines.size"), at => {
    "{page.text_at("lines.{at}.label")} {page.text_at("lines.{at}.text")}"
  })
}

// Each card in that audience's score, such as "4/0 (0.1)".
pub fn cards(game: Str, language: Str) -> List<Text> {
  cards_in(anonymous().get("{game}/feeds/{language}/score"))
}

// The same, of the live score that the crew has.
pub fn live_cards(crew: TestClient, game: Str) -> List<Text> { cards_in(crew.get("{game}/score")) }

fn cards_in(score: Reply) -> List<Text> {
  List.filled_by(score.int_at("innings.size"), at => {
    (total, wickets) = (score.int_at("innings.{at}.total"), score.int_at("innings.{at}.wickets"))
    "{total}/{wickets} ({score.text_at("innings.{at}.overs")})"
  })
}

// Writes an English line that rests on a milestone, which is given as JSON.
pub fn celebrate(writer: TestClient, game: Str, delivery: Int, text: Str, milestone: Str) -> Reply {
  writer.post(
    "{game}/lines",
    `{"language":"en","delivery":`
      + "{delivery}"
      + `,"text":`
      + json.quote(text)
      + `,"milestone":`
      + milestone
      + `}`,
  )
}

// Rewrites the line at that path, with something that its audience has yet to see.
pub fn hold_rewrite(writer: TestClient, line: Str, text: Str, milestone: Str = "null") {
  body = `{"text":` + json.quote(text) + `,"milestone":` + milestone + `}`
  expect writer.put(line, body).text_at("status") == "held"
}
