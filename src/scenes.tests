// Steps that the scenario tests share. They run the real server on a simulated network, disk and
// clock.
import json
import server/scenarios { Reply, TestClient, anonymous, as_user }
import ./ball { Ball }
import ./main
import ./samples

pub fn with_server(scenario: fn()) { scenarios.run(main.main, scenario) }

pub fn sign_up(name: Str) -> TestClient {
  as_user(name).with_login(anonymous().post("/join", "name={name}&password={name}+password", :form))
}

// Sets up the sample match, and returns its path.
pub fn new_match(scorer: TestClient, title: Str = "The final") -> Text {
  id = scorer.post("/matches", samples.final_json(title)).text_at("id")
  "/matches/{id}"
}

pub fn record(scorer: TestClient, game: Str, ball: Ball) -> Reply {
  scorer.post("{game}/deliveries", json.encode(ball))
}

pub fn correct(scorer: TestClient, game: Str, delivery: Int, ball: Ball) -> Reply {
  scorer.put("{game}/deliveries/{delivery}", json.encode(ball))
}

// Returns the commentator's id.
pub fn hire(scorer: TestClient, game: Str, name: Str) -> Text {
  scorer.post("{game}/commentators", json.object().put("name", name).finish()).text_at("id")
}
