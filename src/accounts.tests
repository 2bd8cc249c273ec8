import server/scenarios { Reply, TestClient, anonymous, as_user }
import ./main
import ./scenes { feed, new_match }

with scenarios

const code = "monsoon-cover-drive-2027"

fn with_join_code(scenario: fn()) {
  scenarios.run(main.main, settings: ["JOIN_CODE={code}"], scenario)
}

fn bearing(sent: Str) -> TestClient { anonymous().with_header("Join-Code", sent) }

// Joins or logs in.
fn present(client: TestClient, path: Str, name: Str) -> Reply {
  client.post(path, "name={name}&password={name}+password", :form)
}

fn is_not_invited(reply: Reply) -> Bool {
  reply.status() == 403 and reply.text_at("error") == "not_invited"
}

test "with a join code set, only someone who sends it can join" {
  with_join_code(() => {
    expect present(bearing(code), "/join", "sam").status() == 200
    for stranger in [anonymous(), bearing("monsoon-cover-drive-2028")] {
      for name in ["eve", "sam"] { expect is_not_invited(present(stranger, "/join", name)) }
    }

    expect present(anonymous(), "/login", "eve").status() == 401

    game = new_match(as_user("eve").with_login(present(bearing(code), "/join", "eve")))
    expect feed(game, "en").is_empty()
    expect anonymous().get("{game}/feeds/en/score").status() == 200
  })
}
