import server/scenarios {
  Reply, TestClient, anonymous, as_user, fill_in_path, served_routes, stored_rows,
}
import ./main
import ./scenes { feed, new_match }

with scenarios

const code = "monsoon-cover-drive-2027"

fn with_join_code(scenario: fn()) {
  scenarios.run(main.main, settings: ["JOIN_CODE={code}"], scenario)
}

fn bearing(sent: Str) -> TestClient { anonymous().with_header("Join-Code", sent) }

// Joins or logs in.
fn present(client: TestClient, path: Str, name: Str) -> Reply {
  client.post(path, "name={name}&password={name}+password", :form)
}

fn is_not_invited(reply: Reply) -> Bool {
  reply.status() == 403 and reply.text_at("error") == "not_invited"
}

test "with a join code set, only someone who sends it can join" {
  with_join_code(() => {
    expect present(bearing(code), "/join", "sam").status() == 200
    for stranger in [anonymous(), bearing("monsoon-cover-drive-2028")] {
      for name in ["eve", "sam"] { expect is_not_invited(present(stranger, "/join", name)) }
    }

    expect present(anonymous(), "/login", "eve").status() == 401

    game = new_match(as_user("eve").with_login(present(bearing(code), "/join", "eve")))
    expect feed(game, "en").is_empty()
    expect anonymous().get("{game}/feeds/en/score").status() == 200
  })
}

type Place = Int where 0 <= it < 24  // in `code`
type Visible = u8 where '!' <= it <= '~'

// The ways to get the code nearly right.
type Guess = no_header | cut_at(Place) | added(Place, Visible) | changed(Place, Visible) | capitals

fn Guess.client(self) -> TestClient {
  match self {
    :no_header => anonymous()
    :cut_at(at) => bearing(code[..at])
    :added(at, extra) => bearing("{code[..=at]}{Char(extra)}{code[at + 1..]}")
    :changed(at, other) => {
      bearing("{code[..at]}{if other == code[at] { '_' } else { Char(other) }}{code[at + 1..]}")
    }
    :capitals => bearing(code.upper_ascii())
  }
}

test "without the code, nobody stores anything by any route" (guess: Guess) {
  with_join_code(() => {
    game = new_match(as_user("sam").with_login(present(bearing(code), "/join", "sam")))
    before = stored_rows()
    for (method, pattern) in served_routes() {
      for path in fill_in_path(pattern, [game.trim_prefix("/matches/")]) {
        _ = guess.client().call(method, path, `{"name":"eve","password":"eve password"}`)
      }
    }

    expect stored_rows() == before
    expect is_not_invited(present(guess.client(), "/join", "sam"))
  })
}
