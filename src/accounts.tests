import server/scenarios {
  Reply, TestClient, anonymous, as_user, checkpoint, count_writes_containing, fill_in_path,
  run_command, served_routes, start, stored_rows,
}
import ./main
import ./scenes { feed, new_match, sign_up, with_server }

with scenarios

const code = "monsoon-cover-drive-2027"

fn with_join_code(scenario: fn()) {
  scenarios.run(main.main, settings: ["JOIN_CODE={code}"], scenario)
}

fn bearing(sent: Str) -> TestClient { anonymous().with_header("Join-Code", sent) }

// Joins or logs in.
fn present(client: TestClient, path: Str, name: Str) -> Reply {
  client.post(path, "name={name}&password={name}+password", :form)
}

fn is_not_invited(reply: Reply) -> Bool {
  reply.status() == 403 and reply.text_at("error") == "not_invited"
}

test "with a join code set, only someone who sends it can join" {
  with_join_code(() => {
    expect present(bearing(code), "/join", "sam").status() == 200
    for stranger in [anonymous(), bearing("monsoon-cover-drive-2028")] {
      for name in ["eve", "sam"] { expect is_not_invited(present(stranger, "/join", name)) }
    }

    expect present(anonymous(), "/login", "eve").status() == 401

    game = new_match(as_user("eve").with_login(present(bearing(code), "/join", "eve")))
    expect feed(game, "en").is_empty()
    expect anonymous().get("{game}/feeds/en/score").status() == 200
  })
}

type Place = Int where 0 <= it < 24  // in `code`
type Visible = u8 where '!' <= it <= '~'

// The ways to get the code nearly right.
type Guess = no_header | cut_at(Place) | added(Place, Visible) | changed(Place, Visible) | capitals

fn Guess.client(self) -> TestClient {
  match self {
    :no_header => anonymous()
    :cut_at(at) => bearing(code[..at])
    :added(at, extra) => bearing("{code[..=at]}{Char(extra)}{code[at + 1..]}")
    :changed(at, other) => {
      bearing("{code[..at]}{if other == code[at] { '_' } else { Char(other) }}{code[at + 1..]}")
    }
    :capitals => bearing(code.upper_ascii())
  }
}

test "without the code, nobody stores anything by any route" (guess: Guess) {
  with_join_code(() => {
    game = new_match(as_user("sam").with_login(present(bearing(code), "/join", "sam")))
    before = stored_rows()
    for (method, pattern) in served_routes() {
      for path in fill_in_path(pattern, [game.trim_prefix("/matches/")]) {
        _ = guess.client().call(method, path, `{"name":"eve","password":"eve password"}`)
      }
    }

    expect stored_rows() == before
    expect is_not_invited(present(guess.client(), "/join", "sam"))
  })
}

test "a header that's sent twice isn't the code" {
  with_join_code(() => {
    body = "name=eve&password=eve+password"
    lines = [
      "POST /join HTTP/1.1",
      "Host: 127.0.0.1",
      "Join-Code: {each(code, "monsoon-cover-drive-2028")}",
      "Join-Code: {code}",
      "Content-Type: application/x-www-form-urlencoded",
      "Content-Length: {body.size}",
      "",
      body,
    ]

    expect is_not_invited(scenarios.write("eve", lines.join("\r\n"), 5s)[0])
  })
}

test "members carry on when a code is set or changed, and only the latest lets anyone join" {
  with_server(() => {
    sam = sign_up("sam")
    expect present(bearing("any-code-is-ignored"), "/join", "ann").status() == 200

    for name, latest in Map.of_pairs([("bo", code), ("cy", "a-second-code-for-2028")]) {
      start(["JOIN_CODE={latest}"])
      expect sam.get("/matches").status() == 200
      expect present(anonymous(), "/login", "sam").status() == 200
      expect present(bearing(latest), "/join", name).status() == 200
    }

    expect is_not_invited(present(bearing(code), "/join", "eve"))
    expect present(anonymous(), "/login", "bo").status() == 200
  })
}

test "a code may have 16 to 200 letters, digits and hyphens" {
  valid = each("AZaz09-AZaz09-AZ", "x".repeat(200))
  scenarios.run(main.main, settings: ["JOIN_CODE={valid}"], () => {
    expect present(bearing(valid), "/join", "sam").status() == 200
  })
}

test "any other code stops the server before it opens its data" {
  invalid =
    each("", "short", "x".repeat(15), "x".repeat(201), "{code}_", "{code}é", " {code}", "{code}\n")
  scenarios.run(main.main, autostart: false, () => {
    // A scene's `settings` would take an empty value as unset.
    stopped = run_command("JOIN_CODE='{invalid}'")
    expect stopped.exit_code == 2
    expect stopped.stderr
      == "error: JOIN_CODE: must be 16 to 200 ASCII letters, digits or hyphens\n"
    expect stopped.stdout.is_empty() and count_writes_containing("") == 0
  })
}

test "the code is never in a reply, the log or the data" {
  with_server(() => {
    since = checkpoint()
    start(["JOIN_CODE={code}"])
    retrying = bearing(code).with_header("idempotency-key", "first-try")
    for client in [anonymous(), bearing("{code}0"), retrying, retrying, bearing(code)] {
      expect not present(client, "/join", "samuel").contains(code)
      expect not client.post("/join", "nonsense").contains(code)
    }

    expect since.was_logged("/join") and since.places_reached(code).is_empty()
    expect count_writes_containing("samuel") > 0 and count_writes_containing(code) == 0
  })
}
