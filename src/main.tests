// Tests of the whole server, which find each route by themselves.
import server/access_test { Customer }
import server/request_search
import server/scenarios { TestClient, anonymous, as_user }
import ./samples { bowled, faced }
import ./scenes { correct, new_match, record, sign_up, with_server }

with scenarios

fn log_in(name: Str) -> TestClient {
  as_user(name)
    .with_login(anonymous().post("/login", "name={name}&password={name}+password", :form))
}

// A customer is the crew of one match.
fn set_up_customer(name: Str) -> Customer {
  (scorer, spare) = (sign_up(name), log_in(name))
  game = new_match(scorer, "The final of {name}")
  for ball in [faced("kohli", 4), bowled("gill"), faced("kohli", 0, :dead)] {
    _ = record(scorer, game, ball)
  }

  _ = correct(scorer, game, 1, faced("kohli", 4, :no_ball))

  Customer { people: [scorer], leavers: [(spare, spare.new_request("POST", "/logout", ""))] }
}

test "each route keeps crews apart" {
  set_time_limit(5m)
  access_test.run(with_server, set_up_customer)
}

test "no sequence of requests breaks a rule" (seed: request_search.Seed) {
  request_search.run(with_server, seed, set_up_customer)
}
