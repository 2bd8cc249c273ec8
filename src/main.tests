// Tests of the whole server, which find each route by themselves.
import server/access_test { Customer }
import server/request_search
import server/scenarios
import ./samples { bowled, faced }
import ./scenes { correct, hire, new_match, record, sign_up, with_server }

with scenarios

// A customer is the crew of one match.
fn set_up_customer(name: Str) -> Customer {
  (scorer, commentator, spare) = (sign_up(name), sign_up("{name}-voice"), sign_up("{name}-spare"))
  game = new_match(scorer, "The final of {name}")
  _ = hire(scorer, game, "{name}-voice")
  spare_id = hire(scorer, game, "{name}-spare")
  for ball in [faced("kohli", 4), bowled("gill"), faced("kohli", 0, :dead)] {
    _ = record(scorer, game, ball)
  }

  _ = correct(scorer, game, 1, faced("kohli", 4, :no_ball))
  Customer {
    people: [scorer, commentator],
    leavers: [(spare, scorer.new_request("DELETE", "{game}/commentators/{spare_id}", ""))],
    refused: [
      (commentator, "POST PUT /matches/:id/deliveries/*"),
      (commentator, "POST DELETE /matches/:id/commentators/*"),
    ],
  }
}

test "each route keeps crews apart" {
  set_time_limit(5m)

  // A scorer may take on any member, including one who also commentates for someone else.
  access_test.run(with_server, set_up_customer, [
    :shared_input("POST /matches/:id/commentators", "name"),
  ])
}

test "no sequence of requests breaks a rule" (seed: request_search.Seed) {
  request_search.run(with_server, seed, set_up_customer)
}
