import server/scenarios { anonymous }
import ./samples
import ./scenes { sign_up, with_server }

with scenarios

test "a member sets up a match" {
  with_server(() => {
    expect anonymous().post("/matches", samples.final_json()).status() == 401

    created = sign_up("sam").post("/matches", samples.final_json())
    expect created.status() == 201
    expect created.text_at("teams.0.players.0.names.hi") == "विराट कोहली"
    expect created.int_at("delay_seconds.hi") == 120
  })
}

test "a match that makes no sense is refused" {
  with_server(() => {
    sam = sign_up("sam")
    mistakes = [
      (`"lyon"`, `"kohli"`),
      (`"lyon"`, `"Lyon}"`),
      (`"en":30`, `"en":-1`),
      (`"en":30`, `"EN":30`),
      ("The final", " "),
      (`"teams":[`, `"teams":[{"name":"England","players":[{"id":"root","name":"Joe Root"}]},`),
    ]

    for (right, wrong) in mistakes {
      expect sam.post("/matches", samples.final_json().replace(right, wrong)).status() == 400
    }
  })
}
