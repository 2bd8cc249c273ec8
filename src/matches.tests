import server/scenarios { anonymous }
import ./samples { faced }
import ./scenes { correct, hire, new_match, record, sign_up, with_server }

with scenarios

test "a member sets up a match" {
  with_server(() => {
    expect anonymous().post("/matches", samples.final_json).status() == 401

    created = sign_up("sam").post("/matches", samples.final_json)
    expect created.status() == 201
    expect created.text_at("teams.0.players.0.names.hi") == "विराट कोहली"
    expect created.int_at("delay_seconds.hi") == 120
  })
}

test "a match that makes no sense is refused" {
  with_server(() => {
    sam = sign_up("sam")
    mistakes = [
      (`"lyon"`, `"kohli"`),
      (`"lyon"`, `"Lyon}"`),
      (`"en":30`, `"en":-1`),
      (`"en":30`, `"EN":30`),
      ("The final", " "),
      (`"teams":[`, `"teams":[{"name":"England","players":[{"id":"root","name":"Joe Root"}]},`),
    ]

    for (right, wrong) in mistakes {
      expect sam.post("/matches", samples.final_json.replace(right, wrong)).status() == 400
    }
  })
}

test "a commentator sees live play until they're removed, and never scores" {
  with_server(() => {
    (sam, ann) = (sign_up("sam"), sign_up("ann"))
    game = new_match(sam)
    _ = record(sam, game, faced("kohli", 4))
    expect ann.get("/matches").int_at("matches.size") == 0

    ann_id = hire(sam, game, "ann")
    expect hire(sam, game, "ann") == ann_id
    expect sam.get("{game}/commentators").int_at("commentators.size") == 1
    expect ann.get("/matches").text_at("matches.0.title") == "The final"
    expect ann.get("{game}/score").int_at("innings.0.total") == 4

    expect record(ann, game, faced("kohli", 6)).status() == 403
    expect correct(ann, game, 1, faced("kohli", 6)).status() == 403
    expect ann.post("{game}/commentators", `{"name":"sam"}`).status() == 403
    expect ann.delete("{game}/commentators/{ann_id}").status() == 403

    expect sam.delete("{game}/commentators/{ann_id}").status() == 204
    expect sam.delete("{game}/commentators/{ann_id}").status() == 404
    expect ann.get("{game}/score").status() == 404
    expect ann.get("/matches").int_at("matches.size") == 0
  })
}

test "only a member can be made a commentator" {
  with_server(() => {
    sam = sign_up("sam")
    expect sam.post("{new_match(sam)}/commentators", `{"name":"nobody"}`).status() == 422
  })
}

test "a member's matches come in pages, newest first" {
  with_server(() => {
    sam = sign_up("sam")
    for title in ["First", "Second"] { _ = new_match(sam, Fixture { ..samples.final(), title }) }
    page = sam.get("/matches?limit=1")
    expect page.text_at("matches.0.title") == "Second"
    expect sam.get("/matches?from={page.text_at("next")}").text_at("matches.0.title") == "First"
  })
}

test "a match has at most 100 commentators, and one who leaves makes room" {
  set_time_limit(120s)
  with_server(() => {
    sam = sign_up("sam")
    game = new_match(sam)
    for n in 1..=101 { _ = sign_up("voice-{n}") }
    ids = List.filled_by(100, n => hire(sam, game, "voice-{n + 1}"))

    refused = sam.post("{game}/commentators", `{"name":"voice-101"}`)
    expect (refused.status(), refused.text_at("error")) == (409, "quota")
    expect sam.get("{game}/commentators").int_at("commentators.size") == 100

    // Adding someone who's already there takes no room, and each match has its own hundred.
    expect hire(sam, game, "voice-1") == ids[0]
    expect sam.post("{new_match(sam)}/commentators", `{"name":"voice-101"}`).status() == 200

    expect sam.delete("{game}/commentators/{ids[0]}").status() == 204
    expect sam.post("{game}/commentators", `{"name":"voice-101"}`).status() == 200
  })
}

test "a scorer has at most 10,000 matches, besides those that they commentate on" {
  set_time_limit(5m)
  with_server(() => {
    (sam, ann) = (sign_up("sam"), sign_up("ann"))
    _ = hire(ann, new_match(ann), "sam")
    fixture = samples.final()
    for _ in 0..10_000 { _ = new_match(sam, fixture) }

    refused = sam.post("/matches", samples.final_json)
    expect (refused.status(), refused.text_at("error")) == (409, "quota")
    expect ann.post("/matches", samples.final_json).status() == 201
  })
}
