import server/scenarios { anonymous, kill, start, wait }
import ./samples { bowled, faced }
import ./scenes { correct, new_match, record, sign_up, with_server }

with scenarios

// The first innings as that audience has it, such as "4/1".
fn score_in(game: Str, language: Str) -> Text {
  score = anonymous().get("{game}/feeds/{language}/score")
  if score.int_at("innings.size") == 0 { return "no play" }
  "{score.int_at("innings.0.total")}/{score.int_at("innings.0.wickets")}"
}

test "each audience's score follows its own broadcast, across a crash" {
  with_server(() => {
    sam = sign_up("sam")
    game = new_match(sam)
    _ = record(sam, game, faced("kohli", 4))
    wait(20s)
    _ = record(sam, game, bowled("kohli"))
    wait(9s)
    expect score_in(game, "en") == "no play"
    wait(1s)
    expect (score_in(game, "en"), score_in(game, "hi")) == ("4/0", "no play")

    kill()
    start([])
    expect score_in(game, "en") == "4/0"
    wait(90s)
    expect (score_in(game, "en"), score_in(game, "hi")) == ("4/1", "4/0")
    wait(20s)
    expect score_in(game, "hi") == "4/1"
  })
}

test "a wicket that's given on review waits for the broadcast of the review" {
  with_server(() => {
    sam = sign_up("sam")
    game = new_match(sam)
    _ = record(sam, game, faced("kohli", 0))
    wait(60s)
    _ = correct(sam, game, 1, bowled("kohli"))
    wait(29s)
    expect score_in(game, "en") == "0/0"
    wait(32s)
    expect (score_in(game, "en"), score_in(game, "hi")) == ("0/1", "0/0")
  })
}

test "a scorer adds a language, or changes its delay" {
  with_server(() => {
    sam = sign_up("sam")
    game = new_match(sam)
    _ = record(sam, game, faced("kohli", 4))
    expect anonymous().get("{game}/feeds/ta/score").status() == 404

    expect sam.put("{game}/feeds/ta", `{"delay_seconds":0}`).status() == 200
    expect score_in(game, "ta") == "4/0"
    expect sam.put("{game}/feeds/ta", `{"delay_seconds":10}`).status() == 200
    expect score_in(game, "ta") == "no play"
    expect anonymous().get(game).json_at("delay_seconds") == `{"en":30,"hi":120,"ta":10}`

    expect sign_up("bo").put("{game}/feeds/en", `{"delay_seconds":0}`).status() == 404
    expect sam.put("{game}/feeds/en", "\{}").status() == 400
  })
}

test "a match has at most 32 languages, whose delays can still change" {
  with_server(() => {
    sam = sign_up("sam")
    game = new_match(sam)
    for n in 3..=33 {
      expect sam.put("{game}/feeds/l{n}", `{"delay_seconds":5}`).status()
        == if n <= 32 { 200 } else { 409 }
    }

    expect sam.put("{game}/feeds/en", `{"delay_seconds":5}`).status() == 200
  })
}
