import server/scenarios { anonymous, kill, start, wait }
import ./ball { Ball }
import ./samples { bowled, faced }
import ./scenes {
  cards, comment, correct, feed, live_cards, new_match, record, sign_up, with_crew, with_server,
}

with scenarios

test "each audience's score follows its own broadcast, across a crash" {
  with_server(() => {
    sam = sign_up("sam")
    game = new_match(sam)
    _ = record(sam, game, faced("kohli", 4))
    wait(20s)
    _ = record(sam, game, bowled("kohli"))
    wait(9s)
    expect cards(game, "en").is_empty()
    wait(1s)
    expect (cards(game, "en"), cards(game, "hi")) == (["4/0 (0.1)"], [])

    kill()
    start([])
    expect cards(game, "en") == ["4/0 (0.1)"]
    wait(90s)
    expect (cards(game, "en"), cards(game, "hi")) == (["4/1 (0.2)"], ["4/0 (0.1)"])
    wait(20s)
    expect cards(game, "hi") == ["4/1 (0.2)"]
  })
}

test "a wicket that's given on review waits for the broadcast of the review" {
  with_server(() => {
    sam = sign_up("sam")
    game = new_match(sam)
    _ = record(sam, game, faced("kohli", 0))
    wait(60s)
    _ = correct(sam, game, 1, bowled("kohli"))
    wait(29s)
    expect cards(game, "en") == ["0/0 (0.1)"]
    wait(32s)
    expect (cards(game, "en"), cards(game, "hi")) == (["0/1 (0.1)"], ["0/0 (0.1)"])
  })
}

test "a scorer adds a language, or changes its delay" {
  with_server(() => {
    sam = sign_up("sam")
    game = new_match(sam)
    _ = record(sam, game, faced("kohli", 4))
    expect anonymous().get("{game}/feeds/ta/score").status() == 404

    expect sam.put("{game}/feeds/ta", `{"delay_seconds":0}`).status() == 200
    expect cards(game, "ta") == ["4/0 (0.1)"]
    expect sam.put("{game}/feeds/ta", `{"delay_seconds":10}`).status() == 200
    expect cards(game, "ta").is_empty()
    expect anonymous().get(game).json_at("delay_seconds") == `{"en":30,"hi":120,"ta":10}`

    expect sign_up("bo").put("{game}/feeds/en", `{"delay_seconds":0}`).status() == 404
    expect sam.put("{game}/feeds/en", "\{}").status() == 400
  })
}

test "a match has at most 32 languages, whose delays can still change" {
  with_server(() => {
    sam = sign_up("sam")
    game = new_match(sam)
    for n in 3..=33 {
      expect sam.put("{game}/feeds/l{n}", `{"delay_seconds":5}`).status()
        == if n <= 32 { 200 } else { 409 }
    }

    expect sam.put("{game}/feeds/en", `{"delay_seconds":5}`).status() == 200
  })
}

test "each language's line is released when its own broadcast shows the ball" {
  with_crew((game, sam, ann) => {
    _ = record(sam, game, bowled("kohli"))
    wait(10s)
    _ = comment(ann, game, "en", 1, `{batter} is out!`)
    _ = comment(ann, game, "hi", 1, `{batter} आउट!`)
    wait(19s)
    expect feed(game, "en").is_empty()
    wait(1s)
    expect feed(game, "en") == ["0.1 Virat Kohli is out!"]
    wait(89s)
    expect feed(game, "hi").is_empty()
    wait(1s)
    expect feed(game, "hi") == ["0.1 विराट कोहली आउट!"]
  })
}

test "a line that looks ahead waits, and doesn't hold up the others" {
  with_crew((game, sam, ann) => {
    _ = record(sam, game, faced("kohli", 0))
    wait(60s)
    _ = record(sam, game, bowled("kohli"))
    _ = comment(ann, game, "en", 1, `That set up the wicket at {ball@2}`)
    _ = comment(ann, game, "en", 1, "Beaten")
    expect feed(game, "en") == ["0.1 Beaten"]
    wait(30s)
    expect feed(game, "en") == ["0.1 Beaten", "0.1 That set up the wicket at 0.2"]
  })
}

test "lines are repaired when the correction reaches the audience, and not before" {
  with_crew((game, sam, ann) => {
    for _ in 0..7 { _ = record(sam, game, faced("kohli", 2)) }
    _ = comment(ann, game, "en", 7, `He has {runs:kohli} of {total}, as at {ball@6}`)
    wait(60s)
    _ = correct(sam, game, 2, faced("kohli", 2, :wide))
    _ = comment(ann, game, "en", 2, "That's been called wide")
    wait(29s)
    expect feed(game, "en") == ["1.1 He has 14 of 14, as at 0.6"]
    wait(1s)
    expect feed(game, "en") == ["0.6 He has 12 of 15, as at 0.5", "0.2 That's been called wide"]
  })
}

test "a feed comes in pages, in the order of play, and a held line doesn't make another page" {
  with_crew((game, sam, ann) => {
    for _ in 0..2 { _ = record(sam, game, faced("kohli", 1)) }
    wait(30s)
    _ = record(sam, game, bowled("kohli"))
    _ = comment(ann, game, "en", 1, `Held for {ball@3}`)
    _ = comment(ann, game, "en", 2, "Second")
    _ = comment(ann, game, "en", 1, "First")

    page = anonymous().get("{game}/feeds/en/lines?limit=1")
    expect page.text_at("lines.0.text") == "Second"
    rest = anonymous().get("{game}/feeds/en/lines?limit=1&from={page.text_at("next")}")
    expect rest.text_at("lines.0.text") == "First" and not rest.body.contains("next")
  })
}

const struck_out = Ball { innings: 2, batter: "starc", bowler: "kohli", kind: :dead }

test "an innings loses its card when its only ball is struck out, for each audience in turn" {
  with_crew((game, sam, _) => {
    _ = sam.put("{game}/feeds/en", `{"delay_seconds":3}`)
    for ball in [faced("kohli", 4), Ball { ..struck_out, kind: :fair, runs: 1 }] {
      _ = record(sam, game, ball)
    }

    wait(3s)
    _ = correct(sam, game, 2, struck_out)
    expect live_cards(sam, game) == ["4/0 (0.1)"]
    expect cards(game, "en") == ["4/0 (0.1)", "1/0 (0.1)"]
    wait(3s)
    expect cards(game, "en") == ["4/0 (0.1)"]
    expect sam.get("{game}/deliveries").int_at("deliveries.size") == 2
  })
}

test "a dead ball with a penalty begins an innings" {
  with_crew((game, sam, _) => {
    for ball in [faced("kohli", 4), Ball { ..struck_out, penalty: 5 }] {
      _ = record(sam, game, ball)
    }

    expect live_cards(sam, game) == ["4/0 (0.1)", "5/0 (0.0)"]
  })
}
