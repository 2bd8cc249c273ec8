import server/scenarios { TestClient, wait }
import ./samples { faced }
import ./scenes { celebrate, comment, correct, with_crew }

with scenarios

test "the crew sees a line at once, and whether it's on air" {
  with_crew((game, sam, ann) => {
    _ = scenes.record(sam, game, faced("kohli", 4))
    created = comment(ann, game, "en", 1, `{batter} is away. {total}/{wickets}`)
    expect (created.status(), created.text_at("status")) == (201, "held")
    expect created.text_at("preview") == "Virat Kohli is away. 4/0"

    wait(30s)
    expect ann.get("{game}/lines/{created.text_at("id")}").text_at("status") == "on_air"
    expect comment(ann, game, "en", 1, "Lovely.").text_at("status") == "on_air"
    expect comment(ann, game, "hi", 1, "चौका!").text_at("status") == "held"

    page = sam.get("{game}/lines?limit=2")
    expect page.text_at("lines.0.text") == "चौका!"
    rest = sam.get("{game}/lines?from={page.text_at("next")}")
    expect rest.int_at("lines.size") == 1 and rest.text_at("lines.0.id") == created.text_at("id")
  })
}

test "a line stays on its delivery when a correction renumbers it" {
  with_crew((game, sam, ann) => {
    for batter in ["kohli", "kohli", "gill"] { _ = scenes.record(sam, game, faced(batter, 1)) }
    id = comment(ann, game, "en", 3, `{batter} makes it {total}, after {ball@2}`).text_at("id")
    _ = correct(sam, game, 1, faced("kohli", 1, :wide))

    line = ann.get("{game}/lines/{id}")
    expect (line.int_at("delivery"), line.text_at("label")) == (3, "0.2")
    expect line.text_at("preview") == "Shubman Gill makes it 4, after 0.1"
  })
}

test "a line that can't be held safely is refused" {
  with_crew((game, sam, ann) => {
    _ = scenes.record(sam, game, faced("kohli", 4))
    expect comment(ann, game, "en", 2, "Out!").text_at("error") == "unrecorded_delivery"
    expect comment(ann, game, "ta", 1, "Four!").text_at("error") == "unknown_language"
    expect comment(ann, game, "en", 1, `{player:root}`).text_at("error") == "unknown_player"
    expect comment(ann, game, "en", 1, `{totl}`).text_at("error") == "malformed_reference"
    expect ann.post("{game}/lines", `{"language":"en","text":"Out!"}`).status() == 400
    expect comment(scenes.sign_up("bo"), game, "en", 1, "Four!").status() == 404
    expect ann.get("{game}/lines").int_at("lines.size") == 0
  })
}

const fifty = `{"kind":"batter_runs","player":"kohli","runs":50}`

// Kohli goes to 48 in eight balls, and to 50 on delivery 9.
fn score_fifty(scorer: TestClient, game: Str) {
  for _ in 0..8 { _ = scenes.record(scorer, game, faced("kohli", 6)) }
  _ = scenes.record(scorer, game, faced("kohli", 2))
}

test "a milestone is only taken on the delivery that reaches it" {
  with_crew((game, sam, ann) => {
    score_fifty(sam, game)
    _ = scenes.record(sam, game, faced("kohli", 1))
    expect celebrate(ann, game, 9, "Fifty!", fifty).json_at("milestone") == fifty
    for delivery in [8, 10] {
      expect celebrate(ann, game, delivery, "Fifty!", fifty).text_at("error")
        == "unsupported_milestone"
    }
  })
}
