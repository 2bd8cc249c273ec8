// Removing a line while a review is on its way to its audience.
import server/scenarios { TestClient, anonymous, wait }
import ./samples { dismissal, faced }
import ./scenes { celebrate, correct, feed, record, with_crew }

with scenarios

// Kohli is lbw on delivery 1, and Ann says so. English is 3 seconds behind, and has yet to see it.
// The scenario is given the match's path, that of her line, Sam and Ann.
fn with_wicket(scenario: fn(Text, Text, TestClient, TestClient)) {
  with_crew((game, sam, ann) => {
    _ = sam.put("{game}/feeds/en", `{"delay_seconds":3}`)
    _ = record(sam, game, dismissal("kohli", :lbw))
    id = celebrate(ann, game, 1, "Out!", `{"kind":"wicket","player":"kohli"}`).text_at("id")
    scenario(game, "{game}/lines/{id}", sam, ann)
  })
}

fn overturn(scorer: TestClient, game: Str) {
  expect correct(scorer, game, 1, faced("kohli", 0)).status() == 200
}

fn expect_still_on_air(remover: TestClient, line: Str) {
  refused = remover.delete(line)
  expect refused.status() == 409
  expect refused.text_at("error") == "still_on_air"
}

test "a returned line can't be removed until the correction has aired" {
  with_wicket((game, line, sam, ann) => {
    wait(3s)
    overturn(sam, game)
    for remover in [ann, sam] { expect_still_on_air(remover, line) }
    expect feed(game, "en") == ["0.1 Out!"]
    expect ann.get("{game}/returned-lines").text_at("lines.0.text") == "Out!"

    wait(3s)
    expect feed(game, "en").is_empty()
    expect ann.delete(line).status() == 204
  })
}

test "rewriting a returned line doesn't let it be removed any sooner" {
  with_wicket((game, line, sam, ann) => {
    wait(3s)
    overturn(sam, game)
    expect ann.put(line, `{"text":"Not out"}`).status() == 200
    expect_still_on_air(ann, line)
    expect feed(game, "en") == ["0.1 Out!"]

    wait(3s)
    expect feed(game, "en") == ["0.1 Not out"]
    expect ann.delete(line).status() == 204
  })
}
