// Removing a line while a review is on its way to its audience.
import tasks
import server/scenarios { TestClient, anonymous, wait }
import ./samples { dismissal, faced, kohli_out }
import ./scenes {
  celebrate, comment, correct, feed, hire, hold_rewrite, path_of, record, sign_up, with_crew,
}

with scenarios

// Kohli is lbw on delivery 1, and Ann says so. English is 3 seconds behind, and has yet to see it.
// The scenario is given the match's path, that of her line, Sam and Ann.
fn with_wicket(scenario: fn(Text, Text, TestClient, TestClient)) {
  with_crew((game, sam, ann) => {
    _ = sam.put("{game}/feeds/en", `{"delay_seconds":3}`)
    _ = record(sam, game, dismissal("kohli", :lbw))
    scenario(game, path_of(game, celebrate(ann, game, 1, "Out!", kohli_out)), sam, ann)
  })
}

fn overturn(scorer: TestClient, game: Str) {
  expect correct(scorer, game, 1, faced("kohli", 0)).status() == 200
}

fn expect_still_on_air(remover: TestClient, line: Str) {
  refused = remover.delete(line)
  expect refused.status() == 409
  expect refused.text_at("error") == "still_on_air"
}

test "a returned line can't be removed until the correction has aired" {
  with_wicket((game, line, sam, ann) => {
    wait(3s)
    overturn(sam, game)
    for remover in [ann, sam] { expect_still_on_air(remover, line) }
    expect feed(game, "en") == ["0.1 Out!"]
    expect ann.get("{game}/returned-lines").text_at("lines.0.text") == "Out!"

    wait(3s)
    expect feed(game, "en").is_empty()
    expect ann.delete(line).status() == 204
  })
}

test "rewriting a returned line doesn't let it be removed any sooner" {
  with_wicket((game, line, sam, ann) => {
    wait(3s)
    overturn(sam, game)
    expect ann.put(line, `{"text":"Not out"}`).status() == 200
    expect_still_on_air(ann, line)
    expect feed(game, "en") == ["0.1 Out!"]

    wait(3s)
    expect feed(game, "en") == ["0.1 Not out"]
    expect ann.delete(line).status() == 204
  })
}

test "a line is removed at once if the remover asks for that" {
  with_wicket((game, line, sam, ann) => {
    wait(3s)
    overturn(sam, game)
    expect_still_on_air(ann, "{line}?at_once=false")
    for value in [
      "=yes", "=1", "=0", "=on", "=off", "=TRUE", "=True", "=", "", "=true%20",
      "=true&at_once=false",
    ] {
      expect (value, ann.delete("{line}?at_once{value}").status()) == (value, 400)
    }

    expect each(ann, sam).delete("{line}?at_once=true").status() == 204
    expect feed(game, "en").is_empty()
    score = anonymous().get("{game}/feeds/en/score")
    expect (score.int_at("innings.0.total"), score.int_at("innings.0.wickets")) == (0, 1)
  })
}

test "a line that the correction leaves alone is removed at once" {
  with_wicket((game, _, sam, ann) => {
    appeal = path_of(game, comment(ann, game, "en", 1, "Huge appeal"))
    wait(3s)
    overturn(sam, game)
    expect ann.delete(appeal).status() == 204
    expect feed(game, "en") == ["0.1 Out!"]
  })
}

test "a line that came back without having been shown is removed at once" {
  with_wicket((game, line, sam, ann) => {
    overturn(sam, game)
    expect ann.get(line).text_at("status") == "returned"
    expect ann.delete(line).status() == 204
  })
}

test "an old wording that has lost its milestone can't be removed while it's still shown" {
  with_wicket((game, line, sam, ann) => {
    wait(3s)
    _ = record(sam, game, faced("gill", 0))
    hold_rewrite(ann, line, `It was checked after {ball@2}`)
    wait(2s)
    overturn(sam, game)
    expect_still_on_air(ann, line)

    wait(1s)
    expect feed(game, "en") == ["0.1 It was checked after 0.2"]
    expect ann.delete(line).status() == 204
  })
}

test "someone who may not remove a line learns nothing more, whatever they ask for" {
  with_wicket((game, line, sam, ann) => {
    (cy, bo) = (sign_up("cy"), sign_up("bo"))
    _ = hire(sam, game, "cy")
    wait(3s)
    overturn(sam, game)
    for query in ["", "?at_once=true", "?at_once=yes"] {
      expect [cy, bo, anonymous()].map(it => it.delete("{line}{query}").status()) == [403, 404, 401]
      expect ann.delete("{game}/lines/missing{query}").status() == 404
    }

    expect feed(game, "en") == ["0.1 Out!"]
  })
}

test "whatever fails, a removal that races the correction either comes first or is refused" {
  with_wicket((game, line, sam, ann) => {
    // The simulation moves the clock, so the audience is two days from both the wicket and the
    // review.
    wait(96h)
    _ = sam.put("{game}/feeds/en", `{"delay_seconds":172800}`)
    replies = simulate(() => tasks.map_index(3, task => match task {
      0 => ann.delete(line)
      1 => correct(sam, game, 1, faced("kohli", 0))
      else => sam.delete(line)
    }))

    if replies[1].end is :status(200) {
      expect feed(game, "en").size == replies[1].int_at("returned_lines.size")
    }

    if replies.any(reply => reply.end is :status(204)) { expect feed(game, "en").is_empty() }
  })
}
