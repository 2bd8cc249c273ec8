import tasks
import server/scenarios { TestClient, wait }
import ./samples { bowled, faced, kohli_out }
import ./scenes { celebrate, comment, correct, feed, hold_rewrite, path_of, with_crew }

with scenarios

test "the crew sees a line at once, and whether it's on air" {
  with_crew((game, sam, ann) => {
    _ = scenes.record(sam, game, faced("kohli", 4))
    created = comment(ann, game, "en", 1, `{batter} is away. {total}/{wickets}`)
    expect (created.status(), created.text_at("status")) == (201, "held")
    expect created.text_at("preview") == "Virat Kohli is away. 4/0"

    wait(30s)
    expect ann.get(path_of(game, created)).text_at("status") == "on_air"
    expect comment(ann, game, "en", 1, "Lovely.").text_at("status") == "on_air"
    expect comment(ann, game, "hi", 1, "चौका!").text_at("status") == "held"

    page = sam.get("{game}/lines?limit=2")
    expect page.text_at("lines.0.text") == "चौका!"
    rest = sam.get("{game}/lines?from={page.text_at("next")}")
    expect rest.int_at("lines.size") == 1 and rest.text_at("lines.0.id") == created.text_at("id")
  })
}

test "a line stays on its delivery when a correction renumbers it" {
  with_crew((game, sam, ann) => {
    for batter in ["kohli", "kohli", "gill"] { _ = scenes.record(sam, game, faced(batter, 1)) }
    written = comment(ann, game, "en", 3, `{batter} makes it {total}, after {ball@2}`)
    _ = correct(sam, game, 1, faced("kohli", 1, :wide))

    line = ann.get(path_of(game, written))
    expect (line.int_at("delivery"), line.text_at("label")) == (3, "0.2")
    expect line.text_at("preview") == "Shubman Gill makes it 4, after 0.1"
  })
}

test "a line that can't be held safely is refused" {
  with_crew((game, sam, ann) => {
    _ = scenes.record(sam, game, faced("kohli", 4))
    expect comment(ann, game, "en", 2, "Out!").text_at("error") == "unrecorded_delivery"
    expect comment(ann, game, "ta", 1, "Four!").text_at("error") == "unknown_language"
    expect comment(ann, game, "en", 1, `{player:root}`).text_at("error") == "unknown_player"
    expect comment(ann, game, "en", 1, `{totl}`).text_at("error") == "malformed_reference"
    expect ann.post("{game}/lines", `{"language":"en","text":"Out!"}`).status() == 400
    expect comment(scenes.sign_up("bo"), game, "en", 1, "Four!").status() == 404
    expect ann.get("{game}/lines").int_at("lines.size") == 0
  })
}

const fifty = `{"kind":"batter_runs","player":"kohli","runs":50}`

// Kohli goes to 48 in eight balls, and to 50 on delivery 9.
fn score_fifty(scorer: TestClient, game: Str) {
  for _ in 0..8 { _ = scenes.record(scorer, game, faced("kohli", 6)) }
  _ = scenes.record(scorer, game, faced("kohli", 2))
}

test "a milestone is only taken on the delivery that reaches it" {
  with_crew((game, sam, ann) => {
    score_fifty(sam, game)
    _ = scenes.record(sam, game, faced("kohli", 1))
    expect celebrate(ann, game, 9, "Fifty!", fifty).json_at("milestone") == fifty
    for delivery in [8, 10] {
      expect celebrate(ann, game, delivery, "Fifty!", fifty).text_at("error")
        == "unsupported_milestone"
    }
  })
}

fn returned_to(writer: TestClient, game: Str) -> Int {
  writer.get("{game}/returned-lines").int_at("lines.size")
}

test "a milestone that's on air comes back at once, and comes down when the correction airs" {
  with_crew((game, sam, ann) => {
    score_fifty(sam, game)
    id = celebrate(ann, game, 9, "Fifty!", fifty).text_at("id")
    _ = celebrate(ann, game, 9, "Fifty up for India", `{"kind":"team_runs","runs":50}`)
    wait(60s)

    corrected = correct(sam, game, 3, faced("kohli", 6, :leg_bye))
    expect corrected.json_at("returned_lines") == json.encode([id])
    returned = ann.get("{game}/returned-lines")
    expect returned.text_at("lines.0.status") == "returned"
    expect returned.int_at("lines.0.returned.corrected_delivery") == 3
    expect (returned_to(ann, game), returned_to(sam, game)) == (1, 0)

    wait(29s)
    expect feed(game, "en") == ["1.3 Fifty up for India", "1.3 Fifty!"]
    wait(1s)
    expect feed(game, "en") == ["1.3 Fifty up for India"]
  })
}

test "a milestone that comes back while it's held never airs, even if the correction is undone" {
  with_crew((game, sam, ann) => {
    _ = scenes.record(sam, game, bowled("kohli"))
    _ = celebrate(ann, game, 1, "Bowled him!", kohli_out)
    wait(10s)
    _ = correct(sam, game, 1, faced("kohli", 0, :no_ball))
    wait(10s)
    expect correct(sam, game, 1, bowled("kohli")).int_at("returned_lines.size") == 0

    for _ in 0..8 {
      wait(5s)
      expect feed(game, "en").is_empty()
    }

    expect returned_to(ann, game) == 1
  })
}

test "a milestone comes back if a correction brings it forward, but not if it only renumbers it" {
  with_crew((game, sam, ann) => {
    score_fifty(sam, game)
    _ = celebrate(ann, game, 9, "Fifty!", fifty)
    _ = correct(sam, game, 1, faced("kohli", 6, :no_ball))
    _ = correct(sam, game, 2, faced("kohli", 7))
    expect returned_to(ann, game) == 0
    _ = correct(sam, game, 2, faced("kohli", 8))
    expect returned_to(ann, game) == 1
  })
}

test "whatever fails, a milestone that races its correction is refused or returned" {
  with_crew((game, sam, ann) => {
    _ = scenes.record(sam, game, bowled("kohli"))
    _ = simulate(() => tasks.map_index(3, task => {
      if task == 1 { return correct(sam, game, 1, faced("kohli", 0)) }
      celebrate(if task == 0 { ann } else { sam }, game, 1, "Out!", kohli_out)
    }))

    is_corrected = sam.get("{game}/score").int_at("innings.0.wickets") == 0
    written = sam.get("{game}/lines").int_at("lines.size")
    expect returned_to(ann, game) + returned_to(sam, game) == if is_corrected { written } else { 0 }
    wait(30s)
    expect feed(game, "en").size == if is_corrected { 0 } else { written }
  })
}

test "a returned line is rewritten, and the audience sees the change with the correction" {
  with_crew((game, sam, ann) => {
    score_fifty(sam, game)
    line = path_of(game, celebrate(ann, game, 9, "Fifty!", fifty))
    wait(60s)
    _ = correct(sam, game, 9, faced("kohli", 1))
    expect ann.put(line, `{"text":"Fifty!","milestone":` + fifty + `}`).status() == 409
    expect returned_to(ann, game) == 1

    expect ann.put(line, `{"text":"One short, so he has {runs:kohli}"}`).text_at("status") == "held"
    expect returned_to(ann, game) == 0
    wait(29s)
    expect feed(game, "en") == ["1.3 Fifty!"]
    wait(1s)
    expect feed(game, "en") == ["1.3 One short, so he has 49"]
  })
}

test "a rewrite replaces a line at once, unless it refers to something new" {
  with_crew((game, sam, ann) => {
    _ = scenes.record(sam, game, faced("kohli", 0))
    line = path_of(game, comment(ann, game, "en", 1, "Beatn"))
    wait(60s)
    _ = scenes.record(sam, game, bowled("kohli"))
    _ = ann.put(line, `{"text":"Beaten"}`)
    _ = ann.put(line, `{"text":"Beaten, and out at {ball@2}"}`)
    expect feed(game, "en") == ["0.1 Beaten"]
    wait(30s)
    expect feed(game, "en") == ["0.1 Beaten, and out at 0.2"]
  })
}

test "a line that comes back while its rewrite is held keeps its old wording until that airs" {
  with_crew((game, sam, ann) => {
    _ = scenes.record(sam, game, faced("kohli", 0))
    line = path_of(game, comment(ann, game, "en", 1, "Big appeal"))
    wait(60s)
    _ = correct(sam, game, 1, bowled("kohli"))
    hold_rewrite(ann, line, "Given!", kohli_out)
    wait(20s)
    expect correct(sam, game, 1, faced("kohli", 0)).int_at("returned_lines.size") == 1

    for pause in [9s, 1s, 19s] {
      wait(pause)
      expect feed(game, "en") == ["0.1 Big appeal"]
    }

    wait(1s)
    expect feed(game, "en").is_empty() and returned_to(ann, game) == 1
  })
}

test "the old wording stays up until the last of two held rewrites airs" {
  with_crew((game, sam, ann) => {
    _ = scenes.record(sam, game, faced("kohli", 0))
    line = path_of(game, comment(ann, game, "en", 1, "Beaten"))
    wait(60s)
    _ = scenes.record(sam, game, faced("kohli", 0))
    hold_rewrite(ann, line, `Beaten, and again at {ball@2}`)
    wait(20s)
    _ = scenes.record(sam, game, bowled("kohli"))
    hold_rewrite(ann, line, `Beaten, and out at {ball@3}`)

    wait(29s)
    expect feed(game, "en") == ["0.1 Beaten"]
    wait(1s)
    expect feed(game, "en") == ["0.1 Beaten, and out at 0.3"]
  })
}

test "an old wording comes down with its own milestone, though the rewrite isn't returned" {
  with_crew((game, sam, ann) => {
    _ = scenes.record(sam, game, bowled("kohli"))
    line = path_of(game, celebrate(ann, game, 1, "Bowled him!", kohli_out))
    wait(60s)
    _ = scenes.record(sam, game, faced("gill", 0))
    hold_rewrite(ann, line, `It was checked after {ball@2}`)
    wait(10s)
    expect correct(sam, game, 1, faced("kohli", 0, :no_ball)).int_at("returned_lines.size") == 0
    wait(10s)
    _ = scenes.record(sam, game, faced("kohli", 4))
    hold_rewrite(ann, line, `Reprieved, and away at {ball@3}`)

    wait(19s)
    expect feed(game, "en") == ["0.1 Bowled him!"]
    wait(1s)
    expect feed(game, "en").is_empty()
    wait(10s)
    expect feed(game, "en") == ["0.1 Reprieved, and away at 0.2"]
  })
}

test "an old wording counts toward the 5,000 milestones until it's displaced or taken down" {
  set_time_limit(5m)
  with_crew((game, sam, ann) => {
    first_run = `{"kind":"team_runs","runs":1}`
    for ball in [faced("kohli", 1), bowled("kohli")] { _ = scenes.record(sam, game, ball) }
    for _ in 0..4_998 { _ = celebrate(ann, game, 1, "Away", first_run) }
    lines = [1, 2].map(_ => path_of(game, celebrate(ann, game, 2, "Out!", kohli_out)))
    wait(60s)
    _ = scenes.record(sam, game, faced("gill", 0))
    for line in lines { hold_rewrite(ann, line, `It was checked after {ball@3}`) }
    wait(60s)
    expect celebrate(ann, game, 1, "Away", first_run).text_at("error") == "quota"

    expect ann.put(lines[0], `{"text":"It was checked"}`).text_at("status") == "on_air"
    expect celebrate(ann, game, 1, "Away", first_run).status() == 201
    expect celebrate(ann, game, 1, "Away", first_run).text_at("error") == "quota"

    expect correct(sam, game, 2, faced("kohli", 0)).int_at("returned_lines.size") == 0
    expect celebrate(ann, game, 1, "Away", first_run).status() == 201

    // That delivery is full too by now, so this goes on another.
    _ = scenes.record(sam, game, faced("gill", 1))
    expect celebrate(ann, game, 4, "Two", `{"kind":"team_runs","runs":2}`).text_at("error")
      == "quota"
  })
}

test "only its writer rewrites a line, and they or the scorer may remove it" {
  with_crew((game, sam, ann) => {
    cy = scenes.sign_up("cy")
    _ = scenes.hire(sam, game, "cy")
    _ = scenes.record(sam, game, faced("kohli", 4))
    for remover in [ann, sam] {
      line = path_of(game, comment(ann, game, "en", 1, "Four!"))
      wait(30s)
      for other in [cy, sam] { expect other.put(line, `{"text":"Six!"}`).status() == 403 }
      expect cy.delete(line).status() == 403
      expect feed(game, "en") == ["0.1 Four!"]

      expect remover.delete(line).status() == 204
      expect remover.delete(line).status() == 404
      expect feed(game, "en").is_empty()
    }
  })
}
