// What viewers get when the machine's clock has been wrong.
import server/scenarios { kill, move_clock, start, wait }
import ./samples { faced }
import ./scenes { cards, celebrate, comment, correct, feed, path_of, put_before, record, with_crew }

with scenarios

// All that English viewers have.
fn cards_and_feed(game: Str) -> List<Text> { cards(game, "en") + feed(game, "en") }

test "the next entry frees a ball and a line that were entered while the clock was fast" {
  with_crew((game, sam, ann) => {
    _ = record(sam, game, faced("kohli", 4))
    wait(60s)
    move_clock(24h)
    _ = record(sam, game, faced("kohli", 6))
    _ = comment(ann, game, "en", 2, `{player:gill} applauds`)
    move_clock(-24h)

    (entered, label) = match each(0..3) {
      0 => (record(sam, game, faced("kohli", 1)), "11/0 (0.3)")
      1 => (correct(sam, game, 1, faced("kohli", 5)), "11/0 (0.2)")
      else => (put_before(sam, game, 1, faced("kohli", 0, :wide)), "11/0 (0.2)")
    }

    expect entered.status() < 300
    wait(29s)
    expect cards_and_feed(game) == ["4/0 (0.1)"]
    wait(2s)
    expect cards_and_feed(game) == [label, "0.2 Shubman Gill applauds"]
    kill()
    start([])
    expect cards_and_feed(game) == [label, "0.2 Shubman Gill applauds"]
  })
}

test "with no delay, a correction frees the match at once, without the line that it returns" {
  with_crew((game, sam, ann) => {
    _ = sam.put("{game}/feeds/en", `{"delay_seconds":0}`)
    move_clock(24h)
    _ = record(sam, game, faced("kohli", 6))
    _ = celebrate(ann, game, 1, "Five up", `{"kind":"team_runs","runs":5}`)
    move_clock(-24h)
    expect cards_and_feed(game).is_empty()

    expect correct(sam, game, 1, faced("kohli", 4)).int_at("returned_lines.size") == 1
    expect cards_and_feed(game) == ["4/0 (0.1)"]
  })
}

test "a rewrite that was made while the clock was fast airs nothing early once it's set right" {
  with_crew((game, sam, ann) => {
    _ = record(sam, game, faced("kohli", 4))
    line = path_of(game, comment(ann, game, "en", 1, "Fore!"))
    move_clock(24h)
    expect ann.put(line, `{"text":"Four!"}`).status() == 200
    move_clock(-24h)
    wait(29s)
    expect cards_and_feed(game).is_empty()
    wait(1s)
    expect cards_and_feed(game) == ["4/0 (0.1)", "0.1 Four!"]
  })
}

// The store's own time stands still through a step back of up to a minute.
test "the next entry frees a match even if the clock was only a little fast" {
  with_crew((game, sam, ann) => {
    move_clock(50s)
    _ = record(sam, game, faced("kohli", 6))
    move_clock(-50s)
    _ = record(sam, game, faced("kohli", 1))
    _ = comment(ann, game, "en", 2, `{player:gill} applauds`)
    wait(29s)
    expect cards_and_feed(game).is_empty()
    wait(1s)
    expect cards_and_feed(game) == ["7/0 (0.2)", "0.2 Shubman Gill applauds"]
  })
}

test "a rewrite or a removal goes by what viewers have just after the clock is set back" {
  with_crew((game, sam, ann) => {
    _ = record(sam, game, faced("kohli", 4))
    line = path_of(game, celebrate(ann, game, 1, "A", `{"kind":"team_runs","runs":4}`))
    wait(60s)
    _ = correct(sam, game, 1, faced("kohli", 1))
    scenes.hold_rewrite(ann, line, "B")
    move_clock(50s)
    _ = record(sam, game, faced("kohli", 0))
    move_clock(-50s)

    expect ann.delete(line).status() == 409
    scenes.hold_rewrite(ann, line, `C {ball@2}`)
    expect feed(game, "en") == ["0.1 A"]
  })
}
