import ./ball { Ball, Wicket }
import ./samples { book_of, bowled, faced, with_missed }

fn innings_break() -> List<Ball> {
  [
    faced("kohli", 4),
    faced("kohli", 1, :wide),
    bowled("gill"),
    Ball { ..faced("kohli", 1), wicket: Wicket { player: "pant", how: :run_out } },
    Ball { innings: 2, batter: "lyon", bowler: "kohli", runs: 2 },
  ]
}

fn rendered(text: Str, delivery: DeliveryId, language: Language = "en") -> Text {
  (fixture, book) = (samples.final(), book_of(innings_break()))
  Play(fixture, book).render(parse(text, delivery), language)
}

test "references are filled in as of the line's own delivery" {
  expect rendered(`{ball}: {bowler} to {batter}`, 3) == "0.2: Mitchell Starc to Shubman Gill"
  expect rendered(`{total}/{wickets}`, 3) == "6/1"
  expect rendered(`{player:kohli} has {runs:kohli}, and {runs:gill}.`, 4)
    == "Virat Kohli has 5, and 0."
  expect rendered(`{wickets:starc} and {wickets:lyon} of {wickets}`, 4) == "1 and 0 of 2"
}

test "a reference can be to another delivery, even in another innings" {
  expect rendered(`{total}/{wickets} in reply to {total@4}/{wickets@4}`, 5) == "2/0 in reply to 7/2"
  expect rendered(`{batter@1} had {runs:kohli@1} at {ball@1}`, 3) == "Virat Kohli had 4 at 0.1"
}

test "a reference keeps its delivery when a missed ball goes in before it" {
  (fixture, book) = (samples.final(), with_missed(book_of(innings_break()), 1, faced("pant", 6)))
  parts = parse(`{batter} had {total} at {ball}, and {batter@6} {total@6} at {ball@6}`, 1)
  expect Play(fixture, book).render(parts, "en")
    == "Virat Kohli had 10 at 0.2, and Rishabh Pant 6 at 0.1"
}

test "a player has their name in the line's language, if there is one" {
  expect rendered(`{bowler} की गेंद पर {batter}`, 1, "hi") == "Mitchell Starc की गेंद पर विराट कोहली"
}

test "doubled braces are plain text" {
  expect rendered(`{{total}} is {{{total}}}`, 1) == `{total} is {4}`
}

test "a text that's full of braces is stored as compactly as any other" {
  expect parse(`{{}}`.repeat(1_000), 1) == [:words(`{}`.repeat(1_000))]
}

test "a mistyped reference is refused" {
  text = each(
    `{total`,
    `total}`,
    `{}`,
    `{score}`,
    `{runs}`,
    `{total:kohli}`,
    `{ball@0}`,
    `{ball@}`,
    `{ball@0.1}`,
    `{player:kohli@1}`,
    `{player:}`,
    `{ball@99999999999999999999}`,
    `{a{ball}`,
  )
  expect parse(text, 1) fails Malformed { .. }
}

test "a line has at most 20 references" {
  expect rendered(`{total}`.repeat(20), 1) == "4".repeat(20)
  expect parse(`{total}`.repeat(21), 1) fails Malformed { .. }
}

test "any text comes through unchanged once its braces are doubled" (text: Text) {
  _ = parse(text, 1) catch _ { [] }  // It may be refused, but it mustn't panic.
  expect rendered(text.replace(`{`, `{{`).replace(`}`, `}}`), 1) == text
}
