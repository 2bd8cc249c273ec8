// A commentator's text, whose references are filled in each time that it's read, as in
// "{batter} goes to {runs:kohli}, with the same shot as at {ball@12}".
import ./fixture { Fixture, Language, PlayerId }
import ./laws
import ./overs { Label }
import ./scorebook { DeliveryId, Scorebook, place_in }
import ./tally { Tally }

const max_references = 20

pub type Fact = label | batter | bowler | count(Tally)
pub type Part = words(Text) | player(PlayerId) | fact(Fact, DeliveryId)

pub data Malformed { reason: Literal }

// A reference with no @ is about `own_delivery`. {{ and }} stand for braces.
pub fn parse(text: Str, own_delivery: DeliveryId) -> List<Part> {
  // Parts are stored, so no text may grow on the way.
  claim if succeeds { result.size <= 2 * max_references + 1 }
  claim if succeeds { result.sum(part => part.word_bytes()) <= text.size }

  var parts = List<Part>(), words = "", rest = text, references = 0
  while rest.find_in(braces) is some(at) {
    invariant parts.size == 2 * references and references <= max_references
    invariant parts.sum(part => part.word_bytes()) + words.size + rest.size <= text.size

    words.add(rest[..at])
    rest = rest[at..]
    if rest.starts_with(`{{`) or rest.starts_with(`}}`) {
      words.add(rest[..1])
      rest = rest[2..]
      continue
    }

    opened = rest.strip_prefix(`{`)
      else fail Malformed { reason: "a closing brace has no opening one" }
    (inside, after) = opened.cut('}')
    rest = after else fail Malformed { reason: "a reference has no closing brace" }
    parts.push(:words(replace(edit words, "")))
    parts.push(parse_reference(inside, own_delivery)
      else fail Malformed { reason: "a reference isn't of a known form" })
    references += 1
    if references > max_references {
      fail Malformed { reason: "a line can have at most 20 references" }
    }
  }

  parts.push(:words(words + rest))
  parts
}

spec fn Part.word_bytes(self) -> Int {
  if self is :words(words) { words.size } else { 0 }
}

const braces = ascii_set(`{}`)

fn parse_reference(text: Str, own_delivery: DeliveryId) -> Part? {
  (name, number) = text.cut('@')
  delivery = if number is some(digits) {
    try DeliveryId.of(try digits.to_int())
  } else {
    own_delivery
  }

  fact: Fact = match name.cut(':') {
    ("ball", none) => :label
    ("batter", none) => :batter
    ("bowler", none) => :bowler
    ("total", none) => :count(:total)
    ("wickets", none) => :count(:wickets)
    ("runs", some(id)) => :count(:runs_of(try PlayerId.of(id)))
    ("wickets", some(id)) => :count(:wickets_of(try PlayerId.of(id)))
    ("player", some(id)) if number is none => return :player(try PlayerId.of(id))
    else => return none
  }

  :fact(fact, delivery)
}

// The player that the part names by id.
pub fn Part.named_player(self) -> PlayerId? {
  match self {
    :player(id) => id
    :fact(:count(tally), _) => tally.player()
    :fact(:label | :batter | :bowler, _) | :words(_) => none
  }
}

// The delivery that the part is filled in from.
pub fn Part.cited(self) -> DeliveryId? {
  if self is :fact(_, delivery) { delivery } else { none }
}

// The play that references are filled in from.
pub type Play { fixture: read Fixture, book: read Scorebook, labels: List<Label> }
  claim @labels == overs.labels(@book.balls)

pub fn Play.new(fixture: Fixture, book: Scorebook) -> Play {
  Play { fixture, book, labels: overs.labels(book.balls) }
}

pub fn Play.label(self, delivery: DeliveryId) -> Text {
  @labels[@book.place_of(delivery) - 1].text()
}

pub fn Play.render(self, parts: [Part], language: Language) -> Text {
  parts.map(part => @fill_in(part, language)).join("")
}

fn Play.fill_in(self, part: Part, language: Language) -> Text {
  claim if part is :fact(:count(tally), delivery) {
    place = place_in(@book.entries, delivery)
    played = laws.innings_of(@book.balls[..place], @book.balls[place - 1].innings)
    result == signed_decimal(tally.by_the_laws(played))
  }

  claim if part is :fact(:label, delivery) {
    result == overs.labels(@book.balls)[place_in(@book.entries, delivery) - 1].text()
  }

  match part {
    :words(words) => words
    :player(id) => @fixture.name_of(id, language)
    :fact(:label, delivery) => @label(delivery)
    :fact(:batter, delivery) => @fixture.name_of(@book.ball(delivery).batter, language)
    :fact(:bowler, delivery) => @fixture.name_of(@book.ball(delivery).bowler, language)
    :fact(:count(tally), delivery) => "{tally.after(@book.balls, @book.place_of(delivery))}"
  }
}
