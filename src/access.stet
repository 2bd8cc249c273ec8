// Who may see and do what. Handlers look inside a match's rows only through these functions, and
// don't test the caller themselves.
import error
import server/http { SignedIn }
import server/private_rows { Private, Reader }
import server/saved_state { Tx }
import ./broadcast
import ./fixture { Fixture }
import ./line { Line }
import ./scorebook { DeliveryId, Entry, Scorebook }
import ./state { Commentator, State }
import ./wording { Wording }

// Someone who works on a match, and so sees its play live.
pub check Crew {
  pub readonly fixture: Fixture,
  pub readonly commentators: List<Commentator>,
  member: Text,
  is_scorer: Bool,
  reader: Reader,
}

pub fn crew_for(state: State, caller: SignedIn<Text>, match_id: Str) -> Crew {
  claim if succeeds { state.is_in_crew(result.reader.owner, caller.id) }

  admit(state, caller.id, match_id)
}

// Use this inside a change, so that a proof of the rules knows who it's for.
pub fn writer_for(state: State, tx: Tx, match_id: Str) -> Crew {
  claim if succeeds { state.is_in_crew(result.reader.owner, tx.user_id) }

  admit(state, tx.user_id, match_id)
}

// The same, for a change that only the scorer may make.
pub fn scorer_for(state: State, tx: Tx, match_id: Str) -> Crew {
  claim if succeeds { state.is_scorer(match_id, tx.user_id) }

  crew = writer_for(state, tx, match_id)
  if not crew.is_scorer {
    fail error.forbidden("only the scorer may do that", code: "not_scorer")
  }

  crew
}

// Anyone else gets 404.
fn admit(state: State, member: Str, match_id: Str) -> Crew {
  claim succeeds == state.is_in_crew(match_id, member)
  claim if succeeds { result.reader.owner == match_id }

  game = error.found(state.matches.get(match_id))
  if not game.has_in_crew(member) { fail error.not_found() }
  Crew {
    fixture: game.fixture,
    commentators: game.commentators,
    member,
    is_scorer: game.scorer == member,
    reader: private_rows.read_as(match_id),
  }
}

pub fn Crew.match_id(self) -> Str { @reader.owner }

pub fn Crew.scorebook(self, state: State) -> Scorebook { Scorebook(entries_of(state, @reader)) }

pub fn Crew.open(self, stored: Private<Line>) -> Line {
  stored.read(@reader) else panic("a line belongs to the match in its key")
}

pub fn Crew.line(self, state: State, line_id: Str) -> Line {
  @open(error.found(state.lines.get((@match_id(), line_id))))
}

pub fn Crew.line_to_rewrite(self, state: State, line_id: Str) -> Line {
  line = @line(state, line_id)
  if line.writer != @member {
    fail error.forbidden("only its writer may do that", code: "not_writer")
  }

  line
}

// The scorer may take any line down, such as one whose writer has left.
pub fn Crew.permit_removal(self, state: State, line_id: Str) {
  if @is_scorer { _ = @line(state, line_id) } else { _ = @line_to_rewrite(state, line_id) }
}

// Every line is as it was, except that this match's may have been returned.
pub spec fn Crew.changed_no_words(self, before: State, after: State) -> Bool {
  every key: (Text, Text) {
    identical(before.lines.row(key), after.lines.row(key))
      or (key.0 == @reader.owner
        and before.lines.row(key)?.read(@reader) is some(was)
        and after.lines.row(key)?.read(@reader) is some(now)
        and now.delivery == was.delivery
        and now.language == was.language
        and now.writer == was.writer
        and now.wording.source == was.wording.source)
  }
}

fn entries_of(state: State, reader: Reader) -> List<Entry> {
  state.entries.all().under(reader.owner).map(row => {
    row.value().read(reader) else panic("an entry belongs to the match in its key")
  })
}

// Those who watch one language's broadcast. Their `book` ends where that broadcast has got to, so a
// route that has only an Audience has nothing to spoil the match with.
pub check Audience { pub readonly fixture: Fixture, pub readonly book: Scorebook, reader: Reader }

pub fn audience_for(state: State, match_id: Str, language: Str, now: Moment) -> Audience {
  claim if succeeds {
    state.matches.row(match_id) is some(game)
      and game.fixture.delay_seconds.get(language) is some(delay)
      and every entry in result.book.entries { broadcast.is_due(entry, delay, now) }
  }

  fixture = error.found(state.matches.get(match_id)).fixture
  delay = error.found(fixture.delay_seconds.get(language))
  reader = private_rows.read_as(match_id)
  var entries = entries_of(state, reader)
  entries.truncate(broadcast.aired_revision(entries, delay, now))
  Audience { fixture, book: Scorebook(entries), reader }
}

pub data AiredLine { delivery: DeliveryId, wording: Wording }

// Returns none if the line isn't on air.
pub fn Audience.open(self, stored: Private<Line>) -> AiredLine? {
  claim if result is some(aired) {
    aired.wording.airs_from <= @book.entries.size
      and not (aired.wording.airs_until is some(end) and end <= @book.entries.size)
  }

  line = stored.read(@reader) else panic("a line belongs to the match in its key")
  AiredLine { delivery: line.delivery, wording: try line.shown_at(@book.revision()) }
}
