// Who may see and do what. Handlers look inside a match's rows only through these functions, and
// don't test the caller themselves.
import error
import settings
import server/http { Request, SignedIn }
import server/private_rows { Private, Reader }
import server/saved_state { Tx }
import ./broadcast { Progress }
import ./fixture { Fixture }
import ./join_code { JoinCode }
import ./line { Line }
import ./scorebook { DeliveryId, Entry, Scorebook, place_in }
import ./state { Commentator, State }
import ./wording { Wording }

pub fn permit_joining(request: Request) {
  claim if succeeds { JoinCode.admits returned true }

  // A header that's sent twice can't be read, and so isn't the code.
  sent = request.header_bytes("join-code") catch error.Error { status: 400, .. } { none }
  if not settings.Given<JoinCode>.get().admits(sent) {
    fail error.forbidden("joining takes the code that you were invited with", code: "not_invited")
  }
}

// Someone who works on a match, and so sees its play live.
pub check Crew {
  pub readonly fixture: Fixture,
  pub readonly commentators: List<Commentator>,
  member: Text,
  is_scorer: Bool,
  reader: Reader,
}

pub fn crew_for(state: State, caller: SignedIn<Text>, match_id: Str) -> Crew {
  claim if succeeds { state.is_in_crew(result.reader.owner, caller.id) }

  admit(state, caller.id, match_id)
}

// Use this inside a change, so that a proof of the rules knows who it's for.
pub fn writer_for(state: State, tx: Tx, match_id: Str) -> Crew {
  claim if succeeds { state.is_in_crew(result.reader.owner, tx.user_id) }

  admit(state, tx.user_id, match_id)
}

// The same, for a change that only the scorer may make.
pub fn scorer_for(state: State, tx: Tx, match_id: Str) -> Crew {
  claim if succeeds { state.is_scorer(match_id, tx.user_id) }

  crew = writer_for(state, tx, match_id)
  if not crew.is_scorer {
    fail error.forbidden("only the scorer may do that", code: "not_scorer")
  }

  crew
}

// Anyone else gets 404.
fn admit(state: State, member: Str, match_id: Str) -> Crew {
  claim succeeds == state.is_in_crew(match_id, member)
  claim if succeeds { result.reader.owner == match_id }

  game = error.found(state.matches.get(match_id))
  if not game.has_in_crew(member) { fail error.not_found() }
  Crew {
    fixture: game.fixture,
    commentators: game.commentators,
    member,
    is_scorer: game.scorer == member,
    reader: private_rows.read_as(match_id),
  }
}

pub fn Crew.match_id(self) -> Str { @reader.owner }

pub fn Crew.entries(self, state: State) -> List<Entry> { entries_of(state, @reader) }

pub fn Crew.scorebook(self, state: State) -> Scorebook {
  claim state.has_scorebook(@reader.owner, result.entries)

  Scorebook(entries_of(state, @reader))
}

pub fn Crew.open(self, stored: Private<Line>) -> Line {
  stored.read(@reader) else panic("a line belongs to the match in its key")
}

pub fn Crew.line(self, state: State, line_id: Str) -> Line {
  @open(error.found(state.lines.get((@match_id(), line_id))))
}

pub fn Crew.line_to_rewrite(self, state: State, line_id: Str) -> Line {
  line = @line(state, line_id)
  if line.writer != @member {
    fail error.forbidden("only its writer may do that", code: "not_writer")
  }

  line
}

// The scorer may take any line down, such as one whose writer has left.
pub fn Crew.line_to_remove(self, state: State, line_id: Str) -> Line {
  if @is_scorer { @line(state, line_id) } else { @line_to_rewrite(state, line_id) }
}

// Every line is as it was, except that this match's may have been returned.
pub spec fn Crew.changed_no_words(self, before: State, after: State) -> Bool {
  every key: (Text, Text) {
    identical(before.lines.row(key), after.lines.row(key))
      or (key.0 == @reader.owner
        and before.lines.row(key)?.read(@reader) is some(was)
        and after.lines.row(key)?.read(@reader) is some(now)
        and now.delivery == was.delivery
        and now.language == was.language
        and now.writer == was.writer
        and now.has_words_of(was))
  }
}

fn entries_of(state: State, reader: Reader) -> List<Entry> {
  claim state.has_scorebook(reader.owner, result)

  var entries = List<Entry>()
  for row in state.entries.all().under(reader.owner) {
    invariant every at, entry in entries {
      identical(state.entries.row((reader.owner, at + 1))?.read(reader), some(entry))
    }

    invariant every revision: Int {
      1 <= revision <= entries.size
        or state.entries.row((reader.owner, revision)) is none
        or _rest.rows_left().get((reader.owner, revision)) is not none
    }

    if row.key().1 != entries.size + 1 { panic("a scorebook's revisions count up from 1") }
    entries.push(row.value().read(reader) else panic("an entry belongs to the match in its key"))
  }

  entries
}

// Those who watch one language's broadcast. Their `book` ends where that broadcast has got to, so a
// route that has only an Audience has nothing to spoil the match with.
pub check Audience {
  pub readonly fixture: Fixture,
  pub readonly book: Scorebook,
  progress: Progress,
  reader: Reader,
}

pub fn audience_for(state: State, match_id: Str, language: Str, now: Moment) -> Audience {
  claim if succeeds {
    state.matches.row(match_id) is some(game)
      and game.fixture.delay_seconds.get(language) is some(delay)
      and result.progress == Progress { revision: result.book.entries.size, delay, now }
      and broadcast.ends_when_due(result.book.entries, delay, now)
  }

  // It's the start of that match's own scorebook, and leaves out no entry that's due.
  claim succeeds == (state.matches.row(match_id)?.fixture.delay_seconds.has(language) == true)
  claim if succeeds { result.reader.owner == match_id }
  claim every entries: List<Entry> {
    if succeeds
        and state.has_scorebook(match_id, entries)
        and state.matches.row(match_id)?.fixture.delay_seconds.get(language) is some(delay) {
      revision = result.book.entries.size
      result.book.entries.is_prefix_of(entries)
        and every entry in entries[revision..] { not broadcast.is_due(entry.at, delay, now) }
    }
  }

  fixture = error.found(state.matches.get(match_id)).fixture
  delay = error.found(fixture.delay_seconds.get(language))
  reader = private_rows.read_as(match_id)
  var entries = entries_of(state, reader)
  progress = Progress(entries, delay, now)
  entries.truncate(progress.revision)
  Audience { fixture, book: Scorebook(entries), progress, reader }
}

// For a reply that goes to the viewers of every language. Returns none if the match has no
// broadcast, since then only its crew has seen any play.
pub fn slowest_audience(state: State, match_id: Str, now: Moment) -> Audience? {
  claim succeeds == (state.matches.row(match_id) is not none)
  claim if succeeds and state.matches.row(match_id) is some(game) {
    (result is none) == game.fixture.delay_seconds.is_empty()
  }

  // Nobody is ahead of their own broadcast, whichever it is.
  claim if succeeds and result is some(audience) and state.matches.row(match_id) is some(game) {
    every _, delay in game.fixture.delay_seconds {
      broadcast.ends_when_due(audience.book.entries, delay, now)
    }
  }

  // It's the start of that match's own scorebook, up to an entry that someone has yet to see.
  claim every entries: List<Entry> {
    if succeeds
        and result is some(audience)
        and state.has_scorebook(match_id, entries)
        and state.matches.row(match_id) is some(game) {
      revision = audience.book.entries.size
      audience.book.entries.is_prefix_of(entries) and any _, delay in game.fixture.delay_seconds {
        every entry in entries[revision..] { not broadcast.is_due(entry.at, delay, now) }
      }
    }
  }

  delays = error.found(state.matches.get(match_id)).fixture.delay_seconds
  slowest = try delays.entry_list().max_by(feed => feed.value)
  audience_for(state, match_id, slowest.key, now)
}

pub data AiredLine { delivery: DeliveryId, wording: Wording }

// Whether its wait is over, and no correction that they've seen has ended it. This mustn't call
// `Wording.is_shown_at`, or one slip there would change the code and its claims.
spec fn Audience.may_read(self, wording: Wording) -> Bool {
  wording.airs_from <= @progress.revision
    and if wording.written_at is some(at) and wording.airs_from == @progress.revision {
      broadcast.is_due(at, @progress.delay, @progress.now)
    } else {
      true
    }
    and not (wording.airs_until is some(end) and end <= @progress.revision)
}

// Returns none if the line isn't on air.
pub fn Audience.open(self, stored: Private<Line>) -> AiredLine? {
  claim if result is some(shown) {
    @may_read(shown.wording) and shown.delivery == stored.read(@reader)?.delivery
  }

  // Nor is a wording kept from them if they may read it. The latest one comes first.
  claim if stored.read(@reader) is some(line) {
    if @may_read(line.wording) {
      result is some(shown) and identical(shown.wording, line.wording)
    } else if line.previous is some(kept) and @may_read(kept) {
      result is some(shown) and identical(shown.wording, kept)
    } else {
      result is none
    }
  }

  line = stored.read(@reader) else panic("a line belongs to the match in its key")
  AiredLine { delivery: line.delivery, wording: try line.shown_at(@progress) }
}

// The harm that returning a line is there to prevent, from a viewer's side. In any state that the
// routes can reach, they're never given a milestone that isn't in the play that they've seen.
pub proof fn never_celebrates_falsely(
  state: State,
  entries: List<Entry>,
  match_id: Text,
  language: Text,
  line_id: Text,
  now: Moment,
) {
  require state.has_true_milestones() and state.has_scorebook(match_id, entries)
  claim if audience_for(state, match_id, language, now) returns audience
      and state.lines.row((match_id, line_id)) is some(stored)
      and audience.open(stored) is some(shown)
      and shown.wording.milestone is some(claimed) {
    claimed.happens_on(audience.book.balls, place_in(audience.book.entries, shown.delivery))
  }
}
