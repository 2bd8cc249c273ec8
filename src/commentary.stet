// The routes by which commentators write lines, and the crew follows them.
import error
import json { Json }
import server/http { Created, Reply, Request, Response, SignedIn }
import server/private_rows { Private }
import server/verbs { Verbs }
import ./access { Crew }
import ./airtime
import ./broadcast { Progress }
import ./fixture { Language }
import ./line { Line, Return, needs_no_review }
import ./milestone { Milestone }
import ./paging { Paging }
import ./scorebook { DeliveryId, Entry, Scorebook, place_in }
import ./state { changes_one_match, database, LineId, MatchId, MemberId, State }
import ./template { Play }
import ./wording { Source, Wording }

const max_lines = 100_000
const max_milestones = 5_000  // A correction may have to check them all.
const max_lines_on_delivery = 5_000

// It may have to save them all too, along with its own delivery's, each with two wordings, and
// mustn't be refused for that.
pub const max_review_bytes = (max_milestones + max_lines_on_delivery) * 2 * wording.max_saved_bytes

pub fn add_routes(edit router: http.Router<Text>) {
  router.write("POST /matches/:id/lines", create)
  router.read("GET /matches/:id/lines", list)
  router.read("GET /matches/:id/lines/:line_id", show)
  router.write("PUT /matches/:id/lines/:line_id", rewrite)
  router.write("DELETE /matches/:id/lines/:line_id", remove)
  router.read("GET /matches/:id/returned-lines", list_returned)
}

type Status = held | on_air | returned

// `text` is as it was written, and `preview` has its references filled in from the live score.
data LineView is Json {
  id: LineId,
  writer: MemberId,
  language: Language,
  delivery: DeliveryId,
  label: Text,
  text: Text,
  preview: Text,
  milestone: Milestone?,
  status: Status,
  returned: Return?,
}

data LinesView is Json { lines: List<LineView>, next: Text? }

// What the crew's view of any line is made from.
type Desk { play: Play, aired: Map<Language, Progress> }

fn Desk.new(crew: Crew, book: Scorebook, now: Moment) -> Desk {
  Desk {
    play: Play(crew.fixture, book),
    aired: broadcast.progress_of_each(crew.fixture, book.entries, now),
  }
}

// How far the line's audience has got.
fn Desk.aired_for(self, line: Line) -> Progress {
  @aired.get(line.language) else panic("a language is never removed")
}

fn Desk.view(self, id: Str, line: Line) -> LineView {
  LineView {
    id,
    writer: line.writer,
    language: line.language,
    delivery: line.delivery,
    label: @play.label(line.delivery),
    text: line.wording.source,
    preview: @play.render(line.wording.parts, line.language),
    milestone: line.wording.milestone,
    status: if line.returned is not none {
      :returned
    } else if line.wording.is_shown_at(@aired_for(line)) {
      :on_air
    } else {
      :held
    },
    returned: line.returned,
  }
}

// `delivery` has no default. If it were the latest one, then "Out!" from a commentator who's
// quicker than the scorer would go on the ball before the wicket, and air ahead of it.
data NewLine is Json {
  language: Language,
  delivery: DeliveryId,
  text: Source,
  milestone: Milestone? = none,
}

fn create(caller: SignedIn<Text>, request: Request, id: Str, new: NewLine) -> Response {
  database.write(request, caller, (state, tx) => {
    crew = access.writer_for(state, tx, id)
    if not crew.fixture.delay_seconds.has(new.language) {
      fail error.new(422, "the match has no broadcast in that language", code: "unknown_language")
    }

    if state.lines.count_under(id) >= max_lines {
      fail error.conflict("the match already has {max_lines} lines", code: "quota")
    }

    if state.lines.count_by(it => it.delivery, (id, new.delivery)) >= max_lines_on_delivery {
      fail error.conflict("the delivery already has {max_lines_on_delivery} lines", code: "quota")
    }

    (book, now) = (crew.scorebook(state), airtime.time_of(tx))
    line = Line {
      writer: tx.user_id,
      language: new.language,
      delivery: new.delivery,
      wording: draft(crew, book, new.delivery, new.text, now, new.milestone),
    }

    line_id = tx.new_id()
    if state.lines.has((id, line_id)) { panic("a new id isn't in use") }
    save(edit state, id, book, line_id, line)
    Created(Desk(crew, book, now).view(line_id, line)).respond()
  })
}

data Rewrite is Json { text: Source, milestone: Milestone? = none }

fn rewrite(
  caller: SignedIn<Text>,
  request: Request,
  id: Str,
  line_id: Str,
  new: Rewrite,
) -> Response {
  airtime.write(request, caller, id, (state, tx, match_id, now) => {
    crew = access.writer_for(state, tx, match_id)
    var line = crew.line_to_rewrite(state, line_id)
    book = crew.scorebook(state)
    desk = Desk(crew, book, now)
    line.rewrite(
      draft(crew, book, line.delivery, new.text, now, new.milestone),
      desk.aired_for(line),
    )
    save(edit state, match_id, book, line_id, line)
    http.json_of(200, desk.view(line_id, line))
  })
}

// A Bool would take other spellings too.
type TrueOrFalse = Text where it == "true" or it == "false", "must be true or false"

data Removal is http.Query { at_once: TrueOrFalse = "false" }

// `removal` is read late, so that someone who may not remove the line is told that first.
fn remove(
  caller: SignedIn<Text>,
  request: Request,
  id: Str,
  line_id: Str,
  removal: http.Later<Removal>,
) -> Response {
  airtime.write(request, caller, id, (state, tx, match_id, now) => {
    line = access.writer_for(state, tx, match_id).line_to_remove(state, line_id)
    if removal.read().at_once == "false" {
      audience = access.audience_for(state, match_id, line.language, now)
      if line.is_coming_down(audience.aired) {
        fail error.conflict(
          "its audience has yet to see the correction, so wait or send at_once=true",
          code: "still_on_air",
        )
      }
    }

    state.lines.remove((match_id, line_id))
    http.empty(204)
  })
}

// `book` is the scorebook that the line was checked against.
fn save(edit state: State, match_id: Str, book: Scorebook, line_id: Str, line: Line) {
  proved require state.has_scorebook(match_id, book.entries)
  proved require if state.has_true_milestones() { line.is_borne_out(book.entries) }
  claim if (old state).has_true_milestones() { state.has_true_milestones() }

  state.lines.put((match_id, line_id), Private(match_id, line))
  proof changes_one_match(old state, state, match_id, book.entries, book.entries)
  if state.lines.count_by(it => it.milestones, match_id) > max_milestones {
    fail error.conflict("the match already has {max_milestones} milestone lines", code: "quota")
  }
}

fn draft(
  crew: Crew,
  book: Scorebook,
  delivery: DeliveryId,
  text: Source,
  now: Moment,
  milestone: Milestone?,
) -> Wording {
  claim if succeeds { result.is_borne_out(book.entries, delivery) }

  wording.draft(crew.fixture, book, delivery, text, now, milestone) catch refusal {
    fail match refusal {
      :malformed(reason) => error.new(422, "{reason}", code: "malformed_reference")
      :unknown_player =>
        error.new(422, "it names a player who's in neither team", code: "unknown_player")
      :unsupported_milestone => error.conflict(
        "the score doesn't reach that milestone on that delivery",
        code: "unsupported_milestone",
      )
      :unrecorded_delivery => {
        error.conflict(
          "it refers to a delivery that isn't recorded yet",
          code: "unrecorded_delivery",
        )
      }
    }
  }
}

// All of the match's lines, with the last one written first.
fn list(caller: SignedIn<Text>, request: Request, id: Str, paging: Paging) -> LinesView {
  airtime.read(request, id, (state, now) => {
    crew = access.crew_for(state, caller, id)
    book = crew.scorebook(state)
    desk = Desk(crew, book, now)
    page = state.lines.all()
      .under(id)
      .reversed()
      .page(paging.from, paging.limit, ((_, line_id), stored) => {
        desk.view(line_id, crew.open(stored))
      })

    LinesView { lines: page.items, next: page.next }
  })
}

fn show(caller: SignedIn<Text>, request: Request, id: Str, line_id: Str) -> LineView {
  airtime.read(request, id, (state, now) => {
    crew = access.crew_for(state, caller, id)
    line = crew.line(state, line_id)
    book = crew.scorebook(state)
    Desk(crew, book, now).view(line_id, line)
  })
}

// The caller's own lines that corrections have sent back, oldest first.
fn list_returned(caller: SignedIn<Text>, request: Request, id: Str, paging: Paging) -> LinesView {
  airtime.read(request, id, (state, now) => {
    crew = access.crew_for(state, caller, id)
    book = crew.scorebook(state)
    desk = Desk(crew, book, now)
    own = state.lines.all_with_key(it => it.returned, (id, caller.id))
    page = own.page(
      paging.from,
      paging.limit,
      ((_, line_id), stored) => desk.view(line_id, crew.open(stored)),
    )
    LinesView { lines: page.items, next: page.next }
  })
}

// Sends back each line whose milestone a correction has taken away, and returns their ids. Call it
// in the correction's own change, once `book` has the correction.
pub fn return_unsupported(
  edit state: State,
  crew: Crew,
  book: Scorebook,
  correction: Entry,
) -> List<LineId> {
  proved require book.entries.last() == correction
  claim crew.changed_no_words(old state, state)
  claim identical(state.entries, old state.entries)
  claim every key: (MatchId, LineId) {
    if key.0 != crew.match_id() { identical(state.lines.row(key), (old state).lines.row(key)) }
  }

  spec earlier = book.entries[..book.entries.size - 1]
  claim if succeeds and (old state).is_borne_out(crew.match_id(), earlier) {
    state.is_borne_out(crew.match_id(), book.entries)
  }

  desk = Desk(crew, book, correction.at)
  var returned = List<LineId>()
  keys = state.lines.all_with_key(it => it.milestones, crew.match_id()).keys()
  prove identical(book.entries[..], earlier + [correction])

  // The lines that aren't reviewed below are as true as they were.
  prove every line_id: LineId {
    if state.line_at((crew.match_id(), line_id)) is some(line)
        and line.is_borne_out(earlier)
        and (place_in(book.entries, line.delivery) < place_in(book.entries, correction.delivery)
          or not keys.has((crew.match_id(), line_id))) {
      line.is_borne_out(book.entries)
    }
  } by {
    if state.line_at((crew.match_id(), line_id)) is some(line) {
      needs_no_review(line, earlier, correction)
    }
  }

  for done, key in keys {
    invariant crew.changed_no_words(old state, state)
    invariant every other: (MatchId, LineId) {
      keys[..done].has(other) or identical(state.lines.row(other), (old state).lines.row(other))
    }

    invariant every other in keys[..done] {
      if (old state).is_borne_out(crew.match_id(), earlier) and state.line_at(other) is some(line) {
        line.is_borne_out(book.entries)
      }
    }

    line_id = key.1
    var line = crew.line(state, line_id)
    prove key.0 == crew.match_id()
    prove not keys[..done].has(key)
    prove identical((old state).line_at((crew.match_id(), line_id)), some(line))
    prove if (old state).is_borne_out(crew.match_id(), earlier) { line.is_borne_out(earlier) }
    if book.place_of(line.delivery) < book.place_of(correction.delivery) { continue }

    verdict = line.review(book, correction, desk.aired_for(line))
    prove if (old state).is_borne_out(crew.match_id(), earlier) { line.is_borne_out(book.entries) }
    if verdict is :stands { continue }

    state.lines.put((crew.match_id(), line_id), Private(crew.match_id(), line))
    if verdict is :returned { returned.push(line_id) }
  }

  returned
}

// Sends back each line on the corrected delivery that isn't back already, and returns their ids.
// Call it in the correction's own change, after `return_unsupported`.
pub fn return_voided(
  edit state: State,
  crew: Crew,
  book: Scorebook,
  correction: Entry,
) -> List<LineId> {
  claim crew.changed_no_words(old state, state)
  claim identical(state.entries, old state.entries)
  claim every key: (MatchId, LineId) {
    if key.0 != crew.match_id() { identical(state.lines.row(key), (old state).lines.row(key)) }
  }

  claim if succeeds and (old state).is_borne_out(crew.match_id(), book.entries) {
    state.is_borne_out(crew.match_id(), book.entries)
      and state.has_cleared(crew.match_id(), correction.delivery, book.entries.size)
  }

  desk = Desk(crew, book, correction.at)
  var returned = List<LineId>()
  keys = state.lines.all_with_key(it => it.delivery, (crew.match_id(), correction.delivery)).keys()
  spec was_borne_out = state.is_borne_out(crew.match_id(), book.entries)
  for done, key in keys {
    invariant crew.changed_no_words(old state, state)
    invariant every other: (MatchId, LineId) {
      keys[..done].has(other) or identical(state.lines.row(other), (old state).lines.row(other))
    }

    invariant every other in keys[..done] {
      if was_borne_out and state.line_at(other) is some(line) {
        line.is_borne_out(book.entries) and line.is_gone_by(book.entries.size)
      }
    }

    line_id = key.1
    var line = crew.line(state, line_id)
    prove key.0 == crew.match_id()
    prove not keys[..done].has(key)
    prove identical((old state).line_at((crew.match_id(), line_id)), some(line))
    prove if was_borne_out { line.is_borne_out(book.entries) }
    if line.is_withdrawn() { continue }

    line.send_back(correction, book.revision(), desk.aired_for(line))
    prove if was_borne_out { line.is_borne_out(book.entries) }
    state.lines.put((crew.match_id(), line_id), Private(crew.match_id(), line))
    returned.push(line_id)
  }

  returned
}
