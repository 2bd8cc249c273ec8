// The routes by which commentators write lines, and the crew follows them.
import error
import json { Json }
import server/http { Created, Reply, Request, Response, SignedIn }
import server/private_rows { Private }
import server/verbs { Verbs }
import ./access { Crew }
import ./airtime
import ./broadcast { Progress }
import ./fixture { Language }
import ./line { Line, Return }
import ./milestone { Milestone }
import ./paging { Paging }
import ./returns { max_lines_on_delivery, max_milestones }
import ./scorebook { DeliveryId, Entry, Scorebook }
import ./state { changes_one_match, database, LineId, MemberId, State }
import ./template { Play }
import ./wording { Source, Wording }

const max_lines = 100_000

pub fn add_routes(edit router: http.Router<Text>) {
  router.write("POST /matches/:id/lines", create)
  router.read("GET /matches/:id/lines", list)
  router.read("GET /matches/:id/lines/:line_id", show)
  router.write("PUT /matches/:id/lines/:line_id", rewrite)
  router.write("DELETE /matches/:id/lines/:line_id", remove)
  router.read("GET /matches/:id/returned-lines", list_returned)
}

type Status = held | on_air | returned

// `text` is as it was written, and `preview` has its references filled in from the live score.
data LineView is Json {
  id: LineId,
  writer: MemberId,
  language: Language,
  delivery: DeliveryId,
  label: Text,
  text: Text,
  preview: Text,
  milestone: Milestone?,
  status: Status,
  returned: Return?,
}

data LinesView is Json { lines: List<LineView>, next: Text? }

// What the crew's view of any line is made from.
type Desk { play: Play, progress: Map<Language, Progress> }

fn Desk.new(crew: Crew, book: Scorebook, now: Moment) -> Desk {
  Desk {
    play: Play(crew.fixture, book),
    progress: broadcast.progress_of_each(crew.fixture, book.entries, now),
  }
}

fn Desk.view(self, id: Str, line: Line) -> LineView {
  LineView {
    id,
    writer: line.writer,
    language: line.language,
    delivery: line.delivery,
    label: @play.label(line.delivery),
    text: line.wording.source,
    preview: @play.render(line.wording.parts, line.language),
    milestone: line.wording.milestone,
    status: if line.returned is not none {
      :returned
    } else if line.wording.is_shown_at(@progress[line.language]) {
      :on_air
    } else {
      :held
    },
    returned: line.returned,
  }
}

// `delivery` has no default. If it were the latest one, then "Out!" from a commentator who's
// quicker than the scorer would go on the ball before the wicket, and air ahead of it.
data NewLine is Json {
  language: Language,
  delivery: DeliveryId,
  text: Source,
  milestone: Milestone? = none,
}

fn create(caller: SignedIn<Text>, request: Request, id: Str, new: NewLine) -> Response {
  database.write(request, caller, (state, tx) => {
    crew = access.writer_for(state, tx, id)
    if not crew.fixture.delay_seconds.has(new.language) {
      fail error.new(422, "the match has no broadcast in that language", code: "unknown_language")
    }

    if state.lines.count_under(id) >= max_lines {
      fail error.conflict("the match already has {max_lines} lines", code: "quota")
    }

    if state.lines.count_by(it => it.delivery, (id, new.delivery)) >= max_lines_on_delivery {
      fail error.conflict("the delivery already has {max_lines_on_delivery} lines", code: "quota")
    }

    (book, now) = (crew.scorebook(state), airtime.time_of(tx))
    line = Line {
      writer: tx.user_id,
      language: new.language,
      delivery: new.delivery,
      wording: draft(crew, book, new.delivery, new.text, now, new.milestone),
    }

    line_id = tx.new_id()
    if state.lines.has((id, line_id)) { panic("a new id isn't in use") }
    save(edit state, id, book, line_id, line)
    Created(Desk(crew, book, now).view(line_id, line)).respond()
  })
}

data Rewrite is Json { text: Source, milestone: Milestone? = none }

fn rewrite(
  caller: SignedIn<Text>,
  request: Request,
  id: Str,
  line_id: Str,
  new: Rewrite,
) -> Response {
  airtime.write(request, caller, id, (state, tx, match_id, now) => {
    crew = access.writer_for(state, tx, match_id)
    var line = crew.line_to_rewrite(state, line_id)
    book = crew.scorebook(state)
    progress = progress_for(line, crew, book.entries, now)
    line.rewrite(draft(crew, book, line.delivery, new.text, now, new.milestone), progress)
    save(edit state, match_id, book, line_id, line)
    http.json_of(200, Desk(crew, book, now).view(line_id, line))
  })
}

// A Bool would take other spellings too.
type TrueOrFalse = Text where it == "true" or it == "false", "must be true or false"

data Removal is http.Query { at_once: TrueOrFalse = "false" }

// `removal` is read late, so that someone who may not remove the line is told that first.
fn remove(
  caller: SignedIn<Text>,
  request: Request,
  id: Str,
  line_id: Str,
  removal: http.Later<Removal>,
) -> Response {
  airtime.write(request, caller, id, (state, tx, match_id, now) => {
    crew = access.writer_for(state, tx, match_id)
    line = crew.line_to_remove(state, line_id)
    if removal.read().at_once == "false" {
      progress = progress_for(line, crew, crew.entries(state), now)
      if line.is_coming_down(progress) {
        fail error.conflict(
          "its audience has yet to see the correction, so wait or send at_once=true",
          code: "still_on_air",
        )
      }
    }

    state.lines.remove((match_id, line_id))
    http.empty(204)
  })
}

// How far the line's audience has got.
fn progress_for(line: Line, crew: Crew, entries: [Entry], now: Moment) -> Progress {
  delay = crew.fixture.delay_seconds.get(line.language) else panic("a language is never removed")
  Progress(entries, delay, now)
}

// `book` is the scorebook that the line was checked against.
fn save(edit state: State, match_id: Str, book: Scorebook, line_id: Str, line: Line) {
  proved require state.has_scorebook(match_id, book.entries)
  proved require if state.has_true_milestones() { line.is_borne_out(book.entries) }
  claim if (old state).has_true_milestones() { state.has_true_milestones() }

  state.lines.put((match_id, line_id), Private(match_id, line))
  proof changes_one_match(old state, state, match_id, book.entries, book.entries)
  if state.lines.count_by(it => it.milestones, match_id) > max_milestones {
    fail error.conflict("the match already has {max_milestones} milestone lines", code: "quota")
  }
}

fn draft(
  crew: Crew,
  book: Scorebook,
  delivery: DeliveryId,
  text: Source,
  now: Moment,
  milestone: Milestone?,
) -> Wording {
  claim if succeeds { result.is_borne_out(book.entries, delivery) }

  wording.draft(crew.fixture, book, delivery, text, now, milestone) catch refusal {
    fail match refusal {
      :malformed(reason) => error.new(422, "{reason}", code: "malformed_reference")
      :unknown_player =>
        error.new(422, "it names a player who's in neither team", code: "unknown_player")
      :unsupported_milestone => error.conflict(
        "the score doesn't reach that milestone on that delivery",
        code: "unsupported_milestone",
      )
      :unrecorded_delivery => {
        error.conflict(
          "it refers to a delivery that isn't recorded yet",
          code: "unrecorded_delivery",
        )
      }
    }
  }
}

// All of the match's lines, with the last one written first.
fn list(caller: SignedIn<Text>, request: Request, id: Str, paging: Paging) -> LinesView {
  airtime.read(request, id, (state, now) => {
    crew = access.crew_for(state, caller, id)
    book = crew.scorebook(state)
    desk = Desk(crew, book, now)
    page = state.lines.all()
      .under(id)
      .reversed()
      .page(paging.from, paging.limit, ((_, line_id), stored) => {
        desk.view(line_id, crew.open(stored))
      })

    LinesView { lines: page.items, next: page.next }
  })
}

fn show(caller: SignedIn<Text>, request: Request, id: Str, line_id: Str) -> LineView {
  airtime.read(request, id, (state, now) => {
    crew = access.crew_for(state, caller, id)
    line = crew.line(state, line_id)
    book = crew.scorebook(state)
    Desk(crew, book, now).view(line_id, line)
  })
}

// The caller's own lines that corrections have sent back, oldest first.
fn list_returned(caller: SignedIn<Text>, request: Request, id: Str, paging: Paging) -> LinesView {
  airtime.read(request, id, (state, now) => {
    crew = access.crew_for(state, caller, id)
    book = crew.scorebook(state)
    desk = Desk(crew, book, now)
    own = state.lines.all_with_key(it => it.returned, (id, caller.id))
    page = own.page(
      paging.from,
      paging.limit,
      ((_, line_id), stored) => desk.view(line_id, crew.open(stored)),
    )
    LinesView { lines: page.items, next: page.next }
  })
}
