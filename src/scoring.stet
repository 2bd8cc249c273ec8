// The routes by which a scorer keeps the scorebook, and the crew reads it live.
import error
import format
import json { Json }
import server/http { Created, Reply, Request, Response, SignedIn }
import server/private_rows { Private }
import server/verbs { Verbs }
import ./access { Crew }
import ./airtime
import ./ball { Ball }
import ./laws
import ./line { needs_no_review }
import ./overs { Label }
import ./returns
import ./scorebook { DeliveryId, Entry, Scorebook, place_in }
import ./scorecard { ScoreView }
import ./state { changes_one_match, database, LineId, State }

// A five-day Test has about 2,700 deliveries.
const max_entries = 10_000

pub fn add_routes(edit router: http.Router<Text>) {
  router.write("POST /matches/:id/deliveries", record)
  router.read("GET /matches/:id/deliveries", list)
  router.read("GET /matches/:id/score", show_score)

  // With every quota full, checking and returning the lines takes a second or two, and the request
  // needs room for all that it saves.
  router.with(http.Options { cpu: 10s, memory: 2 * returns.max_review_bytes }, group => {
    group.write("PUT /matches/:id/deliveries/:delivery", correct)
    group.write("POST /matches/:id/deliveries/:delivery/before", put_before)
  })
}

data DeliveryView is Json { id: DeliveryId, label: Text, ball: format.Flat<Ball> }

// They're in the order of play.
fn deliveries_in(book: Scorebook) -> List<DeliveryView> {
  labels = overs.labels(book.balls)
  List.filled_by(labels.size, at => {
    DeliveryView { id: book.order[at], label: labels[at].text(), ball: format.Flat(book.balls[at]) }
  })
}

fn record(caller: SignedIn<Text>, request: Request, id: Str, ball: Ball) -> Response {
  database.write(request, caller, (state, tx) => {
    crew = access.scorer_for(state, tx, id)
    var book = crew.scorebook(state)
    delivery = book.balls.size + 1
    _ = enter(edit state, crew, edit book, Entry { at: airtime.time_of(tx), delivery, ball })
    Created(deliveries_in(book)[book.place_of(delivery) - 1]).respond()
  })
}

data Renumbering is Json { id: DeliveryId, was: Text, now: Text }

data CorrectionView is Json {
  delivery: DeliveryView,
  renumbered: List<Renumbering>,
  returned_lines: List<LineId>,
}

// `old_labels` are by id, and from before the change, so a missed ball has none.
fn CorrectionView.new(
  book: Scorebook,
  delivery: DeliveryId,
  old_labels: [Label],
  take returned_lines: List<LineId>,
) -> CorrectionView {
  deliveries = deliveries_in(book)
  renumbered = deliveries.filter_map(view => {
    was = (try old_labels.get(view.id - 1)).text()
    if was == view.label { none } else { Renumbering { id: view.id, was, now: view.label } }
  })

  CorrectionView { delivery: deliveries[book.place_of(delivery) - 1], renumbered, returned_lines }
}

fn labels_by_id(book: Scorebook) -> List<Label> {
  labels = overs.labels(book.balls)
  List.filled_by(labels.size, at => labels[book.place_of(at + 1) - 1])
}

fn correct(
  caller: SignedIn<Text>,
  request: Request,
  id: Str,
  delivery: DeliveryId,
  ball: Ball,
) -> Response {
  amend(caller, request, id, :replace, delivery, ball)
}

fn put_before(
  caller: SignedIn<Text>,
  request: Request,
  id: Str,
  delivery: DeliveryId,
  ball: Ball,
) -> Response {
  amend(caller, request, id, :put_before, delivery, ball)
}

// Whether a ball replaces the delivery that's named, or was missed and goes just before it.
table Amendment | status: u16 {
  replace       | 200
  put_before    | 201
}

fn amend(
  caller: SignedIn<Text>,
  request: Request,
  id: Str,
  amendment: Amendment,
  delivery: DeliveryId,
  ball: Ball,
) -> Response {
  airtime.write(request, caller, id, (state, tx, match_id, now) => {
    crew = access.scorer_for(state, tx, match_id)
    var book = crew.scorebook(state)
    if not book.has(delivery) { fail error.not_found() }
    old_labels = labels_by_id(book)

    entry = match amendment {
      :replace => Entry { at: now, delivery, ball }
      :put_before => Entry { at: now, delivery: book.balls.size + 1, ball, before: delivery }
    }

    // An entry that changed nothing would still hold up the lines that are written after it.
    var returned_lines = List<LineId>()
    if not book.has(entry.delivery) or book.ball(entry.delivery) != ball {
      returned_lines = enter(edit state, crew, edit book, entry)
    }

    http.json_of(amendment.status, CorrectionView(book, entry.delivery, old_labels, returned_lines))
  })
}

// Returns the ids of the lines that the entry sends back, oldest first.
fn enter(edit state: State, crew: Crew, edit book: Scorebook, entry: Entry) -> List<LineId> {
  proved require state.has_scorebook(crew.match_id(), book.entries)
  claim if succeeds and (old state).has_true_milestones() { state.has_true_milestones() }

  // Once viewers see a ball struck out or given to the other team, they read nothing that's on it.
  claim if succeeds
      and (old state).has_true_milestones()
      and (old book).balls.get(place_in((old book).entries, entry.delivery) - 1) is some(was)
      and ((laws.counts(was) and not laws.counts(entry.ball))
        or crew.fixture.team_of(was.batter) != crew.fixture.team_of(entry.ball.batter)) {
    state.has_cleared(crew.match_id(), entry.delivery, book.entries.size)
  }

  if book.objection(crew.fixture, entry) is some(reason) {
    fail error.new(422, "{reason}", code: "impossible_delivery")
  }

  if book.revision() >= max_entries {
    fail error.conflict("the scorebook already has {max_entries} entries", code: "quota")
  }

  is_correction = book.has(entry.delivery) or entry.before is not none
  is_voiding = book.has_ball_voided_by(crew.fixture, entry)
  book.enter(entry)
  state.entries.insert((crew.match_id(), book.revision()), Private(crew.match_id(), entry))
  prove state.has_scorebook(crew.match_id(), book.entries)

  var returned = List<LineId>()
  if is_correction {
    returned = returns.review_lines(edit state, crew, book, entry, is_voiding)
  }

  // A delivery that goes last can't take a milestone away.
  prove every line_id: LineId {
    if not is_correction
        and state.line_at((crew.match_id(), line_id)) is some(line)
        and line.is_borne_out((old book).entries) {
      line.is_borne_out(book.entries)
    }
  } by {
    if state.line_at((crew.match_id(), line_id)) is some(line) {
      needs_no_review(line, (old book).entries, entry)
    }
  }

  proof changes_one_match(old state, state, crew.match_id(), (old book).entries, book.entries)
  returned
}

data DeliveriesView is Json { deliveries: List<DeliveryView> }

fn list(caller: SignedIn<Text>, request: Request, id: Str) -> DeliveriesView {
  database.read(request, state => {
    book = access.crew_for(state, caller, id).scorebook(state)
    DeliveriesView { deliveries: deliveries_in(book) }
  })
}

fn show_score(caller: SignedIn<Text>, request: Request, id: Str) -> ScoreView {
  database.read(request, state => {
    book = access.crew_for(state, caller, id).scorebook(state)
    ScoreView(book.balls)
  })
}
