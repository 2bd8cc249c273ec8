// What a line says, and which revisions of the scorebook it may be shown with.
import server/store
import ./broadcast { Progress }
import ./fixture { DelaySeconds, Fixture }
import ./laws
import ./milestone { Milestone }
import ./scorebook {
  DeliveryId, Entry, Place, Scorebook, is_after, keeps_play_up_to, place_in, replayed,
  stays_settled,
}
import ./template { Part }

const max_source_bytes = 4_000

// The most that a saved wording takes. It has its text twice, as written and as parsed, and the
// third share is ample for its references and its other fields.
pub const max_saved_bytes = 3 * max_source_bytes

pub type Source = Text
  where not it.is_blank() and it.size <= max_source_bytes, "must be 1 to 4000 bytes of text"

// An audience gets it once their broadcast has reached revision `airs_from`, and until it reaches
// `airs_until`. Those are revisions and not times, so that they stay right if its delay changes.
// One that names a newcomer also waits for `written_at`, since its writer may be ahead of the
// scorer.
pub type Wording {
  pub readonly source: Source,
  pub readonly parts: List<Part>,
  pub readonly milestone: Milestone?,
  pub readonly airs_from: Int,
  pub readonly airs_until: Int? = none,
  pub readonly written_at: Moment? = none,
}

pub Wording is store.Row

pub type Refusal = malformed(Literal) | unrecorded_delivery | unknown_player | unsupported_milestone

// Checks a text for a line about `delivery`, and works out what it has to wait for.
pub fn draft(
  fixture: Fixture,
  book: Scorebook,
  delivery: DeliveryId,
  source: Source,
  now: Moment,
  milestone: Milestone? = none,
) -> Wording {
  // It waits for its own delivery and each that it cites, with all the corrections that its writer
  // could have known of. Earlier deliveries count too, since they make up the label and the score.
  claim if succeeds {
    every at, entry in book.entries {
      place = place_in(book.entries, entry.delivery)
      if place <= place_in(book.entries, delivery) or any part in result.parts {
        part is :fact(_, cited) and place <= place_in(book.entries, cited)
      } {
        at < result.airs_from
      }
    }
  }

  // It waits for each player that it names, too, and for nothing else.
  claim if succeeds {
    every at, entry in book.entries {
      if needs(delivery, result.parts, book, place_in(book.entries, entry.delivery)) {
        at < result.airs_from
      }
    }
  }

  claim if succeeds and result.airs_from > 0 {
    result.airs_from <= book.entries.size
      and needs(
        delivery,
        result.parts,
        book,
        place_in(book.entries, book.entries[result.airs_from - 1].delivery),
      )
  }

  // The harm in a name is that it tells of a wicket. So if a line airs before its readers have all
  // the play that its writer had, they've seen each player that it names take part in its innings.
  claim if succeeds and replayed(book.entries[..result.airs_from]) != book.balls {
    every part in result.parts {
      if part is :player(id) {
        any ball in replayed(book.entries[..result.airs_from]) {
          ball.innings == book.balls[place_in(book.entries, delivery) - 1].innings
            and laws.takes_part(id, ball)
        }
      }
    }
  }

  // Only a newcomer's name waits for the clock, and it waits for all the play so far as well.
  claim if succeeds {
    if any part in result.parts { is_newcomer(part, delivery, book) } {
      result.written_at == now and result.airs_from == book.entries.size
    } else {
      result.written_at is none
    }
  }

  claim if succeeds and milestone is some(claimed) { claimed.holds_in(book.entries, delivery) }
  claim if succeeds { result.is_borne_out(book.entries, delivery) }

  parts = template.parse(source, delivery) catch e { fail Refusal.malformed(e.reason) }
  if parts.any(part => part.named_player() is some(id) and fixture.team_of(id) is none) {
    fail Refusal.unknown_player
  }

  if not book.has(delivery) or parts.any(part => part is :fact(_, cited) and not book.has(cited)) {
    fail Refusal.unrecorded_delivery
  }

  if milestone is some(claimed) and not claimed.is_reached(book.balls, book.place_of(delivery)) {
    fail Refusal.unsupported_milestone
  }

  reach = last_place_needed(book, delivery, parts)
  airs_from = book.revision_settling(reach)

  // From then on its readers have every delivery that it needs, just as its writer had them.
  proof stays_settled(book.entries, airs_from, reach)
  prove not needs(delivery, parts, book, reach + 1)

  // The milestone was checked against the live score, but nothing has touched it since then.
  prove every revision in airs_from..=book.entries.size {
    if milestone is some(claimed) { claimed.holds_in(book.entries[..revision], delivery) }
  } by {
    stays_settled(book.entries, revision, reach)
  }

  has_newcomer = parts.any(part => names_newcomer(part, delivery, book))
  Wording { source, parts, milestone, airs_from, written_at: if has_newcomer { now } else { none } }
}

// Whether a line about `own` would give something away to a viewer who hadn't seen the delivery at
// that place.
spec fn needs(own: Int, parts: [Part], book: Scorebook, place: Int) -> Bool {
  place <= place_in(book.entries, own) or any part in parts { gives_away(part, own, book, place) }
}

spec fn gives_away(part: Part, own: Int, book: Scorebook, place: Int) -> Bool {
  match part {
    :words(_) => false
    :player(id) => is_unseen_before(id, own, book, place)
    :fact(:count(:runs_of(id) | :wickets_of(id)), cited) =>
      place <= place_in(book.entries, cited) or is_unseen_before(id, cited, book, place)
    :fact(_, cited) => place <= place_in(book.entries, cited)
  }
}

// Only the innings of delivery `about` counts.
spec fn is_unseen_before(player: Str, about: Int, book: Scorebook, place: Int) -> Bool {
  place <= book.balls.size and every at, ball in book.balls {
    at + 1 >= place
      or ball.innings != book.balls.get(place_in(book.entries, about) - 1)?.innings
      or not laws.takes_part(player, ball)
  }
}

// Whether the part names a player who has yet to take part in the innings that it's about.
spec fn is_newcomer(part: Part, own: Int, book: Scorebook) -> Bool {
  match part {
    :player(id) => is_absent(id, own, book)
    :fact(:count(:runs_of(id) | :wickets_of(id)), cited) => is_absent(id, cited, book)
    :fact(_, _) | :words(_) => false
  }
}

spec fn is_absent(player: Str, about: Int, book: Scorebook) -> Bool {
  every ball in book.balls {
    ball.innings != book.balls.get(place_in(book.entries, about) - 1)?.innings
      or not laws.takes_part(player, ball)
  }
}

fn names_newcomer(part: Part, delivery: DeliveryId, book: Scorebook) -> Bool {
  claim result == is_newcomer(part, delivery, book)

  part.named_player() is some(id) and first_ball_of(id, part.cited() else delivery, book) is none
}

fn last_place_needed(book: Scorebook, delivery: DeliveryId, parts: [Part]) -> Place {
  claim place_in(book.entries, delivery) <= result <= book.balls.size
  claim every part in parts {
    if part is :fact(_, cited) { place_in(book.entries, cited) <= result }
  }

  claim every place: Int { (place <= result) == needs(delivery, parts, book, place) }

  var reach = book.place_of(delivery)
  for part in parts {
    about = part.cited() else delivery
    reach = max(reach, book.place_of(about))
    if part.named_player() is some(id) { reach = max(reach, entrance_of(id, about, book)) }
  }

  reach
}

// Naming the next batter gives a wicket away. So a name waits for that player's first delivery in
// the innings of delivery `about`, or if they haven't had one yet, for all the play so far.
fn entrance_of(player: Str, about: DeliveryId, book: Scorebook) -> Place {
  claim every place: Int {
    (place <= result) == is_unseen_before(player, about, book, place)
  }

  first_ball_of(player, about, book).map(at => at + 1) else book.balls.size
}

fn first_ball_of(player: Str, about: DeliveryId, book: Scorebook) -> Size? {
  innings = book.ball(about).innings
  book.balls.find_where(ball => ball.innings == innings and ball.involves(player))
}

// Whether its wait is over, even if it has ended since. If it has a `written_at`, then `airs_from`
// is the revision at which it was written, and it counts as made no later than the entries after
// that.
pub fn Wording.is_due_at(self, progress: Progress) -> Bool {
  is_waiting = @written_at is some(at) and not progress.has_reached(at)
  @airs_from < progress.revision or (@airs_from == progress.revision and not is_waiting)
}

pub fn Wording.is_shown_at(self, progress: Progress) -> Bool {
  @is_due_at(progress) and not (@airs_until is some(end) and end <= progress.revision)
}

pub fn Wording.has_words_of(self, other: Wording) -> Bool {
  @source == other.source and @parts == other.parts and @milestone == other.milestone
}

// However far through these entries an audience has got, if they're shown this wording then the
// score that they have bears out its milestone. It neither starts nor ends after the last of them.
pub spec fn Wording.is_borne_out(self, entries: [Entry], delivery: Int) -> Bool {
  @airs_from <= entries.size
    and (@airs_until else 0) <= entries.size
    and every revision in 0..=entries.size {
      if @airs_from <= revision < (@airs_until else revision + 1) and @milestone is some(claimed) {
        claimed.holds_in(entries[..revision], delivery)
      }
    }
}

// Whether a later correction could take it down.
pub fn Wording.rests_on_milestone(self) -> Bool { @milestone is not none and @airs_until is none }

// Whether it has yet to be withdrawn, and has a milestone that this play doesn't support.
pub fn Wording.is_refuted_by(self, book: Scorebook, delivery: DeliveryId) -> Bool {
  require book.has(delivery)
  claim result
    == (@airs_until is none
      and @milestone is some(claimed)
      and not claimed.holds_in(book.entries, delivery))

  @airs_until is none
    and @milestone is some(claimed)
    and not claimed.is_reached(book.balls, book.place_of(delivery))
}

// Takes it off the air from that revision on, unless it already ends sooner. If its audience, who
// have reached `progress`, are still waiting for it, then it never airs.
pub fn Wording.withdraw(edit self, revision: Int, progress: Progress) {
  end = if @is_due_at(progress) { revision } else { min(revision, @airs_from) }
  @airs_until = min(end, @airs_until else end)
}

// An entry can't take away a milestone that's on an earlier delivery.
pub proof fn outlasts_later_entry(wording: Wording, delivery: Int, entries: [Entry], entry: Entry) {
  claim if wording.is_borne_out(entries, delivery)
      and (is_after(entries, entry, delivery) or not wording.rests_on_milestone()) {
    wording.is_borne_out(entries + [entry], delivery)
  }

  if wording.milestone is some(claimed)
      and is_after(entries, entry, delivery)
      and claimed.holds_in(entries, delivery) {
    keeps_play_up_to(entries, entry, delivery)
  }
}

// The harm that holding a line is there to prevent, from a viewer's side. Whatever is entered after
// a line is written, and whatever the delay is by then, they can't read it while they've yet to see
// something that had already happened to a ball that it mentions.
pub proof fn never_spoils(
  fixture: Fixture,
  book: Scorebook,
  delivery: DeliveryId,
  source: Source,
  written_at: Moment,
  milestone: Milestone?,
  later: Scorebook,
  delay: DelaySeconds,
  now: Moment,
) {
  require book.entries.size <= later.entries.size
    and later.entries[..book.entries.size] == book.entries

  spec drafted = some(draft(fixture, book, delivery, source, written_at, milestone)) catch _ {
    none
  }

  spec progress = Progress(later.entries, delay, now)
  claim if drafted is some(written) and written.is_shown_at(progress) {
    every at, entry in book.entries {
      if entry.delivery == delivery
          or any part in written.parts { part is :fact(_, cited) and cited == entry.delivery } {
        broadcast.counts_as_due(entry.at, later.entries[at + 1..], delay, now)
      }
    }
  }

  // Nor can they read a newcomer's name before they've seen the moment when it was written.
  claim if drafted is some(written)
      and written.is_shown_at(progress)
      and any part in written.parts { is_newcomer(part, delivery, book) } {
    broadcast.counts_as_due(written_at, later.entries[book.entries.size..], delay, now)
  }
}
