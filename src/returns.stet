// What a correction does to a match's lines: it returns those that no longer stand to their
// writers. A missed ball counts as a correction here.
import server/private_rows { Private }
import ./access { Crew }
import ./broadcast
import ./line { needs_no_review }
import ./scorebook { Entry, Scorebook, place_in }
import ./state { LineId, MatchId, State }
import ./wording

// These two quotas limit how many lines one correction has to review.
pub const max_milestones = 5_000
pub const max_lines_on_delivery = 5_000

// The most that a correction saves, which the store has to accept. It can return every line that
// rests on a milestone and every line on its own delivery, and each may have two wordings.
pub const max_review_bytes = (max_milestones + max_lines_on_delivery) * 2 * wording.max_saved_bytes

// Sends back each line whose milestone the correction has taken away. If it `is_voiding`, which is
// to say that it strikes its delivery out or gives it to the other team, then each line on that
// delivery goes back too. Returns their ids, oldest first. Call this in the correction's own
// change, once `book` has the correction.
pub fn review_lines(
  edit state: State,
  crew: Crew,
  book: Scorebook,
  correction: Entry,
  is_voiding: Bool,
) -> List<LineId> {
  proved require book.entries.last() == correction
  claim crew.changed_no_words(old state, state)
  claim identical(state.entries, old state.entries)
  claim every key: (MatchId, LineId) {
    if key.0 != crew.match_id() { identical(state.lines.row(key), (old state).lines.row(key)) }
  }

  spec earlier = book.entries[..book.entries.size - 1]
  spec was_borne_out = (old state).is_borne_out(crew.match_id(), earlier)
  claim if succeeds and was_borne_out { state.is_borne_out(crew.match_id(), book.entries) }
  claim if succeeds and was_borne_out and is_voiding {
    state.has_cleared(crew.match_id(), correction.delivery, book.entries.size)
  }

  progress = broadcast.progress_of_each(crew.fixture, book.entries, correction.at)
  keys = lines_at_risk(state, crew.match_id(), correction.delivery, is_voiding)
  prove identical(book.entries[..], earlier + [correction])

  // The lines that aren't reviewed below are as true as they were.
  prove every line_id: LineId {
    if state.line_at((crew.match_id(), line_id)) is some(line)
        and line.is_borne_out(earlier)
        and (place_in(book.entries, line.delivery) < place_in(book.entries, correction.delivery)
          or not keys.has((crew.match_id(), line_id))) {
      line.is_borne_out(book.entries)
    }
  } by {
    if state.line_at((crew.match_id(), line_id)) is some(line) {
      needs_no_review(line, earlier, correction)
    }
  }

  var returned = List<LineId>()
  for done, key in keys {
    invariant crew.changed_no_words(old state, state)
    invariant every other: (MatchId, LineId) {
      keys[..done].has(other) or identical(state.lines.row(other), (old state).lines.row(other))
    }

    invariant every other in keys[..done] {
      if was_borne_out and state.line_at(other) is some(line) {
        line.is_borne_out(book.entries)
          and (not is_voiding
            or line.delivery != correction.delivery
            or line.is_gone_by(book.entries.size))
      }
    }

    line_id = key.1
    var line = crew.line(state, line_id)
    prove key.0 == crew.match_id()
    prove not keys[..done].has(key)
    prove identical((old state).line_at((crew.match_id(), line_id)), some(line))
    prove if was_borne_out { line.is_borne_out(earlier) }
    if book.place_of(line.delivery) < book.place_of(correction.delivery) { continue }

    is_voided = is_voiding and line.delivery == correction.delivery
    verdict = line.review(book, correction, is_voided, progress[line.language])
    prove if was_borne_out { line.is_borne_out(book.entries) }
    if verdict is :stands { continue }

    state.lines.put((crew.match_id(), line_id), Private(crew.match_id(), line))
    if verdict is :returned { returned.push(line_id) }
  }

  returned
}

type LineKeys = List<(MatchId, LineId)>

// The keys of the lines that a correction of that delivery could take down, oldest first.
fn lines_at_risk(state: State, match_id: Str, delivery: Int, is_voiding: Bool) -> LineKeys {
  claim every key in result { key.0 == match_id }
  claim every later, key in result { not result[..later].has(key) }
  claim every line_id: LineId {
    if state.line_at((match_id, line_id)) is some(line)
        and (line.rests_on_milestone() or (is_voiding and line.delivery == delivery)) {
      result.has((match_id, line_id))
    }
  }

  on_milestones = state.lines.all_with_key(it => it.milestones, match_id).keys()
  if not is_voiding { return on_milestones }

  on_delivery = state.lines.all_with_key(it => it.delivery, (match_id, delivery)).keys()
  union(on_milestones, on_delivery)
}

// The keys that are in either list, once each and in order.
fn union(take first: LineKeys, take second: LineKeys) -> LineKeys {
  claim every key in old first { result.has(key) }
  claim every key in old second { result.has(key) }
  claim every key in result { (old first).has(key) or (old second).has(key) }
  claim every later, key in result { not result[..later].has(key) }

  var keys = (first + second).sorted()
  keys.dedup()
  keys
}
