// The time by which a match's broadcasts are run.
//
// A write that takes a wording down or replaces it goes by what's on air at its own time, but
// nobody sees it until it's saved. So a read has to use a time that's no earlier than any such
// write that it can see, and no later than any that it can't. Otherwise a viewer would get a
// wording that the write took for held, or be left without one that it took for replaced.
import error
import server/http { Request, Response, SignedIn }
import server/saved_state { Tx }
import ./state { database, is_time_of, MatchId, PausedWrite, State }

pub locked port Pauses = PauseList { begin, end, now_in }

// The writes that are under way, by id, each with its match and the time when it began.
pub type PauseList { by_id: Map<Int, (MatchId, Moment)> = Map(), last_id: Int = 0 }

pub fn PauseList.new() -> PauseList { PauseList {} }

unique type Pause { id: Int } cleanup Pauses.end(id)

// These read the clock under the lock, so that no read has got past the start of a pause.
fn PauseList.begin(edit self, match_id: Str) -> Pause {
  @last_id = @last_id +% 1
  @by_id[@last_id] = (match_id, Clock.now())
  Pause { id: @last_id }
}

fn PauseList.end(edit self, id: Int) { _ = @by_id.swap_remove(id) }

fn PauseList.now_in(self, match_id: Str) -> Moment {
  var time = Clock.now()
  for _, (paused, began) in @by_id {
    if paused == match_id { time = min(time, began) }
  }

  time
}

// The time of a change, by the clock that viewers go by. That's `tx.now`, unless the clock has just
// been set back a little.
pub fn time_of(tx: Tx) -> Moment {
  claim is_time_of(result, tx)

  // Any earlier time in that minute would air the play too soon, so this says just which it is.
  claim any Clock.now returned clock {
    behind = tx.now.micros() - clock.ms() * 1_000
    if 0 <= behind <= 60_000_000 { result.micros() == clock.ms() * 1_000 } else { result == tx.now }
  }

  clock = Moment.from_ms(Clock.now().ms())
  if is_time_of(clock, tx) { clock } else { tx.now }
}

// Makes a change that goes by what's on air. The match's broadcasts stand still until it's saved.
// `change` is given the match's id, so that a proof of the rules knows which match is paused, and
// the time to go by.
pub fn write(
  request: Request,
  caller: SignedIn<Text>,
  match_id: Str,
  change: pure fn(edit State, edit Tx, Str, Moment) -> Response fails error.Error,
) -> Response {
  _pause = Pauses.begin(match_id)
  database.write(request, caller, (state, tx) => {
    now = time_of(tx)
    state.last_paused.put(match_id, PausedWrite { tx_now: tx.now, at: now })
    change(edit state, edit tx, match_id, now)
  })
}

// Gives `view` the saved state, and the time that goes with it for that match.
pub fn read<T: Copy + Owned>(
  request: Request,
  match_id: Str,
  view: pure fn(State, Moment) -> T fails error.Error,
) -> T {
  // The order matters. A write that's missing from the state has either paused the match already,
  // or will start after this time.
  paused_at = Pauses.now_in(match_id)
  saved = database.state()
  now = time_for(paused_at, saved.last_paused.get(match_id)?.at, Clock.now())
  saved_state.read(request, saved, state => view(state, now))
}

// A write that's ahead of the clock was made before it was set back, and mustn't air play early.
fn time_for(paused_at: Moment, last_write: Moment?, clock: Moment) -> Moment {
  claim result >= paused_at
  claim result == paused_at or (result == last_write and result <= clock)
  claim if last_write is some(at) and at <= clock { result >= at }

  if last_write is some(at) and at <= clock { max(paused_at, at) } else { paused_at }
}
