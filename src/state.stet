// The stored data, and the rules that every change to it has to pass.
part proofs/state

import json { Json }
import server/private_rows { Private }
import server/saved_state { Tx }
import server/store
import ./fixture { Fixture }
import ./line { Line }
import ./scorebook { Entry }

pub type MatchId = Text
pub type LineId = Text
pub type MemberId = Text

pub data Commentator is Json { id: MemberId, name: Text }
pub data Match { scorer: MemberId, fixture: Fixture, commentators: List<Commentator> = [] }

pub fn Match.has_in_crew(self, member: Str) -> Bool {
  @scorer == member or @commentators.any(commentator => commentator.id == member)
}

pub data MatchIndexes { scorer: store.Index<MemberId>, crew: store.Index<MemberId> }

pub MatchIndexes is store.Indexes<MatchId, Match> {
  fn add_keys(edit self, _id: MatchId, game: Match) {
    @scorer.add(game.scorer)
    @crew.add(game.scorer)
    for commentator in game.commentators { @crew.add(commentator.id) }
  }
}

pub data LineIndexes {
  feed: store.Index<(MatchId, Text, Int)>,  // by language and delivery
  delivery: store.Index<(MatchId, Int)>,
  milestones: store.Index<MatchId>,
  returned: store.Index<(MatchId, MemberId)>,  // by writer
}

pub LineIndexes is store.Indexes<(MatchId, LineId), Private<Line>> {
  fn add_keys(edit self, key: (MatchId, LineId), stored: Private<Line>) {
    line = stored.read_for_index(@feed)
    @feed.add((key.0, line.language, line.delivery))
    @delivery.add((key.0, line.delivery))
    if line.rests_on_milestone() { @milestones.add(key.0) }
    if line.returned is not none { @returned.add((key.0, line.writer)) }
  }
}

// `at` is the time that it went by, and `tx_now` tells the rules which change it was.
pub data PausedWrite { tx_now: Moment, at: Moment }

// Whether the clock could show that time during this change. It can be behind `tx.now`, which
// stands still through a step back of up to a minute.
pub fn is_time_of(at: Moment, tx: Tx) -> Bool { at <= tx.now and tx.now - at <= 1m }

// A `Private` row belongs to its match, and only access.stet can open it.
pub type State {
  pub matches: store.Table<MatchId, Match, store.InMemory, MatchIndexes> = store.Table(),
  // By match and revision.
  pub entries: store.Table<(MatchId, Int), Private<Entry>> = store.Table(),
  pub lines: store.Table<(MatchId, LineId), Private<Line>, store.InMemory, LineIndexes> =
    store.Table(),
  // Each match's latest `airtime.write`.
  pub last_paused: store.Table<MatchId, PausedWrite, store.Unsaved> = store.Table(),
}

pub State is store.Tables

pub const database = saved_state.Database<State>.new()

pub fn State.is_scorer(self, match_id: Str, member: Str) -> Bool {
  @matches.get(match_id) is some(game) and game.scorer == member
}

pub fn State.is_in_crew(self, match_id: Str, member: Str) -> Bool {
  @matches.get(match_id) is some(game) and game.has_in_crew(member)
}

// Whether these are all of that match's entries, in order.
pub spec fn State.has_scorebook(self, match_id: Str, entries: [Entry]) -> Bool {
  (every at, entry in entries {
    identical(@entries.row((match_id, at + 1))?.read(private_rows.read_as(match_id)), some(entry))
  })
    and every revision: Int {
      1 <= revision <= entries.size or @entries.row((match_id, revision)) is none
    }
}

pub spec fn State.line_at(self, key: (MatchId, LineId)) -> Line? {
  @lines.row(key)?.read(private_rows.read_as(key.0))
}

pub spec fn State.is_borne_out(self, match_id: Str, entries: [Entry]) -> Bool {
  every line_id: LineId {
    if @line_at((match_id, line_id)) is some(line) { line.is_borne_out(entries) }
  }
}

// Whether viewers who have reached that revision can read none of the lines on that delivery.
pub spec fn State.has_cleared(self, match_id: Str, delivery: Int, revision: Int) -> Bool {
  every line_id: LineId {
    if @line_at((match_id, line_id)) is some(line) and line.delivery == delivery {
      line.is_gone_by(revision)
    }
  }
}

// No stored line can be shown, at any revision of its scorebook, with a milestone that the score
// doesn't have there.
pub spec fn State.has_true_milestones(self) -> Bool {
  every match_id: MatchId, entries: List<Entry> {
    if @has_scorebook(match_id, entries) { @is_borne_out(match_id, entries) }
  }
}

pub State is saved_state.Stored {
  keeps_members = true

  fn rules(before: State, after: State, edit tx: Tx) {
    // A new table won't compile until it's listed here.
    State { matches, entries, lines, last_paused } = after

    is_own_match = matches.all_old_rows(before.matches, game => game.scorer == tx.user_id)
      and matches.all_new_values(before.matches, game => game.scorer, id => id == tx.user_id)
    kept_is_own_match = tx.keeps_rule("only its scorer changes a match", is_own_match)
    proved require kept_is_own_match

    // Stored deliveries and lines name its players and languages.
    is_settled = matches.all_changes(before.matches, (_, old_game, new_game) => {
      was = old_game else return true
      now = new_game else return false
      now.fixture.teams == was.fixture.teams
        and was.fixture.delay_seconds.all((language, _) => now.fixture.delay_seconds.has(language))
    })

    kept_is_settled = tx.keeps_rule("a match keeps its teams and its languages", is_settled)
    proved require kept_is_settled

    by_scorer =
      entries.all_changes(before.entries, ((id, _), _, _) => before.is_scorer(id, tx.user_id))
    kept_by_scorer = tx.keeps_rule("only its scorer writes in a scorebook", by_scorer)
    proved require kept_by_scorer

    // Audiences are still watching the past, so it has to stay as it was.
    only_grows = entries.all_old_rows(before.entries, _ => false)
    kept_only_grows = tx.keeps_rule("an entry is never changed", only_grows)
    proved require kept_only_grows

    // An entry that was stamped any earlier would air too soon.
    is_stamped = entries.all_changes(before.entries, ((id, _), _, new_row) => {
      new_row?.read(private_rows.read_as(id))?.at is some(at) and is_time_of(at, tx)
    })

    kept_is_stamped = tx.keeps_rule("an entry has the time at which it was made", is_stamped)
    proved require kept_is_stamped

    by_crew = lines.all_changes(before.lines, ((id, _), _, _) => before.is_in_crew(id, tx.user_id))
    kept_by_crew = tx.keeps_rule("only its crew changes a match's lines", by_crew)
    proved require kept_by_crew

    stays_put = lines.all_changes(before.lines, (_, old_row, new_row) => {
      (some(was), some(now)) = (old_row, new_row) else return true
      old_line = was.read(private_rows.read_as(was.owner)) else return false
      new_line = now.read(private_rows.read_as(was.owner)) else return false
      new_line.delivery == old_line.delivery
        and new_line.language == old_line.language
        and new_line.writer == old_line.writer
    })

    kept_stays_put =
      tx.keeps_rule("a line keeps its delivery, its language and its writer", stays_put)
    proved require kept_stays_put

    // Otherwise viewers could get a wording while the change that takes it away was being saved.
    is_paused = lines.all_changes(before.lines, ((id, _), old_row, _) => {
      old_row is none or last_paused.get(id)?.tx_now == tx.now
    })

    kept_is_paused = tx.keeps_rule("a line only changes while its match is paused", is_paused)
    proved require kept_is_paused

    // The scorer's corrections return other people's lines, which leaves their words alone.
    own_words = lines.all_changes(before.lines, ((id, _), old_row, new_row) => {
      reader = private_rows.read_as(id)
      (was, now) = (old_row?.read(reader), new_row?.read(reader))
      is_own = (was?.writer else now?.writer) == tx.user_id
      is_own
        or (before.is_scorer(id, tx.user_id)
          and (now is none
            or (was is some(old_line)
              and now is some(new_line)
              and new_line.has_words_of(old_line))))
    })

    kept_own_words =
      tx.keeps_rule("only its writer words a line, though the scorer may remove it", own_words)
    proved require kept_own_words

    // This is only proved, since testing it would replay the scorebook for each line. The `if`
    // leaves out the tests that break a rule on purpose.
    if not tx.skips_proof {
      proved require if before.has_true_milestones() { after.has_true_milestones() }
    }
  }
}
