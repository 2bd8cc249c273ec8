// How much of the scorebook a delayed broadcast has shown.
import ./fixture { DelaySeconds, Fixture, Language }
import ./scorebook { Entry }

// How far a broadcast has got, both in the scorebook and by the clock.
pub data Progress { revision: Int, delay: DelaySeconds, now: Moment }

// If the clock was set back, nothing can tell which time was right, so an entry counts as made no
// later than any that comes after it.
pub fn Progress.new(entries: [Entry], delay: DelaySeconds, now: Moment) -> Progress {
  claim result.delay == delay and result.now == now
  claim 0 <= result.revision <= entries.size
  claim ends_when_due(entries[..result.revision], delay, now)

  // Whatever times the other entries have, none holds up one whose own delay is over.
  claim every entry in entries[result.revision..] { not is_due(entry.at, delay, now) }

  // Nor does one air before its own delay is over, unless a later one has an earlier time.
  claim every at, entry in entries[..result.revision] {
    is_due(entry.at, delay, now) or any later in entries[at..] { later.at < entry.at }
  }

  var progress = Progress { revision: 0, delay, now }
  last_shown = entries.find_last_where(entry => progress.has_reached(entry.at))
  if last_shown is some(at) { progress.revision = at + 1 }
  progress
}

// Whether it has shown that moment at the ground.
pub fn Progress.has_reached(self, at: Moment) -> Bool {
  claim result == is_due(at, @delay, @now)

  @now - at >= Duration.from_seconds(@delay)
}

// Whether it has shown all that the other has.
pub spec fn Progress.covers(self, other: Progress) -> Bool {
  @revision >= other.revision and every at: Moment {
    is_due(at, @delay, @now) or not is_due(at, other.delay, other.now)
  }
}

// Whether all of these count as due, since the last of them is.
pub spec fn ends_when_due(entries: [Entry], delay: Int, now: Moment) -> Bool {
  entries.size == 0 or is_due(entries[entries.size - 1].at, delay, now)
}

// Whether something that was made at that time, and then followed by those entries, counts as due.
pub spec fn counts_as_due(at: Moment, later: [Entry], delay: Int, now: Moment) -> Bool {
  is_due(at, delay, now) or any entry in later { is_due(entry.at, delay, now) }
}

pub spec fn is_due(at: Moment, delay: Int, now: Moment) -> Bool {
  (now - at).micros() >= delay * 1_000_000
}

// For a request that goes through many lines, in any of the languages.
pub fn progress_of_each(
  fixture: Fixture,
  entries: [Entry],
  now: Moment,
) -> Map<Language, Progress> {
  var found = Map<Language, Progress>()
  for language, delay in fixture.delay_seconds { found[language] = Progress(entries, delay, now) }

  found
}
