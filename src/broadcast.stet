// How much of the scorebook a delayed broadcast has shown.
import ./fixture { DelaySeconds, Fixture, Language }
import ./scorebook { Entry }

// How far a broadcast has got, both in the scorebook and by the clock.
pub data Progress { revision: Int, delay: DelaySeconds, now: Moment }

// Whether it has shown that moment at the ground.
pub fn Progress.has_reached(self, at: Moment) -> Bool {
  claim result == is_due(at, @delay, @now)

  @now - at >= Duration.from_seconds(@delay)
}

// Whether it has shown all that the other has.
pub spec fn Progress.covers(self, other: Progress) -> Bool {
  @revision >= other.revision and every at: Moment {
    is_due(at, @delay, @now) or not is_due(at, other.delay, other.now)
  }
}

// Returns the revision that the broadcast has reached. If the clock was set back, nothing can tell
// which time was right, so an entry counts as made no later than any that comes after it.
pub fn aired_revision(entries: [Entry], delay: DelaySeconds, now: Moment) -> Size {
  claim result <= entries.size
  claim ends_when_due(entries[..result], delay, now)

  // Whatever times the other entries have, none holds up one whose own delay is over.
  claim every entry in entries[result..] { not is_due(entry.at, delay, now) }

  // Nor does one air before its own delay is over, unless a later one has an earlier time.
  claim every at, entry in entries[..result] {
    is_due(entry.at, delay, now) or any later in entries[at..] { later.at < entry.at }
  }

  last = entries.find_last_where(entry => now - entry.at >= Duration.from_seconds(delay))
  last.map(at => at + 1) else 0
}

// Whether all of these count as due, since the last of them is.
pub spec fn ends_when_due(entries: [Entry], delay: Int, now: Moment) -> Bool {
  entries.size == 0 or is_due(entries[entries.size - 1].at, delay, now)
}

// Whether something that was made at that time, and then followed by those entries, counts as due.
pub spec fn counts_as_due(at: Moment, later: [Entry], delay: Int, now: Moment) -> Bool {
  is_due(at, delay, now) or any entry in later { is_due(entry.at, delay, now) }
}

pub spec fn is_due(at: Moment, delay: Int, now: Moment) -> Bool {
  (now - at).micros() >= delay * 1_000_000
}

pub fn progress_of_each(
  fixture: Fixture,
  entries: [Entry],
  now: Moment,
) -> Map<Language, Progress> {
  var found = Map<Language, Progress>()
  for language, delay in fixture.delay_seconds {
    found[language] = Progress { revision: aired_revision(entries, delay, now), delay, now }
  }

  found
}
