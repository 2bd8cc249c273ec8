// How much of the scorebook a delayed broadcast has shown.
import ./fixture { DelaySeconds, Fixture, Language }
import ./scorebook { Entry }

// How far a broadcast has got, both in the scorebook and by the clock.
pub data Progress { revision: Int, delay: DelaySeconds, now: Moment }

// Whether it has shown that moment at the ground.
pub fn Progress.has_reached(self, at: Moment) -> Bool {
  claim result == is_due(at, @delay, @now)

  @now - at >= Duration.from_seconds(@delay)
}

// Whether it has shown all that the other has.
pub spec fn Progress.covers(self, other: Progress) -> Bool {
  @revision >= other.revision and every at: Moment {
    is_due(at, @delay, @now) or not is_due(at, other.delay, other.now)
  }
}

// Returns the revision that the broadcast has reached. Entries air in the book's order, so if the
// clock was set back between two of them, the later one waits for the earlier.
pub fn aired_revision(entries: [Entry], delay: DelaySeconds, now: Moment) -> Size {
  claim result <= entries.size
  claim every entry in entries[..result] { is_due(entry.at, delay, now) }
  claim result == entries.size or not is_due(entries[result].at, delay, now)

  // Whatever times the other entries have, none holds up one whose own delay is over.
  claim every entry in entries[result..] { not is_due(entry.at, delay, now) }

  entries.find_where(entry => now - entry.at < Duration.from_seconds(delay)) else entries.size
}

pub spec fn is_due(at: Moment, delay: Int, now: Moment) -> Bool {
  (now - at).micros() >= delay * 1_000_000
}

pub fn progress_of_each(
  fixture: Fixture,
  entries: [Entry],
  now: Moment,
) -> Map<Language, Progress> {
  var found = Map<Language, Progress>()
  for language, delay in fixture.delay_seconds {
    found[language] = Progress { revision: aired_revision(entries, delay, now), delay, now }
  }

  found
}
