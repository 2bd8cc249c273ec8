// How much of the scorebook a delayed broadcast has shown.
import ./fixture { DelaySeconds, Fixture, Language }
import ./scorebook { Entry, Scorebook }

// Returns the revision that the broadcast has reached. Entries air in the book's order, so if the
// clock was set back between two of them, the later one waits for the earlier.
pub fn aired_revision(entries: [Entry], delay: DelaySeconds, now: Moment) -> Size {
  claim result <= entries.size
  claim every entry in entries[..result] { is_due(entry, delay, now) }
  claim result == entries.size or not is_due(entries[result], delay, now)

  entries.find_where(entry => now - entry.at < Duration.from_seconds(delay)) else entries.size
}

pub spec fn is_due(entry: Entry, delay: Int, now: Moment) -> Bool {
  (now - entry.at).micros() >= delay * 1_000_000
}

pub fn aired_revisions(fixture: Fixture, book: Scorebook, now: Moment) -> Map<Language, Int> {
  var revisions = Map<Language, Int>()
  for language, delay in fixture.delay_seconds {
    revisions[language] = aired_revision(book.entries, delay, now)
  }

  revisions
}
