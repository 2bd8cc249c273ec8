// One line of commentary.
import json { Json }
import ./broadcast { Progress }
import ./fixture { Language }
import ./scorebook { DeliveryId, Entry, Scorebook, is_after }
import ./wording { Wording, outlasts_later_entry }

// The correction that sent a line back to its writer.
pub data Return is Json { at: Moment, corrected_delivery: DeliveryId }

// `previous` is what the audience goes on reading while a rewrite is held. It gives way when
// `wording` airs, and has no end of its own until a correction gives it one, because that rewrite
// may yet be replaced or returned.
pub data Line {
  writer: Text,
  language: Language,
  delivery: DeliveryId,
  wording: Wording,
  previous: Wording? = none,
  returned: Return? = none,
}

// Returns what the line says to an audience whose broadcast has reached `progress`, if anything.
pub fn Line.shown_at(self, progress: Progress) -> Wording? {
  if @wording.is_shown_at(progress) { return @wording }
  if @previous is some(previous) and previous.is_shown_at(progress) { previous } else { none }
}

// Whether an audience that has reached `progress` is reading a wording that a correction on its way
// to them has ended. If the line vanished now, they could guess what that correction says.
pub fn Line.is_coming_down(self, progress: Progress) -> Bool {
  claim result
    == (@shown_at(progress) is some(seen)
      and seen.airs_until is some(end)
      and progress.revision < end)

  // Otherwise, nothing that's on its way to them would have taken the line off their feed.
  claim every later: Progress {
    if not result and @shown_at(progress) is not none and later.covers(progress) {
      @shown_at(later) is not none
    }
  }

  // Nor does any of it overturn the milestone that they're reading about.
  claim every entries: List<Entry> {
    if not result and @is_borne_out(entries) and @shown_at(progress)?.milestone is some(claimed) {
      every revision in 0..=entries.size {
        revision < progress.revision or claimed.holds_in(entries[..revision], @delivery)
      }
    }
  }

  @shown_at(progress)?.airs_until is not none
}

// Whether the two say the same, in both wordings, though they may air at different times.
pub fn Line.has_words_of(self, other: Line) -> Bool {
  @wording.has_words_of(other.wording) and match (@previous, other.previous) {
    (some(mine), some(theirs)) => mine.has_words_of(theirs)
    (mine, theirs) => mine is none and theirs is none
  }
}

// Both wordings are borne out, and if the line has been returned, then both have been ended.
pub spec fn Line.is_borne_out(self, entries: [Entry]) -> Bool {
  opaque
  @wording.is_borne_out(entries, @delivery)
    and if @previous is some(previous) { previous.is_borne_out(entries, @delivery) } else { true }
    and (@returned is none
      or (@wording.airs_until is not none
        and (@previous is none or @previous?.airs_until is not none)))
}

// `progress` is how far its audience has got.
pub fn Line.rewrite(edit self, take wording: Wording, progress: Progress) {
  claim identical(@wording, old wording) and @returned is none

  // Until the new wording airs, the audience can't tell that anything has happened.
  claim if not (old wording).is_due_at(progress) {
    @shown_at(progress)?.parts == (old self).shown_at(progress)?.parts
  }

  // What they're reading stays up for all of that time, unless a correction has already ended it.
  claim every later: Progress {
    if later.covers(progress)
        and not (old wording).is_due_at(later)
        and (old self).shown_at(progress) is some(seen)
        and seen.is_shown_at(later) {
      @shown_at(later)?.parts == seen.parts
    }
  }

  claim every entries: List<Entry> {
    if (old self).is_borne_out(entries) and (old wording).is_borne_out(entries, @delivery) {
      @is_borne_out(entries)
    }
  }

  @previous = if wording.is_due_at(progress) { none } else { @shown_at(progress) }
  @wording = wording
  @returned = none
}

// Returns the line to its writer, for the correction that made that revision of the scorebook.
// `progress` is how far its audience has got.
fn Line.send_back(edit self, correction: Entry, revision: Int, progress: Progress) {
  claim @returned == Return { at: correction.at, corrected_delivery: correction.delivery }
  claim @has_words_of(old self) and @is_gone_by(revision)
  claim every entries: List<Entry> {
    if (old self).is_borne_out(entries) and revision <= entries.size { @is_borne_out(entries) }
  }

  // A line that vanished early would tell them that the correction is coming. So until then they
  // keep the wording that they have, even if a rewrite would have replaced it.
  claim every later: Progress {
    if progress.revision <= later.revision < revision
        and (old self).shown_at(progress) is some(seen)
        and seen.is_shown_at(later) {
      @shown_at(later)?.parts == seen.parts
    }
  }

  // If they have none, they never get one.
  claim every later: Progress {
    if (old self).shown_at(progress) is none and later.covers(progress) { @shown_at(later) is none }
  }

  @wording.withdraw(revision, progress)
  if edit @previous is some(previous) { previous.withdraw(revision, progress) }
  @returned = Return { at: correction.at, corrected_delivery: correction.delivery }
}

// Whether no audience that has reached that revision can read it.
pub spec fn Line.is_gone_by(self, revision: Int) -> Bool {
  opaque
  every progress: Progress { progress.revision < revision or @shown_at(progress) is none }
}

pub type Verdict = stands | previous_withdrawn | returned

// Returns the line to its writer if the book, which ends with a correction, no longer supports its
// milestone, or if that correction has voided its delivery. A line that's already back stays as it
// is. If it's only the previous wording's milestone that's gone, that alone comes down. `progress`
// is how far its audience has got.
pub fn Line.review(
  edit self,
  book: Scorebook,
  correction: Entry,
  is_voided: Bool,
  progress: Progress,
) -> Verdict {
  require book.has(@delivery)

  spec is_lost =
    (is_voided and (old @returned) is none) or (old @wording).is_refuted_by(book, old @delivery)
  claim (result is :returned) == is_lost
  claim if is_lost { @returned is not none } else { @returned == old @returned }
  claim @has_words_of(old self)
  claim is_lost or identical(@wording, old @wording)
  claim if result is :stands { identical(self, old self) }

  // No audience that has seen the correction reads a line that it sent back.
  claim if is_lost { @is_gone_by(book.entries.size) }

  // Nor, at any revision, a milestone that their score doesn't have.
  spec was_borne_out =
    book.entries.size > 0 and (old self).is_borne_out(book.entries[..book.entries.size - 1])
  claim if was_borne_out { @is_borne_out(book.entries) }

  // Nor a line on a voided delivery, even if it was already back.
  claim if was_borne_out and is_voided { @is_gone_by(book.entries.size) }

  // A line that vanished early would tell them that the correction is coming. So until then they
  // keep the wording that they have, even if a rewrite would have replaced it.
  claim if progress.revision < book.entries.size {
    @shown_at(progress)?.parts == (old self).shown_at(progress)?.parts
  }

  claim every later: Progress {
    if is_lost
        and progress.revision <= later.revision < book.entries.size
        and (old self).shown_at(progress) is some(seen)
        and seen.is_shown_at(later) {
      @shown_at(later)?.parts == seen.parts
    }
  }

  if (is_voided and @returned is none) or @wording.is_refuted_by(book, @delivery) {
    @send_back(correction, book.revision(), progress)
    return :returned
  }

  if edit @previous is some(previous) and previous.is_refuted_by(book, @delivery) {
    previous.withdraw(book.revision(), progress)
    return :previous_withdrawn
  }

  :stands
}

// Whether a later correction could take either of its wordings down.
pub fn Line.rests_on_milestone(self) -> Bool {
  @wording.rests_on_milestone() or (@previous is some(previous) and previous.rests_on_milestone())
}

// No line is reviewed when a delivery is recorded. A correction or a missed ball passes over those
// that are on an earlier delivery, and those that rest on no milestone.
pub proof fn needs_no_review(line: Line, entries: [Entry], entry: Entry) {
  claim if line.is_borne_out(entries)
      and (is_after(entries, entry, line.delivery) or not line.rests_on_milestone()) {
    line.is_borne_out(entries + [entry])
  }

  // Each of its wordings holds up by itself.
  outlasts_later_entry(line.wording, line.delivery, entries, entry)
  if line.previous is some(previous) {
    outlasts_later_entry(previous, line.delivery, entries, entry)
  }
}
