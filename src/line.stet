// One line of commentary.
import json { Json }
import ./fixture { Language }
import ./scorebook { DeliveryId, Entry, Scorebook }
import ./wording { Wording }

// The correction that sent a line back to its writer.
pub data Return is Json { at: Moment, corrected_delivery: DeliveryId }

// `previous` is what the audience goes on reading while a rewrite is held.
pub data Line {
  writer: Text,
  language: Language,
  delivery: DeliveryId,
  wording: Wording,
  previous: Wording? = none,
  returned: Return? = none,
}

// Returns what the line says to an audience whose broadcast has reached `revision`, if anything.
pub fn Line.shown_at(self, revision: Int) -> Wording? {
  if @wording.is_shown_at(revision) { return @wording }
  if @previous is some(previous) and previous.is_shown_at(revision) { previous } else { none }
}

// `aired` is the revision that its audience has reached.
pub fn Line.rewrite(edit self, take wording: Wording, aired: Int) {
  // Until the new wording airs, the audience can't tell that anything has happened.
  claim if aired < (old wording).airs_from {
    @shown_at(aired)?.parts == (old self).shown_at(aired)?.parts
  }

  @previous = if aired < wording.airs_from { @shown_at(aired) } else { none }
  if edit @previous is some(previous) { previous.end_at(wording.airs_from) }
  @wording = wording
  @returned = none
}

// Returns the line to its writer if the book, which ends with a correction, no longer supports its
// milestone. `aired` is the revision that its audience has reached.
pub fn Line.review(edit self, book: Scorebook, correction: Entry, aired: Int) {
  require @delivery <= book.balls.size and @returned is none

  spec is_supported = (old self).is_supported_by(book)
  claim if is_supported { identical(self, old self) } else { @returned is not none }

  // No audience that has seen the correction reads a milestone that it took away.
  claim every revision: Int {
    if revision >= book.entries.size and not is_supported { not @wording.is_shown_at(revision) }
  }

  // A line that vanished early would tell them that the correction is coming.
  claim if aired < book.entries.size {
    @wording.is_shown_at(aired) == (old @wording).is_shown_at(aired)
  }

  milestone = @wording.milestone else return
  if milestone.is_reached(book.balls, @delivery) { return }

  // If it's still held, it never airs.
  @wording.end_at(if @wording.is_shown_at(aired) { book.revision() } else { @wording.airs_from })
  @returned = Return { at: correction.at, corrected_delivery: correction.delivery }
}

spec fn Line.is_supported_by(self, book: Scorebook) -> Bool {
  if @wording.milestone is some(claimed) { claimed.is_reached(book.balls, @delivery) } else { true }
}

// Whether a later correction could send it back.
pub fn Line.rests_on_milestone(self) -> Bool {
  @wording.milestone is not none and @returned is none
}
