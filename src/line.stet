// One line of commentary.
import ./fixture { Language }
import ./scorebook { DeliveryId }
import ./wording { Wording }

pub data Line { writer: Text, language: Language, delivery: DeliveryId, wording: Wording }

// Returns what the line says to an audience whose broadcast has reached `revision`, if anything.
pub fn Line.shown_at(self, revision: Int) -> Wording? {
  if @wording.is_shown_at(revision) { @wording } else { none }
}
