// A card that notices a stray or missing hole, by always having an even number of them.

part of petcard

// It has the same positions, labels and moods as a plain Card. The holes don't say which kind a
// card is, so all of a fair's booths have to agree on that.
pub type CheckedCard { pub readonly holes: Holes }

// Returns a blank card.
pub fn CheckedCard.new() -> CheckedCard { CheckedCard { holes: Holes { bits: 0 } } }

// Returns the card that a visitor handed in, which may be damaged.
pub fn CheckedCard.from_holes(holes: Holes) -> CheckedCard { CheckedCard { holes } }

// A card is sound if it has an even number of holes, and damaged if not.
pub fn CheckedCard.is_sound(self) -> Bool { @holes.count() % 2 == 0 }

// The card has an odd number of holes. The reader may be at fault, so read the card again before
// repairing it.
pub data Damaged {}

Damaged is Shown {
  fn text(self) -> LogLine { "the card is damaged: it has an odd number of holes" }
}

pub fn CheckedCard.mood(self) -> Mood fails Damaged {
  if not @is_sound() { fail Damaged {} }
  labels.xor_all(@holes.bits)
}
