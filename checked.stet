// A card that notices a stray or missing hole, by always having an even number of them.

part of petcard

// It has the same positions, labels and moods as a plain Card. The holes don't say which kind a
// card is, so all of a fair's booths have to agree on that.
pub type CheckedCard { pub readonly holes: Holes }

// Returns a blank card.
pub fn CheckedCard.new() -> CheckedCard { CheckedCard { holes: Holes { bits: 0 } } }

// Returns the card that a visitor handed in, which may be damaged.
pub fn CheckedCard.from_holes(holes: Holes) -> CheckedCard { CheckedCard { holes } }

// A card is sound if it has an even number of holes, and damaged if not.
pub fn CheckedCard.is_sound(self) -> Bool { @holes.count() % 2 == 0 }

// The card has an odd number of holes. The reader may be at fault, so read the card again before
// repairing it.
pub data Damaged {}

Damaged is Shown {
  fn text(self) -> LogLine { "the card is damaged: it has an odd number of holes" }
}

pub fn CheckedCard.mood(self) -> Mood fails Damaged {
  if not @is_sound() { fail Damaged {} }
  labels.xor_all(@holes.bits)
}

// Changes the mood with as few new holes as leave the card sound, and returns those holes for the
// booth to punch. It never punches a damaged card.
pub fn CheckedCard.write(edit self, mood: Mood) -> Holes fails Damaged | Refused {
  if not @is_sound() { fail Damaged {} }
  @repair(mood)
}

// Makes the card sound and read as `mood`, with as few new holes as possible, and returns those
// holes for the booth to punch. On a sound card, that's just what `write` does.
pub fn CheckedCard.repair(edit self, mood: Mood) -> Holes fails Refused {
  new_holes = @holes_to_repair(mood)
  @holes.bits |= new_holes.bits
  new_holes
}

// Returns the holes that `write` would punch, or fails as it would.
pub fn CheckedCard.holes_to_write(self, mood: Mood) -> Holes fails Damaged | Refused {
  if not @is_sound() { fail Damaged {} }
  @holes_to_repair(mood)
}

// Returns the holes that `repair` would punch, or fails as it would.
pub fn CheckedCard.holes_to_repair(self, mood: Mood) -> Holes fails Refused {
  difference = labels.xor_all(@holes.bits) ^ mood
  bits = encoder.fewest_labels(@holes.unpunched(), difference, @parity_needed())
    else fail Refused { mood }
  Holes { bits }
}

// Reports on the next write if the card is sound, and on the next repair if it's damaged.
pub fn CheckedCard.wear(self) -> Wear { @holes.wear(@parity_needed()) }

// An even number of new holes keeps a card sound, and an odd number makes a damaged one sound.
fn CheckedCard.parity_needed(self) -> encoder.Parity {
  if @is_sound() { :even } else { :odd }
}
