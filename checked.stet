// A card that notices a stray or missing hole, by always having an even number of them.

part of petcard

// It has the same positions, labels and moods as a plain Card. The holes don't say which kind a
// card is, so all of a fair's booths have to agree on that.
pub type CheckedCard { pub readonly holes: Holes }

// Returns a blank card.
pub fn CheckedCard.new() -> CheckedCard {
  claim result.holes.bits == 0 and result.reads_as(0)

  CheckedCard { holes: Holes { bits: 0 } }
}

// Returns the card that a visitor handed in, which may be damaged.
pub fn CheckedCard.from_holes(holes: Holes) -> CheckedCard {
  claim result.holes == holes

  CheckedCard { holes }
}

// A card is sound if it has an even number of holes, and damaged if not.
pub fn CheckedCard.is_sound(self) -> Bool {
  claim result == (@holes.positions().size % 2 == 0)

  @holes.count() % 2 == 0
}

// True if the card is sound, and the exclusive-or of its labels is `mood`.
pub spec fn CheckedCard.reads_as(self, mood: Int) -> Bool {
  @holes.bits.count_ones() % 2 == 0 and labels.xor_all(@holes.bits) == mood
}

// The claims below, and a caller's, use these four terms. kind.stet defines them for both cards.
pub spec fn CheckedCard.would_give(self, holes: Holes, mood: Int) -> Bool {
  Kind.checked.would_give(@holes, holes, mood)
}

pub spec fn CheckedCard.is_best(self, holes: Holes, mood: Int) -> Bool {
  Kind.checked.is_best(@holes, holes, mood)
}

pub spec fn CheckedCard.can_give_within(self, mood: Int, limit: Int) -> Bool {
  Kind.checked.can_give_within(@holes, mood, limit)
}

pub spec fn CheckedCard.can_give(self, mood: Int) -> Bool { Kind.checked.can_give(@holes, mood) }

// The card has an odd number of holes. The reader may be at fault, so read the card again before
// repairing it.
pub data Damaged {}

Damaged is Shown {
  fn text(self) -> LogLine { "the card is damaged: it has an odd number of holes" }
}

pub fn CheckedCard.mood(self) -> Mood fails Damaged {
  claim succeeds == @is_sound()
  claim if succeeds {
    result == labels.xor_of(@holes.positions()) and @reads_as(result)
  }

  proof labels.xor_members(@holes.bits)
  if not @is_sound() { fail Damaged {} }
  labels.xor_all(@holes.bits)
}

// Changes the mood with as few new holes as leave the card sound, and returns those holes for the
// booth to punch. It never punches a damaged card.
pub fn CheckedCard.write(edit self, mood: Mood) -> Holes fails Damaged | Refused {
  claim (fails Damaged(_)) == not (old self).is_sound()
  claim if succeeds { @reads_as(mood) } else { identical(self, old self) }

  // No hole is closed, and the booth is told of exactly the new ones.
  claim (old @holes.bits & ~@holes.bits) == 0
  claim if succeeds { result.bits == (@holes.bits & ~(old @holes.bits)) }

  claim if succeeds { (old self).is_best(result, mood) }
  claim if fails Refused(refusal) { refusal.mood == mood and not (old self).can_give(mood) }
  claim if (old self).reads_as(mood) { succeeds and result.bits == 0 }

  // A sound card that's less than half punched takes any mood cheaply. proved.stet adds these up to
  // a card's life.
  claim if (old self).is_sound() and old @holes.count() < 32 { succeeds and result.count() <= 2 }
  claim if succeeds { @holes.count() == old @holes.count() + result.count() }

  claim never allocates
  claim terminates

  if not @is_sound() { fail Damaged {} }
  @repair(mood)
}

// Writes the mood, on a blank card if this one refuses it. Either way, `self` is then the card that
// the visitor leaves with. A damaged card isn't replaced, since the reader may be at fault.
pub fn CheckedCard.write_or_replace(edit self, mood: Mood) -> Written fails Damaged {
  claim fails == not (old self).is_sound()
  claim if succeeds { @reads_as(mood) } else { identical(self, old self) }

  // A card that's kept is punched as `write` would punch it, and a fresh one as a blank card is.
  claim if succeeds {
    match result {
      :kept(holes) => {
        (old self).is_best(holes, mood) and @holes.bits == (old @holes.bits | holes.bits)
      }
      :replaced(holes) => CheckedCard.new().is_best(holes, mood) and @holes == holes
    }
  }

  // A visitor only gives up a card if there's no way to that mood.
  claim if succeeds { (result is :replaced(_)) == not (old self).can_give(mood) }

  // No sound card at all reads as that mood with fewer holes than a fresh one has.
  claim if succeeds and result is :replaced(_) {
    every other: Holes {
      if CheckedCard.from_holes(other).reads_as(mood) { @holes.count() <= other.count() }
    }
  }

  claim never allocates
  claim terminates

  new_holes = @write(mood) catch Refused(_) {
    self = CheckedCard.new()
    return :replaced(@write(mood) catch _ { panic("a blank card takes any mood") })
  }

  :kept(new_holes)
}

// Makes the card sound and read as `mood`, with as few new holes as possible, and returns those
// holes for the booth to punch. On a sound card, that's just what `write` does.
pub fn CheckedCard.repair(edit self, mood: Mood) -> Holes fails Refused {
  claim if succeeds { @reads_as(mood) } else { identical(self, old self) }

  // No hole is closed, and the booth is told of exactly the new ones.
  claim (old @holes.bits & ~@holes.bits) == 0
  claim if succeeds { result.bits == (@holes.bits & ~(old @holes.bits)) }

  claim if succeeds { (old self).is_best(result, mood) }
  claim if fails Refused(refusal) { refusal.mood == mood and not (old self).can_give(mood) }

  claim never allocates
  claim terminates

  new_holes = @holes_to_repair(mood)
  @holes.bits |= new_holes.bits
  new_holes
}

// Returns the holes that `write` would punch, or fails as it would.
pub fn CheckedCard.holes_to_write(self, mood: Mood) -> Holes fails Damaged | Refused {
  claim (fails Damaged(_)) == not @is_sound()
  claim if succeeds { @is_best(result, mood) }
  claim if fails Refused(refusal) { refusal.mood == mood and not @can_give(mood) }
  claim terminates

  if not @is_sound() { fail Damaged {} }
  @holes_to_repair(mood)
}

// Returns the holes that `repair` would punch, or fails as it would.
pub fn CheckedCard.holes_to_repair(self, mood: Mood) -> Holes fails Refused {
  claim if succeeds { @is_best(result, mood) }
  claim if fails Refused(refusal) { refusal.mood == mood and not @can_give(mood) }
  claim if @reads_as(mood) { succeeds and result.bits == 0 }
  claim if @is_sound() and @holes.count() < 32 { succeeds and result.count() <= 2 }
  claim never panics
  claim terminates

  Kind.checked.best_holes(@holes, mood) else fail Refused { mood }
}

// Reports on the next write if the card is sound, and on the next repair if it's damaged.
pub fn CheckedCard.wear(self) -> Wear {
  claim result.punched == @holes.count() and result.punched + result.unpunched == 63
  claim result.refused_moods == range_list(0, 64).count(mood => not @can_give(mood))
  claim (result.refused_moods == 0) == every mood in 0..64 { @can_give(mood) }

  // No mood takes more holes than it says, and some mood takes that many, unless all are refused.
  claim every mood in 0..64 {
    @can_give(mood) == @can_give_within(mood, result.most_holes_next)
  }

  claim if result.refused_moods == 64 {
    result.most_holes_next == 0
  } else {
    any mood in 0..64 {
      @can_give(mood) and not @can_give_within(mood, result.most_holes_next - 1)
    }
  }

  claim terminates

  @holes.wear(:checked)
}
