// The plain card, which believes whatever holes it has.

part of petcard

// A card is nothing but its holes, so no answer can depend on its history.
pub type Card { pub readonly holes: Holes }

// Returns a blank card.
pub fn Card.new() -> Card {
  claim result.holes.bits == 0 and result.mood() == 0

  Card { holes: Holes { bits: 0 } }
}

// Returns the card that a visitor handed in. Every set of holes is a valid card.
pub fn Card.from_holes(holes: Holes) -> Card {
  claim result.holes == holes

  Card { holes }
}

pub fn Card.mood(self) -> Mood {
  claim result == labels.xor_of(@holes.positions())

  proof labels.xor_members(@holes.bits)
  labels.xor_all(@holes.bits)
}

// The claims below, and a caller's, use these four terms. kind.stet defines them for both cards.
pub spec fn Card.would_give(self, holes: Holes, mood: Int) -> Bool {
  Kind.plain.would_give(@holes, holes, mood)
}

pub spec fn Card.is_best(self, holes: Holes, mood: Int) -> Bool {
  Kind.plain.is_best(@holes, holes, mood)
}

pub spec fn Card.can_give_within(self, mood: Int, limit: Int) -> Bool {
  Kind.plain.can_give_within(@holes, mood, limit)
}

pub spec fn Card.can_give(self, mood: Int) -> Bool { Kind.plain.can_give(@holes, mood) }

// Changes the mood with as few new holes as possible, and returns those holes for the booth to
// punch.
pub fn Card.write(edit self, mood: Mood) -> Holes fails Refused {
  claim if succeeds { @mood() == mood } else { identical(self, old self) }

  // No hole is closed, and the booth is told of exactly the new ones.
  claim (old @holes.bits & ~@holes.bits) == 0
  claim if succeeds { result.bits == (@holes.bits & ~(old @holes.bits)) }

  // It does what `holes_needed` said it would.
  claim if succeeds {
    (old self).holes_needed(mood) == result
  } else {
    (old self).holes_needed(mood) is none
  }

  claim if succeeds { (old self).is_best(result, mood) }
  claim if fails Refused(refusal) { refusal.mood == mood and not (old self).can_give(mood) }

  // Repeating the mood is free, even on a full card.
  claim if mood == (old self).mood() { succeeds and result.bits == 0 }

  // A card that's less than half punched takes any mood cheaply. proved.stet adds these up to a
  // card's life.
  claim if old @holes.count() == 0 { succeeds and result.count() <= 1 }
  claim if old @holes.count() < 32 { succeeds and result.count() <= 2 }
  claim if succeeds { @holes.count() == old @holes.count() + result.count() }

  claim never allocates
  claim terminates

  new_holes = @holes_needed(mood) else fail Refused { mood }
  @holes.bits |= new_holes.bits
  new_holes
}

// Writes the mood, on a blank card if this one refuses it. Either way, `self` is then the card that
// the visitor leaves with.
pub fn Card.write_or_replace(edit self, mood: Mood) -> Written {
  claim succeeds and @mood() == mood

  // A card that's kept is punched as `write` would punch it, and a fresh one as a blank card is.
  claim match result {
    :kept(holes) => {
      (old self).holes_needed(mood) == holes and @holes.bits == (old @holes.bits | holes.bits)
    }
    :replaced(holes) => Card.new().holes_needed(mood) == holes and @holes == holes
  }

  // A visitor only gives up a card if there's no way to that mood.
  claim (result is :replaced(_)) == not (old self).can_give(mood)

  // No card at all reads as that mood with fewer holes than a fresh one has.
  claim if result is :replaced(_) {
    every other: Holes {
      if Card.from_holes(other).mood() == mood { @holes.count() <= other.count() }
    }
  }

  claim never allocates
  claim terminates

  new_holes = @write(mood) catch Refused(_) {
    self = Card.new()
    return :replaced(@write(mood) catch Refused(_) { panic("a blank card takes any mood") })
  }

  :kept(new_holes)
}

// Returns the holes that `write` would punch, or none if it would refuse.
pub fn Card.holes_needed(self, mood: Mood) -> Holes? {
  claim if result is some(holes) { @is_best(holes, mood) } else { not @can_give(mood) }
  claim if mood == @mood() { result?.bits == 0 }
  claim if @holes.count() == 0 { result is some(holes) and holes.count() <= 1 }
  claim if @holes.count() < 32 { result is some(holes) and holes.count() <= 2 }
  claim never panics
  claim terminates

  Kind.plain.best_holes(@holes, mood)
}

pub fn Card.wear(self) -> Wear {
  claim result.punched == @holes.count() and result.punched + result.unpunched == 63
  claim result.refused_moods == range_list(0, 64).count(mood => not @can_give(mood))

  // A booth that's told the next visit is safe is never let down, and none is warned for nothing.
  claim (result.refused_moods == 0) == every mood in 0..64 { @can_give(mood) }

  // No mood takes more holes than it says, and some mood takes that many.
  claim every mood in 0..64 {
    @can_give(mood) == @can_give_within(mood, result.most_holes_next)
  }

  claim any mood in 0..64 {
    @can_give(mood) and not @can_give_within(mood, result.most_holes_next - 1)
  }

  claim terminates

  // A plain card never refuses every mood, since it can keep its own.
  prove @would_give(Holes { bits: 0 }, @mood())
  @holes.wear(:plain)
}
