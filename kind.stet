// The one rule that both kinds of card follow: punch the best set of holes that gives the mood, and
// refuse only if no set does.
//
// Throughout, `punched` is the holes that a card has, and `added` is a set of new ones.

part of petcard

// The kinds only differ in that a checked card has to be left with an even number of holes.
type Kind = plain | checked

// True if `added` are all unpunched, and punching them would make the card read as `mood`.
spec fn Kind.would_give(self, punched: Holes, added: Holes, mood: Int) -> Bool {
  (added.bits & punched.bits) == 0
    and (self is :plain or (punched.bits | added.bits).count_ones() % 2 == 0)
    and labels.xor_all(punched.bits | added.bits) == mood
}

// True if `added` would give `mood`, no fewer would, and of as many, they have the lowest position,
// then the next lowest, and so on.
spec fn Kind.is_best(self, punched: Holes, added: Holes, mood: Int) -> Bool {
  opaque
  @would_give(punched, added, mood) and every other: Holes {
    if @would_give(punched, other, mood) and other != added {
      added.bits.count_ones() < other.bits.count_ones()
        or (added.bits.count_ones() == other.bits.count_ones()
          and labels.comes_before(added.bits, other.bits))
    }
  }
}

// True if some set of at most `limit` new holes would give `mood`.
spec fn Kind.can_give_within(self, punched: Holes, mood: Int, limit: Int) -> Bool {
  opaque
  any added: Holes {
    @would_give(punched, added, mood) and added.bits.count_ones() <= limit
  }
}

// True if some set of new holes, of any size, would give `mood`.
spec fn Kind.can_give(self, punched: Holes, mood: Int) -> Bool {
  @can_give_within(punched, mood, position_count)
}

// Returns the best set of new holes for `mood`, or none if no set gives it.
//
// It's inline so that a plain card's parity is a constant, and costs nothing.
inline fn Kind.best_holes(self, punched: Holes, mood: Mood) -> Holes? {
  claim if result is some(added) {
    @would_give(punched, added, mood) and @is_best(punched, added, mood)
  } else {
    not @can_give(punched, mood)
  }

  // Repeating the mood is free, and a card that's less than half punched takes any mood cheaply,
  // unless it's damaged.
  claim if @would_give(punched, Holes { bits: 0 }, mood) { result?.bits == 0 }
  claim if punched.count() < 32 and (self is :plain or punched.count() % 2 == 0) {
    result is some(added) and added.count() <= 2
  }

  difference = labels.xor_all(punched.bits) ^ mood
  proof two_holes_suffice(self, punched, mood)
  proof mood_is_difference(self, punched, mood, position_count)
  bits = try encoder.fewest_labels(punched.unpunched(), difference, @parity_needed(punched))
  proof fewest_labels_are_best(self, punched, Holes { bits }, mood)
  Holes { bits }
}

// An even number of new holes keeps a checked card sound, and an odd number makes a damaged one
// sound.
fn Kind.parity_needed(self, punched: Holes) -> encoder.Parity {
  match self {
    :plain => :either
    :checked => if punched.count() % 2 == 0 { :even } else { :odd }
  }
}
