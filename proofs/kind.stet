// Why the encoder's sets, with the parity that a card needs, are those that give the card its mood.

part of petcard

// True if at most `limit` unpunched labels, with the parity that the card needs, make up the
// difference to `mood`.
spec fn Kind.reaches(self, punched: Holes, mood: Mood, limit: Int) -> Bool {
  difference = labels.xor_all(punched.bits) ^ mood
  encoder.can_make(punched.unpunched(), limit, difference, @parity_needed(punched))
}

proof fn holes_are_labels(kind: Kind, punched: Holes, added: Holes, mood: Mood) {
  claim kind.would_give(punched, added, mood) == encoder.makes(
    punched.unpunched(),
    added.bits,
    labels.xor_all(punched.bits) ^ mood,
    kind.parity_needed(punched),
  )

  if (added.bits & punched.bits) == 0 {
    labels.xor_all_of_union(punched.bits, added.bits)
    prove (punched.bits | added.bits).count_ones()
      == punched.bits.count_ones() + added.bits.count_ones()
    prove (kind is :plain or (punched.bits | added.bits).count_ones() % 2 == 0)
      == kind.parity_needed(punched).allows(added.bits.count_ones())
  }
}

proof fn mood_is_difference(kind: Kind, punched: Holes, mood: Mood, limit: Int) {
  claim kind.can_give_within(punched, mood, limit) == kind.reaches(punched, mood, limit)

  difference = labels.xor_all(punched.bits) ^ mood
  prove every subset: u64 {
    if encoder.makes(punched.unpunched(), subset, difference, kind.parity_needed(punched))
        and subset.count_ones() <= limit {
      kind.can_give_within(punched, mood, limit)
    }
  } by {
    added = Holes { bits: subset }
    holes_are_labels(kind, punched, added, mood)
  }

  prove every added: Holes {
    if kind.would_give(punched, added, mood) and added.bits.count_ones() <= limit {
      kind.reaches(punched, mood, limit)
    }
  } by {
    holes_are_labels(kind, punched, added, mood)
  }
}

proof fn moods_are_differences(kind: Kind, punched: Holes, limit: Int) {
  claim every mood in 0..64 {
    kind.can_give_within(punched, mood, limit) == kind.reaches(punched, mood, limit)
  } by {
    mood_is_difference(kind, punched, mood, limit)
  }
}

proof fn fewest_labels_are_best(kind: Kind, punched: Holes, added: Holes, mood: Mood) {
  spec difference = labels.xor_all(punched.bits) ^ mood
  spec parity = kind.parity_needed(punched)

  require encoder.makes(punched.unpunched(), added.bits, difference, parity)
  require not kind.reaches(punched, mood, added.bits.count_ones() - 1)
  require encoder.wins_ties(punched.unpunched(), difference, added.bits)

  claim kind.would_give(punched, added, mood) and kind.is_best(punched, added, mood)

  holes_are_labels(kind, punched, added, mood)
  prove every other: Holes {
    if kind.would_give(punched, other, mood) and other != added {
      added.bits.count_ones() < other.bits.count_ones()
        or (added.bits.count_ones() == other.bits.count_ones()
          and labels.comes_before(added.bits, other.bits))
    }
  } by {
    holes_are_labels(kind, punched, other, mood)
    prove encoder.makes(punched.unpunched(), other.bits, difference, :either)
  }
}

proof fn two_holes_suffice(kind: Kind, punched: Holes, mood: Mood) {
  claim if punched.count() < 32 and kind.parity_needed(punched) is not :odd {
    kind.reaches(punched, mood, 2)
  }

  difference = labels.xor_all(punched.bits) ^ mood
  encoder.two_labels_suffice(punched.unpunched(), difference)
  encoder.a_pair_suffices(punched.unpunched(), difference)
}
