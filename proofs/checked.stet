// Why the encoder's sets, with the parity that a checked card needs, are those that leave it sound.

part of petcard

proof fn sound_sets_have_parity(card: CheckedCard, mood: Mood, holes: Holes) {
  claim card.would_give(holes, mood) == encoder.makes(
    card.holes.unpunched(),
    holes.bits,
    labels.xor_all(card.holes.bits) ^ mood,
    card.parity_needed(),
  )

  if (holes.bits & card.holes.bits) == 0 {
    labels.xor_all_of_union(card.holes.bits, holes.bits)
    prove (card.holes.bits | holes.bits).count_ones()
      == card.holes.bits.count_ones() + holes.bits.count_ones()
    prove ((card.holes.bits | holes.bits).count_ones() % 2 == 0)
      == card.parity_needed().allows(holes.bits.count_ones())
  }
}

proof fn checked_mood_is_difference(card: CheckedCard, mood: Mood, limit: Int) {
  claim card.can_give_within(mood, limit) == card.holes.reaches(mood, limit, card.parity_needed())

  difference = labels.xor_all(card.holes.bits) ^ mood
  prove every subset: u64 {
    if encoder.makes(card.holes.unpunched(), subset, difference, card.parity_needed())
        and subset.count_ones() <= limit {
      card.can_give_within(mood, limit)
    }
  } by {
    holes = Holes { bits: subset }
    sound_sets_have_parity(card, mood, holes)
  }

  prove every holes: Holes {
    if card.would_give(holes, mood) and holes.bits.count_ones() <= limit {
      card.holes.reaches(mood, limit, card.parity_needed())
    }
  } by {
    sound_sets_have_parity(card, mood, holes)
    encoder.can_make_by(card.holes.unpunched(), limit, holes.bits, card.parity_needed())
  }
}

proof fn fewest_labels_are_best(card: CheckedCard, mood: Mood, holes: Holes) {
  spec difference = labels.xor_all(card.holes.bits) ^ mood

  require encoder.makes(card.holes.unpunched(), holes.bits, difference, card.parity_needed())
  require not card.holes.reaches(mood, holes.bits.count_ones() - 1, card.parity_needed())
  require encoder.wins_ties(card.holes.unpunched(), difference, holes.bits)

  claim card.would_give(holes, mood) and card.is_best(holes, mood)

  sound_sets_have_parity(card, mood, holes)
  prove every other: Holes {
    if card.would_give(other, mood) and other != holes {
      holes.bits.count_ones() < other.bits.count_ones()
        or (holes.bits.count_ones() == other.bits.count_ones()
          and labels.comes_before(holes.bits, other.bits))
    }
  } by {
    sound_sets_have_parity(card, mood, other)
    encoder.can_make_by(
      card.holes.unpunched(),
      holes.bits.count_ones() - 1,
      other.bits,
      card.parity_needed(),
    )
    prove encoder.makes(card.holes.unpunched(), other.bits, difference, :either)
  }
}
