// Why what the encoder can reach, which is a set of differences, describes a card's moods.

part of petcard

// True if at most `limit` new holes, with that parity, make up the difference to `mood`.
spec fn Holes.reaches(self, mood: Mood, limit: Int, parity: encoder.Parity) -> Bool {
  encoder.can_make(@unpunched(), limit, labels.xor_all(@bits) ^ mood, parity)
}

proof fn subset_gives_mood(card: Card, mood: Mood, limit: Int, subset: u64) {
  require encoder.makes(card.holes.unpunched(), subset, card.mood() ^ mood, :either),
    subset.count_ones() <= limit

  claim card.can_give_within(mood, limit)

  labels.xor_all_of_union(card.holes.bits, subset)
  holes = Holes { bits: subset }
  prove card.would_give(holes, mood) and holes.bits.count_ones() <= limit
}

proof fn holes_make_difference(card: Card, mood: Mood, limit: Int, holes: Holes) {
  require card.would_give(holes, mood), holes.bits.count_ones() <= limit

  claim encoder.can_make(card.holes.unpunched(), limit, card.mood() ^ mood, :either)

  labels.xor_all_of_union(card.holes.bits, holes.bits)
  prove encoder.makes(card.holes.unpunched(), holes.bits, card.mood() ^ mood, :either)
}

proof fn mood_is_difference(card: Card, mood: Mood, limit: Int) {
  claim card.can_give_within(mood, limit)
    == encoder.can_make(card.holes.unpunched(), limit, card.mood() ^ mood, :either)

  prove every subset: u64 {
    if encoder.makes(card.holes.unpunched(), subset, card.mood() ^ mood, :either)
        and subset.count_ones() <= limit {
      card.can_give_within(mood, limit)
    }
  } by {
    subset_gives_mood(card, mood, limit, subset)
  }

  prove every holes: Holes {
    if card.would_give(holes, mood) and holes.bits.count_ones() <= limit {
      encoder.can_make(card.holes.unpunched(), limit, card.mood() ^ mood, :either)
    }
  } by {
    holes_make_difference(card, mood, limit, holes)
  }
}

proof fn reach_has_mood(holes: Holes, reach: encoder.Reach, mood: Mood, parity: encoder.Parity) {
  require encoder.is_reach(holes.unpunched(), reach, parity)

  claim holes.reaches(mood, 63, parity)
    == labels.has(reach.differences, labels.xor_all(holes.bits) ^ mood)
  claim holes.reaches(mood, 63, parity) == holes.reaches(mood, reach.most_labels, parity)

  encoder.reach_is_last_level(holes.unpunched(), reach, position_count, parity)
}

proof fn reach_counts_moods(holes: Holes, reach: encoder.Reach, parity: encoder.Parity) {
  require encoder.is_reach(holes.unpunched(), reach, parity)

  claim 64 - reach.differences.count_ones()
    == range_list(0, 64).count(mood => not holes.reaches(mood, 63, parity))
  claim (reach.differences.count_ones() == 64)
    == every mood in 0..64 { holes.reaches(mood, 63, parity) }

  accepted = labels.xor_each(reach.differences, labels.xor_all(holes.bits))
  labels.xor_each_keeps_count(reach.differences, labels.xor_all(holes.bits))
  prove every mood in 0..64 {
    has_bit(~accepted, mood) == not holes.reaches(mood, 63, parity)
  } by {
    reach_has_mood(holes, reach, mood, parity)
  }

  labels.count_members(~accepted)
  count_same(
    range_list(0, 64),
    mood => has_bit(~accepted, mood),
    mood => not holes.reaches(mood, 63, parity),
  )
}

proof fn reach_finds_costliest_mood(holes: Holes, reach: encoder.Reach, parity: encoder.Parity) {
  require encoder.is_reach(holes.unpunched(), reach, parity)

  claim every mood in 0..64 {
    holes.reaches(mood, 63, parity) == holes.reaches(mood, reach.most_labels, parity)
  }

  claim reach.differences == 0 or any mood in 0..64 {
    holes.reaches(mood, 63, parity) and not holes.reaches(mood, reach.most_labels - 1, parity)
  }

  prove every difference in 0..64 {
    if labels.has(reach.differences, difference)
        and not encoder.can_make(holes.unpunched(), reach.most_labels - 1, difference, parity) {
      any mood in 0..64 {
        holes.reaches(mood, 63, parity) and not holes.reaches(mood, reach.most_labels - 1, parity)
      }
    }
  } by {
    costliest = labels.xor_all(holes.bits) ^ difference
    prove (labels.xor_all(holes.bits) ^ costliest) == difference
    reach_has_mood(holes, reach, costliest, parity)
  }
}

proof fn moods_are_differences(card: Card, limit: Int) {
  claim every mood in 0..64 {
    card.can_give_within(mood, limit) == card.holes.reaches(mood, limit, :either)
  } by {
    mood_is_difference(card, mood, limit)
  }
}

proof fn reach_describes_card(card: Card) {
  claim range_list(0, 64).count(mood => not card.can_give(mood))
    == range_list(0, 64).count(mood => not card.holes.reaches(mood, 63, :either))
  claim card.can_give(card.mood())

  moods_are_differences(card, 63)
  prove card.would_give(Holes { bits: 0 }, card.mood())
}

proof fn checked_moods_are_differences(card: CheckedCard, limit: Int) {
  claim every mood in 0..64 {
    card.can_give_within(mood, limit) == card.holes.reaches(mood, limit, card.parity_needed())
  } by {
    checked_mood_is_difference(card, mood, limit)
  }
}
