// Why what the encoder can reach, which is a set of differences, describes the card's moods.

part of petcard

proof fn subset_gives_mood(card: Card, mood: Mood, limit: Int, subset: u64) {
  require encoder.makes(card.holes.unpunched(), subset, card.mood() ^ mood, :either),
    subset.count_ones() <= limit

  claim card.can_give_within(mood, limit)

  labels.xor_all_of_union(card.holes.bits, subset)
  holes = Holes { bits: subset }
  prove card.would_give(holes, mood) and holes.bits.count_ones() <= limit
}

proof fn holes_make_difference(card: Card, mood: Mood, limit: Int, holes: Holes) {
  require card.would_give(holes, mood), holes.bits.count_ones() <= limit

  claim encoder.can_make(card.holes.unpunched(), limit, card.mood() ^ mood, :either)

  labels.xor_all_of_union(card.holes.bits, holes.bits)
  prove encoder.makes(card.holes.unpunched(), holes.bits, card.mood() ^ mood, :either)
}

proof fn mood_is_difference(card: Card, mood: Mood, limit: Int) {
  claim card.can_give_within(mood, limit)
    == encoder.can_make(card.holes.unpunched(), limit, card.mood() ^ mood, :either)

  prove every subset: u64 {
    if encoder.makes(card.holes.unpunched(), subset, card.mood() ^ mood, :either)
        and subset.count_ones() <= limit {
      card.can_give_within(mood, limit)
    }
  } by {
    subset_gives_mood(card, mood, limit, subset)
  }

  prove every holes: Holes {
    if card.would_give(holes, mood) and holes.bits.count_ones() <= limit {
      encoder.can_make(card.holes.unpunched(), limit, card.mood() ^ mood, :either)
    }
  } by {
    holes_make_difference(card, mood, limit, holes)
  }
}

proof fn reach_has_mood(card: Card, reach: encoder.Reach, mood: Mood) {
  require encoder.is_reach(card.holes.unpunched(), reach, :either)

  claim card.can_give(mood) == labels.has(reach.differences, card.mood() ^ mood)
  claim card.can_give(mood) == card.can_give_within(mood, reach.most_labels)

  mood_is_difference(card, mood, position_count)
  encoder.reach_is_last_level(card.holes.unpunched(), reach, position_count)
}

proof fn reach_counts_moods(card: Card, reach: encoder.Reach) {
  require encoder.is_reach(card.holes.unpunched(), reach, :either)

  claim 64 - reach.differences.count_ones()
    == range_list(0, 64).count(mood => not card.can_give(mood))
  claim (reach.differences.count_ones() == 64) == every mood in 0..64 { card.can_give(mood) }

  accepted = labels.xor_each(reach.differences, card.mood())
  labels.xor_each_keeps_count(reach.differences, card.mood())
  prove every mood in 0..64 { has_bit(~accepted, mood) == not card.can_give(mood) } by {
    reach_has_mood(card, reach, mood)
    prove has_bit(~accepted, mood) == not labels.has(accepted, mood)
  }

  prove (~accepted).count_ones() == 64 - accepted.count_ones()
  labels.count_members(~accepted)
  count_same(range_list(0, 64), mood => has_bit(~accepted, mood), mood => not card.can_give(mood))
}

proof fn reach_finds_costliest_mood(card: Card, reach: encoder.Reach) {
  require encoder.is_reach(card.holes.unpunched(), reach, :either)

  claim every mood in 0..64 {
    card.can_give(mood) == card.can_give_within(mood, reach.most_labels)
  } by {
    reach_has_mood(card, reach, mood)
  }

  claim any mood in 0..64 {
    card.can_give(mood) and not card.can_give_within(mood, reach.most_labels - 1)
  }

  prove every difference in 0..64 {
    if labels.has(reach.differences, difference)
        and not encoder.can_make(
          card.holes.unpunched(),
          reach.most_labels - 1,
          difference,
          :either,
        ) {
      any mood in 0..64 {
        card.can_give(mood) and not card.can_give_within(mood, reach.most_labels - 1)
      }
    }
  } by {
    costliest = card.mood() ^ difference
    prove (card.mood() ^ costliest) == difference
    reach_has_mood(card, reach, costliest)
    mood_is_difference(card, costliest, reach.most_labels - 1)
  }
}
