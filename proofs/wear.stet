// Why what the encoder can reach, which is a set of differences, describes a card's moods.

part of petcard

proof fn reach_has_mood(kind: Kind, punched: Holes, reach: encoder.Reach, mood: Mood) {
  require encoder.is_reach(punched.unpunched(), reach, kind.parity_needed(punched))

  claim kind.reaches(punched, mood, 63)
    == labels.has(reach.differences, labels.xor_all(punched.bits) ^ mood)
  claim kind.reaches(punched, mood, 63) == kind.reaches(punched, mood, reach.most_labels)

  encoder.reach_is_last_level(
    punched.unpunched(),
    reach,
    position_count,
    kind.parity_needed(punched),
  )
}

proof fn reach_counts_moods(kind: Kind, punched: Holes, reach: encoder.Reach) {
  require encoder.is_reach(punched.unpunched(), reach, kind.parity_needed(punched))

  claim 64 - reach.differences.count_ones()
    == range_list(0, 64).count(mood => not kind.reaches(punched, mood, 63))
  claim (reach.differences.count_ones() == 64)
    == every mood in 0..64 { kind.reaches(punched, mood, 63) }

  accepted = labels.xor_each(reach.differences, labels.xor_all(punched.bits))
  labels.xor_each_keeps_count(reach.differences, labels.xor_all(punched.bits))
  prove every mood in 0..64 {
    has_bit(~accepted, mood) == not kind.reaches(punched, mood, 63)
  } by {
    reach_has_mood(kind, punched, reach, mood)
  }

  labels.count_members(~accepted)
  count_same(
    range_list(0, 64),
    mood => has_bit(~accepted, mood),
    mood => not kind.reaches(punched, mood, 63),
  )
}

proof fn reach_finds_costliest_mood(kind: Kind, punched: Holes, reach: encoder.Reach) {
  require encoder.is_reach(punched.unpunched(), reach, kind.parity_needed(punched))

  claim every mood in 0..64 {
    kind.reaches(punched, mood, 63) == kind.reaches(punched, mood, reach.most_labels)
  }

  claim reach.differences == 0 or any mood in 0..64 {
    kind.reaches(punched, mood, 63) and not kind.reaches(punched, mood, reach.most_labels - 1)
  }

  parity = kind.parity_needed(punched)
  prove every difference in 0..64 {
    if labels.has(reach.differences, difference)
        and not encoder.can_make(punched.unpunched(), reach.most_labels - 1, difference, parity) {
      any mood in 0..64 {
        kind.reaches(punched, mood, 63) and not kind.reaches(punched, mood, reach.most_labels - 1)
      }
    }
  } by {
    costliest = labels.xor_all(punched.bits) ^ difference
    reach_has_mood(kind, punched, reach, costliest)
  }
}
