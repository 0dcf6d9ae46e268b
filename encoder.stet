// Finds the fewest labels whose exclusive-or is a given difference.
//
// There are only 64 differences, so this searches those, breadth first, and not the subsets of the
// labels. Each level of the search is one word.

part proofs/encoder, proofs/span, proofs/ties

import ./labels { Label, LabelSet }

// Among seven labels of six bits, some always cancel out, so a smallest set has at most six.
const max_labels = labels.width

// True if `subset` is part of `available`, and its exclusive-or is `difference`.
pub spec fn makes(available: LabelSet, subset: LabelSet, difference: Int) -> Bool {
  (subset & ~available) == 0 and labels.xor_all(subset) == difference
}

// True if `count` or fewer of the available labels make `difference`.
pub spec fn can_make(available: LabelSet, count: Int, difference: Int) -> Bool {
  opaque
  any subset: LabelSet {
    makes(available, subset, difference) and subset.count_ones() <= count
  }
}

// True if `chosen` comes before every other subset of its size that makes `difference`.
pub spec fn wins_ties(available: LabelSet, difference: Int, chosen: LabelSet) -> Bool {
  opaque
  every other: LabelSet {
    if makes(available, other, difference) and other.count_ones() == chosen.count_ones() {
      other == chosen or labels.comes_before(chosen, other)
    }
  }
}

// True if `level` holds just the differences that `count` labels or fewer can make.
pub spec fn is_level(available: LabelSet, count: Int, level: LabelSet) -> Bool {
  every difference in 0..64 {
    labels.has(level, difference) == can_make(available, count, difference)
  }
}

// Returns a smallest subset of `available` whose exclusive-or is `difference`, or none if no subset
// has it. Of several, it takes the one with the lowest label, then the next lowest, and so on.
pub fn fewest_labels(available: LabelSet, difference: Label) -> LabelSet? {
  claim if result is some(chosen) {
    (chosen & ~available) == 0 and labels.xor_all(chosen) == difference
  }

  claim if result is some(chosen) { not can_make(available, chosen.count_ones() - 1, difference) }
  claim if result is some(chosen) { wins_ties(available, difference, chosen) }
  claim if result is none {
    every subset: LabelSet { not makes(available, subset, difference) }
  }

  claim if difference == 0 { result == 0 }
  claim if labels.has(available, difference) { result is some(chosen) and chosen.count_ones() <= 1 }

  proof first_levels(available)
  proof small_sets_have_no_ties(available, difference)
  if difference == 0 { return 0 }
  if labels.has(available, difference) { return labels.only(difference) }

  // within[n] is the set of differences that n labels or fewer can make.
  var within = [labels.only(0); max_labels]
  within[1] |= available
  var count = 2
  while first_steps(available, difference, within[count - 1]) == 0 {
    invariant 2 <= count <= max_labels
    invariant every n in 0..count { is_level(available, n, within[n]) }
    invariant not can_make(available, count - 1, difference)

    proof has_first_step(available, count - 1, within[count - 1], difference)
    proof max_labels_suffice(available)
    if count == max_labels { return none }
    within[count] = with_one_more(within[count - 1], available)
    proof next_level(available, count - 1, within[count - 1], within[count])
    count += 1
  }

  proof has_first_step(available, count - 1, within[count - 1], difference)

  // No label is picked twice, since the two would cancel out and leave a smaller set.
  proof nothing_chosen_leads(available, difference, count)
  var chosen: LabelSet = 0, rest = difference
  for level in reverse 0..count {
    invariant (chosen & ~available) == 0 and (labels.xor_all(chosen) ^ rest) == difference
    invariant chosen.count_ones() <= count - level and can_make(available, level, rest)
    invariant leads(available, difference, count, chosen)

    proof can_make_by(available, count - 1, chosen)
    prove rest != 0
    proof has_first_step(available, level, within[level], rest)
    steps = first_steps(available, rest, within[level])
    label = labels.lowest(steps) else panic("each level is one label away from the one before")
    proof lowest_step_leads(available, difference, count, chosen, rest, level, within[level], label)
    proof labels.xor_all_is_exclusive_or(chosen, label)
    prove labels.has(available, label) and labels.has(within[level], label ^ rest)
    prove can_make(available, level, label ^ rest)
    proof labels.count_after_flip(chosen, label)
    chosen ^= labels.only(label)
    rest ^= label
  }

  prove rest == 0
  proof can_make_by(available, count - 1, chosen)
  prove chosen.count_ones() == count
  proof leader_wins_ties(available, difference, chosen)
  chosen
}

// The differences that some subset of the labels can make, including 0, and how many labels the
// hardest of them needs.
pub data Reach { differences: LabelSet, most_labels: Int }

// True if `most_labels` labels make all that any number of them can, and one fewer don't.
pub spec fn is_reach(available: LabelSet, reach: Reach) -> Bool {
  0 <= reach.most_labels <= max_labels
    and is_level(available, reach.most_labels, reach.differences)
    and (every subset: LabelSet {
      if (subset & ~available) == 0 { labels.has(reach.differences, labels.xor_all(subset)) }
    })
    and any difference in 0..64 {
      labels.has(reach.differences, difference)
        and not can_make(available, reach.most_labels - 1, difference)
    }
}

pub fn reach(available: LabelSet) -> Reach {
  claim is_reach(available, result)

  proof first_levels(available)
  proof max_labels_suffice(available)
  var differences = labels.only(0)
  for count in 0..max_labels {
    // Each turn moves the search on by one level.
    invariant is_level(available, count, differences)
    invariant any difference in 0..64 {
      labels.has(differences, difference) and not can_make(available, count - 1, difference)
    }

    wider = with_one_more(differences, available)
    proof next_level(available, count, differences, wider)
    proof if wider == differences {
      search_is_over(available, count, differences, max_labels)
    } else {
      level_grew(available, count, differences, wider)
    }

    if wider == differences { return Reach { differences, most_labels: count } }
    differences = wider
  }

  Reach { differences, most_labels: max_labels }
}

// Returns the available labels that turn `difference` into one of `goals`.
fn first_steps(available: LabelSet, difference: Label, goals: LabelSet) -> LabelSet {
  available & labels.xor_each(goals, difference)
}

// Adds to `reached` every difference that's one available label away from it.
fn with_one_more(reached: LabelSet, available: LabelSet) -> LabelSet {
  claim every difference in 0..64 {
    labels.has(result, difference) == is_near(reached, available, difference)
  }

  var wider = reached, untried = available
  while labels.lowest(untried) is some(label) {
    invariant (untried & ~available) == 0
    invariant every difference in 0..64 {
      labels.has(wider, difference) == is_near(reached, available & ~untried, difference)
    }

    proof near_with_one_more(reached, available & ~untried, label)
    prove (available & ~(untried & (untried - 1))) == ((available & ~untried) | labels.only(label))
    wider |= labels.xor_each(reached, label)
    untried &= untried - 1
  }

  wider
}
