// Why the encoder's search finds every difference that can be made, at the right level.

part of encoder

// The parity of a set that has gained or lost `count` labels.
spec fn Parity.after(self, count: Int) -> Parity {
  if self is :either or count % 2 == 0 { self } else if self is :even { :odd } else { :even }
}

// True if the empty set won't do.
spec fn needs_labels(difference: Label, parity: Parity) -> Bool {
  difference != 0 or parity is :odd
}

// True if `difference` takes no labels, or is one available label away from `reached`.
spec fn is_near(reached: LabelSet, available: LabelSet, difference: Label, parity: Parity) -> Bool {
  (difference == 0 and parity.allows(0)) or any label in 0..64 {
    labels.has(available, label) and labels.has(reached, label ^ difference)
  }
}

proof fn near_with_one_more(reached: LabelSet, tried: LabelSet, label: Label, parity: Parity) {
  claim every difference in 0..64 {
    is_near(reached, tried | labels.only(label), difference, parity)
      == (is_near(reached, tried, difference, parity) or labels.has(reached, difference ^ label))
  }
}

pub proof fn can_make_by(available: LabelSet, count: Int, subset: LabelSet, parity: Parity) {
  claim if (subset & ~available) == 0
      and subset.count_ones() <= count
      and parity.allows(subset.count_ones()) {
    can_make(available, count, labels.xor_all(subset), parity)
  }
}

proof fn flip_changes_parity(count: Int, flipped: Int, parity: Parity) {
  require 0 <= count <= 64, 0 <= flipped <= 64, flipped == count + 1 or flipped == count - 1

  claim parity.allows(flipped) == parity.after(1).allows(count)
}

proof fn add_label(
  available: LabelSet,
  count: Int,
  difference: Label,
  label: Label,
  parity: Parity,
) {
  require labels.has(available, label),
    can_make(available, count, label ^ difference, parity.after(1))

  claim can_make(available, count + 1, difference, parity)

  prove every subset: LabelSet {
    if makes(available, subset, label ^ difference, parity.after(1))
        and subset.count_ones() <= count {
      can_make(available, count + 1, difference, parity)
    }
  } by {
    labels.xor_all_is_exclusive_or(subset, label)
    labels.count_after_flip(subset, label)
    flip_changes_parity(subset.count_ones(), (subset ^ labels.only(label)).count_ones(), parity)
    prove ((subset ^ labels.only(label)) & ~available) == 0
    prove labels.xor_all(subset ^ labels.only(label)) == difference
  }
}

spec fn can_step(available: LabelSet, count: Int, difference: Label, parity: Parity) -> Bool {
  any label in 0..64 {
    labels.has(available, label) and can_make(available, count, label ^ difference, parity.after(1))
  }
}

proof fn remove_label(
  available: LabelSet,
  count: Int,
  difference: Label,
  subset: LabelSet,
  parity: Parity,
) {
  require needs_labels(difference, parity),
    makes(available, subset, difference, parity),
    subset.count_ones() <= count + 1

  claim can_step(available, count, difference, parity)

  labels.xor_all_is_exclusive_or(0, 0)
  if labels.lowest(subset) is some(label) {
    labels.count_after_flip(subset, label)
    labels.xor_all_is_exclusive_or(subset, label)
    can_make_by(available, count, subset ^ labels.only(label), parity.after(1))
  }
}

// A difference takes one label more than some difference that's one label away from it.
proof fn one_label_more(available: LabelSet, count: Int, difference: Label, parity: Parity) {
  require needs_labels(difference, parity)

  claim can_make(available, count + 1, difference, parity)
    == can_step(available, count, difference, parity)

  prove every subset: LabelSet {
    if makes(available, subset, difference, parity) and subset.count_ones() <= count + 1 {
      can_step(available, count, difference, parity)
    }
  } by {
    remove_label(available, count, difference, subset, parity)
  }

  prove every label in 0..64 {
    if labels.has(available, label)
        and can_make(available, count, label ^ difference, parity.after(1)) {
      can_make(available, count + 1, difference, parity)
    }
  } by {
    add_label(available, count, difference, label, parity)
  }
}

proof fn has_first_step(
  available: LabelSet,
  count: Int,
  level: LabelSet,
  difference: Label,
  parity: Parity,
) {
  require needs_labels(difference, parity), is_level(available, count, level, parity.after(1))

  claim (first_steps(available, difference, level) != 0)
    == can_make(available, count + 1, difference, parity)

  one_label_more(available, count, difference, parity)
  steps = first_steps(available, difference, level)

  if labels.lowest(steps) is some(label) {
    prove labels.has(available, label)
      and can_make(available, count, label ^ difference, parity.after(1))
  }
}

proof fn next_level(
  available: LabelSet,
  count: Int,
  level: LabelSet,
  wider: LabelSet,
  parity: Parity,
) {
  require count >= 0, is_level(available, count, level, parity.after(1))
  require every difference in 0..64 {
    labels.has(wider, difference) == is_near(level, available, difference, parity)
  }

  claim is_level(available, count + 1, wider, parity)

  labels.xor_all_is_exclusive_or(0, 0)
  can_make_by(available, count + 1, 0, parity)
  prove every difference in 0..64 {
    labels.has(wider, difference) == can_make(available, count + 1, difference, parity)
  } by {
    if needs_labels(difference, parity) { one_label_more(available, count, difference, parity) }
  }
}

// One turn of `search_levels`: its test says whether `count` labels make the difference, and the
// level that it builds next is right.
proof fn search_step(
  available: LabelSet,
  difference: Label,
  count: Int,
  level: LabelSet,
  parity: Parity,
) {
  require 1 <= count <= 64, is_level(available, count - 1, level, parity.at_depth(count - 1))
  require not can_make(available, count - 1, difference, parity)

  claim can_make(available, count, difference, parity)
    == (parity.allows(count) and first_steps(available, difference, level) != 0)
  claim is_level(
    available,
    count,
    with_one_more(level, available, parity.at_depth(count)),
    parity.at_depth(count),
  )

  labels.xor_all_is_exclusive_or(0, 0)
  if parity.allows(count) {
    has_first_step(available, count - 1, level, difference, parity)
  }

  wider = with_one_more(level, available, parity.at_depth(count))
  next_level(available, count - 1, level, wider, parity.at_depth(count))
}

proof fn first_levels(available: LabelSet, parity: Parity) {
  claim every difference in 0..64 { not can_make(available, -1, difference, parity) }
  claim is_level(available, 0, with_no_labels(parity), parity)
  claim is_level(available, 0, labels.only(0), parity.at_depth(0))
  claim is_level(available, 1, with_no_labels(parity.at_depth(1)) | available, parity.at_depth(1))
  claim if parity is :even { adds_nothing(available, 1, parity) }

  empty_level(available, parity.at_depth(0))
  singles = with_no_labels(parity.at_depth(1)) | available
  prove every difference in 0..64 {
    labels.has(singles, difference)
      == is_near(labels.only(0), available, difference, parity.at_depth(1))
  } by {
    near_nothing(available, difference, parity.at_depth(1))
  }

  next_level(available, 0, labels.only(0), singles, parity.at_depth(1))
}

proof fn near_nothing(available: LabelSet, difference: Label, parity: Parity) {
  claim is_near(labels.only(0), available, difference, parity)
    == labels.has(with_no_labels(parity) | available, difference)

  prove every label in 0..64 {
    labels.has(labels.only(0), label ^ difference) == (label == difference)
  }
}

proof fn empty_level(available: LabelSet, parity: Parity) {
  claim is_level(available, 0, with_no_labels(parity), parity)

  labels.xor_all_is_exclusive_or(0, 0)
  prove every subset: LabelSet {
    if subset.count_ones() <= 0 { subset == 0 }
  }
}

// The labels 0 to 63 fall into 32 pairs that each make the difference. The label 0 adds nothing, so
// it can count as available, and 33 labels must then include a whole pair.
pub proof fn two_labels_suffice(available: LabelSet, difference: Label) {
  require not labels.has(available, 0)

  claim if available.count_ones() >= 32 { can_make(available, 2, difference, :either) }

  singles = labels.only(0) | available
  partners = labels.xor_each(singles, difference)
  labels.count_union(labels.only(0), available)
  labels.xor_each_keeps_count(singles, difference)
  labels.count_union(singles, partners)
  prove if available.count_ones() >= 32 { (singles & partners) != 0 }
  if labels.lowest(singles & partners) is some(label) {
    first_levels(available, :either)
    prove labels.has(singles, label) and labels.has(partners, label)
    prove can_make(available, 1, label ^ difference, :either)
    if label != 0 { add_label(available, 1, difference, label, :either) }
  }
}

// An even set can't use the label 0 as half of a pair, so it takes 33 available labels.
pub proof fn a_pair_suffices(available: LabelSet, difference: Label) {
  claim if available.count_ones() >= 33 { can_make(available, 2, difference, :even) }

  partners = labels.xor_each(available, difference)
  labels.xor_each_keeps_count(available, difference)

  // Two sets of 33 labels out of 64 have to overlap.
  prove if available.count_ones() >= 33 { (available & partners) != 0 }

  if labels.lowest(available & partners) is some(label) {
    first_levels(available, :even)
    prove labels.has(available, label) and labels.has(partners, label)
    add_label(available, 1, difference, label, :even)
  }
}

// Allowing one more label adds nothing if no set may have that many.
proof fn level_without_sets(available: LabelSet, count: Int, parity: Parity) {
  require 0 <= count <= 64

  claim if not parity.allows(count) { adds_nothing(available, count, parity) }
}

spec fn adds_nothing(available: LabelSet, count: Int, parity: Parity) -> Bool {
  every difference in 0..64 {
    can_make(available, count, difference, parity)
      == can_make(available, count - 1, difference, parity)
  }
}

proof fn next_adds_nothing(available: LabelSet, count: Int, parity: Parity) {
  require count >= 0, adds_nothing(available, count, parity.after(1))

  claim adds_nothing(available, count + 1, parity)

  labels.xor_all_is_exclusive_or(0, 0)
  prove every difference in 0..64 {
    can_make(available, count + 1, difference, parity)
      == can_make(available, count, difference, parity)
  } by {
    if needs_labels(difference, parity) {
      one_label_more(available, count, difference, parity)

      // Each side is one label away from a level of the other parity, and those two are the same.
      one_label_more(available, count - 1, difference, parity)
    }
  }
}

// Once a level of the right parity adds nothing, no later one does.
proof fn search_is_over(
  available: LabelSet,
  count: Int,
  level: LabelSet,
  later: Int,
  parity: Parity,
) {
  require 0 <= count <= later <= parity.max_labels(), parity.allows(count)
  require is_level(available, count, level, parity), adds_nothing(available, count, parity)
  decreases later - count

  claim is_level(available, later, level, parity)

  if count < later {
    next_adds_nothing(available, count, parity.after(1))
    if parity is :either {
      search_is_over(available, count + 1, level, later, parity)
    } else {
      level_without_sets(available, count + 1, parity)
      next_adds_nothing(available, count + 1, parity)
      if count + 1 < later { search_is_over(available, count + 2, level, later, parity) }
    }
  }
}

proof fn level_grew(
  available: LabelSet,
  count: Int,
  level: LabelSet,
  wider: LabelSet,
  parity: Parity,
) {
  require is_level(available, count, level, parity),
    is_level(available, count + 1, wider, parity),
    wider != level

  claim any difference in 0..64 {
    labels.has(wider, difference) and not can_make(available, count, difference, parity)
  }
}

pub proof fn reach_is_last_level(available: LabelSet, found: Reach, later: Int, parity: Parity) {
  require is_reach(available, found, parity), later >= found.most_labels

  claim is_level(available, later, found.differences, parity)
}

// If the empty set could finish what's been chosen, that would be smaller than the smallest set.
proof fn steps_are_left(
  available: LabelSet,
  difference: Label,
  count: Int,
  chosen: LabelSet,
  rest: Label,
  depth: Int,
  parity: Parity,
) {
  require 0 <= depth < count <= 64,
    parity.allows(count),
    not can_make(available, count - 1, difference, parity)
  require (chosen & ~available) == 0,
    (labels.xor_all(chosen) ^ rest) == difference,
    chosen.count_ones() == count - depth - 1

  claim needs_labels(rest, parity.at_depth(depth + 1))
}
