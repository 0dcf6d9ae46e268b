// Why the encoder's search finds every difference that can be made, at the right level.

part of encoder

// The parity of a set that has gained or lost `count` labels.
spec fn Parity.after(self, count: Int) -> Parity {
  if self is :either or count % 2 == 0 { self } else if self is :even { :odd } else { :even }
}

// True if the empty set won't do.
spec fn needs_labels(difference: Label, parity: Parity) -> Bool {
  difference != 0 or parity is :odd
}

// True if `difference` takes no labels, or is one available label away from `reached`.
spec fn is_near(reached: LabelSet, available: LabelSet, difference: Label, parity: Parity) -> Bool {
  (difference == 0 and parity.allows(0)) or any label in 0..64 {
    labels.has(available, label) and labels.has(reached, label ^ difference)
  }
}

proof fn near_with_one_more(reached: LabelSet, tried: LabelSet, label: Label, parity: Parity) {
  claim every difference in 0..64 {
    is_near(reached, tried | labels.only(label), difference, parity)
      == (is_near(reached, tried, difference, parity) or labels.has(reached, difference ^ label))
  }
}

pub proof fn can_make_by(available: LabelSet, count: Int, subset: LabelSet, parity: Parity) {
  claim if (subset & ~available) == 0
      and subset.count_ones() <= count
      and parity.allows(subset.count_ones()) {
    can_make(available, count, labels.xor_all(subset), parity)
  }
}

proof fn add_label(
  available: LabelSet,
  count: Int,
  difference: Label,
  label: Label,
  parity: Parity,
) {
  require labels.has(available, label),
    can_make(available, count, label ^ difference, parity.after(1))

  claim can_make(available, count + 1, difference, parity)

  prove every subset: LabelSet {
    if makes(available, subset, label ^ difference, parity.after(1))
        and subset.count_ones() <= count {
      can_make(available, count + 1, difference, parity)
    }
  } by {
    labels.xor_all_is_exclusive_or(subset, label)
    labels.count_after_flip(subset, label)
    prove makes(available, subset ^ labels.only(label), difference, parity)
  }
}

spec fn can_step(available: LabelSet, count: Int, difference: Label, parity: Parity) -> Bool {
  any label in 0..64 {
    labels.has(available, label) and can_make(available, count, label ^ difference, parity.after(1))
  }
}

proof fn remove_label(
  available: LabelSet,
  count: Int,
  difference: Label,
  subset: LabelSet,
  parity: Parity,
) {
  require needs_labels(difference, parity),
    makes(available, subset, difference, parity),
    subset.count_ones() <= count + 1

  claim can_step(available, count, difference, parity)

  labels.xor_all_is_exclusive_or(0, 0)
  if labels.lowest(subset) is some(label) {
    labels.count_after_flip(subset, label)
    labels.xor_all_is_exclusive_or(subset, label)
    can_make_by(available, count, subset ^ labels.only(label), parity.after(1))
    prove labels.has(available, label)
      and can_make(available, count, label ^ difference, parity.after(1))
  }
}

// A difference takes one label more than some difference that's one label away from it.
proof fn one_label_more(available: LabelSet, count: Int, difference: Label, parity: Parity) {
  require needs_labels(difference, parity)

  claim can_make(available, count + 1, difference, parity)
    == can_step(available, count, difference, parity)

  prove every subset: LabelSet {
    if makes(available, subset, difference, parity) and subset.count_ones() <= count + 1 {
      can_step(available, count, difference, parity)
    }
  } by {
    remove_label(available, count, difference, subset, parity)
  }

  prove every label in 0..64 {
    if labels.has(available, label)
        and can_make(available, count, label ^ difference, parity.after(1)) {
      can_make(available, count + 1, difference, parity)
    }
  } by {
    add_label(available, count, difference, label, parity)
  }
}

proof fn has_first_step(
  available: LabelSet,
  count: Int,
  level: LabelSet,
  difference: Label,
  parity: Parity,
) {
  require needs_labels(difference, parity), is_level(available, count, level, parity.after(1))

  claim (first_steps(available, difference, level) != 0)
    == can_make(available, count + 1, difference, parity)

  one_label_more(available, count, difference, parity)
  steps = first_steps(available, difference, level)

  if labels.lowest(steps) is some(label) {
    prove labels.has(available, label)
      and can_make(available, count, label ^ difference, parity.after(1))
  }
}

proof fn next_level(
  available: LabelSet,
  count: Int,
  level: LabelSet,
  wider: LabelSet,
  parity: Parity,
) {
  require count >= 0, is_level(available, count, level, parity.after(1))
  require every difference in 0..64 {
    labels.has(wider, difference) == is_near(level, available, difference, parity)
  }

  claim is_level(available, count + 1, wider, parity)

  labels.xor_all_is_exclusive_or(0, 0)
  can_make_by(available, count + 1, 0, parity)
  prove every difference in 0..64 {
    labels.has(wider, difference) == can_make(available, count + 1, difference, parity)
  } by {
    if needs_labels(difference, parity) { one_label_more(available, count, difference, parity) }
  }
}

proof fn first_levels(available: LabelSet, parity: Parity) {
  claim every difference in 0..64 { not can_make(available, -1, difference, parity) }
  claim is_level(available, 0, with_no_labels(parity), parity)
  claim is_level(
    available,
    1,
    with_no_labels(parity) | if parity.allows(1) { available } else { 0 },
    parity,
  )

  empty_level(available, parity)
  empty_level(available, parity.after(1))
  next_level(
    available,
    0,
    with_no_labels(parity.after(1)),
    with_no_labels(parity) | if parity.allows(1) { available } else { 0 },
    parity,
  )
}

proof fn empty_level(available: LabelSet, parity: Parity) {
  claim is_level(available, 0, with_no_labels(parity), parity)

  labels.xor_all_is_exclusive_or(0, 0)
  can_make_by(available, 0, 0, parity)
  prove every subset: LabelSet {
    if subset.count_ones() <= 0 { subset == 0 }
  }

  prove every difference in 0..64 {
    can_make(available, 0, difference, parity) == not needs_labels(difference, parity)
  }
}

// The labels 0 to 63 fall into 32 pairs that each make the difference. The label 0 adds nothing, so
// it can count as available, and 33 labels must then include a whole pair.
pub proof fn two_labels_suffice(available: LabelSet, difference: Label) {
  require not labels.has(available, 0)

  claim if available.count_ones() >= 32 { can_make(available, 2, difference, :either) }

  singles = labels.only(0) | available
  partners = labels.xor_each(singles, difference)
  labels.count_union(labels.only(0), available)
  labels.xor_each_keeps_count(singles, difference)
  labels.count_union(singles, partners)
  prove if available.count_ones() >= 32 { (singles & partners) != 0 }
  if labels.lowest(singles & partners) is some(label) {
    first_levels(available, :either)
    prove labels.has(singles, label) and labels.has(partners, label)
    prove can_make(available, 1, label ^ difference, :either)
    if label != 0 { add_label(available, 1, difference, label, :either) }
  }
}

// Once a level adds nothing, no later one does.
proof fn search_is_over(available: LabelSet, count: Int, level: LabelSet, later: Int) {
  require 0 <= count <= later, is_level(available, count, level, :either)
  require every difference in 0..64 {
    labels.has(level, difference) == is_near(level, available, difference, :either)
  }

  decreases later - count

  claim is_level(available, later, level, :either)

  if count < later {
    next_level(available, count, level, level, :either)
    search_is_over(available, count + 1, level, later)
  }
}

proof fn level_grew(available: LabelSet, count: Int, level: LabelSet, wider: LabelSet) {
  require is_level(available, count, level, :either),
    is_level(available, count + 1, wider, :either),
    wider != level

  claim any difference in 0..64 {
    labels.has(wider, difference) and not can_make(available, count, difference, :either)
  }
}

pub proof fn reach_is_last_level(available: LabelSet, found: Reach, later: Int) {
  require is_reach(available, found, :either), later >= found.most_labels

  claim is_level(available, later, found.differences, :either)
}
