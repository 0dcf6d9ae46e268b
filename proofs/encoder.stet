// Why the encoder's search finds every difference that can be made, at the right level.

part of encoder

// True if `difference` is in `reached`, or one available label away from it.
spec fn is_near(reached: LabelSet, available: LabelSet, difference: Label) -> Bool {
  labels.has(reached, difference) or any label in 0..64 {
    labels.has(available, label) and labels.has(reached, label ^ difference)
  }
}

proof fn near_with_one_more(reached: LabelSet, tried: LabelSet, label: Label) {
  claim every difference in 0..64 {
    is_near(reached, tried | labels.only(label), difference)
      == (is_near(reached, tried, difference) or labels.has(reached, difference ^ label))
  }
}

pub proof fn can_make_by(available: LabelSet, count: Int, subset: LabelSet) {
  claim if (subset & ~available) == 0 and subset.count_ones() <= count {
    can_make(available, count, labels.xor_all(subset))
  }
}

proof fn add_label(available: LabelSet, count: Int, difference: Label, label: Label) {
  require labels.has(available, label), can_make(available, count, label ^ difference)

  claim can_make(available, count + 1, difference)

  prove every subset: LabelSet {
    if makes(available, subset, label ^ difference) and subset.count_ones() <= count {
      can_make(available, count + 1, difference)
    }
  } by {
    labels.xor_all_is_exclusive_or(subset, label)
    prove makes(available, subset ^ labels.only(label), difference)
  }
}

spec fn can_step(available: LabelSet, count: Int, difference: Label) -> Bool {
  any label in 0..64 {
    labels.has(available, label) and can_make(available, count, label ^ difference)
  }
}

proof fn remove_label(available: LabelSet, count: Int, difference: Label, subset: LabelSet) {
  require difference != 0, makes(available, subset, difference), subset.count_ones() <= count + 1

  claim can_step(available, count, difference)

  labels.xor_all_is_exclusive_or(0, 0)
  if labels.lowest(subset) is some(label) {
    labels.count_after_flip(subset, label)
    labels.xor_all_is_exclusive_or(subset, label)
    can_make_by(available, count, subset ^ labels.only(label))
    prove labels.has(available, label) and can_make(available, count, label ^ difference)
  }
}

// A difference takes one label more than some difference that's one label away from it.
proof fn one_label_more(available: LabelSet, count: Int, difference: Label) {
  require difference != 0

  claim can_make(available, count + 1, difference) == can_step(available, count, difference)

  prove every subset: LabelSet {
    if makes(available, subset, difference) and subset.count_ones() <= count + 1 {
      can_step(available, count, difference)
    }
  } by {
    remove_label(available, count, difference, subset)
  }

  prove every label in 0..64 {
    if labels.has(available, label) and can_make(available, count, label ^ difference) {
      can_make(available, count + 1, difference)
    }
  } by {
    add_label(available, count, difference, label)
  }
}

proof fn has_first_step(available: LabelSet, count: Int, level: LabelSet, difference: Label) {
  require difference != 0, is_level(available, count, level)

  claim (first_steps(available, difference, level) != 0)
    == can_make(available, count + 1, difference)

  one_label_more(available, count, difference)
  steps = first_steps(available, difference, level)

  if labels.lowest(steps) is some(label) {
    prove labels.has(available, label) and can_make(available, count, label ^ difference)
  }
}

proof fn next_level(available: LabelSet, count: Int, level: LabelSet, wider: LabelSet) {
  require count >= 0, is_level(available, count, level)
  require every difference in 0..64 {
    labels.has(wider, difference) == is_near(level, available, difference)
  }

  claim is_level(available, count + 1, wider)

  labels.xor_all_is_exclusive_or(0, 0)
  prove can_make(available, count, 0) and can_make(available, count + 1, 0)
  prove every difference in 0..64 {
    labels.has(wider, difference) == can_make(available, count + 1, difference)
  } by {
    if difference != 0 { one_label_more(available, count, difference) }
  }
}

proof fn first_levels(available: LabelSet) {
  claim every difference in 0..64 { not can_make(available, -1, difference) }
  claim is_level(available, 0, labels.only(0))
  claim is_level(available, 1, labels.only(0) | available)

  labels.xor_all_is_exclusive_or(0, 0)
  can_make_by(available, 0, 0)
  prove every subset: LabelSet {
    if subset.count_ones() <= 0 { subset == 0 }
  }

  prove every difference in 0..64 { can_make(available, 0, difference) == (difference == 0) }
  prove is_level(available, 0, labels.only(0))
  next_level(available, 0, labels.only(0), labels.only(0) | available)
}

// The labels 0 to 63 fall into 32 pairs that each make the difference. The label 0 adds nothing, so
// it can count as available, and 33 labels must then include a whole pair.
pub proof fn two_labels_suffice(available: LabelSet, difference: Label) {
  require not labels.has(available, 0)

  claim if available.count_ones() >= 32 { can_make(available, 2, difference) }

  singles = labels.only(0) | available
  partners = labels.xor_each(singles, difference)
  labels.count_union(labels.only(0), available)
  labels.xor_each_keeps_count(singles, difference)
  labels.count_union(singles, partners)
  prove if available.count_ones() >= 32 { (singles & partners) != 0 }
  if labels.lowest(singles & partners) is some(label) {
    first_levels(available)
    prove labels.has(singles, label) and labels.has(partners, label)
    prove can_make(available, 1, label ^ difference)
    if label != 0 { add_label(available, 1, difference, label) }
  }
}

// Once a level adds nothing, no later one does.
proof fn search_is_over(available: LabelSet, count: Int, level: LabelSet, later: Int) {
  require 0 <= count <= later, is_level(available, count, level)
  require every difference in 0..64 {
    labels.has(level, difference) == is_near(level, available, difference)
  }

  decreases later - count

  claim is_level(available, later, level)

  if count < later {
    next_level(available, count, level, level)
    search_is_over(available, count + 1, level, later)
  }
}

proof fn level_grew(available: LabelSet, count: Int, level: LabelSet, wider: LabelSet) {
  require is_level(available, count, level), is_level(available, count + 1, wider), wider != level

  claim any difference in 0..64 {
    labels.has(wider, difference) and not can_make(available, count, difference)
  }
}

pub proof fn reach_is_last_level(available: LabelSet, found: Reach, later: Int) {
  require is_reach(available, found), later >= found.most_labels

  claim is_level(available, later, found.differences)
}
