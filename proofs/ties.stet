// Why taking the lowest label at each step gives the first of the smallest sets.
//
// Any other smallest set either has all the labels chosen so far, or has already lost the tie. If
// it has them all, each of its other labels is a possible next step, so none is below the one
// taken.

part of encoder

spec fn leads_over(chosen: LabelSet, other: LabelSet) -> Bool {
  (chosen & ~other) == 0 or labels.comes_before(chosen, other)
}

// True if no set of `count` labels that makes `difference` is ahead of the labels chosen so far.
spec fn leads(available: LabelSet, difference: Label, count: Int, chosen: LabelSet) -> Bool {
  opaque
  every other: LabelSet {
    if makes(available, other, difference, :either) and other.count_ones() == count {
      leads_over(chosen, other)
    }
  }
}

proof fn uncounted_is_empty(set: LabelSet) {
  claim if set.count_ones() == 0 { set == 0 }
}

proof fn single_is_its_label(set: LabelSet) {
  require set.count_ones() == 1

  claim set == labels.only(labels.xor_all(set))

  if labels.lowest(set) is some(label) {
    labels.count_after_flip(set, label)
    uncounted_is_empty(set ^ labels.only(label))
    labels.xor_all_is_exclusive_or(set, label)
    prove labels.xor_all(set) == label
  }
}

proof fn small_sets_have_no_ties(available: LabelSet, difference: Label) {
  claim wins_ties(available, difference, 0)
  claim wins_ties(available, difference, labels.only(difference))

  prove labels.only(difference).count_ones() == 1
  prove every other: LabelSet {
    if makes(available, other, difference, :either) and other.count_ones() == 1 {
      other == labels.only(difference)
    }
  } by {
    single_is_its_label(other)
  }
}

proof fn nothing_chosen_leads(available: LabelSet, difference: Label, count: Int) {
  claim leads(available, difference, count, 0)
}

proof fn add_labels(
  available: LabelSet,
  count: Int,
  difference: Label,
  more: LabelSet,
  parity: Parity,
) {
  require can_make(available, count, difference, parity), (more & ~available) == 0
  decreases more.count_ones()

  claim can_make(
    available,
    count + more.count_ones(),
    difference ^ labels.xor_all(more),
    parity.after(more.count_ones()),
  )

  labels.xor_all_is_exclusive_or(0, 0)
  if labels.lowest(more) is some(label) {
    others = more ^ labels.only(label)
    labels.count_after_flip(more, label)
    labels.xor_all_is_exclusive_or(more, label)
    add_labels(available, count, difference, others, parity)
    prove (label ^ (difference ^ labels.xor_all(more))) == (difference ^ labels.xor_all(others))
    add_label(
      available,
      count + others.count_ones(),
      difference ^ labels.xor_all(more),
      label,
      parity.after(more.count_ones()),
    )
  }
}

proof fn member_is_step(
  available: LabelSet,
  depth: Int,
  level: LabelSet,
  subset: LabelSet,
  member: Label,
  parity: Parity,
) {
  require is_level(available, depth, level, parity), labels.has(subset, member)
  require (subset & ~available) == 0, subset.count_ones() == depth + 1
  require parity.allows(subset.count_ones() - 1)

  claim labels.has(first_steps(available, labels.xor_all(subset), level), member)

  labels.xor_all_is_exclusive_or(subset, member)
  can_make_by(available, depth, subset ^ labels.only(member), parity)
}

proof fn lead_is_kept(chosen: LabelSet, other: LabelSet, label: Label) {
  require leads_over(chosen, other), not labels.has(chosen, label)
  require if (chosen & ~other) == 0 { label <= (chosen ^ other).trailing_zeros() }

  claim leads_over(chosen ^ labels.only(label), other) by bits
}

proof fn lowest_is_lowest(set: LabelSet, label: Label, member: Label) {
  require labels.lowest(set) == label, labels.has(set, member)

  claim label <= member
}

proof fn new_label_leads(
  available: LabelSet,
  difference: Label,
  count: Int,
  chosen: LabelSet,
  goals: LabelSet,
  label: Label,
  parity: Parity,
) {
  require leads(available, difference, count, chosen), not labels.has(chosen, label)
  require is_level(available, count - chosen.count_ones() - 1, goals, parity)
  require 0 <= count <= 64, parity.allows(count - chosen.count_ones() - 1)
  require labels.lowest(first_steps(available, difference ^ labels.xor_all(chosen), goals)) == label

  claim leads(available, difference, count, chosen ^ labels.only(label))

  prove every other: LabelSet {
    if makes(available, other, difference, :either) and other.count_ones() == count {
      leads_over(chosen ^ labels.only(label), other)
    }
  } by {
    left = chosen ^ other
    if (chosen & ~other) == 0 and labels.lowest(left) is some(member) {
      prove (chosen | left) == other and (chosen & left) == 0
      labels.xor_all_of_union(chosen, left)
      prove labels.xor_all(left) == (difference ^ labels.xor_all(chosen))
      member_is_step(available, count - chosen.count_ones() - 1, goals, left, member, parity)
      lowest_is_lowest(first_steps(available, labels.xor_all(left), goals), label, member)
    }

    lead_is_kept(chosen, other, label)
  }
}

// A label that was picked twice would give a smaller set than the smallest.
proof fn lowest_step_leads(
  available: LabelSet,
  difference: Label,
  count: Int,
  chosen: LabelSet,
  rest: Label,
  depth: Int,
  level: LabelSet,
  label: Label,
  parity: Parity,
) {
  require leads(available, difference, count, chosen),
    not can_make(available, count - 1, difference, parity)
  require (chosen & ~available) == 0, (labels.xor_all(chosen) ^ rest) == difference
  require 0 <= depth < count <= 64, chosen.count_ones() == count - depth - 1, parity.allows(count)
  require is_level(available, depth, level, parity.at_depth(depth))
  require labels.lowest(first_steps(available, rest, level)) == label

  claim not labels.has(chosen, label)
  claim leads(available, difference, count, chosen ^ labels.only(label))

  next = chosen ^ labels.only(label)
  labels.xor_all_is_exclusive_or(chosen, label)
  labels.count_after_flip(chosen, label)
  add_labels(available, depth, label ^ rest, next, parity.at_depth(depth))
  prove ((label ^ rest) ^ labels.xor_all(next)) == difference
  prove depth + next.count_ones() >= count
  prove (difference ^ labels.xor_all(chosen)) == rest
  new_label_leads(available, difference, count, chosen, level, label, parity.at_depth(depth))
}

// One turn of `walk_back`: there's a label to take, and taking it keeps the loop's invariants.
proof fn walk_step(
  available: LabelSet,
  difference: Label,
  count: Int,
  chosen: LabelSet,
  rest: Label,
  depth: Int,
  level: LabelSet,
  parity: Parity,
) {
  require leads(available, difference, count, chosen),
    not can_make(available, count - 1, difference, parity)
  require (chosen & ~available) == 0, (labels.xor_all(chosen) ^ rest) == difference
  require 0 <= depth < count <= 64, chosen.count_ones() == count - depth - 1, parity.allows(count)
  require is_level(available, depth, level, parity.at_depth(depth))
  require can_make(available, depth + 1, rest, parity.at_depth(depth + 1))

  claim labels.lowest(first_steps(available, rest, level)) is some(label)
    and labels.has(available, label)
    and (labels.xor_all(chosen ^ labels.only(label)) ^ (rest ^ label)) == difference
    and (chosen ^ labels.only(label)).count_ones() == count - depth
    and can_make(available, depth, rest ^ label, parity.at_depth(depth))
    and leads(available, difference, count, chosen ^ labels.only(label))

  steps_are_left(available, difference, count, chosen, rest, depth, parity)
  has_first_step(available, depth, level, rest, parity.at_depth(depth + 1))
  if labels.lowest(first_steps(available, rest, level)) is some(label) {
    lowest_step_leads(available, difference, count, chosen, rest, depth, level, label, parity)
    labels.xor_all_is_exclusive_or(chosen, label)
    prove labels.has(available, label) and labels.has(level, label ^ rest)
    prove can_make(available, depth, label ^ rest, parity.at_depth(depth))
    labels.count_after_flip(chosen, label)
  }
}

proof fn leader_wins_ties(available: LabelSet, difference: Label, chosen: LabelSet) {
  require leads(available, difference, chosen.count_ones(), chosen)

  claim wins_ties(available, difference, chosen)

  prove every other: LabelSet {
    if makes(available, other, difference, :either) and other.count_ones() == chosen.count_ones() {
      other == chosen or labels.comes_before(chosen, other)
    }
  } by {
    labels.count_union(chosen, chosen ^ other)
  }
}
