// Why keeping to a parity takes at most one label more than the six that any difference can take.
//
// Move a set's labels by one of its members, which becomes the label 0. Six of the moved labels
// make all that the set does, and adding or dropping the 0 then mends their parity. Moving them
// back changes their exclusive-or just as moving the set did.

part of encoder

proof fn parity_takes_one_more(available: LabelSet, subset: LabelSet, parity: Parity) {
  require (subset & ~available) == 0, parity.allows(subset.count_ones()), parity is not :either

  claim can_make(available, parity.max_labels(), labels.xor_all(subset), parity)

  if labels.lowest(subset) is some(pivot) {
    moved = labels.xor_each(subset, pivot)
    six_labels_suffice(moved)
    prove can_make(moved, labels.width, labels.xor_all(moved), :either)
    prove every few: LabelSet {
      if makes(moved, few, labels.xor_all(moved), :either) and few.count_ones() <= labels.width {
        can_make(available, parity.max_labels(), labels.xor_all(subset), parity)
      }
    } by {
      labels.count_after_flip(few, 0)
      labels.xor_all_is_exclusive_or(few, 0)
      prove labels.has(moved, 0)
      mended = if parity.allows(few.count_ones()) { few } else { few ^ labels.only(0) }
      move_back(available, subset, pivot, mended, parity)
    }
  }
}

proof fn move_back(
  available: LabelSet,
  subset: LabelSet,
  pivot: Label,
  few: LabelSet,
  parity: Parity,
) {
  require (subset & ~available) == 0, parity.allows(subset.count_ones()), parity is not :either
  require makes(
    labels.xor_each(subset, pivot),
    few,
    labels.xor_all(labels.xor_each(subset, pivot)),
    parity,
  )
  require few.count_ones() <= parity.max_labels()

  claim can_make(available, parity.max_labels(), labels.xor_all(subset), parity)

  back = labels.xor_each(few, pivot)
  labels.xor_each_keeps_count(few, pivot)
  labels.xor_all_after_xor_each(few, pivot)
  labels.xor_all_after_xor_each(subset, pivot)
  labels.xor_each_stays_within(few, subset, pivot)
  prove labels.xor_all(back) == labels.xor_all(subset)
}

proof fn max_labels_suffice(available: LabelSet, parity: Parity) {
  claim every subset: LabelSet {
    if (subset & ~available) == 0 and parity.allows(subset.count_ones()) {
      can_make(available, parity.max_labels(), labels.xor_all(subset), parity)
    }
  } by {
    if parity is :either {
      six_labels_suffice(available)
    } else {
      parity_takes_one_more(available, subset, parity)
    }
  }
}
