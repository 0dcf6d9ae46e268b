// Facts about sets of labels, for the proofs in other modules.

part of labels

// These two facts define the exclusive-or of a set, with no mention of the masks above.
pub proof fn xor_all_is_exclusive_or(set: LabelSet, label: Label) {
  claim xor_all(0) == 0
  claim xor_all(set ^ (u64(1) << label)) == xor_all(set) ^ label
}

pub proof fn xor_all_of_union(a: LabelSet, b: LabelSet) {
  require (a & b) == 0

  claim xor_all(a | b) == xor_all(a) ^ xor_all(b)
}

pub proof fn count_members(set: LabelSet) {
  claim set.count_ones() == range_list(0, 64).count(label => has_bit(set, label))
  claim set.count_ones() == members(set).size
}

pub proof fn xor_members(set: LabelSet) {
  claim xor_all(set) == xor_of(members(set))

  xor_members_below(set, 64)
}

spec fn members_below(set: LabelSet, end: Int) -> LabelSet {
  if 0 <= end < 64 { set & ~(~u64(0) <<% end) } else { set }
}

proof fn xor_members_below(set: LabelSet, end: Int) {
  require 0 <= end <= 64
  decreases end

  claim xor_all(members_below(set, end))
    == xor_of(range_list(0, end).filter(label => has_bit(set, label)))

  xor_all_is_exclusive_or(members_below(set, max(end - 1, 0)), max(end - 1, 0))
  if end > 0 {
    xor_members_below(set, end - 1)
    prove members_below(set, end)
      == if has_bit(set, end - 1) {
        members_below(set, end - 1) ^ only(end - 1)
      } else {
        members_below(set, end - 1)
      }
  }
}

pub proof fn count_after_flip(set: LabelSet, label: Label) {
  claim (set ^ only(label)).count_ones() == set.count_ones() + if has(set, label) { -1 } else { 1 }
}

pub proof fn count_union(a: LabelSet, b: LabelSet) {
  claim (a | b).count_ones() + (a & b).count_ones() == a.count_ones() + b.count_ones()
}

pub proof fn same_members(a: LabelSet, b: LabelSet) {
  require every label in 0..64 { has(a, label) == has(b, label) }

  claim a == b
}

proof fn has_after_flip(set: LabelSet, label: Label, other: Label) {
  claim has(set ^ only(label), other) == (has(set, other) != (other == label))
}

proof fn xor_each_after_flip(set: LabelSet, member: Label, label: Label) {
  claim xor_each(set ^ only(member), label) == xor_each(set, label) ^ only(member ^ label)

  left = xor_each(set ^ only(member), label)
  right = xor_each(set, label) ^ only(member ^ label)
  prove every other in 0..64 { has(left, other) == has(right, other) } by {
    has_after_flip(set, member, other ^ label)
    has_after_flip(xor_each(set, label), member ^ label, other)
    prove ((other ^ label) == member) == (other == (member ^ label))
  }

  same_members(left, right)
}

pub proof fn xor_each_keeps_count(set: LabelSet, label: Label) {
  decreases set.count_ones()

  claim xor_each(set, label).count_ones() == set.count_ones()

  if lowest(set) is some(member) {
    others = set ^ only(member)
    xor_each_keeps_count(others, label)
    xor_each_after_flip(set, member, label)
    count_after_flip(xor_each(set, label), member ^ label)
  }
}

proof fn member_cancels(total: Label, moved: Label, member: Label, label: Label) {
  claim ((moved ^ (member ^ label)) == (total ^ member)) == (moved == (total ^ label))
  claim ((moved ^ (member ^ label)) == ((total ^ member) ^ label)) == (moved == total)
}

// The label goes into the total once for each member.
pub proof fn xor_all_after_xor_each(set: LabelSet, label: Label) {
  decreases set.count_ones()

  claim xor_all(xor_each(set, label))
    == if set.count_ones() % 2 == 0 { xor_all(set) } else { xor_all(set) ^ label }

  if lowest(set) is some(member) {
    others = set ^ only(member)
    count_after_flip(set, member)
    xor_all_after_xor_each(others, label)
    xor_each_after_flip(set, member, label)
    xor_all_is_exclusive_or(set, member)
    xor_all_is_exclusive_or(xor_each(set, label), member ^ label)
    prove xor_all(xor_each(others, label)) == (xor_all(xor_each(set, label)) ^ (member ^ label))
    prove (others.count_ones() % 2 == 0) == (set.count_ones() % 2 != 0)
    member_cancels(xor_all(set), xor_all(xor_each(set, label)), member, label)
  } else {
    prove xor_each(set, label) == 0
  }
}

pub proof fn xor_each_stays_within(inner: LabelSet, set: LabelSet, label: Label) {
  require (inner & ~xor_each(set, label)) == 0

  claim (xor_each(inner, label) & ~set) == 0

  if lowest(xor_each(inner, label) & ~set) is some(member) {
    prove has(xor_each(inner, label), member) and not has(set, member)
    prove ((member ^ label) ^ label) == member
  }
}
