// Why the search can stop at six labels.
//
// The span of a set is every difference that its subsets make. Take the set's labels one at a time.
// A label that's already in the span isn't needed, and any other doubles the span. There are only
// 64 differences, so that happens at most six times.

part of encoder

spec fn is_closed(span: LabelSet) -> Bool {
  opaque
  every a in 0..64 {
    every b in 0..64 {
      if labels.has(span, a) and labels.has(span, b) { labels.has(span, a ^ b) }
    }
  }
}

spec fn is_span(available: LabelSet, count: Int, span: LabelSet) -> Bool {
  0 <= count <= labels.width
    and is_closed(span)
    and span.count_ones() == 1 << count
    and every difference in 0..64 {
      if labels.has(span, difference) { can_make(available, count, difference, :either) }
    }
}

spec fn doubled(span: LabelSet, label: Label) -> LabelSet { span | labels.xor_each(span, label) }

proof fn doubled_has(span: LabelSet, label: Label, member: Label) {
  claim labels.has(doubled(span, label), member)
    == (labels.has(span, member) or labels.has(span, member ^ label))
}

proof fn doubled_has_xor(span: LabelSet, label: Label, a: Label, b: Label) {
  require is_closed(span), labels.has(doubled(span, label), a), labels.has(doubled(span, label), b)

  claim labels.has(doubled(span, label), a ^ b)

  doubled_has(span, label, a)
  prove ((a ^ label) ^ b) == ((a ^ b) ^ label) and (a ^ (b ^ label)) == ((a ^ b) ^ label)
  prove ((a ^ label) ^ (b ^ label)) == (a ^ b)
}

proof fn new_label_doubles(available: LabelSet, count: Int, span: LabelSet, label: Label) {
  require is_span(available, count, span), labels.has(available, label), not labels.has(span, label)

  claim is_span(available, count + 1, doubled(span, label))

  moved = labels.xor_each(span, label)
  wider = doubled(span, label)

  // A member of both halves would put the label itself in the span.
  if labels.lowest(span & moved) is some(member) {
    prove labels.has(span, member) and labels.has(moved, member)
    prove (member ^ (member ^ label)) == label
  }

  prove (span & moved) == 0
  labels.xor_each_keeps_count(span, label)
  prove wider.count_ones() == 1 << (count + 1)

  // This is where the six comes from: a seventh doubling wouldn't fit in 64.
  prove count < labels.width

  prove every a in 0..64 {
    every b in 0..64 {
      if labels.has(wider, a) and labels.has(wider, b) { labels.has(wider, a ^ b) }
    }
  } by {
    doubled_has_xor(span, label, a, b)
  }

  prove every difference in 0..64 {
    if labels.has(wider, difference) { can_make(available, count + 1, difference, :either) }
  } by {
    if not labels.has(span, difference) { add_label(available, count, difference, label, :either) }
  }
}

// `span` is the span of the labels that have been taken so far, and `rest` is those that are left.
proof fn grow_span(
  available: LabelSet,
  count: Int,
  span: LabelSet,
  rest: LabelSet,
  difference: Label,
) {
  require is_span(available, count, span), (rest & ~available) == 0
  require labels.has(span, difference ^ labels.xor_all(rest))
  decreases rest.count_ones()

  claim can_make(available, labels.width, difference, :either)

  if labels.lowest(rest) is some(label) {
    made = difference ^ labels.xor_all(rest)
    others = rest ^ labels.only(label)
    labels.count_after_flip(rest, label)
    labels.xor_all_is_exclusive_or(rest, label)
    prove (difference ^ labels.xor_all(others)) == (made ^ label)
    if labels.has(span, label) {
      grow_span(available, count, span, others, difference)
    } else {
      new_label_doubles(available, count, span, label)
      doubled_has(span, label, made ^ label)
      prove ((made ^ label) ^ label) == made
      grow_span(available, count + 1, doubled(span, label), others, difference)
    }
  } else {
    labels.xor_all_is_exclusive_or(0, 0)
    prove can_make(available, count, difference, :either)
  }
}

proof fn six_labels_suffice(available: LabelSet) {
  claim every subset: LabelSet {
    if (subset & ~available) == 0 {
      can_make(available, labels.width, labels.xor_all(subset), :either)
    }
  } by {
    first_levels(available, :either)
    grow_span(available, 0, labels.only(0), subset, labels.xor_all(subset))
  }
}
