// Finds the fewest labels whose exclusive-or is a given difference.
//
// There are only 64 differences, so this searches those, breadth first, and not the subsets of the
// labels. Each level of the search is one word.

import ./labels { Label, LabelSet }

// Among seven labels of six bits, some always cancel out, so a smallest set has at most six.
const max_labels = labels.width

// Returns a smallest subset of `available` whose exclusive-or is `difference`, or none if no subset
// has it. Of several, it takes the one with the lowest label, then the next lowest, and so on.
pub fn fewest_labels(available: LabelSet, difference: Label) -> LabelSet? {
  claim if result is some(chosen) {
    (chosen & ~available) == 0 and labels.xor_all(chosen) == difference
  }

  claim if difference == 0 { result == 0 }

  if difference == 0 { return 0 }
  if labels.has(available, difference) { return labels.only(difference) }

  // within[n] is the set of differences that n labels or fewer can make.
  var within = [labels.only(0); max_labels]
  within[1] |= available
  var count = 2
  while first_steps(available, difference, within[count - 1]) == 0 {
    invariant 2 <= count <= max_labels and within[0] == labels.only(0)

    if count == max_labels { return none }
    within[count] = with_one_more(within[count - 1], available)
    count += 1
  }

  // No label is picked twice, since the two would cancel out and leave a smaller set.
  var chosen: LabelSet = 0, rest = difference
  for level in reverse 0..count {
    invariant (chosen & ~available) == 0 and (labels.xor_all(chosen) ^ rest) == difference
    invariant level > 0 or rest == 0

    steps = first_steps(available, rest, within[level])
    label = labels.lowest(steps) else panic("each level is one label away from the one before")
    proof labels.xor_all_is_exclusive_or(chosen, label)
    prove labels.has(available, label) and labels.has(within[level], label ^ rest)
    chosen ^= labels.only(label)
    rest ^= label
  }

  chosen
}

// The differences that some subset of the labels can make, including 0, and how many labels the
// hardest of them needs.
pub data Reach { differences: LabelSet, most_labels: Int }

pub fn reach(available: LabelSet) -> Reach {
  var differences = labels.only(0)
  for count in 0..max_labels {
    wider = with_one_more(differences, available)
    if wider == differences { return Reach { differences, most_labels: count } }
    differences = wider
  }

  Reach { differences, most_labels: max_labels }
}

// Returns the available labels that turn `difference` into one of `goals`.
fn first_steps(available: LabelSet, difference: Label, goals: LabelSet) -> LabelSet {
  available & labels.xor_each(goals, difference)
}

// Adds to `reached` every difference that's one available label away from it.
fn with_one_more(reached: LabelSet, available: LabelSet) -> LabelSet {
  var wider = reached, untried = available
  while labels.lowest(untried) is some(label) {
    wider |= labels.xor_each(reached, label)
    untried &= untried - 1
  }

  wider
}
