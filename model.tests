// A slow, plain version of the code, written from the specification. It uses nothing of the
// package.

pub fn xor_of(labels: [Int]) -> Int {
  var total = 0
  for label in labels { total ^= label }
  total
}

// Item n is the fewest of `labels` whose exclusive-or is n, or none if no subset has it. Each label
// in turn is either taken or left.
pub fn fewest_counts(labels: [Int], total_count: Int = 64) -> List<Int?> {
  var counts = List<Int?>.filled(total_count, none)
  counts[0] = 0
  for label in labels {
    without_label = copy counts
    for total, known in without_label {
      count = known else continue
      if counts[total ^ label] is some(best) and best <= count + 1 { continue }
      counts[total ^ label] = count + 1
    }
  }

  counts
}

// The same, of just the subsets whose size leaves `remainder` when it's divided by 2. A seventh bit
// that's set in every label ends up set in just the odd subsets.
pub fn fewest_counts_by_parity(labels: [Int], remainder: Int) -> List<Int?> {
  counts = fewest_counts(labels.map(label => 64 + label), 128)
  copy counts[64 * remainder..64 * remainder + 64]
}

// Returns the first subset, in dictionary order, that has `size` labels and makes `difference`.
fn first_subset(labels: [Int], size: Int, difference: Int) -> List<Int>? {
  if size == 0 {
    return if difference == 0 { [] } else { none }
  }

  for at, label in labels {
    if first_subset(labels[at + 1..], size - 1, difference ^ label) is some(rest) {
      return [label] + rest
    }
  }

  none
}

// Returns the first of the smallest subsets that make `difference`, or none if `counts` has none.
pub fn best_subset(labels: [Int], counts: [Int?], difference: Int) -> List<Int>? {
  fewest = try counts[difference]
  first_subset(labels, fewest, difference) else panic("the model counted one")
}

pub type Kind = plain | checked

// Returns the positions to punch so that a card of that kind reads as `mood`, or none if it has to
// refuse. For a damaged card, that's a repair.
pub fn to_punch(kind: Kind, punched: [Int], mood: Int) -> List<Int>? {
  var unpunched = List<Int>()
  for label in 1..=63 {
    if not punched.has(label) { unpunched.push(label) }
  }

  counts = match kind {
    :plain => fewest_counts(unpunched)
    :checked => fewest_counts_by_parity(unpunched, punched.size % 2)
  }

  best_subset(unpunched, counts, xor_of(punched) ^ mood)
}
