import random
import ./model
import ./positions { all_positions }

fn set_of(members: [Int]) -> LabelSet {
  var set: LabelSet = 0
  for member in members { set |= u64(1) << member }
  set
}

// `available` is in ascending order.
fn expect_same_as_model(available: [Int]) {
  expect_best_subsets(available, :either, model.fewest_counts(available))
  expect_best_subsets(available, :even, model.fewest_counts_by_parity(available, 0))
  expect_best_subsets(available, :odd, model.fewest_counts_by_parity(available, 1))
}

fn expect_best_subsets(available: [Int], parity: Parity, counts: [Int?]) {
  for difference in 0..64 {
    expected = model.best_subset(available, counts, difference)
    expect fewest_labels(set_of(available), difference, parity)
      == expected.map(subset => set_of(subset))
  }
}

test "one label beats two, and two beat three" {
  expect fewest_labels(set_of([1, 2, 4, 7, 8, 15]), 7) == set_of([7])
  expect fewest_labels(set_of([1, 2, 4, 8, 15]), 7) == set_of([8, 15])
  expect fewest_labels(set_of([1, 2, 4, 8]), 7) == set_of([1, 2, 4])
}

test "a tie goes to the set with the lowest label" {
  expect fewest_labels(set_of([1, 3, 4, 6]), 7) == set_of([1, 6])
}

test "a difference can take six labels" {
  single_bits = set_of([1, 2, 4, 8, 16, 32])
  expect fewest_labels(single_bits, 63) == single_bits
}

test "a parity can rule out the smallest set" {
  available = set_of([1, 2, 3, 4, 7])
  expect fewest_labels(available, 7, :even) == set_of([3, 4])
  expect fewest_labels(available, 6, :odd) == set_of([1, 3, 4])
  expect fewest_labels(available, 0, :odd) == set_of([1, 2, 3])
  expect fewest_labels(set_of([7]), 7, :even) is none
}

test "an even set can take six labels, and an odd one seven" {
  available = set_of([1, 2, 4, 8, 16, 32, 63])
  expect fewest_labels(available, 4, :even) == set_of([1, 2, 8, 16, 32, 63])
  expect fewest_labels(available, 0, :odd) == available
}

test "31 labels aren't enough if they all lack a bit" {
  expect fewest_labels(set_of(all_positions[..31]), each(32..64)) is none
}

test "it agrees with the model on every set of three-bit labels" {
  members = each(0..128)
  expect_same_as_model([1, 2, 3, 4, 5, 6, 7].filter(label => ((members >> (label - 1)) & 1) == 1))
}

test "it agrees with the model on sets of every size" {
  size = each(0..=63)
  var rng = random.new(size)

  // Small sets get more tries, since they have the long answers and the refusals.
  for _ in 0..(if size <= 16 { 50 } else { 10 }) {
    expect_same_as_model(rng.sample(all_positions, size).sorted())
  }
}

test "it agrees with the model on generated sets" (members: List<Label>) {
  expect_same_as_model(all_positions.filter(label => members.has(label)))
}
