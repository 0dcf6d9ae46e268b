// Finds the fewest labels whose exclusive-or is a given difference. The caller may ask for an even
// or an odd number of them.
//
// There are only 64 differences, so this searches those, breadth first, and not the subsets of the
// labels. A level of the search is the set of differences that some number of labels or fewer can
// make, which fits in one word. That number is the level's depth.

part proofs/encoder, proofs/parity, proofs/span, proofs/ties

import ./labels { Label, LabelSet }

// How many labels a set may have.
pub type Parity = either | even | odd

pub fn Parity.allows(self, count: Int) -> Bool {
  match self {
    :either => true
    :even => count % 2 == 0
    :odd => count % 2 != 0
  }
}

// The parity of the sets at a depth of the search. If parity matters, the levels alternate.
fn Parity.at_depth(self, depth: Int) -> Parity {
  if self is :either { :either } else if depth % 2 == 0 { :even } else { :odd }
}

// Among seven labels of six bits, some always cancel out, so a smallest set has at most six. Among
// eight, an even number do, so a smallest even set has at most six too, and an odd one seven.
fn Parity.max_labels(self) -> Int {
  if self is :odd { labels.width + 1 } else { labels.width }
}

// True if `subset` is part of `available`, has that parity, and its exclusive-or is `difference`.
pub spec fn makes(available: LabelSet, subset: LabelSet, difference: Int, parity: Parity) -> Bool {
  (subset & ~available) == 0
    and labels.xor_all(subset) == difference
    and parity.allows(subset.count_ones())
}

// True if `count` or fewer of the available labels make `difference`.
pub spec fn can_make(available: LabelSet, count: Int, difference: Int, parity: Parity) -> Bool {
  opaque
  any subset: LabelSet {
    makes(available, subset, difference, parity) and subset.count_ones() <= count
  }
}

// True if `chosen` comes before every other subset of its size that makes `difference`.
pub spec fn wins_ties(available: LabelSet, difference: Int, chosen: LabelSet) -> Bool {
  opaque
  every other: LabelSet {
    if makes(available, other, difference, :either) and other.count_ones() == chosen.count_ones() {
      other == chosen or labels.comes_before(chosen, other)
    }
  }
}

// True if `level` holds just the differences that `count` labels or fewer can make.
pub spec fn is_level(available: LabelSet, count: Int, level: LabelSet, parity: Parity) -> Bool {
  every difference in 0..64 {
    labels.has(level, difference) == can_make(available, count, difference, parity)
  }
}

// Returns a smallest subset of `available` that has that parity and whose exclusive-or is
// `difference`, or none if there isn't one. Of several, it takes the one with the lowest label,
// then the next lowest, and so on.
//
// It's inline so that a plain card's parity, which is a constant, costs nothing.
pub inline fn fewest_labels(
  available: LabelSet,
  difference: Label,
  parity: Parity = :either,
) -> LabelSet? {
  claim if result is some(chosen) { makes(available, chosen, difference, parity) }
  claim if result is some(chosen) {
    not can_make(available, chosen.count_ones() - 1, difference, parity)
  }

  claim if result is some(chosen) { wins_ties(available, difference, chosen) }
  claim if result is none {
    every subset: LabelSet { not makes(available, subset, difference, parity) }
  }

  claim if difference == 0 and parity.allows(0) { result == 0 }
  claim if labels.has(available, difference) and parity.allows(1) {
    result is some(chosen) and chosen.count_ones() <= 1
  }

  proof first_levels(available, parity)
  proof small_sets_have_no_ties(available, difference)
  if difference == 0 and parity.allows(0) { return 0 }
  if labels.has(available, difference) and parity.allows(1) { return labels.only(difference) }

  search = try search_levels(available, difference, parity)
  walk_back(search)
}

// A search that found its difference. For each depth below `count`, `levels` has the level.
type Search {
  available: LabelSet,
  difference: Label,
  parity: Parity,
  count: Int,
  levels: [LabelSet; labels.width + 1],
}
  claim 2 <= @count <= @parity.max_labels() and @parity.allows(@count)
  claim are_levels(@available, @count, @levels, @parity)

  // The difference takes exactly `count` labels.
  claim can_make(@available, @count, @difference, @parity)
  claim not can_make(@available, @count - 1, @difference, @parity)

// True if the first `count` levels are right, each with the parity of its depth.
spec fn are_levels(available: LabelSet, count: Int, levels: [LabelSet], parity: Parity) -> Bool {
  count <= levels.size and every depth in 0..count {
    is_level(available, depth, levels[depth], parity.at_depth(depth))
  }
}

// Builds levels until `difference` is one label away from the last, or returns none if it never is.
inline fn search_levels(available: LabelSet, difference: Label, parity: Parity) -> Search? {
  // The search starts at two labels.
  require not (difference == 0 and parity.allows(0))
  require not (labels.has(available, difference) and parity.allows(1))

  claim if result is some(search) {
    search.available == available and search.difference == difference and search.parity == parity
  } else {
    every subset: LabelSet { not makes(available, subset, difference, parity) }
  }

  proof first_levels(available, parity)
  proof max_labels_suffice(available, parity)

  var levels = [labels.only(0); labels.width + 1], count = 2
  levels[1] = with_no_labels(parity.at_depth(1)) | available
  while not parity.allows(count) or first_steps(available, difference, levels[count - 1]) == 0 {
    // The levels so far are right, and the difference takes at least `count` labels.
    invariant 2 <= count <= parity.max_labels() and are_levels(available, count, levels, parity)
    invariant not can_make(available, count - 1, difference, parity)

    proof search_step(available, difference, count, levels[count - 1], parity)
    if count == parity.max_labels() { return none }
    levels[count] = with_one_more(levels[count - 1], available, parity.at_depth(count))
    count += 1
  }

  proof search_step(available, difference, count, levels[count - 1], parity)
  Search { available, difference, parity, count, levels }
}

// Goes from `difference` down through the levels to 0, by the lowest label that leads to each, and
// returns those labels. None is picked twice, since the two would cancel out and leave a smaller
// set.
inline fn walk_back(search: Search) -> LabelSet {
  claim makes(search.available, result, search.difference, search.parity)
  claim result.count_ones() == search.count
    and wins_ties(search.available, search.difference, result)

  Search { available, difference, parity, count, levels } = search
  proof nothing_chosen_leads(available, difference, count)

  var chosen: LabelSet = 0, rest = difference
  for depth in reverse 0..count {
    invariant (chosen & ~available) == 0 and (labels.xor_all(chosen) ^ rest) == difference
    invariant chosen.count_ones() == count - depth
    invariant can_make(available, depth, rest, parity.at_depth(depth))
    invariant leads(available, difference, count, chosen)

    proof walk_step(available, difference, count, chosen, rest, depth, levels[depth], parity)
    label = labels.lowest(first_steps(available, rest, levels[depth]))
      else panic("each level is one label away from the one before")
    chosen ^= labels.only(label)
    rest ^= label
  }

  prove rest == 0 by { empty_level(available, parity.at_depth(0)) }
  proof leader_wins_ties(available, difference, chosen)
  chosen
}

// The differences that some subset of the labels can make, and how many labels the hardest of them
// needs. If there are none, as with odd subsets of no labels, that's 0.
pub data Reach { differences: LabelSet, most_labels: Int }

// True if `most_labels` labels make all that any number of them can, and one fewer don't.
pub spec fn is_reach(available: LabelSet, reach: Reach, parity: Parity) -> Bool {
  0 <= reach.most_labels <= parity.max_labels()
    and is_level(available, reach.most_labels, reach.differences, parity)
    and (every subset: LabelSet {
      if (subset & ~available) == 0 and parity.allows(subset.count_ones()) {
        labels.has(reach.differences, labels.xor_all(subset))
      }
    })
    and needs_most_labels(available, reach, parity)
}

pub spec fn needs_most_labels(available: LabelSet, reach: Reach, parity: Parity) -> Bool {
  if reach.differences == 0 { return reach.most_labels == 0 }
  any difference in 0..64 {
    labels.has(reach.differences, difference)
      and not can_make(available, reach.most_labels - 1, difference, parity)
  }
}

pub fn reach(available: LabelSet, parity: Parity) -> Reach {
  claim is_reach(available, result, parity)

  proof first_levels(available, parity)
  proof max_labels_suffice(available, parity)
  var found = Reach { differences: with_no_labels(parity), most_labels: 0 }, level = labels.only(0)
  for count in 1..parity.max_labels() + 1 {
    // Each turn moves the search on by one level.
    invariant is_level(available, count - 1, level, parity.at_depth(count - 1))
    invariant is_level(available, count - 1, found.differences, parity)
    invariant is_level(available, found.most_labels, found.differences, parity)
    invariant 0 <= found.most_labels < count and needs_most_labels(available, found, parity)

    spec before = level
    level = with_one_more(level, available, parity.at_depth(count))
    proof next_level(available, count - 1, before, level, parity.at_depth(count))
    proof level_without_sets(available, count, parity)
    if not parity.allows(count) { continue }

    proof if level == found.differences {
      search_is_over(available, count, level, parity.max_labels(), parity)
    } else {
      level_grew(available, count - 1, found.differences, level, parity)
    }

    if level == found.differences { return found }
    found = Reach { differences: level, most_labels: count }
  }

  found
}

// Returns the available labels that turn `difference` into one of `goals`.
fn first_steps(available: LabelSet, difference: Label, goals: LabelSet) -> LabelSet {
  available & labels.xor_each(goals, difference)
}

// The empty set makes the difference 0, unless a set has to be odd.
fn with_no_labels(parity: Parity) -> LabelSet {
  if parity.allows(0) { labels.only(0) } else { 0 }
}

// Returns the level after `reached`, whose sets have that parity. Each is either empty, or one
// available label away from a set of the level before.
fn with_one_more(reached: LabelSet, available: LabelSet, parity: Parity) -> LabelSet {
  claim every difference in 0..64 {
    labels.has(result, difference) == is_near(reached, available, difference, parity)
  }

  var wider = with_no_labels(parity), untried = available
  while labels.lowest(untried) is some(label) {
    invariant (untried & ~available) == 0
    invariant every difference in 0..64 {
      labels.has(wider, difference) == is_near(reached, available & ~untried, difference, parity)
    }

    proof near_with_one_more(reached, available & ~untried, label, parity)
    prove (available & ~(untried & (untried - 1))) == ((available & ~untried) | labels.only(label))
    wider |= labels.xor_each(reached, label)
    untried &= untried - 1  // This clears the lowest bit that's set, which takes `label` out.
  }

  wider
}
