// Sets of six-bit labels. A set fits in one word, so an operation handles all its members at once.

part proofs/labels

pub const width = 6

pub type Label = Int where 0 <= it <= 63

// Bit n is set if the label n is a member.
pub type LabelSet = u64

// Item n is the set of the labels that have a 1 in binary place n.
const with_one_in_place: [LabelSet; width] = [
  0xaaaa_aaaa_aaaa_aaaa,
  0xcccc_cccc_cccc_cccc,
  0xf0f0_f0f0_f0f0_f0f0,
  0xff00_ff00_ff00_ff00,
  0xffff_0000_ffff_0000,
  0xffff_ffff_0000_0000,
]

pub fn only(label: Label) -> LabelSet { u64(1) << label }

pub fn has(set: LabelSet, label: Label) -> Bool { (set & only(label)) != 0 }

pub fn lowest(set: LabelSet) -> Label? {
  claim if result is some(label) { has(set, label) } else { set == 0 }
  claim if result is some(label) { (set & (set - 1)) == (set ^ only(label)) }

  Label.of(set.trailing_zeros())
}

// Returns the set of `member ^ label` for every member. Flipping one binary place of each member
// swaps neighboring blocks of the word's bits.
pub fn xor_each(set: LabelSet, label: Label) -> LabelSet {
  claim every member in 0..64 { has(result, member) == has(set, member ^ label) }

  var moved = set
  for place in 0..width {
    block = label & (1 << place)  // This is 0, and nothing moves, if the place isn't flipped.
    upper = with_one_in_place[place]
    moved = ((moved & upper) >> block) | ((moved & ~upper) << block)
  }

  moved
}

// Returns the exclusive-or of all the members.
pub fn xor_all(set: LabelSet) -> Label {
  var total: Label = 0
  for place in 0..width {
    total |= ((set & with_one_in_place[place]).count_ones() & 1) << place
  }

  total
}

// Lists the members in ascending order. Claims use this to say what a word stands for.
pub spec fn members(set: LabelSet) -> [Int] {
  range_list(0, 64).filter(label => has_bit(set, label))
}

// The exclusive-or of a list, one item at a time.
pub spec fn xor_of(items: [Int]) -> Int {
  last = items.last() else return 0
  xor_of(items[..items.size - 1]) ^ last
}

// True if the lowest label that's in just one of the sets is in `a`. Of two sets of the same size,
// that's the one with the lowest label, then the next lowest, and so on.
pub spec fn comes_before(a: LabelSet, b: LabelSet) -> Bool {
  a != b and has_bit(a, (a ^ b).trailing_zeros())
}
