import ./petcard { Holes, Position }

test "holes can be listed in any order, and more than once" {
  holes = Holes.at([63, 1, 9, 1])
  expect holes.positions() == [1, 9, 63] and holes.count() == 3
}

test "holes survive being kept as bits or as positions" (positions: List<Position>) {
  holes = Holes.at(positions)
  expect Holes.from_bits(holes.bits) == holes
  expect Holes.at(holes.positions()) == holes
}

test "bit n is position n, and there's no position 0" {
  expect Holes.from_bits(0b1010) == Holes.at([1, 3])
  expect Holes.from_bits(0b1011) is none
}
