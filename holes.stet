// A set of holes: those that a card has, or those for a booth to punch.

part of petcard

// A set of positions. Bit n stands for position n, so bit 0 is never set.
pub type Holes { pub readonly bits: u64 } where (bits & 1) == 0

// The order doesn't matter, and a position that's listed twice is still one hole.
pub fn Holes.at(positions: [Position]) -> Holes {
  claim every position: Position { result.has(position) == positions.has(position) }

  var holes = Holes { bits: 0 }
  for position in positions { holes.bits |= labels.only(position) }
  holes
}

// Returns none if bit 0 is set. No card has that position, so the bits are likely to be shifted by
// one, and would read as the wrong mood.
pub fn Holes.from_bits(bits: u64) -> Holes? {
  claim if bits % 2 == 0 { result?.bits == bits } else { result is none }

  if (bits & 1) == 0 { Holes { bits } } else { none }
}

pub fn Holes.has(self, position: Position) -> Bool {
  claim result == has_bit(@bits, position)

  labels.has(@bits, position)
}

pub fn Holes.count(self) -> Int {
  claim result == @positions().size

  proof labels.count_members(@bits)
  @bits.count_ones()
}

// Lists the positions in ascending order.
pub fn Holes.positions(self) -> List<Position> {
  claim result == labels.members(@bits)

  // A booth that follows the list punches every hole once, and no others.
  claim every position: Position { result.has(position) == @has(position) }
  claim every i in 1..result.size { result[i - 1] < result[i] }

  var positions = List<Position>()
  for position in 1..=position_count {
    if @has(position) { positions.push(position) }
  }

  positions
}

fn Holes.unpunched(self) -> labels.LabelSet { ~(@bits | labels.only(0)) }

// The wear of a card of that kind with these holes.
fn Holes.wear(self, kind: Kind) -> Wear {
  claim result.punched == @count() and result.punched + result.unpunched == 63
  claim result.refused_moods == range_list(0, 64).count(mood => not kind.can_give(self, mood))
  claim (result.refused_moods == 0) == every mood in 0..64 { kind.can_give(self, mood) }
  claim every mood in 0..64 {
    kind.can_give(self, mood) == kind.can_give_within(self, mood, result.most_holes_next)
  }

  claim if result.refused_moods == 64 {
    result.most_holes_next == 0
  } else {
    any mood in 0..64 {
      kind.can_give(self, mood) and not kind.can_give_within(self, mood, result.most_holes_next - 1)
    }
  }

  reach = encoder.reach(@unpunched(), kind.parity_needed(self))
  proof reach_counts_moods(kind, self, reach)
  proof reach_finds_costliest_mood(kind, self, reach)
  proof moods_are_differences(kind, self, position_count)
  proof moods_are_differences(kind, self, reach.most_labels - 1)
  Wear {
    punched: @count(),
    unpunched: position_count - @count(),
    refused_moods: mood_count - reach.differences.count_ones(),
    most_holes_next: reach.most_labels,
  }
}
