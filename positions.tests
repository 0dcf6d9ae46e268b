// Lists of positions that several test files use.

import ./petcard { Position }

pub const all_positions: List<Position> = List.filled_by(63, n => n + 1)

pub fn all_but(positions: [Position]) -> List<Position> {
  all_positions.filter(position => not positions.has(position))
}
