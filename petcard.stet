// Keeps a mechanical pet's changing mood on one punched card, by only adding holes.
//
// A card's positions are labeled 1 to 63, and its mood is the exclusive-or of the punched labels.
// This file has the types that both kinds of card share. The cards are in plain.stet and
// checked.stet, and the rule that both follow is in kind.stet.

pub module

must not panic

part holes, kind, plain, checked, proofs/kind, proofs/wear

import ./encoder
import ./labels

pub const mood_count = 64
pub const position_count = 63

// For a number from outside, `Mood.of(n)` and `Position.of(n)` return none if it's out of range.
pub type Mood = Int where 0 <= it < mood_count

// A position's number is also its label.
pub type Position = Int where 1 <= it <= position_count

// No set of the card's unpunched positions gives `mood`, and on a checked card, leaves it sound.
// Other moods may still be possible.
pub data Refused { mood: Mood }

Refused is Shown {
  fn text(self) -> LogLine {
    "no set of the card's unpunched positions gives mood {@mood}"
  }
}

// Which card the visitor leaves with, and the holes for the booth to punch in it. After `replaced`,
// they go in a blank card, and the booth has to hand that out even if there are none.
pub type Written = kept(Holes) | replaced(Holes)

// A count of holes doesn't say what a card is still good for, since that depends on which positions
// are left. So this also says what the next write can do, or on a damaged card, the next repair.
pub data Wear {
  punched: Int,
  unpunched: Int,

  // How many moods the next write would refuse. While this is 0, the next visit is safe.
  refused_moods: Int,

  // The most holes that the next write could punch, or 0 if it would refuse every mood.
  most_holes_next: Int,
}
