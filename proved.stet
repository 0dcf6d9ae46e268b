// Rules that span several calls. Each is a function that makes the real calls, and is only here for
// its claims, so the package's users can't import this file.

import ./petcard { Card, Mood }

// A field needs 6 of the 63 positions to hold any of 64 moods.
const fresh_field_visits = 10

// Takes a blank card through `moods`, and returns how many visits it lasted, or none if it was
// never refused.
pub fn visits_before_refusal(moods: [Mood]) -> Int? {
  claim if result is some(visits) { visits >= 17 and visits > fresh_field_visits }

  var card = Card.new()
  for visits, mood in moods {
    // The first visit takes one hole, and the next ones two, so there are at most 31 after 16.
    invariant if visits <= 16 { card.holes.count() <= max(2 * visits - 1, 0) }

    _ = card.write(mood) catch _ { return visits }
  }

  none
}
