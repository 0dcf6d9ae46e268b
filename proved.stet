// Rules that span several calls. Each is a function that makes the real calls, and is only here for
// its claims, so the package's users can't import this file.
//
// A law's name begins with its kind of card, and a plain card's law is followed by its twin. Those
// that only a checked card has come last.

import ./labels
import ./petcard { Card, CheckedCard, Damaged, Holes, Mood, Position, Refused, Written }

// A field needs 6 of the 63 positions to hold any of 64 moods.
const fresh_field_visits = 10

// Takes a blank card through `moods`, and returns how many visits it lasted, or none if it was
// never refused.
pub fn plain_visits_before_refusal(moods: [Mood]) -> Int? {
  claim if result is some(visits) { visits >= 17 and visits > fresh_field_visits }

  var card = Card.new()
  for visits, mood in moods {
    // The first visit takes one hole, and the next ones two, so there are at most 31 after 16.
    invariant if visits <= 16 { card.holes.count() <= max(2 * visits - 1, 0) }

    _ = card.write(mood) catch _ { return visits }
  }

  none
}

// The same, of a checked card.
pub fn checked_visits_before_refusal(moods: [Mood]) -> Int? {
  // The booths' own holes are never taken for damage.
  claim succeeds
  claim if succeeds and result is some(visits) { visits >= 16 and visits > fresh_field_visits }

  var card = CheckedCard.new()
  for visits, mood in moods {
    invariant card.is_sound()
    invariant if visits <= 15 { card.holes.count() <= 2 * visits }

    _ = card.write(mood) catch Refused(_) { return visits }
  }

  none
}

// A booth can trust the wear report: a visit that it calls safe isn't refused, and no visit takes
// more holes than it allows for.
pub fn plain_visit_after_wear(edit card: Card, mood: Mood) -> Holes fails Refused {
  spec wear = (old card).wear()

  claim if wear.refused_moods == 0 { succeeds }
  claim if succeeds { result.count() <= wear.most_holes_next }

  spec before = card
  prove before.can_give(mood) == before.can_give_within(mood, wear.most_holes_next)
  new_holes = card.write(mood)
  prove before.can_give(mood)
  new_holes
}

// The same, of a checked card's repair. On a sound card, that's a write.
pub fn checked_visit_after_wear(edit card: CheckedCard, mood: Mood) -> Holes fails Refused {
  spec wear = (old card).wear()

  claim if wear.refused_moods == 0 { succeeds }
  claim if succeeds { result.count() <= wear.most_holes_next }

  spec before = card
  prove before.can_give(mood) == before.can_give_within(mood, wear.most_holes_next)
  new_holes = card.repair(mood)
  prove before.can_give(mood)
  new_holes
}

// Returns true if a write or replace keeps the card just when a write goes through, and then
// punches the same holes. Otherwise it has to do what a write does to a blank card.
pub fn plain_keeps_when_written(card: Card, mood: Mood) -> Bool {
  claim succeeds and result

  var tried = copy card, own = copy card, blank = Card.new()
  written = tried.write_or_replace(mood)
  new_holes = own.write(mood) catch Refused(_) {
    return written == :replaced(blank.write(mood)) and tried.holes == blank.holes
  }

  written == :kept(new_holes) and tried.holes == own.holes
}

// The same, of a checked card that's sound.
pub fn checked_keeps_when_written(card: CheckedCard, mood: Mood) -> Bool {
  require card.is_sound()

  claim succeeds and result

  var tried = copy card, own = copy card, blank = CheckedCard.new()
  written = tried.write_or_replace(mood)
  new_holes = own.write(mood) catch Refused(_) {
    return written == :replaced(blank.write(mood)) and tried.holes == blank.holes
  }

  written == :kept(new_holes) and tried.holes == own.holes
}

// A booth saw holes at `seen`, and punches the positions that it's given, in that card or a blank
// one as it's told. Returns the holes that the visitor leaves with.
fn holes_handed_on(seen: [Position], written: Written) -> Holes {
  // The booth is never sent to a position that's punched already.
  proved require if written is :kept(new_holes) {
    every position: Position {
      not (seen.has(position) and new_holes.positions().has(position))
    }
  }

  match written {
    :kept(new_holes) => Holes.at(seen + new_holes.positions())
    :replaced(new_holes) => Holes.at(new_holes.positions())
  }
}

// Returns the mood that the next booth reads from the holes alone, after a write.
pub fn plain_punch_and_pass_on(seen: [Position], mood: Mood) -> Mood fails Refused {
  claim if succeeds { result == mood }

  // Reading the holes and listing the new ones can't hang a booth either.
  claim terminates

  var card = Card.from_holes(Holes.at(seen))
  new_holes = card.write(mood)
  handed_on = holes_handed_on(seen, :kept(new_holes))
  proof labels.same_members(handed_on.bits, card.holes.bits)
  Card.from_holes(handed_on).mood()
}

// The same, of a checked card's write or repair. Returns none if the next booth finds damage.
pub fn checked_punch_and_pass_on(seen: [Position], mood: Mood, is_repair: Bool) -> Mood?
    fails Damaged | Refused {
  claim if succeeds { result == mood }
  claim terminates

  var card = CheckedCard.from_holes(Holes.at(seen))
  new_holes = if is_repair { card.repair(mood) } else { card.write(mood) }
  handed_on = holes_handed_on(seen, :kept(new_holes))
  proof labels.same_members(handed_on.bits, card.holes.bits)
  CheckedCard.from_holes(handed_on).mood() catch Damaged(_) { return none }
}

// Returns the mood that the next booth reads from the holes alone, after a write or replace.
pub fn plain_punch_or_replace_and_pass_on(seen: [Position], mood: Mood) -> Mood {
  claim result == mood
  claim terminates

  var card = Card.from_holes(Holes.at(seen))
  handed_on = holes_handed_on(seen, card.write_or_replace(mood))
  proof labels.same_members(handed_on.bits, card.holes.bits)
  Card.from_holes(handed_on).mood()
}

// The same, of a checked card. Returns none if the next booth finds damage.
pub fn checked_punch_or_replace_and_pass_on(seen: [Position], mood: Mood) -> Mood? fails Damaged {
  claim succeeds == CheckedCard.from_holes(Holes.at(seen)).is_sound()
  claim if succeeds { result == mood }
  claim terminates

  var card = CheckedCard.from_holes(Holes.at(seen))
  handed_on = holes_handed_on(seen, card.write_or_replace(mood))
  proof labels.same_members(handed_on.bits, card.holes.bits)
  CheckedCard.from_holes(handed_on).mood() catch Damaged(_) { return none }
}

// A sound card gains or loses the hole at `fault`. Returns true if a booth then reports damage when
// it reads, looks ahead or writes in either way, and neither punches nor replaces the card.
pub fn checked_notices_one_fault(sound: CheckedCard, fault: Position, mood: Mood) -> Bool {
  require sound.is_sound()

  claim succeeds and result

  proof labels.count_after_flip(sound.holes.bits, fault)
  seen = Holes.from_bits(sound.holes.bits ^ (u64(1) << fault)) else return false
  var card = CheckedCard.from_holes(seen), reports = 0
  _ = card.mood() catch Damaged(_) { reports += 1 }
  _ = card.holes_to_write(mood) catch Damaged(_) { reports += 1 }
  _ = card.write(mood) catch Damaged(_) { reports += 1 }
  _ = card.write_or_replace(mood) catch Damaged(_) { reports += 1 }
  reports == 4 and card.holes == seen
}

type Outcome = punches(Holes) | refused(Mood) | damaged

fn outcome_of(call: fn() -> Holes fails Damaged | Refused) -> Outcome {
  holes = call() catch failure {
    return match failure {
      Damaged(_) => :damaged
      Refused(refusal) => :refused(refusal.mood)
    }
  }

  :punches(holes)
}

// Returns true if a write and a repair each punch what looking ahead said, or fail as it said.
pub fn checked_looking_ahead_is_right(card: CheckedCard, mood: Mood) -> Bool {
  claim result

  var written = copy card, repaired = copy card
  outcome_of(() => written.write(mood)) == outcome_of(() => card.holes_to_write(mood))
    and outcome_of(() => repaired.repair(mood)) == outcome_of(() => card.holes_to_repair(mood))
}

// Returns true if a repair does just what a write does.
pub fn checked_repair_is_write(card: CheckedCard, mood: Mood) -> Bool {
  claim result == card.is_sound()

  var written = copy card, repaired = copy card
  outcome_of(() => written.write(mood)) == outcome_of(() => repaired.repair(mood))
    and written.holes == repaired.holes
}
