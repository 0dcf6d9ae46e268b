import random
import ./model
import ./petcard { Card, CheckedCard, Damaged, Holes, Mood, Position, Refused, Wear }
import ./positions { all_but, all_positions }

fn card_with(punched: [Position]) -> CheckedCard { CheckedCard.from_holes(Holes.at(punched)) }

fn card_with_all_but(unpunched: [Position]) -> CheckedCard { card_with(all_but(unpunched)) }

// Returns the card after it gains or loses the hole at `fault`.
fn with_fault(card: CheckedCard, fault: Position) -> CheckedCard {
  punched = card.holes.positions()
  card_with(all_positions.filter(position => punched.has(position) != (position == fault)))
}

fn turned_around(card: CheckedCard) -> CheckedCard {
  card_with(card.holes.positions().map(position => Position(64 - position)))
}

test "an even number of holes reads as their exclusive-or" {
  expect CheckedCard.new().mood() == 0 and CheckedCard.new().holes.count() == 0
  expect card_with([1, 4]).mood() == 5 and card_with([1, 4]).holes.positions() == [1, 4]
  expect card_with_all_but([5]).mood() == 5
}

test "an odd number of holes reads as damaged" {
  card = each(
    card_with([1, 4, 9]),
    card_with([1, 2, 4]),
    card_with_all_but([1, 2]),
    card_with_all_but([]),
  )
  expect not card.is_sound()
  expect card.mood() fails Damaged {}
}

expect "{Damaged {}}" == "the card is damaged: it has an odd number of holes"

test "gaining or losing any one hole damages a sound card" {
  pairs = each(0..=31)
  var rng = random.new(pairs)
  punched = rng.sample(all_positions, 2 * pairs)
  expect card_with(punched).mood() == model.xor_of(punched)

  for fault in all_positions {
    card = with_fault(card_with(punched), fault)
    expect card.mood() fails Damaged {}

    var written = copy card
    expect written.write(rng.below(64)) fails Damaged {}
    expect written == card
  }
}

test "a write punches pairs of holes, and nothing for the same mood" {
  var card = CheckedCard.new()
  expect card.write(5).positions() == [1, 4]
  expect card.write(5).positions() == []
  expect card.write(0).positions() == [2, 7]
  expect card.write(63).positions() == [3, 60]
  expect card.mood() == 63 and card == card_with([1, 2, 3, 4, 7, 60])
}

test "a card with a stray hole isn't written, whatever the mood" {
  var card = card_with([1, 4, 9])
  expect card.write(each(5, 12)) fails Damaged {}
  expect card == card_with([1, 4, 9])
}

test "a card with a stray hole is repaired to the mood that it's given" {
  var card = card_with([1, 4, 9]), other = card_with([1, 4, 9])
  expect card.repair(5).positions() == [2, 3, 8] and card.mood() == 5
  expect other.repair(12).positions() == [2, 5, 7] and other.mood() == 12
}

test "a repair finishes a jammed punch" {
  var card = card_with([1, 4, 2])
  expect card.holes_to_write(0) fails Damaged {}
  expect card.holes_to_repair(0).positions() == [7] and card == card_with([1, 2, 4])
  expect card.repair(0).positions() == [7] and card.mood() == 0
}

test "a card with one hole is repaired with one more, or with three" {
  (mood, added) = each((5, Holes.at([1])), (4, Holes.at([1, 2, 3])), (0, Holes.at([1, 2, 7])))
  var card = card_with([4])
  expect not card.is_sound() and wear_numbers(card) == (1, 62, 0, 3)
  expect card.repair(mood) == added and card.mood() == mood
}

test "a repair can take five holes" {
  var card = card_with_all_but([1, 2, 4, 7, 8, 16, 32, 63])
  expect not card.is_sound() and wear_numbers(card) == (55, 8, 0, 5)
  expect card.repair(7).positions() == [7, 8, 16, 32, 63]
}

test "two stray holes go unnoticed" {
  var card = card_with([1, 4, 9, 10])
  expect card.mood() == 6
  expect card.repair(6).positions() == [] and card == card_with([1, 4, 9, 10])
}

test "a punch that slips from 4 to 5 goes unnoticed" {
  var card = card_with([1, 5])
  expect card.is_sound() and card.mood() == 4
  expect card.write(5).positions() == [2, 3]
}

test "a card that's turned around goes unnoticed, even if it's read again" {
  var seen = turned_around(card_with([1, 4]))
  expect seen == card_with([60, 63]) and seen.is_sound() and seen.mood() == 3
  expect seen.write(12).positions() == [1, 14] and seen.mood() == 12
  expect turned_around(seen) == card_with([1, 4, 50, 63]) and turned_around(seen).mood() == 8
}

test "a reader that sees no holes takes the card for a blank one" {
  var seen = card_with([])
  expect seen.is_sound() and seen.write(12).positions() == [1, 13]

  // The card really had holes 2 and 7.
  expect card_with([2, 7, 1, 13]).mood() == 9
}

test "a jam after an even number of holes goes unnoticed, and a write can finish it" {
  jammed = card_with_all_but([4, 8, 16, 32, 63])
  expect jammed.is_sound() and jammed.mood() == 3 and wear_numbers(jammed) == (58, 5, 48, 4)

  var card = copy jammed
  expect card.write(0) fails Refused { mood: 0 }
  expect card == jammed
  expect card.write(4).positions() == [8, 16, 32, 63]
}

test "a write can take six holes where a plain card takes one" {
  var card = card_with_all_but([1, 2, 4, 8, 16, 32, 63]), plain = Card.from_holes(card.holes)
  expect card.mood() == 0
  expect card.write(4).positions() == [1, 2, 8, 16, 32, 63]
  expect plain.write(4).positions() == [4]
}

test "a write is refused if only an odd number of holes would give the mood" {
  var card = card_with_all_but([5]), plain = Card.from_holes(card.holes)
  expect card.write(5).positions() == []
  expect card.write(0) fails Refused { mood: 0 }
  expect card == card_with_all_but([5])

  // A plain booth takes it, and so damages it.
  expect plain.write(0).positions() == [5]
  expect CheckedCard.from_holes(plain.holes).mood() fails Damaged {}
}

test "a write reports damage even for a mood that a repair refuses" {
  var card = card_with_all_but([1, 2])
  expect card.write(3) fails Damaged {}
  expect card.repair(3) fails Refused { mood: 3 }
  expect card == card_with_all_but([1, 2])
  expect card.repair(1).positions() == [2]
}

test "a full card can't be repaired" {
  mood = each(0..64)
  var card = card_with_all_but([])
  expect card.repair(mood) fails Refused(refusal) and refusal.mood == mood
  expect card == card_with_all_but([])
}

test "a fresh card for mood 0 is blank, and still counts as replaced" {
  var card = card_with_all_but([5])
  expect card.write_or_replace(5) == :kept(Holes.at([])) and card == card_with_all_but([5])
  expect card.write_or_replace(0) == :replaced(Holes.at([]))
  expect card == CheckedCard.new() and card.mood() == 0 and wear_numbers(card) == (0, 63, 0, 2)
}

test "a write refuses a card that a write or replace replaces" {
  var card = card_with_all_but([5])
  expect card.write(63) fails Refused { mood: 63 }
  expect card == card_with_all_but([5])
  expect card.write_or_replace(63) == :replaced(Holes.at([1, 62]))
  expect card == card_with([1, 62]) and card.is_sound() and card.mood() == 63
}

test "a checked card is kept for six holes, where a fresh one would take two" {
  var card = card_with_all_but([1, 2, 4, 8, 16, 32, 63])
  expect card.write_or_replace(4) == :kept(Holes.at([1, 2, 8, 16, 32, 63]))
  expect card.write_or_replace(5) == :replaced(Holes.at([1, 4]))
  expect card.write_or_replace(0) == :kept(Holes.at([2, 7]))
}

test "a damaged card is never replaced, even if it can't be repaired" {
  damaged = each(card_with([1, 4, 9]), card_with_all_but([1, 2]), card_with_all_but([]))
  var card = copy damaged
  expect card.write_or_replace(each(0..64)) fails Damaged {}
  expect card == damaged
}

test "once a damaged card is repaired, it can be kept or replaced" {
  var card = card_with_all_but([1, 2])
  expect card.write_or_replace(3) fails Damaged {}
  expect card == card_with_all_but([1, 2])
  expect card.repair(2).positions() == [1]
  expect card.write_or_replace(2) == :kept(Holes.at([]))
  expect card.write_or_replace(3) == :replaced(Holes.at([1, 2]))
}

type Outcome = punches(List<Int>) | refused(Int) | damaged

fn outcome_of(call: fn() -> Holes fails Damaged | Refused) -> Outcome {
  holes = call() catch failure {
    return match failure {
      Damaged(_) => :damaged
      Refused(refusal) => :refused(refusal.mood)
    }
  }

  :punches(holes.positions().map(position => Int(position)))
}

fn model_outcome(punched: [Int], mood: Int) -> Outcome {
  added = model.to_punch(:checked, punched, mood) else return :refused(mood)
  :punches(added)
}

type Step = write(Mood) | repair(Mood) | write_or_replace(Mood) | flip(Position)

fn expect_step_follows_model(edit card: CheckedCard, step: Step) {
  before = card.holes.positions()
  match step {
    :write(mood) => {
      expected = if before.size % 2 == 0 { model_outcome(before, mood) } else { :damaged }
      expect outcome_of(() => card.holes_to_write(mood)) == expected
      expect outcome_of(() => card.write(mood)) == expected
      expect_card_after(card, before, mood, expected)
    }
    :repair(mood) => {
      expected = model_outcome(before, mood)
      expect outcome_of(() => card.holes_to_repair(mood)) == expected
      expect outcome_of(() => card.repair(mood)) == expected
      expect_card_after(card, before, mood, expected)
    }
    :write_or_replace(mood) => expect_write_or_replace_follows_model(edit card, mood)
    :flip(fault) => card = with_fault(card, fault)
  }
}

fn expect_write_or_replace_follows_model(edit card: CheckedCard, mood: Mood) {
  before = card.holes.positions()
  if before.size % 2 != 0 {
    expect card.write_or_replace(mood) fails Damaged {}
    expect_card_after(card, before, mood, :damaged)
    return
  }

  on_own_card = model_outcome(before, mood)
  match card.write_or_replace(mood) {
    :kept(holes) => {
      expect outcome_of(() => holes) == on_own_card
      expect_card_after(card, before, mood, on_own_card)
    }
    :replaced(holes) => {
      on_blank_card = model_outcome([], mood)
      expect on_own_card == :refused(mood) and outcome_of(() => holes) == on_blank_card
      expect_card_after(card, [], mood, on_blank_card)
    }
  }
}

fn expect_card_after(card: CheckedCard, before: [Int], mood: Mood, outcome: Outcome) {
  after = card.holes.positions()
  if outcome is :punches(added) {
    expect after == (before + added).sorted() and card_with(after).mood() == mood
  } else {
    expect after == before
  }
}

test "writes and repairs follow the model, from a blank card until long after it's worn out" {
  var rng = random.new(each(0..100)), card = CheckedCard.new()
  for _ in 0..120 {
    expect_step_follows_model(edit card, match rng.below(8) {
      0 => :flip(1 + rng.below(63))
      1..=3 => :repair(rng.below(64))
      else => :write(rng.below(64))
    })
  }
}

test "a write or replace follows the model, through several checked cards" {
  var rng = random.new(each(0..100)), card = CheckedCard.new(), replacements = 0
  for _ in 0..200 {
    punched = card.holes.count()
    expect_write_or_replace_follows_model(edit card, rng.below(64))
    if card.holes.count() < punched { replacements += 1 }
  }

  expect replacements >= 2
}

test "a checked card that someone else punched follows the model" (
  some_positions: List<Position>,
  steps: List<Step>,
) {
  for start in [card_with(some_positions), card_with_all_but(some_positions)] {
    var card = copy start
    for step in steps { expect_step_follows_model(edit card, step) }
  }
}

fn wear_numbers(card: CheckedCard) -> (Int, Int, Int, Int) {
  Wear { punched, unpunched, refused_moods, most_holes_next } = card.wear()
  (punched, unpunched, refused_moods, most_holes_next)
}

test "a sound card's wear is about its next write" {
  expect wear_numbers(CheckedCard.new()) == (0, 63, 0, 2)
  expect wear_numbers(card_with([1, 2, 3, 4, 7, 60])) == (6, 57, 0, 2)
  expect wear_numbers(card_with_all_but([1, 2, 4, 8, 16, 32, 63])) == (56, 7, 0, 6)
  expect wear_numbers(card_with_all_but([5])) == (62, 1, 63, 0)
}

test "a damaged card's wear is about its next repair" {
  expect wear_numbers(card_with([1, 4, 9])) == (3, 60, 0, 3)
  expect wear_numbers(card_with_all_but([1, 2])) == (61, 2, 62, 1)
  expect wear_numbers(card_with_all_but([])) == (63, 0, 64, 0)
}

test "wear agrees with the model on checked cards with any number of holes" {
  size = each(0..=63)
  var rng = random.new(size)
  for _ in 0..20 {
    unpunched = rng.sample(all_positions, size)
    counts = model.fewest_counts_by_parity(unpunched, (63 - size) % 2).filter_map(count => count)
    expect wear_numbers(card_with_all_but(unpunched))
      == (63 - size, size, 64 - counts.size, counts.max() else 0)
  }
}

test "a blank checked card takes any 16 moods" (moods: [Mood; 16]) {
  var card = CheckedCard.new()
  for mood in moods { _ = card.write(mood) }
  expect card.mood() == moods[15]
}

// The positions that are left then all have the bit 32, so an even number of them can't change it.
test "moods that use up the positions 1 to 32 wear out a checked card in 16 visits" {
  var card = CheckedCard.new()
  for low in 1..32 by 2 { _ = card.write(card.mood() ^ low ^ (low + 1)) }

  expect card == card_with(all_positions[..32]) and card.mood() == 32
  expect card.write(0) fails Refused { mood: 0 }
}
