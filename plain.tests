import random
import ./model
import ./petcard { Card, Holes, Mood, Position, Refused, Wear }
import ./positions { all_but, all_positions }

fn card_with(punched: [Position]) -> Card { Card.from_holes(Holes.at(punched)) }

fn card_with_all_but(unpunched: [Position]) -> Card { card_with(all_but(unpunched)) }

test "a card reads as the exclusive-or of its punched labels" {
  expect Card.new().mood() == 0
  expect card_with([0b101, 0b110]).mood() == 0b011
  expect card_with([1, 2, 3]).mood() == 0
}

test "a single hole reads as its own label" {
  position = each(1..=63)
  expect card_with([position]).mood() == position
}

test "a mood can come back, though its hole is used" {
  var card = Card.new()
  expect card.write(5).positions() == [5]
  expect card.write(0).positions() == [1, 4]
  expect card.write(5).positions() == [2, 7]
  expect card.mood() == 5 and card.holes.positions() == [1, 2, 4, 5, 7]
}

test "a stray hole changes the mood, and a write changes it back" {
  var card = card_with([5, 9])
  expect card.mood() == 12
  expect card.write(5).positions() == [1, 8] and card.mood() == 5
}

test "repeating the mood punches nothing, even on a full card" {
  var card = each(Card.new(), card_with_all_but([9, 63]), card_with_all_but([]))
  before = card
  expect card.write(card.mood()).count() == 0
  expect card == before
}

test "a card's last six positions can all go on one mood" {
  var card = card_with_all_but([1, 2, 4, 8, 16, 32])
  expect card.write(0).positions() == [1, 2, 4, 8, 16, 32]
  expect card == card_with_all_but([])
}

test "a refused card is unchanged, and can still take another mood" {
  var card = card_with_all_but([1, 2])
  expect card.write(4) fails Refused { mood: 4 }
  expect card == card_with_all_but([1, 2])
  expect card.write(0).positions() == [1, 2]
}

fn expect_write_follows_model(edit card: Card, mood: Mood) {
  before = card.holes.positions()
  planned = card.holes_needed(mood)
  expected = model.to_punch(:plain, before, mood) else {
    expect card.write(mood) fails Refused { .. }
    expect planned is none and card.holes.positions() == before
    return
  }

  added = card.write(mood)
  expect added == planned and added.positions() == expected and added.count() == expected.size

  after = card.holes.positions()
  expect after == (before + added.positions()).sorted()
  expect model.xor_of(after) == mood and card_with(after).mood() == mood
}

test "every write follows the model, from a blank card until long after its first refusal" {
  var rng = random.new(each(0..100)), card = Card.new()
  for _ in 0..120 { expect_write_follows_model(edit card, rng.below(64)) }
}

test "a card that someone else punched follows the model" (
  some_positions: List<Position>,
  moods: List<Mood>,
) {
  for start in [card_with(some_positions), card_with_all_but(some_positions)] {
    var card = copy start
    for mood in moods { expect_write_follows_model(edit card, mood) }
  }
}

test "a blank card takes any mood with one hole, and a full card only its own" {
  expect Card.new().wear()
    == Wear { punched: 0, unpunched: 63, refused_moods: 0, most_holes_next: 1 }
  expect card_with_all_but([]).wear()
    == Wear { punched: 63, unpunched: 0, refused_moods: 63, most_holes_next: 0 }
}

test "wear depends on which positions are left" {
  expect card_with_all_but([1, 2, 4, 8, 16, 32]).wear()
    == Wear { punched: 57, unpunched: 6, refused_moods: 0, most_holes_next: 6 }
  expect card_with_all_but([1, 2, 3, 4, 5, 6]).wear()
    == Wear { punched: 57, unpunched: 6, refused_moods: 56, most_holes_next: 2 }
}

test "wear agrees with the model on cards with any number of holes" {
  size = each(0..=63)
  var rng = random.new(size)
  for _ in 0..20 {
    unpunched = rng.sample(all_positions, size)
    counts = model.fewest_counts(unpunched).filter_map(count => count)
    wear = card_with_all_but(unpunched).wear()
    expect wear.punched == 63 - size and wear.unpunched == size
    expect wear.refused_moods == 64 - counts.size and wear.most_holes_next == counts.max()
  }
}

// Counts the changes that a blank card takes before its first refusal.
fn lifetime(next_mood: fn(Card) -> Mood) -> Int {
  var card = Card.new(), changes = 0
  loop {
    _ = card.write(next_mood(card)) catch _ { return changes }
    changes += 1
  }
}

test "a pet that swings between two moods uses every position" {
  swing = each(1..64)
  expect lifetime(card => card.mood() ^ swing) == 32
}

test "a pet that always picks the costliest mood still gets 17 changes" {
  var rng = random.new(each(0..100)), moods = List<Mood>.filled_by(64, n => n)
  changes = lifetime(card => {
    rng.shuffle(edit moods)  // Each run breaks the ties differently.
    moods.max_by(mood => card.holes_needed(mood)?.count() else Int.max_value())
      else panic("there are moods")
  })

  expect changes >= 17
}

// A card that spends a fresh field of 6 positions on every visit holds only 10 visits in 63.
test "a blank card takes any 17 moods" (moods: [Mood; 17]) {
  var card = Card.new()
  for mood in moods { _ = card.write(mood) }
  expect card.mood() == moods[16]
}

// A search found these moods. They use up the 32 labels that have just one of the bits 16 and 32,
// and no set of the other labels can make such a difference.
test "some moods wear out a blank card in 21 visits" {
  moods: List<Mood> = [
    40, 0, 41, 2, 45, 4, 45, 12, 40, 32, 40, 32, 40, 32, 40, 32, 40, 32, 2, 35, 12,
  ]
  var card = Card.new()
  for mood in moods { _ = card.write(mood) }

  expect moods.size == 21
  expect card.write(28) fails Refused { mood: 28 }
  expect card.wear().unpunched == 19 and card.wear().refused_moods == 32
}

test "a card with 31 holes takes any mood with two more, but one with 32 may refuse" {
  var rng = random.new(each(0..200))
  wear = card_with(rng.sample(all_positions, 31)).wear()
  expect wear.refused_moods == 0 and wear.most_holes_next == 2

  expect card_with_all_but(all_positions[..32]).wear().refused_moods == 0
  expect card_with_all_but(all_positions[..31]).wear().refused_moods == 32
}

test "a write or replace keeps a card that takes the mood" {
  var card = Card.new()
  expect card.write_or_replace(5) == :kept(Holes.at([5]))
  expect card.write_or_replace(5) == :kept(Holes.at([]))
  expect card.write_or_replace(0) == :kept(Holes.at([1, 4]))
}

test "a full card is kept for its own mood, and replaced for another" {
  var card = card_with_all_but([])
  expect card.write_or_replace(0) == :kept(Holes.at([])) and card == card_with_all_but([])
  expect card.write_or_replace(9) == :replaced(Holes.at([9]))
  expect card.holes.positions() == [9] and card.mood() == 9
  expect card.wear() == Wear { punched: 1, unpunched: 62, refused_moods: 0, most_holes_next: 2 }
  expect card.write_or_replace(0) == :kept(Holes.at([1, 8]))
}

test "a card with one position left is kept just for the mood that it gives" {
  var card = card_with_all_but([5]), other = card_with_all_but([5])
  expect card.write_or_replace(0) == :kept(Holes.at([5]))
  expect other.write_or_replace(7) == :replaced(Holes.at([7]))
}

test "a card is kept until its last three positions are used, and then replaced" {
  var card = card_with_all_but([1, 2, 3])
  expect card.mood() == 0
  expect card.wear() == Wear { punched: 60, unpunched: 3, refused_moods: 60, most_holes_next: 1 }
  expect card.write_or_replace(3) == :kept(Holes.at([3]))
  expect card.write_or_replace(0) == :kept(Holes.at([1, 2]))
  expect card.write_or_replace(3) == :replaced(Holes.at([3]))
}

test "a card is kept for six holes, where a fresh one would take none" {
  var card = card_with_all_but([1, 2, 4, 8, 16, 32])
  expect card.write_or_replace(0) == :kept(Holes.at([1, 2, 4, 8, 16, 32]))
}

// The labels 1 to 63 cancel out, so punching all that's left always gives mood 0.
test "a plain card is never replaced for mood 0" (some_positions: List<Position>) {
  for start in [card_with(some_positions), card_with_all_but(some_positions)] {
    var card = copy start
    expect card.write_or_replace(0) is :kept(_)
  }
}

test "a write or replace follows the model, through several cards" {
  var rng = random.new(each(0..100)), card = Card.new(), replacements = 0
  for _ in 0..200 {
    mood = rng.below(64)
    before = card.holes.positions()
    written = card.write_or_replace(mood)
    if model.to_punch(:plain, before, mood) is some(added) {
      expect written is :kept(holes) and holes.positions() == added
      expect card == card_with(before + added.map(label => Position(label)))
    } else {
      expect written == :replaced(card.holes)
      expect card.holes.positions() == model.to_punch(:plain, [], mood)
      replacements += 1
    }
  }

  expect replacements >= 2
}
