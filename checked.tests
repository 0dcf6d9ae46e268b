import random
import ./model
import ./petcard { CheckedCard, Damaged, Holes, Position }

const all_positions: List<Position> = List.filled_by(63, n => n + 1)

fn card_with(punched: [Position]) -> CheckedCard { CheckedCard.from_holes(Holes.at(punched)) }

fn card_with_only(unpunched: [Position]) -> CheckedCard {
  card_with(all_positions.filter(position => not unpunched.has(position)))
}

test "an even number of holes reads as their exclusive-or" {
  expect CheckedCard.new().mood() == 0 and CheckedCard.new().holes.count() == 0
  expect card_with([1, 4]).mood() == 5 and card_with([1, 4]).holes.positions() == [1, 4]
  expect card_with_only([5]).mood() == 5
}

test "an odd number of holes reads as damaged" {
  card =
    each(card_with([1, 4, 9]), card_with([1, 2, 4]), card_with_only([1, 2]), card_with_only([]))
  expect not card.is_sound()
  expect card.mood() fails Damaged {}
}

expect "{Damaged {}}" == "the card is damaged: it has an odd number of holes"

test "gaining or losing any one hole damages a sound card" {
  pairs = each(0..=31)
  var rng = random.new(pairs)
  punched = rng.sample(all_positions, 2 * pairs)
  expect card_with(punched).mood() == model.xor_of(punched)

  for fault in all_positions {
    card = card_with(all_positions.filter(position => punched.has(position) != (position == fault)))
    expect card.mood() fails Damaged {}
  }
}
