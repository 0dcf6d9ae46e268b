// Simulates a million visits with random moods, and compares the cards that they use with cards
// that spend a fresh field on every visit.
import petcard { Card }
import random

const visit_count = 1_000_000

// A field needs 6 positions to hold any of 64 moods.
const fields_per_card = petcard.position_count / 6

// `cards` includes the one that's still in use at the end, and `shortest_life` doesn't.
data Totals { cards: Int = 1, holes: Int = 0, shortest_life: Int? = none, misreads: Int = 0 }

fn simulate_visits(visits: Int, seed: Int) -> Totals {
  var rng = random.new(seed), totals = Totals {}, card = Card.new(), life = 0
  for _ in 0..visits {
    mood = rng.below(petcard.mood_count)
    new_holes = card.write(mood) catch _ {
      // The booth replaces a refused card, and writes the mood on the new one.
      totals.cards += 1
      totals.shortest_life = min(totals.shortest_life else life, life)
      (card, life) = (Card.new(), 0)
      card.write(mood)
    }

    life += 1
    totals.holes += new_holes.count()
    if card.mood() != mood { totals.misreads += 1 }
  }

  totals
}

fn ratio(a: Int, b: Int) -> Text { (F64(a) / F64(b)).to_fixed(2) }

fn main() {
  start = Clock.monotonic()
  totals = simulate_visits(visit_count, 1)
  elapsed = Clock.monotonic() - start

  Console.print("visits              {visit_count.with_commas()} in {elapsed.ms()} ms")
  Console.print("cards used          {totals.cards.with_commas()}")
  Console.print("with fresh fields   {visit_count.ceil_div(fields_per_card).with_commas()}")
  Console.print("visits per card     {ratio(visit_count, totals.cards)}")
  if totals.shortest_life is some(life) { Console.print("shortest life       {life}") }
  Console.print("holes per visit     {ratio(totals.holes, visit_count)}")
  Console.print("misread moods       {totals.misreads}")
}
