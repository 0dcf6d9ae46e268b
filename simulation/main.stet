// Simulates a million visits with random moods, and compares the cards that they use with cards
// that spend a fresh field on every visit. Then it runs the same moods on checked cards.
import petcard { Card, CheckedCard, Damaged, Mood, Written }
import random

const visit_count = 1_000_000

// A field needs 6 positions to hold any of 64 moods.
const fields_per_card = petcard.position_count / 6

// `cards` includes the one that's still in use at the end, and `shortest_life` doesn't.
data Totals { cards: Int = 1, holes: Int = 0, shortest_life: Int? = none, misreads: Int = 0 }

// What a booth needs of either kind of card.
trait PetCard {
  visit(edit self, mood: Mood) -> Written fails Damaged
  has_mood(self, mood: Mood) -> Bool
}

Card is PetCard {
  fn visit(edit self, mood: Mood) -> Written { @write_or_replace(mood) }
  fn has_mood(self, mood: Mood) -> Bool { @mood() == mood }
}

CheckedCard is PetCard {
  fn visit(edit self, mood: Mood) -> Written { @write_or_replace(mood) }
  fn has_mood(self, mood: Mood) -> Bool {
    (@mood() == mood) catch Damaged(_) { false }
  }
}

fn simulate_visits<Kind: PetCard + Copy>(blank: Kind, visits: Int, seed: Int) -> Totals {
  var rng = random.new(seed), totals = Totals {}, card = copy blank, life = 0
  for _ in 0..visits {
    mood = rng.below(petcard.mood_count)
    new_holes = match card.visit(mood) {
      :kept(holes) => holes
      :replaced(holes) => {
        totals.cards += 1
        totals.shortest_life = min(totals.shortest_life else life, life)
        life = 0
        holes
      }
    }

    life += 1
    totals.holes += new_holes.count()
    if not card.has_mood(mood) { totals.misreads += 1 }
  }

  totals
}

fn ratio(a: Int, b: Int) -> Text { (F64(a) / F64(b)).to_fixed(2) }

fn main() {
  start = Clock.monotonic()
  totals = simulate_visits(Card.new(), visit_count, 1)
  elapsed = Clock.monotonic() - start

  Console.print("visits              {visit_count.with_commas()} in {elapsed.ms()} ms")
  Console.print("cards used          {totals.cards.with_commas()}")
  Console.print("with fresh fields   {visit_count.ceil_div(fields_per_card).with_commas()}")
  print_rates(totals)

  checked = simulate_visits(CheckedCard.new(), visit_count, 1)
  Console.print("")
  Console.print("checked cards")
  Console.print("cards used          {checked.cards.with_commas()}")
  print_rates(checked)
}

fn print_rates(totals: Totals) {
  Console.print("visits per card     {ratio(visit_count, totals.cards)}")
  if totals.shortest_life is some(life) { Console.print("shortest life       {life}") }
  Console.print("holes per visit     {ratio(totals.holes, visit_count)}")
  Console.print("misread moods       {totals.misreads}")
}
