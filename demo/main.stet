// Follows one pet around the fair, until a booth has to refuse its card.
import petcard { Card, Holes, Mood }
import random

// The package only numbers the moods. This fair has 16 feelings, in 4 strengths.
const strengths: List<Text> = ["faintly", "rather", "very", "wildly"]

const feelings: List<Text> = [
  "calm", "happy", "sleepy", "hungry", "curious", "grumpy", "playful", "shy",
  "proud", "dizzy", "rusty", "wound up", "lonely", "brave", "smug", "ticklish",
]

const row_size = 9

fn mood_name(mood: Mood) -> Text { "{strengths[mood / 16]} {feelings[mood % 16]}" }

fn print_card(holes: Holes) {
  edge = "+{"-".repeat(3 * row_size + 1)}+"
  Console.print(edge)
  for first in 1..=petcard.position_count by row_size {
    var row = ""
    for position in first..first + row_size {
      row.add(if holes.has(position) { " ()" } else { " {position.zero_pad(2)}" })
    }

    Console.print("|{row} |")
  }

  Console.print(edge)
}

fn main() {
  var rng = random.new(1), holes = Card.new().holes, visit = 1
  loop {
    // The holes are all that goes from one booth to the next.
    var card = Card.from_holes(holes)
    mood = rng.below(petcard.mood_count)
    heading = "visit {visit.zero_pad(2)}  {mood_name(mood).pad_end(17)}"
    new_holes = card.write(mood) catch refusal {
      Console.print("{heading} refused: {refusal}")
      break
    }

    Console.print("{heading} punch {new_holes.positions()}")
    holes = card.holes
    visit += 1
  }

  print_card(holes)
  worn_card = Card.from_holes(holes)
  wear = worn_card.wear()
  Console.print("The pet is still {mood_name(worn_card.mood())}.")
  Console.print("Its card has {wear.punched} holes, and would refuse {wear.refused_moods} moods.")
}
