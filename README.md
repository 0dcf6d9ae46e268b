# petcard
A Stet package that keeps a mechanical pet's changing mood on one punched card, by only adding holes.

A card has 63 positions, labeled 1 to 63, and holds one of 64 moods, numbered 0 to 63. The mood is
the exclusive-or of the punched labels. To change it, a booth punches the fewest remaining positions
whose labels make up the difference.

Spending a fresh six-position field on every visit would fill the card in 10 visits. This way it
lasts at least 17, and about 41 if the moods are random.

That's the plain card, which believes whatever holes it has. A [checked card](#the-checked-card)
notices a stray or missing hole. It lasts at least 16 visits, and about 27 if the moods are random.

## Using it
Add this folder to your project with `stet add DIR fair/petcard`.

```stet
import fair/petcard { Card, Holes }

fn main() {
  var card = Card.new()
  Console.print("punch {card.write(5).positions()}")  // punch [5]
  Console.print("punch {card.write(0).positions()}")  // punch [1, 4]
  Console.print("punch {card.write(0).positions()}")  // punch []

  // Another booth needs only the holes that it sees.
  var handed_in = Card.from_holes(Holes.at([1, 4, 5]))
  Console.print("mood {handed_in.mood()}")  // mood 0
  new_holes = handed_in.write(5) catch refusal {
    Console.print("time for a new card: {refusal}")
    return
  }

  Console.print("punch {new_holes.positions()}")      // punch [2, 7]
  Console.print("{handed_in.wear().unpunched} left")  // 58 left
}
```

| Call | What it does |
|-|-|
| `Card.new()`, `Card.from_holes(holes)` | Makes a blank card, or one with those holes. `card.holes` gives them back. |
| `card.mood()` | Reads the mood. |
| `card.write(mood)` | Changes the mood and returns the new holes, or fails with `Refused`. |
| `card.write_or_replace(mood)` | Writes the mood, on [a fresh card](#handing-out-a-fresh-card) if this one would refuse it. |
| `card.holes_needed(mood)` | Returns what `write` would punch, or none if it would refuse. |
| `card.wear()` | Gives the `punched` and `unpunched` counts, how many moods the next write would refuse (`refused_moods`), and the most holes that it could punch (`most_holes_next`). |
| `Holes.at(positions)`, `Holes.from_bits(bits)` | Makes a set of holes, which has `positions()`, `has(position)`, `count()` and `bits`. Bit n of that u64 is position n. |

Check a number from outside with `Mood.of(n)` or `Position.of(n)`, which return none if it's out of
range. Passing one that's out of range panics.

## The checked card
A checked card has the same positions, labels and moods. It's *sound* if it has an even number of
holes, and *damaged* if it has an odd number. Every write leaves it sound, so one fault shows.

```stet
import fair/petcard { CheckedCard, Damaged, Holes, Refused }

fn main() {
  var card = CheckedCard.new()
  Console.print("punch {card.write(5).positions()}")  // punch [1, 4]

  // A child pokes out position 9, and the next booth tries to write mood 12.
  var handed_in = CheckedCard.from_holes(Holes.at([1, 4, 9]))
  _ = handed_in.write(12) catch failure {
    match failure {
      Damaged(_) => Console.print("damaged: read it again")  // damaged: read it again
      Refused(refusal) => Console.print("time for a new card: {refusal}")
    }
  }

  // A second reading finds the same holes, so the booth asks the visitor, who says the mood was 5.
  Console.print("punch {handed_in.repair(5).positions()}")  // punch [2, 3, 8]
  Console.print("mood {handed_in.mood()}")                  // mood 5
}
```

| Call | What it does |
|-|-|
| `CheckedCard.new()`, `CheckedCard.from_holes(holes)` | Makes a blank card, or one with those holes, which may be damaged. `card.holes` gives them back. |
| `card.is_sound()` | Says whether it has an even number of holes. |
| `card.mood()` | Reads the mood, or fails with `Damaged`. |
| `card.write(mood)` | Changes a sound card's mood and returns the new holes, or fails with `Refused`. On a damaged card it always fails with `Damaged`. |
| `card.write_or_replace(mood)` | Writes the mood, on [a fresh card](#handing-out-a-fresh-card) if this one would refuse it. On a damaged card it always fails with `Damaged`. |
| `card.repair(mood)` | Makes the card sound and read as that mood and returns the new holes, or fails with `Refused`. |
| `card.holes_to_write(mood)`, `card.holes_to_repair(mood)` | Returns what that call would punch, or fails as it would, and changes nothing. |
| `card.wear()` | Gives the same four numbers, for a sound card's next write or a damaged card's next repair. If every mood would be refused, `most_holes_next` is 0. |

Its limits:
- An even number of faults goes unnoticed. Holes 1 and 4 with strays at 9 and 10 are sound, and read
  as 6 where the mood was 5.
- A repair trusts the mood that it's given. The card can't tell which hole is wrong, or what the mood
  was.
- A plain booth's write may damage a checked card. The holes don't say which kind a card is, so all
  of a fair's booths have to agree on that.

## Handing out a fresh card
Both kinds of card have `write_or_replace`. If the card takes the mood, it's punched just as `write`
would punch it, even where a fresh one would take fewer holes. If `write` would refuse, the mood is
written on a blank card of the same kind. Either way, `card` is then the one that the visitor leaves
with.

```stet
import fair/petcard { Card, Holes, Written }

fn instruction(written: Written) -> Text {
  match written {
    :kept(holes) => "punch {holes.positions()}"
    :replaced(holes) => "take a blank card, and punch {holes.positions()}"
  }
}

fn main() {
  // All 63 positions are punched, so this card can only stay at mood 0.
  var card = Card.from_holes(Holes.at(List.filled_by(63, n => n + 1)))
  Console.print(instruction(card.write_or_replace(0)))  // punch []
  Console.print(instruction(card.write_or_replace(9)))  // take a blank card, and punch [9]
  Console.print("mood {card.mood()}")                   // mood 9
  Console.print(instruction(card.write_or_replace(0)))  // punch [1, 8]
}
```

- After `:replaced`, hand out the blank card even if there's nothing to punch, as for mood 0 on a
  checked card.
- A damaged checked card isn't replaced. The call fails with `Damaged` and changes nothing, so read
  the card again, and repair it if the damage is real. If the repair is refused, write the mood on
  `CheckedCard.new()`.

## The demo and the simulation
    stet build demo/main.stet -o tmp/demo && tmp/demo
    stet build simulation/main.stet -o tmp/simulation && tmp/simulation

The demo follows one pet until its card is refused, and draws the card. The simulation makes a
million visits with random moods, in about 0.05 seconds. They use 24,066 cards, where fresh fields
would use 100,000. It then runs the same moods on checked cards, and uses 37,308 of those. The whole
run takes about 0.1 seconds.

## What's proved
These hold for every card and every mood. The claims are in petcard.stet and checked.stet, those
about several calls are in proved.stet, and the lemmas are in proofs/.

### Of a plain card
Reading:
- `Holes.at` holds exactly the positions that it's given. `positions()` lists exactly the holes in a
  set, once each and in ascending order, and `count()` is the length of that list.
- A card reads as the exclusive-or of the labels that `positions()` lists for it.

Writing:
- After a write that succeeds, the card reads as the mood that was written.
- If a booth punches what `positions()` lists for a write, the next booth reads that mood from the
  holes alone. No listed position was a hole already.
- A write never closes a hole, and returns exactly the holes that it added.
- A write punches the fewest holes: no smaller set of the remaining positions gives the mood.
- Of several equally small sets, it punches the one with the lowest position, then the next lowest,
  and so on.
- Repeating the current mood is never refused, and punches nothing.
- A write is refused only if no set of the remaining positions, of any size, gives the mood. The
  card is then unchanged, and the refusal names that mood.
- `holes_needed` returns what `write` would punch, and none just when it would refuse.

Wear:
- A card with fewer than 32 holes takes any mood, with at most two new holes.
- A blank card takes any 17 moods, so it outlasts a fresh-field card's 10.
- All four numbers of `wear()` are exact. So if `refused_moods` is 0, the next write succeeds, and
  that write never punches more than `most_holes_next`.

### Of a checked card
Reading:
- A card with an even number of holes reads as the exclusive-or of their labels. One with an odd
  number reports damage.
- If a sound card gains or loses any one hole, then `mood`, `write`, `holes_to_write` and
  `write_or_replace` all report damage, and nothing is punched.

Writing and repairing:
- A write reports damage just when the card is damaged, whatever the mood.
- After a write or a repair that succeeds, the card is sound and reads as that mood. If a booth
  punches what `positions()` lists for it, the next booth reads that mood from the holes alone. No
  listed position was a hole already.
- Neither closes a hole, and each returns exactly the holes that it added.
- Each punches the fewest remaining positions that leave the card sound and reading as the mood. Ties
  go to the lowest position, then the next lowest, and so on.
- Writing a sound card's current mood is never refused, and punches nothing.
- Either is refused only if no set of the remaining positions, of any size, would do, and the refusal
  names that mood. After a refusal or a report of damage, the card is unchanged.
- On a sound card, a repair does just what a write does.
- `holes_to_write` and `holes_to_repair` return what those calls would punch, or fail as they would.

Wear:
- A sound card with fewer than 32 holes takes any mood, with at most two new holes.
- A blank card takes any 16 moods, so it outlasts a fresh-field card's 10. The holes that its writes
  punch are never taken for damage.
- All four numbers of `wear()` are exact, for a sound card's next write or a damaged card's next
  repair.

### Of a write or replace, on either kind
- It always succeeds on a plain card or a sound checked one. On a damaged checked card it reports
  damage, and the card is unchanged.
- The card is kept just when `write` would go through, and then gets the same holes.
- It's replaced only if no set of the remaining positions, of any size, gives the mood (and leaves a
  checked card sound).
- A fresh card has just the holes that `write` gives a blank card of that kind, and the call returns
  those. No card of that kind reads as the mood with fewer.
- If a booth punches the listed positions, in the old card or a blank one as it's told, the next
  booth reads that mood from the holes alone.

### Of running, on either kind
- No call panics, given moods and positions that are in range.
- A booth never hangs while it reads a card, writes, repairs or replaces it, lists the positions to
  punch, or asks for its wear or for the holes that a mood needs.
- `write`, `repair` and `write_or_replace` don't allocate.

## Where the proofs stop
- A mood or a position from your program is checked at run time, unless your build proves it to be
  in range.
- The proofs start from the holes that a booth reports. On a plain card, a stray, misread or missing
  hole changes the mood, and nothing detects it. So have a booth read the card again after punching,
  and write the mood again if it's wrong. A checked card only notices an odd number of such faults,
  and a hole that's punched in the wrong place counts as two. A misread that goes unnoticed can also
  get a card refused or replaced when it would have taken the mood.
- The shortest life that a blank plain card can have is between 17 and 21 visits. The 17 is proved,
  and a test has moods that are refused after 21. The exact number isn't known.
- For an undamaged checked card it's exactly 16, since a test has moods that are refused after 16.
  Faults and repairs use up positions too, so a card that has had them may last fewer.
- Running out of memory isn't covered, and `positions()` builds a list. That `write`, `repair` and
  `write_or_replace` don't allocate is checked for this project's builds, and not for JavaScript. To
  check it in yours, put `claim never allocates` on the function that calls them.

## What's only tested
- The wording of a refusal, and of a report of damage.
- The examples on this page, which test/readme.sh runs.
- The demo and the simulation, and so the figures for random moods. The time is only measured.

Writes, replacements, repairs and wear are also compared with a slow model (model.tests), which uses
none of the package's code.
