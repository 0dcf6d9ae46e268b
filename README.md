# petcard
Each visitor to a fairground has a mechanical pet, and carries its mood from booth to booth on a
punched card. A booth reads the card, plays with the pet, and records its new mood. But a hole is
there for good, so the booth can only add more. This Stet package tells the booth's program what
mood a card holds, and which holes to punch to change it. Booths need nothing but the card itself.

A card has 63 positions, labeled 1 to 63, and holds one of 64 moods, numbered 0 to 63. The mood is
the exclusive-or of the punched labels. To change it, a booth punches the fewest remaining positions
whose labels make up the difference. If no set of them does, the card refuses that mood.

There are two kinds of card, and a fair chooses one for all its booths:
- A plain `Card` believes whatever holes it has. It lasts at least 17 visits, and about 41 if the
  moods are random.
- A `CheckedCard` notices one stray or missing hole. It lasts at least 16 visits, and about 27 if
  the moods are random.

A card that spent a fresh six-position field on every visit would last only 10. Read
[the limits of the cards](#the-limits-of-the-cards) before you choose.

## Running a booth's visit
Add this folder to your project with `stet add DIR fair/petcard`.

On each visit, make a card from the holes that the booth's reader sees, and call `write_or_replace`
with the new mood. The answer says which positions to punch, and whether they go in the visitor's
own card or in a blank one.

```stet
import fair/petcard { Card, Holes, Mood, Position }

// Returns what the booth has to do, so that a card with holes at `seen` gets the new mood.
fn visit(seen: [Position], new_mood: Mood) -> Text {
  var card = Card.from_holes(Holes.at(seen))
  old_mood = card.mood()
  instruction = match card.write_or_replace(new_mood) {
    :kept(holes) => "punch {holes.positions()}"
    :replaced(holes) => "take a blank card, and punch {holes.positions()}"
  }

  "from {old_mood} to {card.mood()}: {instruction}"
}

fn main() {
  Console.print(visit([], 9))         // from 0 to 9: punch [9]
  Console.print(visit([9], 0))        // from 9 to 0: punch [1, 8]
  Console.print(visit([1, 8, 9], 0))  // from 0 to 0: punch []

  // All 63 positions are punched, so this card can only stay at mood 0.
  full: List<Position> = List.filled_by(63, n => n + 1)
  Console.print(visit(full, 0))  // from 0 to 0: punch []
  Console.print(visit(full, 9))  // from 0 to 9: take a blank card, and punch [9]
}
```

A card that takes the mood is kept, even where a fresh one would take fewer holes. One that refuses
it is replaced by a blank card of the same kind. Either way, `card` is then the one that the visitor
leaves with. After `:replaced`, hand out the blank card even if there's nothing to punch, as for
mood 0 on a checked card.

Check a number from outside with `Mood.of(n)` or `Position.of(n)`, which return none if it's out of
range. Passing one that's out of range panics.

### Writing without replacing
To decide for yourself what happens to a card that refuses a mood, call `write`.

```stet
import fair/petcard { Card, Holes }

fn main() {
  var card = Card.new()
  Console.print("punch {card.write(5).positions()}")  // punch [5]
  Console.print("punch {card.write(0).positions()}")  // punch [1, 4]
  Console.print("punch {card.write(0).positions()}")  // punch []

  // Another booth needs only the holes that it sees.
  var handed_in = Card.from_holes(Holes.at([1, 4, 5]))
  Console.print("mood {handed_in.mood()}")  // mood 0
  new_holes = handed_in.write(5) catch refusal {
    Console.print("time for a new card: {refusal}")
    return
  }

  Console.print("punch {new_holes.positions()}")      // punch [2, 7]
  Console.print("{handed_in.wear().unpunched} left")  // 58 left
}
```

### Visits with a checked card
A checked card is *sound* if it has an even number of holes, and *damaged* if it has an odd number.
Every write leaves it sound, so one fault shows.

A visit goes as above, except that reading or writing a damaged card fails with `Damaged` and
changes nothing. The reader may be at fault, so read the card again. If the damage is real, ask the
visitor for the mood, and `repair` the card. If the repair is refused, write the mood on
`CheckedCard.new()`.

```stet
import fair/petcard { CheckedCard, Damaged, Holes, Refused }

fn main() {
  var card = CheckedCard.new()
  Console.print("punch {card.write(5).positions()}")  // punch [1, 4]

  // A child pokes out position 9, and the next booth tries to write mood 12.
  var handed_in = CheckedCard.from_holes(Holes.at([1, 4, 9]))
  _ = handed_in.write(12) catch failure {
    match failure {
      Damaged(_) => Console.print("damaged: read it again")  // damaged: read it again
      Refused(refusal) => Console.print("time for a new card: {refusal}")
    }
  }

  // A second reading finds the same holes, so the booth asks the visitor, who says the mood was 5.
  Console.print("punch {handed_in.repair(5).positions()}")  // punch [2, 3, 8]
  Console.print("mood {handed_in.mood()}")                  // mood 5
}
```

## The calls
Both kinds of card have these calls. On a damaged card, `mood`, `write` and `write_or_replace`
always fail with `Damaged`.

| Call | What it does |
|-|-|
| `Card.new()`, `CheckedCard.new()` | Makes a blank card. |
| `Card.from_holes(holes)`, `CheckedCard.from_holes(holes)` | Makes a card with those holes. `card.holes` gives them back. |
| `card.mood()` | Reads the mood. |
| `card.write_or_replace(mood)` | Writes the mood, on a fresh card if this one would refuse it. |
| `card.write(mood)` | Changes the mood and returns the new holes, or fails with `Refused`. |
| `card.wear()` | Gives the `punched` and `unpunched` counts, how many moods the next write would refuse (`refused_moods`), and the most holes that it could punch (`most_holes_next`). On a damaged card, those are for the next repair, and `most_holes_next` is 0 if every mood would be refused. |

Only one kind has each of these.

| Call | Kind | What it does |
|-|-|-|
| `card.holes_needed(mood)` | Plain | Returns what `write` would punch, or none if it would refuse. |
| `card.is_sound()` | Checked | Says whether it has an even number of holes. |
| `card.repair(mood)` | Checked | Makes the card sound and read as that mood and returns the new holes, or fails with `Refused`. |
| `card.holes_to_write(mood)`, `card.holes_to_repair(mood)` | Checked | Returns what that call would punch, or fails as it would, and changes nothing. |

`Holes.at(positions)` and `Holes.from_bits(bits)` make a set of holes, which has `positions()`,
`has(position)`, `count()` and `bits`. Bit n of that u64 is position n.

## The limits of the cards
The package only knows the holes that a booth reports. A hole that's stray, missing or misread is a
*fault*. A plain card notices no faults, and a checked card misses any even number of them.

1. **A plain card misses any fault.** Mood 5 with a stray hole at 9 reads as 12, with no warning.
2. **A checked card misses a hole that's punched in the wrong place,** since that's two faults. If
   the punch slips and makes 1 and 5 in place of 1 and 4, the card is sound and reads as 4, not 5.
   Two strays go unnoticed too: holes 1 and 4 with strays at 9 and 10 read as 6.
3. **A punch that jams after an even number of holes leaves a checked card sound,** but with a mood
   that the pet never had.
4. **A card that goes in the wrong way round is read as another card,** and a checked one is still
   sound. Turned around, holes 1 and 4 are seen as 63 and 60, and read as 3, not 5. If that booth
   writes 12, the card reads as 12 there, and as 8 the right way round. Face down is no better.
5. **A reader that sees no holes reports a blank card,** which is sound. If it misses a checked
   card's holes 2 and 7, writing 12 punches 1 and 13, and the next booth reads 9.
6. **A misread can cost a visitor a card that would take the mood.** If the positions that it needs
   are seen as punched, the card is refused or replaced. On a checked card, that takes two misreads.
7. **A repair trusts the mood that it's given,** and so can make a wrong mood look sound. The card
   can't tell which hole is wrong, or what the mood was.
8. **A write or replace never replaces a damaged checked card,** even one that can't be repaired.
   The booth has to start a fresh card itself.
9. **A plain booth's write can damage a checked card.** The holes don't say which kind a card is, so
   all of a fair's booths have to agree on that.

To catch a punch that slipped or jammed, have the booth read the card again after punching, and
write or repair it again if it's wrong. That won't show a card that went in the wrong way round, so
cards should fit only one way.

## The demo and the simulation
    stet build demo/main.stet -o tmp/demo && tmp/demo
    stet build simulation/main.stet -o tmp/simulation && tmp/simulation

The demo follows one pet until its card is refused, and draws the card. The simulation makes a
million visits with random moods, in about 0.05 seconds. They use 24,066 cards, where fresh fields
would use 100,000. It then runs the same moods on checked cards, and uses 37,308 of those. The whole
run takes about 0.1 seconds.

## What's proved
These hold for every card and every mood, and for both kinds of card unless they name one. A checked
card only *reads as* a mood while it's sound.

Reading:
- `Holes.at` holds exactly the positions that it's given. `positions()` lists exactly the holes in a
  set, once each and in ascending order, and `count()` is the length of that list.
- A card reads as the exclusive-or of the labels that `positions()` lists for it, except that a
  checked card with an odd number of holes reports damage.

Writing, and repairing a checked card:
- After a call that succeeds, the card reads as that mood. If a booth punches what `positions()`
  lists for it, the next booth reads that mood from the holes alone. No listed position was a hole
  already.
- The call never closes a hole, and returns exactly the holes that it added.
- It punches the fewest remaining positions that make the card read as the mood. Of several equally
  small sets, it punches the one with the lowest position, then the next lowest, and so on.
- Writing the mood that a card already reads as is never refused, and punches nothing.
- A mood is refused only if no set of the remaining positions, of any size, would do, and the
  refusal names that mood. After a refusal or a report of damage, the card is unchanged.
- `holes_needed`, `holes_to_write` and `holes_to_repair` say just what the call would punch, or that
  it would fail.

Writing or replacing:
- The call always succeeds, unless the card is a damaged checked one.
- The card is kept just when `write` would go through, and then gets the same holes. It's replaced
  only if no set of the remaining positions would do.
- A fresh card has just the holes that `write` gives a blank card of that kind, and the call returns
  those. No card of that kind reads as the mood with fewer.
- If a booth punches the listed positions, in the old card or a blank one as it's told, the next
  booth reads that mood from the holes alone.

Damage to a checked card:
- If a sound card gains or loses any one hole, then `mood`, `write`, `holes_to_write` and
  `write_or_replace` all report damage, and the card is neither punched nor replaced.
- Those calls report damage just when the card is damaged, whatever the mood.
- On a sound card, a repair does just what a write does.

Wear:
- A card with fewer than 32 holes takes any mood with at most two new holes, unless it's damaged.
- A blank plain card takes any 17 moods, and a blank checked card any 16, so both outlast a
  fresh-field card's 10. The holes that those writes punch are never taken for damage.
- All four numbers of `wear()` are exact. So if `refused_moods` is 0, the next write succeeds, and
  that write never punches more than `most_holes_next`. On a damaged card, the same goes for the
  next repair.

Running:
- No call panics, given moods and positions that are in range.
- A booth never hangs while it reads a card, writes, repairs or replaces it, lists the positions to
  punch, or asks for its wear or for the holes that a mood needs.
- `write`, `repair` and `write_or_replace` don't allocate.

### Where the proofs stop
- The proofs start from the holes that a booth reports, so they don't lift any of
  [the limits of the cards](#the-limits-of-the-cards).
- A mood or a position from your program is checked at run time, unless your build proves it to be
  in range.
- The shortest life that a blank plain card can have is between 17 and 21 visits. The 17 is proved,
  and a test has moods that are refused after 21. The exact number isn't known.
- For an undamaged checked card it's exactly 16, since a test has moods that are refused after 16.
  Faults and repairs use up positions too, so a card that has had them may last fewer.
- Running out of memory isn't covered, and `positions()` builds a list. That `write`, `repair` and
  `write_or_replace` don't allocate is checked for this project's builds, and not for JavaScript. To
  check it in yours, put `claim never allocates` on the function that calls them.

## What's only tested
- The wording of a refusal, and of a report of damage.
- The examples on this page, which test/readme.sh runs.
- That a program which says `must not panic` can use the package, which test/caller.sh tries.
- The demo and the simulation, and so the figures for random moods. The time is only measured.

Writes, replacements, repairs and wear are also compared with a slow model (model.tests), which uses
none of the package's code.

## Finding your way in the code
| File | What it has |
|-|-|
| petcard.stet | The module that callers import, and the types that both cards share. |
| holes.stet | The set of holes. |
| kind.stet | The one rule by which both cards choose the best set of holes. |
| plain.stet, checked.stet | Each card's calls, with their claims. |
| encoder.stet, labels.stet | The search for the fewest labels, and the sets of labels that it works on. |
| proved.stet | The claims that are about several calls. |
| proofs/ | The lemmas. |

NOTES.md lists the rules that every change has to keep. To check a change, run
`stet prove --thorough` and `stet test --thorough --scripts`.
