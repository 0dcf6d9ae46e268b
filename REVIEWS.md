# Reviews

## 2027-01-06, of 18a87b3
No bug was found.

### What was tried
All of it ran in a separate program that added the package with `stet add`, except for the last item.
- All 64 moods on 14,097 cards, against a new model in Python: reading, writing, repairing, write or
  replace, looking ahead and wear, on both kinds of card. Every answer and every card left behind
  matched, ties included. The cards were all those within two holes of blank or full, random ones
  with each number of holes, and ones built to refuse many moods or to need six holes.
- Moods and positions of -1, 0, 63, 64, 261 and the largest Int. Those out of range panic, as
  README.md says, and none wraps around. `Mood.of` and `Position.of` return none for them.
- Positions that are repeated or out of order, and a list of 10 million, which takes 0.04 seconds.
- Closing or forging a hole from outside the package, and ignoring the result of a write or replace
  without saying so. None of those compiles.
- `claim never allocates` on a caller, as README.md suggests. It passes.
- The README's examples, the demo and the simulation. They print what README.md says.

A JavaScript build wasn't tried.

### For the owner to decide
These follow from limits that README.md or NOTES.md gives, so they aren't bugs. But each could hurt
a visitor. The worst is first.

1. **A checked card misses one hole that's punched in the wrong place,** since that's two faults.
   Mood 5 asks for holes 1 and 4. If the punch slips and makes 1 and 5, the card is sound and reads
   as 4. Two strays go unnoticed too: 1, 4, 9 and 10 read as 6. Should booths have to read a card
   again after punching it?
2. **A plain card misses any fault.** Mood 5 with a stray hole at 9 reads as 12, with no warning.
3. **A misread can cost a visitor a card that would take the mood.** A plain card with every position
   punched but 5 is kept for mood 5. If the reader sees 5 as punched too, it's replaced. A checked
   card needs two misreads: with all but 1, 2 and 4 punched it's kept for mood 7, but if 1 and 2 are
   seen as punched, it's replaced. Should a booth read the card again before it hands out a fresh one?
4. **A write or replace never replaces a damaged checked card, even one that can't be repaired.**
   With all 63 positions punched, mood 9 fails with `Damaged`, a repair is refused, and `wear()` says
   that all 64 moods would be. The booth has to start a fresh card by itself. This is the open
   question in NOTES.md.
5. **A repair makes a wrong mood look sound.** Mood 5 with a stray at 9 (holes 1, 4 and 9), repaired
   to 6, punches 10 and then reads as 6.
6. **A plain booth can damage a checked card.** On holes 1 and 4, a plain write of 12 punches just 9,
   and checked booths then report damage.
