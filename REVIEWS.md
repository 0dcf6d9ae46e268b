# Reviews

## 2027-01-06, of 18a87b3
No bug was found.

### What was tried
All of it ran in a separate program that added the package with `stet add`, except for the last item.
- All 64 moods on 14,097 cards, against a new model in Python: reading, writing, repairing, write or
  replace, looking ahead and wear, on both kinds of card. Every answer and every card left behind
  matched, ties included. The cards were all those within two holes of blank or full, random ones
  with each number of holes, and ones built to refuse many moods or to need six holes.
- Moods and positions of -1, 0, 63, 64, 261 and the largest Int. Those out of range panic, as
  README.md says, and none wraps around. `Mood.of` and `Position.of` return none for them.
- Positions that are repeated or out of order, and a list of 10 million, which takes 0.04 seconds.
- Closing or forging a hole from outside the package, and ignoring the result of a write or replace
  without saying so. None of those compiles.
- `claim never allocates` on a caller, as README.md suggests. It passes.
- The README's examples, the demo and the simulation. They print what README.md says.

A JavaScript build wasn't tried.

### For the owner to decide
These follow from limits that README.md or NOTES.md gives, so they aren't bugs. But each could hurt
a visitor. The worst is first.

1. **A checked card misses one hole that's punched in the wrong place,** since that's two faults.
   Mood 5 asks for holes 1 and 4. If the punch slips and makes 1 and 5, the card is sound and reads
   as 4. Two strays go unnoticed too: 1, 4, 9 and 10 read as 6. Should booths have to read a card
   again after punching it?
2. **A plain card misses any fault.** Mood 5 with a stray hole at 9 reads as 12, with no warning.
3. **A misread can cost a visitor a card that would take the mood.** A plain card with every position
   punched but 5 is kept for mood 5. If the reader sees 5 as punched too, it's replaced. A checked
   card needs two misreads: with all but 1, 2 and 4 punched it's kept for mood 7, but if 1 and 2 are
   seen as punched, it's replaced. Should a booth read the card again before it hands out a fresh one?
4. **A write or replace never replaces a damaged checked card, even one that can't be repaired.**
   With all 63 positions punched, mood 9 fails with `Damaged`, a repair is refused, and `wear()` says
   that all 64 moods would be. The booth has to start a fresh card by itself. This is the open
   question in NOTES.md.
5. **A repair makes a wrong mood look sound.** Mood 5 with a stray at 9 (holes 1, 4 and 9), repaired
   to 6, punches 10 and then reads as 6.
6. **A plain booth can damage a checked card.** On holes 1 and 4, a plain write of 12 punches just 9,
   and checked booths then report damage.

## 2027-01-06, second review, of ab677e2
No bug was found.

### What was tried
The first review tried single calls, so this one tried whole histories and other builds.
- 180,384 steps on both kinds of card, from a separate program, against another new model in Python.
  Every answer, card and wear report matched. In 100,000 of the steps, four visitors took turns at
  writes, repairs, replacements and looking ahead, with faults of one to three holes among them. The
  rest tried every mood on cards that are nearly full, that have about half their holes and refuse
  half the moods, or whose bits are near 2^31, 2^53 or 2^63.
- Those steps in five builds: plain, development, `--min`, release, and JavaScript by
  `stet run --js`. All five print the same.
- 24,576 calls of write or replace from Python, through a small wrapper. All matched the model, and
  numbers that are out of range were turned away.
- Releasing the package, `stet prove deps` in a caller's project, and releasing a caller that has
  `must not panic` and claims that its card reads back. All pass.
- Eight runs of a million visits, on several cores at once. They match the same runs made in turn.
- Speed, on six cards from blank to full. A write or replace, a repair and two wear reports take
  under 4 microseconds together. The demo and the simulation print the same figures as before the
  ticket (4bf9217), and the plain card's million visits take about as long.

Wasm and a release build for JavaScript weren't tried.

### For the owner to decide
The six points above still stand. These also follow from limits that README.md gives, so they aren't
bugs. But in each, one ordinary mishap makes an even number of faults, so a checked card is sound and
has the wrong mood. The worst is first.

1. **A card that goes in the wrong way round is still sound.** In the demo's layout, holes 1 and 4
   (mood 5) are seen as 63 and 60 if the card is turned around, and read as 3. Face down, they're 9
   and 6, and read as 15. Writing 12 on the turned card punches 1 and 14. It then reads as 12 in that
   booth, so reading it again doesn't help, and as 8 the right way round. Should the cards have a cut
   corner, so that they only fit one way?
2. **A reader that sees no holes reports a sound, blank card.** With holes 2 and 7 (mood 5) unseen,
   writing 12 punches 1 and 13, and the next booth reads 9. Should booths test their readers?
3. **A punch that jams after an even number of holes leaves a mood that the pet never had.** With all
   but 1, 2, 4, 8, 16, 32 and 63 punched (mood 0), mood 4 asks for six holes. If just 1 and 2 are
   made, the card reads as 3. Reading it again after punching would show that.
