# Notes

## Open questions
- Should a write or replace ever replace a *damaged* checked card? It was asked to hand out a fresh
  card whenever the write doesn't go through, and a write to a damaged card never does. But rule 7
  says that every booth reports damage, and rule 10 that the card is then as it was. The reader may
  also be at fault, and then a fresh card would break rule 12. So for now it reports damage and
  changes nothing, even if no repair could give the mood.

## Rules that must always hold
For a plain card:
1. My card reads back as the last mood written, from its holes alone.
2. No booth ever needs one of my holes closed.
3. If my pet's mood hasn't changed, nothing is punched.
4. No booth punches more holes than the change needs.
5. I'm turned away only if no set of the remaining positions gives the new mood, and then my card is
   as it was.
6. My card always outlasts one that spends a fresh field on every visit, whatever moods my pet has.
   That one holds 10 visits: 63 positions, at 6 for each field.

For a checked card, at booths that treat it as one:

7. If my sound card gains or loses any one hole, every booth reports damage. None reads a mood from
   it, or punches it without being asked to repair it.
8. After a write or a repair, my card is sound and reads as that mood from its holes alone. No hole
   is closed, and no more are punched than needed.
9. If my card is sound and my pet's mood hasn't changed, nothing is punched.
10. I'm refused only if no set of the remaining positions leaves my card sound and reading as the
    mood. After a refusal or a report of damage, my card is as it was.
11. My undamaged card takes any 16 moods from blank, so it too outlasts a fresh-field card.

For a write or replace, on either kind of card:

12. I never get a fresh card while my own would take the mood. I keep mine, punched just as a write
    would punch it, even where a fresh one would take fewer holes.
13. A fresh card is of the same kind as my old one, and reads as the new mood from its holes alone,
    with no more holes than that needs. None of my old card's holes carry over.

## Other rules
- A blank card reads as mood 0, and every set of holes is a valid card. A plain card can't detect a
  stray hole: it changes the mood.
- If several sets of holes are equally small, the one with the lowest position is punched, then the
  one with the next lowest, and so on. So every booth makes the same choice.
- A refusal is for one mood. The same card may still take another, but a write or replace hands out
  a fresh card all the same.
- A write to a damaged card reports damage whatever the mood, even one that a repair would refuse.
- A damaged card has no mood to repeat, so a repair of one always punches at least one hole.
- If a damaged card can't be repaired to any mood, its wear gives 0 as the most holes next.
- A position that's listed twice in `Holes.at` is one hole.
- `Holes.from_bits` returns none if bit 0 is set, since there's no position 0.
