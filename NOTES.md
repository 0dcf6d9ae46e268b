# Notes

## Open questions
- Must a card outlast a fresh-field card on average, or always? Taken as always, against a card with
  the same positions and moods. That one holds 10 visits: 63 positions, at 6 for each field.
- Should a booth notice a stray, misread or missing hole? Taken as no, since the spec makes the mood
  the exclusive-or of all the holes. So such a card reads as another mood, with no warning: holes 5
  and a stray 9 read as 12, and a punch that jams after the first of two holes leaves a mood that was
  never written. Noticing would take check bits, and so fewer moods, fewer visits or a larger card.

## Rules that must always hold
1. My card reads back as the last mood written, from its holes alone.
2. No booth ever needs one of my holes closed.
3. If my pet's mood hasn't changed, nothing is punched.
4. No booth punches more holes than the change needs.
5. I'm turned away only if no set of the remaining positions gives the new mood, and then my card is
   as it was.
6. My card outlasts one that spends a fresh field on every visit, whatever moods my pet has.

## Other rules
- A blank card reads as mood 0, and every set of holes is a valid card. A stray hole can't be
  detected: it changes the mood.
- If several sets of holes are equally small, the one with the lowest position is punched, then the
  one with the next lowest, and so on. So every booth makes the same choice.
- A refusal is for one mood. The same card may still take another.
- A position that's listed twice in `Holes.at` is one hole.
- `Holes.from_bits` returns none if bit 0 is set, since there's no position 0.
