# Notes

## Open questions
- Must a card outlast a fresh-field card on average, or always? Taken as always, against a card with
  the same positions and moods. That one holds 10 visits: 63 positions, at 6 for each field.

## Rules that must always hold
1. My card reads back as the last mood written, from its holes alone.
2. No booth ever needs one of my holes closed.
3. If my pet's mood hasn't changed, nothing is punched.
4. No booth punches more holes than the change needs.
5. I'm turned away only if no set of the remaining positions gives the new mood, and then my card is
   as it was.
6. My card outlasts one that spends a fresh field on every visit, whatever moods my pet has.
