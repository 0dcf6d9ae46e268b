# Notes

## Rules that must always hold
These are in a visitor's words. They hold for both kinds of card, at booths that treat a card as the
kind that it is. A checked card only reads as a mood while it's sound.

1. After a write, a repair or a replacement, my card reads as that mood, from its holes alone.
2. No booth ever needs one of my holes closed.
3. If my card already reads as my pet's mood, nothing is punched.
4. No booth punches more holes than the mood needs, in my card or in a fresh one.
5. I'm refused only if no set of the remaining positions makes my card read as the mood. After a
   refusal or a report of damage, my card is as it was.
6. From blank, my plain card takes any 17 moods, and my undamaged checked card any 16. So either
   outlasts a card that spends a fresh field on every visit, which holds 10.
7. If my sound checked card gains or loses any one hole, every booth reports damage. None reads a
   mood from it, replaces it, or punches it without being asked to repair it.
8. I never get a fresh card while my own would take the mood. I keep mine, punched just as a write
   would punch it, even where a fresh one would take fewer holes.
9. A fresh card is of the same kind as my old one, and none of my old card's holes carry over.

## Other rules
- A blank card reads as mood 0, and every set of holes is a valid plain card.
- A refusal is for one mood. The same card may still take another, but a write or replace hands out
  a fresh card all the same.
- A damaged card has no mood to repeat, so a repair of one always punches at least one hole.
- A position that's listed twice in `Holes.at` is one hole.
- `Holes.from_bits` returns none if bit 0 is set, since there's no position 0.
