# Notes

## Open questions
- Is "sixteen thousand" exact? It's taken as 16,384, which fills 14 rounds with no byes.
- Who officially came third and fourth? There's no play-off, so the two losing semi-finalists share bronze.

## Rules that must always hold
1. The stronger contestant always wins, in the tournament and in a rematch.
2. Strengths never change, and I can't see them until the game is over.
3. My placing is accepted when the known results rule out everyone else, and only then. A lucky guess is refused.
4. A placing that was accepted is never wrong.
5. If I play carefully, the allowance is enough, whatever the draw.
6. I never get more rematches than the allowance, and a move that's refused costs me nothing.
