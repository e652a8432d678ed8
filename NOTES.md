# Notes

## Open questions
- Is "sixteen thousand" exact? It's taken as 16,384, which fills 14 rounds with no byes.
- Who officially came third and fourth? There's no play-off, so the two losing semi-finalists share bronze.
- Should a draw's number be hidden until the game is over? It's shown, so a player can give up the same draw in another window and read the answer. That's taken as her own choice, and not as a breach of rule 2: she still has to prove each place. To hide it, `n` would have to pick a random draw too.
- Should the verdict wait for a key? It opens as soon as the game ends, so the result of a last rematch that loses the game is shown only in the two records.

## Rules that must always hold
1. The stronger contestant always wins, in the tournament and in a rematch.
2. Strengths never change, and I can't see them until the game is over. Nothing that I'm shown depends on them, except through the known results.
3. My placing is accepted when the known results rule out everyone else, and only then. A lucky guess is refused.
4. A placing that was accepted is never wrong.
5. If I play carefully, the allowance is enough, whatever the draw.
6. I never get more rematches than the allowance, and a move that's refused costs me nothing.
7. What the screen tells me of a result, a refusal, a hint or a prize is true.

## Other rules
- No two contestants are equally strong.
- Places are claimed in order: second, third, fourth.
- A refused claim names a rival who isn't ruled out, or else who beat the nominee.
- Any two contestants without a place may have a rematch, whether or not they've met, unless a chain of wins already gives the result.
- The game is lost when no rematch is left and the next place still has two contenders or more. There's no earlier warning that it can't be won.
- A hint names the two contenders who have the fewest wins, or the only one left. It marks them and costs no rematch. The verdict counts the different hints that were taken. Hints may not rescue a game in which other pairs have met.
- The draw isn't a fair one. Up to 30 of the strongest are moved to meet someone better before the final, so the silver is seldom deserved.
- In the verdict, those who went out in the same round share a place, and a bronze is deserved by the true third or fourth.
- A new tournament is the draw with the next number.
- Nothing is saved. `q` asks first if a game in progress has marks or rematches.
