# Notes

## Open questions
None.

## Rules that must always hold
1. The stronger contestant always wins, in the tournament and in a rematch. Strengths never change.
2. I can't see the strengths until the game is over. Nothing that I'm shown depends on them, except through the known results. Giving up the same draw elsewhere reveals the answer, which is no breach of this.
3. My placing is accepted when the known results rule out everyone else, and only then. So a lucky guess is refused, and a placing that was accepted is never wrong.
4. If I play carefully, the allowance is enough, whatever the draw. With witnesses, that's 15 rematches if I move as the hints would, breaking ties my own way.
5. I never get more rematches than the allowance, and a move that's refused costs me nothing.
6. What the screen tells me of a result, a refusal, a hint or a prize is true. When a message tells me to press `p`, it makes plain on whom, and that claim is accepted.
7. Each lead fits exactly one wrestler, and tells me nothing about strengths that the bracket doesn't.
8. Testimony is always true, and I get it only from a witness whom I've found, once from each.
9. I never see the warning that a game can't be won in one that I could still win, even if that would take luck. It changes nothing about what I may do, or how the game ends.
10. At 80 by 24 or more, with no dialog open, the screen says who is at the table whenever someone is, and never otherwise.

## Other rules
- No two contestants are equally strong.
- The draw isn't a fair one. Up to 30 of the strongest are moved to meet someone better before the final, so the silver is seldom deserved.
- A refused claim names a rival who isn't ruled out, or else who beat the nominee.
- Any two contestants without a place may have a rematch, whether or not they've met, unless a chain of wins already gives the result.
- After a rematch, the shortlist's highlight goes to the winner. If just one contender is left, the report names her, whether or not she played.
- A rematch waits for its opponent until Esc, a second `r` (held or refused), a hint, a testimony, an accepted placing or giving up. All of those clear the picks too, except a hint and a refused `r`. No other refused move ends the wait or clears the picks, and nor does closing a dialog.
- "At the table:" has a row of its own, above the picks and the message. Like the picks' row, it's taken from the bracket and the lists.
- The warning takes the place of the title and the number of entrants, where no dialog covers it at 80 by 24. The help describes it without using its words.
- A hint names the two contenders who have the fewest wins, or the only one left, unless it calls for a witness (below). It marks them. Only the first page of the help says that hints are sure to win only from the first move: a hint never does, even under the warning.
- The verdict opens as soon as the game ends, so a last result that loses the game is shown only in the records.
- In the verdict, those who went out in the same round share a place. So the two losing semi-finalists share bronze, which is deserved by the true third or fourth.
- The verdict counts the different hints that were taken. It says how many witnesses testified or, in a game without them, mentions `--witnesses`.
- A new tournament is the draw with the next number, in the same kind of game.
- Nothing is saved. `q` asks first if a game in progress has marks, rematches or a witness who was found.

With `--witnesses`:
- A draw always has the same six leads.
- A lead gives the section, the round, and one or two of: her first name, the surname of someone she beat, and the round in which her conqueror went out. A draw uses each of those six mixes once, except that the conqueror's round stands in for a mix that would single nobody out.
- Clues speak only of the tournament, so a win in a rematch or by testimony never makes anyone fit.
- `w` on the wrong wrestler names the first clue that she fails. A witness can be found, picked and placed like anyone else, in any order.
- Witnesses testify in the order that they were found.
- A record lists rematches and testimony in the order that they came, as "re" and "tes".
- While two or more contend and some witness has yet to testify, a hint calls for a witness if five or more contend or no rematch is left. It names and marks the contenders with the fewest wins, up to five, and doesn't pick them. If no witness is waiting, it names and marks the open lead's witness instead, and goes to her in the bracket if she has a place.
