# Reviews

## 2027-01-08, at 8089e74
**No bug was found.**

### What was tried
All but the last used the built program, on a terminal.
- 400 whole games at full size, from careful to careless, two thirds of them with witnesses. After each of about 12,000 moves, the report, the rematches left, the number of contenders and the warning were compared with a model written for this review. Leads were solved from the screen, and each verdict's true order was checked. The warning was never early or late, and none of the 174 games that showed it was won.
- About 112,000 random keys, clicks, turns of the wheel and pastes, with resizes from 1 by 1 to 400 by 150, and then Ctrl-C. Nothing crashed or hung.
- The fullest screen at 80 by 24, with a lead, five picks and a two-row hint, and then both pages of the help. Also 2,000 marks, moves after the game, `n` after the last draw number, bad arguments and no terminal.
- The test that the warning is never late, on 1,600 more games with 16 to 2,048 entrants and one to six witnesses.

### For the owner to decide
Both are deliberate, and in NOTES.md, but could cost a player time.
1. **Should a game that only the hidden strengths make hopeless go without a warning?** With `--witnesses 12`, waste all 15 rematches as the ticket's cases do. The real strengths now need one more rematch than there is, but other strengths would allow a win, so there's no warning. A player who then asks about the five with the fewest wins hunts down five witnesses before it comes. Without witnesses, draw 12 is really lost at the 19th wasted rematch, and the warning comes at the 27th. An earlier warning would tell her something about the strengths, against rule 2.
2. **Should a hint say when hints can no longer win?** On draw 12, waste 27 rematches and press `h`. Below the warning, it still says "Hint: rematch Zara Tangan and Priya Yarram", and counts as a hint. The ticket asks for that. But hints also read just the same in the games above, before any warning, and neither they nor the help say that they're sure to win only if she has played that way from the start.
