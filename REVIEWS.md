# Reviews

The owner has settled all five questions below. The warning still goes by the known results alone, and the other four were mended.

## 2027-01-08, at 8089e74
**No bug was found.**

### What was tried
All but the last used the built program, on a terminal.
- 400 whole games at full size, from careful to careless, two thirds of them with witnesses. After each of about 12,000 moves, the report, the rematches left, the number of contenders and the warning were compared with a model written for this review. Leads were solved from the screen, and each verdict's true order was checked. The warning was never early or late, and none of the 174 games that showed it was won.
- About 112,000 random keys, clicks, turns of the wheel and pastes, with resizes from 1 by 1 to 400 by 150, and then Ctrl-C. Nothing crashed or hung.
- The fullest screen at 80 by 24, with a lead, five picks and a two-row hint, and then both pages of the help. Also 2,000 marks, moves after the game, `n` after the last draw number, bad arguments and no terminal.
- The test that the warning is never late, on 1,600 more games with 16 to 2,048 entrants and one to six witnesses.

### For the owner to decide
Both are deliberate, and in NOTES.md, but could cost a player time.
1. **Should a game that only the hidden strengths make hopeless go without a warning?** With `--witnesses 12`, waste all 15 rematches as the ticket's cases do. The real strengths now need one more rematch than there is, but other strengths would allow a win, so there's no warning. A player who then asks about the five with the fewest wins hunts down five witnesses before it comes. Without witnesses, draw 12 is really lost at the 19th wasted rematch, and the warning comes at the 27th. An earlier warning would tell her something about the strengths, against rule 2.
2. **Should a hint say when hints can no longer win?** On draw 12, waste 27 rematches and press `h`. Below the warning, it still says "Hint: rematch Zara Tangan and Priya Yarram", and counts as a hint. The ticket asks for that. But hints also read just the same in the games above, before any warning, and neither they nor the help say that they're sure to win only if she has played that way from the start.

## 2027-01-08, at efd0f20
**No bug was found.** The last review tried the rules and the warning, so this one tried the screen, the mouse and the terminal.

### What was tried
All of it used the built program, on a terminal.
- Draws 0, 12 and 4294967295, after giving up: every entrant's record and true place was read from the screen. The names differ, the places run from 1st to 16,384th, and the stronger won every match.
- About 75,000 screens of random keys, clicks and turns of the wheel, in 107 games on those draws, at ten sizes from 80 by 24 to 240 by 70 and 300 by 24. The drawn bracket, reports and testimony agreed with what was read above, and the badges with each other and the picks. Outside a dialog, just one name was highlighted, and the lead's box gave its section. The last row never showed a caught panic, which wouldn't have ended the program.
- Each of those games' last screen was the same after Ctrl-L. For 60 of them, it was also the same when the keys came 100 at a time.
- Ctrl-Z with a resize before `fg`, a closed terminal, four signals, `NO_COLOR`, other values of `TERM`, and other codes for Home, End, Enter and Backspace. Also 1,000 by 300 (32 ms a key) and 300 new tournaments in a row (under 10 MB).

### For the owner to decide
None of these breaks a rule, but each could trip a player. The last review's two questions are still open.
1. **Should a rematch that's waiting for an opponent stay in view, as the picks do?** With `--witnesses 12`, press Enter, Left four times, Home and `r`. Tariq Belrey is at the table. After End and `w`, nothing on the screen says so. Then `1` and `r`, meant to begin a rematch, holds one at once: "Tariq Belrey outlasts Zara Tangan", and 14 are left. It goes the other way too: a refused `p` calls off a waiting rematch without saying so, which costs nothing.
2. **Should "press p on that name" give the name?** On draw 12, mark the champion's record. From the shortlist, match Nico Gardon with Priya Yarram, and then with the other twelve, ending with Yusuf Darrey. The report is "Nico Gardon pins Yusuf Darrey, who went further in the tournament! Just one contender for 2nd is left: press p on that name." The highlight is on Nico Gardon, but the contender is Priya Yarram, and `p` is refused. That costs nothing.
3. **Should Ctrl-H go back too?** Some terminals send it for Backspace, and there the key does nothing. On draw 12, Enter, `1`, Enter and Ctrl-H stays on Zara Tangan.
