# Who Was Really Second

This is a deduction game for the terminal. 16,384 arm wrestlers have fought a knockout, and silver went to the losing finalist. But someone better may have met the champion in an early round. You search the bracket, mark the contenders, and prove who was really second, third and fourth with only 39 rematches. Then you see how far off the prizes were.

## Building and running it
You need the Stet toolchain, and a UTF-8 terminal of 80 by 24 or more. Run these at the top of the project:

    stet build
    tmp/main                  # a random tournament
    tmp/main 12               # draw 12, which is the same every time
    tmp/main --witnesses 12   # the same names and results, with witnesses to track down

## A first rematch
Start `tmp/main 12` on a terminal of 80 by 24.

1. Press Enter to close the help.
2. Press `1` to go to the champion's record. Only the 14 whom Rex Foxock beat could be second.
3. Press Space 14 times to mark them all, and then Home to go back to the top of the record.
4. Press Tab to go to your shortlist.
5. Press `r`, Down and `r` to hold a rematch between the first two.

The screen now looks like this. Zara Tangan has lost, so 13 contenders are left.

```text
WHO WAS REALLY SECOND  16,384 entrants, draw 12               Rematches left: 38
1st Rex Foxock   2nd: 13 contenders   3rd ?   4th ?
       Semi-final     Final          Champion       ╭ Rex Foxock ──────────────╮
⠀⠀⠀⠀⠀⠀                                             ▒│Proved 1st                │
⣀⣀⣀⣀⠀⠀                                             ▒│R1  beat    ◇Zara Tangan ┃│
⣿⣿⣒⣚⢹⢤                                             ◆│R2  beat    ◆Priya Yarram┃│
⣿⣿⣒⣚⠉⢸◆Yusuf Darrey ┐                              ▒│R3  beat    ◆Bruno Cobdon │
⣿⣿⣒⣚⢹⠼              │                              ▒│R4  beat    ◆Kai Belham   │
⣛⣛⣒⣚⠉⠀              ├◆Yusuf Darrey ┐               ▒│R5  beat    ◆Iris Hartrey │
⣿⣿⣒⣚⢹⢤              │              │               ▒│R6  beat    ◆Malik Dunman │
⣿⣿⣒⣚⠉⢸ Kit Pening ──┘              │               ▒╰──────────────────────────╯
⣿⣿⣒⣚⢹⠼                             │               ▒╭ Shortlist ───────────────╮
⣛⣛⣒⣚⠉⠀                             ├★Rex Foxock    ▒│◆Priya Yarram 2 wins     ┃│
⣿⣿⣒⣚⢹⢤                             │               ▒│◆Bruno Cobdon 2 wins     ┃│
⣿⣿⣒⣚⠉⢸◆Dara Dungan ─┐              │               ◆│◆Kai Belham   3 wins     ┃│
⣿⣿⣒⣚⢹⠼              │              │               ▒│◆Iris Hartrey 4 wins     ┃│
◆◆◆◆⠉⠀              ├★Rex Foxock ──┘               ◆│◆Malik Dunman 5 wins      │
⣿⣿⣒⣚◆⢤              │                              ★│◆Theo Bargan  6 wins      │
⣿⣿⣒⣚⠉◆★Rex Foxock ──┘                              ▒│◆Zeke Tolham  7 wins      │
⣿⣿⣒⣚⢹⠼                                             ◆│◆Nico Gardon  8 wins      │
⠛⠛⠒⠚⠉⠀                                             ▒╰──────────────────────────╯
Priya Yarram outlasts Zara Tangan.

+- zoom  tab pane  enter follow  space mark  r rematch  p place  h hint  ? help
```

## Playing
The stronger wrestler always wins, so a loss to anyone who has no place yet rules a wrestler out of the next place. Those who aren't ruled out are the contenders. You claim second, then third, then fourth, and the committee accepts a name only when everyone else is ruled out. You lose if your rematches run out while two or more still contend.

You may need every rematch, so match the contenders who have the fewest wins first. A hint costs no rematch, but hints are sure to win only if you follow them from your first move.

| Key | What it does |
|-|-|
| Arrows, PgUp, PgDn, Home, End | Move through the bracket or a list |
| `+` `-` | Zoom in and out. `=` is the same as `+` |
| Tab | Go from the bracket to the record to the shortlist |
| Enter, Backspace | Follow the highlighted name, and go back. Ctrl-H is the same as Backspace |
| `1` to `4` | Go to whoever has that place |
| Space | Mark a name: ◆ if it could take the next place, and ◇ if it's ruled out |
| `r` on one name and then another | Hold a rematch. Until then, "At the table:" names the first, and Esc calls it off |
| `p` | Claim the next place for a name |
| `h`, `g`, `?`, `q` | Hint, give up, help, quit |
| `v`, `n` | After the game: the verdict again, or a new tournament |

### With witnesses
`--witnesses` leaves you only 15 rematches, and hides six witnesses in the bracket. One lead is open at a time. On draw 12, this is the first:

```text
╭ Witnesses: 6 hidden, 0 waiting ──────────────────╮
│Lead: in Vera Darsey's section, out in round 7,   │
│      first name Gil, beat a Foxcot               │
│Rex Foxock is in Rex Foxock's section.            │
╰──────────────────────────────────────────────────╯
```

A section is the 1,024 entrants from whom one of the last sixteen came, and goes by her name. Find her under Round 11, go left to the lead's round, and read the records up and down that column. The box's last line says which section the highlighted name is in.

| Key | What it does |
|-|-|
| `w` | Find the witness, if this name fits the lead. She waits until you want her |
| `a` | Pick or unpick a contender, up to five. A pick shows as ●, and Esc drops them all |
| `t` | Have a waiting witness put your picks in order. That uses her up, and costs no rematch |

Each in a testimony counts as having beaten the next, which their records show as `tes`. While five or more contend, ask about the five who have the fewest wins. Otherwise match the two who have the fewest. You lose only if two or more still contend when no rematch is left and all six have testified.

### When you can't win any more
In both kinds of game, the top row then says "This game can't be won. Press g to give up." until the game ends. It's only a warning: you may play on, and claim any place that you can prove.

It comes at the very move after which no way of going on could win, even if every result still unknown went your way. That counts the rematches and witnesses that are left, and what third and fourth will need. It goes only by what you know, so as to give no strength away. While you could still win by luck there's no warning, even if the hidden strengths won't give you that luck. So its absence doesn't promise a win, and the move that throws a game away may also be the one that ends it.

## What's proved, and what's only tested
What's proved holds for every draw. The proofs cover what the rules answer. That the keys make the moves you meant, and that the screen shows the answers rightly, is only tested. Many of those tests read the screen and compare it with a plain model of the game, which is written apart from the rules.

### The results are true
**Proved.** The stronger contestant wins every match and rematch. No move changes a strength or takes back a result, and none changes a game that's over. A record holds all of a contestant's results and no others, each with the right winner, and says rightly whether it came from a given round, a rematch or a testimony.

**Only tested.** A record lists each match once, and in order. The reports, records and "at best" places on the screen agree with the model, in small games and at full size. So does the drawn bracket, with 16 entrants and, as it's panned and zoomed, at full size. The shortlist and the header are checked with 8 entrants.

### A placing takes proof, and never luck
**Proved.** While the game is on, a placing is accepted if and only if everyone else without a place has lost to someone without one. No accepted placing is wrong, and none is lucky: it would be right for any strengths that fit the known results. For all that those results show, any contender could take the open place.

**Only tested.** A message that says to press `p` makes plain on whom, and that claim is then accepted.

### Careful play always wins
**Proved.** Without witnesses, you prove all three places within the allowance if, from your first move, you always match the two contenders with the fewest wins. That's what the hints advise. You may break ties as you like, and no such move is refused. With witnesses, the same holds within 15 rematches if, from your first move, you play as the hints would. You never get more rematches than the allowance. You run out and lose just when no rematch is left, every witness has testified and no place can be claimed.

**Only tested.** The allowance comes to 39, or 15 with witnesses. The hints on the screen agree with the model, in small games and at full size, and a player who goes only by the names in them wins. Without witnesses, the hints are sure to win wherever any way of pairing the contenders is, whichever of them have met so far. Every such position is tried with 8 and 16 entrants.

### A refused move costs nothing
**Proved.** A refused move, a hint or a placing costs no rematch and no witness. The reason that the referee gives for a refusal is true, including who is already known to be stronger than whom. A refused placing, search or testimony changes nothing but the message, and picking changes only that and the picks. So none of them calls off a rematch that's waiting for an opponent.

**Only tested.** A rematch whose result is already known is always refused. The refusals on the screen agree with the model, in small games and at full size. That includes the refusal of a first `r`, which never reaches the referee.

### Nothing gives a strength away
**Proved.** You learn nothing about strengths beyond who won each match and rematch, and the order in each testimony. Two games with the same known results get the same names, leads, message, warning, marks and cursor, as they open and after any rematch, placing, hint, search, pick or testimony. The true places are withheld until the game is over.

**Only tested.** Two such games draw the same screens, colors included, in small games and at full size.

Nothing hides what the draw's number gives away. The strengths, names and leads all come from it, so anyone can learn the answer by giving up the same draw in another window.

### Leads can be solved, and witnesses tell the truth
**Proved.** The six witnesses are in different sections, never met the champion, and went out in rounds 7, 7, 6, 6, 5 and 4. You find one only by naming the open lead's witness. You get testimony if and only if the game is on, a witness is waiting, and you've picked two to five contenders. It's true, and is about just those whom you picked. It uses up that witness, and no rematch.

**Checked as each lead is made.** The program checks against the whole field that the lead fits its witness and nobody else.

**Only tested.** A lead can always be made, even when everyone has the same name. Its clues mean what the screen says, and a wrong name is refused with a clue that she really fails. For that, leads are read from the screen and solved against the model.

### The warning can be trusted
**Proved.** The warning is never false: once it's due, no moves prove all three places, whatever strengths fit the known results. It stays due until the game is over, and no longer.

**Only tested.** The warning is never late. With 4 and 8 entrants, it's compared with a search of every way to go on. In random games up to full size, the move that brought it is taken back and the game is then won, with strengths that fit. The screen shows it just when it's due, and it hides no report, place, pick or lead. Moves, hints and endings are the same with it, as the referee and the hints never read it.

### The verdict is right
**Proved.** After the game, the true places follow the strengths, and agree with the placings that were accepted. The count of places by which a prize was too high or too low is right, given the places that the prize stands for.

**Only tested.** The official prizes go to the right wrestlers and stand for the right places. The verdict on the screen agrees with the model, in small games and at full size.

### The keys do what you meant, and what you need stays in view
**Only tested.** The keys act on the highlighted name, and no other key or click changes a result or gives back a rematch. Ctrl-H does just what Backspace does. The picks are cleared, and a wait for an opponent ends, just when NOTES.md says. After random keys and clicks, "At the table:" names whoever is waiting, and hides no report, pick, lead, place or warning. The lead, the counts of witnesses and the highlighted name's section stay in view. The help shows whole at 80 by 24, below the top row. The names, the layout and the examples on this page are tested too.

### Where the proofs stop
They don't rule out a crash, except in the rules and the hints' advice during a game that's played as the hints would. Elsewhere, indexes and arithmetic that the compiler can't prove safe are checked at run time. They also take it on trust that some unproved library code works as its authors say.

## The code
`stet prove --thorough` proves the claims, and `stet test --thorough --scripts` runs the tests. NOTES.md lists the rules that must always hold. Each module below is a .stet file in src/.

| The rules | What it holds |
|-|-|
| `draw`, `names` | They deal the hidden strengths, and invent the names. |
| `bracket` | It plays the tournament, and keeps its results. |
| `evidence` | It holds what the player knows, and works out what follows. |
| `leads`, `witnesses` | They choose the witnesses and their clues, and count those who were found and heard. |
| `game` | It's the referee, which alone keeps the strengths. |
| `advice` | It finds a careful player's next move, which is what a hint says. |
| `outlook`, `workload` | `outlook` says when a game can't be won, by the sums in `workload`. |
| `prizes` | It says what the committee gave, and how far off that was. |

| The interface | What it holds |
|-|-|
| `main` | It reads the command line and takes over the terminal. |
| `app` | It holds the interface's state, and makes the player's moves. |
| `camera` | It says which part of the bracket is in view. |
| `keyboard` | It says what each key does while no dialog is open. |
| `view` | It lays out the screen, and draws the rows above and below the panes. |
| `chart`, `sidebar`, `lead_box` | They draw the bracket, the record with the shortlist, and the open lead. |
| `dialogs` | It has the help, the verdict and the two questions, each with its keys. |
| `wording`, `looks` | They have the messages and the words for clues, and the colors and badges. |

| The proofs | What it proves |
|-|-|
| `careful_play` | A careful player always wins within the allowance. |
| `lost_causes` | A game that gets the warning really is lost. |
| `secrecy` | The interface's state gives no strength away. |
| `refusals` | A refused placing, search or testimony changes only the message. |

Other claims stand beside the code that they're about.

A module's own tests, if it has any, are in the .tests file of the same name, or at the foot of `names` and `wording`. Subjects that span several modules have files of their own in src/: `endings.tests`, `help.tests`, `hints.tests`, `picks.tests`, `table.tests`, `verdict.tests`, `warning.tests`, and `readme.tests` for this page's examples. The tests share three helpers. `player.tests` types and reads the screen, `samples.tests` has the sample tournaments, and `model.tests` is the plain model. test/run.stet types into the built program on a terminal.
