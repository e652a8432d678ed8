# Who Was Really Second

A deduction game for the terminal. 16,384 arm wrestlers have fought a knockout, and silver went to the losing finalist. Search the bracket, mark the contenders, and prove who was really second, third and fourth with only 39 rematches. Then see how far off the prizes were.

```text
WHO WAS REALLY SECOND  16,384 entrants, draw 12               Rematches left: 38
1st Rex Foxock   2nd: 13 contenders   3rd ?   4th ?
       Semi-final     Final          Champion       ╭ Rex Foxock ──────────────╮
⠀⠀⠀⠀⠀⠀                                             ▒│Proved 1st                │
⣀⣀⣀⣀⠀⠀                                             ▒│R1  beat    ◇Zara Tangan ┃│
⣿⣿⣒⣚⢹⢤                                             ◆│R2  beat    ◆Priya Yarram┃│
⣿⣿⣒⣚⠉⢸◆Yusuf Darrey ┐                              ▒│R3  beat    ◆Bruno Cobdon │
⣿⣿⣒⣚⢹⠼              │                              ▒│R4  beat    ◆Kai Belham   │
⣛⣛⣒⣚⠉⠀              ├◆Yusuf Darrey ┐               ▒│R5  beat    ◆Iris Hartrey │
⣿⣿⣒⣚⢹⢤              │              │               ▒│R6  beat    ◆Malik Dunman │
⣿⣿⣒⣚⠉⢸ Kit Pening ──┘              │               ▒╰──────────────────────────╯
⣿⣿⣒⣚⢹⠼                             │               ▒╭ Shortlist ───────────────╮
⣛⣛⣒⣚⠉⠀                             ├★Rex Foxock    ▒│◆Priya Yarram 2 wins     ┃│
⣿⣿⣒⣚⢹⢤                             │               ▒│◆Bruno Cobdon 2 wins     ┃│
⣿⣿⣒⣚⠉⢸◆Dara Dungan ─┐              │               ◆│◆Kai Belham   3 wins     ┃│
⣿⣿⣒⣚⢹⠼              │              │               ▒│◆Iris Hartrey 4 wins     ┃│
◆◆◆◆⠉⠀              ├★Rex Foxock ──┘               ◆│◆Malik Dunman 5 wins      │
⣿⣿⣒⣚◆⢤              │                              ★│◆Theo Bargan  6 wins      │
⣿⣿⣒⣚⠉◆★Rex Foxock ──┘                              ▒│◆Zeke Tolham  7 wins      │
⣿⣿⣒⣚⢹⠼                                             ◆│◆Nico Gardon  8 wins      │
⠛⠛⠒⠚⠉⠀                                             ▒╰──────────────────────────╯
Priya Yarram outlasts Zara Tangan.

+- zoom  tab pane  enter follow  space mark  r rematch  p place  h hint  ? help
```

## Running it

    stet build
    tmp/main                  # a random tournament
    tmp/main 12               # draw 12, which is the same every time
    tmp/main --witnesses 12   # the same tournament, with witnesses to track down

It's laid out for a UTF-8 terminal of 80 by 24 or more.

## Playing
The stronger wrestler always wins, so a loss to anyone who has no place yet rules a wrestler out of the next place. The committee accepts a name only when everyone else is ruled out. You may need every rematch, so match the contenders who have the fewest wins first. Hints are sure to win only if you follow them from your first move.

To begin, press Enter to close the rules, `1` for the champion's record, and Space to mark each name in it. Then press Tab for your shortlist, and `r`, Down, `r` for a rematch.

| Key | What it does |
|-|-|
| Arrows, PgUp, PgDn, Home, End | Move through the bracket or a list |
| `+` `-` | Zoom in and out |
| Tab | Go from the bracket to the record to the shortlist |
| Enter, Backspace | Follow the highlighted name, and go back. Ctrl-H is the same as Backspace |
| `1` to `4` | Go to whoever has that place |
| Space | Mark a name: ◆ if it could take the next place, and ◇ if it's ruled out |
| `r` on one name and then another | Hold a rematch. Until then, "At the table:" names the first, and Esc calls it off |
| `p` | Claim the next place for a name |
| `h`, `g`, `?`, `q` | Hint, give up, help, quit |
| `v`, `n` | After the game: the verdict again, or a new tournament |

### With witnesses
`--witnesses` leaves you only 15 rematches, and hides six witnesses in the bracket. One lead is open at a time:

```text
╭ Witnesses: 6 hidden, 0 waiting ──────────────────╮
│Lead: in Vera Darsey's section, out in round 7,   │
│      first name Gil, beat a Foxcot               │
│Rex Foxock is in Rex Foxock's section.            │
╰──────────────────────────────────────────────────╯
```

A section is the 1,024 entrants from whom one of the last sixteen came, and goes by her name. Find her under Round 11, go left to the lead's round, and read the records up and down that column. The box's last line says which section the highlighted name is in.

| Key | What it does |
|-|-|
| `w` | Find the witness, if this name fits the lead. She waits until you want her |
| `a` | Pick or unpick a contender, up to five. A pick shows as ●, and Esc drops them all |
| `t` | Have a waiting witness put your picks in order. That uses her up, and costs no rematch |

Each in a testimony counts as having beaten the next, which their records show as `tes`. While five or more contend, ask about the five who have the fewest wins. Otherwise match the two who have the fewest. You lose only if two or more still contend when no rematch is left and all six have testified.

### When you can't win any more
In both kinds of game, the top row then says "This game can't be won. Press g to give up." until the game ends. It's only a warning: you may play on, and claim any place that you can prove.

It comes at the very move after which no way of going on could win, even if every result still unknown went your way. That counts the rematches and witnesses that are left, and what third and fourth will need. It goes only by what you know, so as to give no strength away. While you could still win by luck there's no warning, even if the hidden strengths won't give you that luck. So its absence doesn't promise a win, and the move that throws a game away may also be the one that ends it.

## What's proved
For every draw:
- The stronger contestant wins every match and rematch. No move changes a strength or takes back a result, and none changes a game that's over.
- While the game is on, a placing is accepted if and only if everyone else without a place has lost to someone without one. No accepted placing is wrong, and none is lucky: it would be right for any strengths that fit the known results. For all that those results show, any contender could take the open place.
- Without witnesses, you prove all three places within the allowance if, from your first move, you always match the two contenders with the fewest wins. That's what the hints advise. You may break ties as you like, and no such move is refused.
- With witnesses, the same holds within 15 rematches if, from your first move, you play as the hints would.
- Testimony is true, and is about just the contenders whom you picked. You get it if and only if the game is on, a witness is waiting, and you've picked two to five contenders. It uses up that witness, and no rematch. You find a witness only by naming the open lead's witness.
- The six witnesses are in different sections, never met the champion, and went out in rounds 7, 7, 6, 6, 5 and 4. That a lead fits its witness and nobody else is checked against the whole field as each lead is made.
- You never get more rematches than the allowance. A refused move, a hint or a placing costs no rematch and no witness. You run out of rematches and lose just when none is left, every witness has testified and no place can be claimed.
- A refused placing, search or testimony changes nothing but the message, and picking changes only that and the picks. So none of them calls off a rematch that's waiting for an opponent.
- The warning is never false: once it's due, no moves prove all three places, whatever strengths fit the known results. It stays due until the game is over, and no longer. That it comes as soon as it could is only tested.
- The reason for a refusal is true, including who is already known to be stronger than whom.
- A record holds all of a contestant's results and no others, each with the right winner, and says rightly whether it came from a given round, a rematch or a testimony.
- You learn nothing about strengths beyond who won each match and rematch, and the order in each testimony. Two games with the same known results get the same names, leads, message, warning, marks and cursor, as they open and after any rematch, placing, hint, search, pick or testimony. The true places are withheld until the game is over.
- After the game, the true places follow the strengths, and agree with the placings that were accepted.

Where the proofs stop:
- They cover what the rules answer. That the keys make the moves you meant and can't take one back, and that the screen shows the answers and the warning rightly, is only tested.
- They don't hide what the draw's number gives away. The strengths, names and leads all come from it, so anyone can learn the answer by giving up the same draw in another window.
- They don't rule out a crash, except in the rules and the hints' advice during a game that's played as the hints would. Elsewhere, indexes and arithmetic that the compiler can't prove safe are checked at run time.

## What's only tested
- That the screen tells the truth. Reports, refusals, hints, records, "at best" places and the verdict are read from it and compared with a plain model, in small games and at full size. The drawn bracket is compared with 16 entrants and, as it's panned and zoomed, at full size. The shortlist and the header are compared with 8.
- That a lead can always be made, that its clues mean what the screen says, and that a wrong name is refused with a clue that she really fails. Leads are read from the screen and solved against the plain model, and are made even when everyone has the same name.
- That the warning is never late. With 4 and 8 entrants it's compared with a search of every way to go on. In random games up to full size, the move that brought it is taken back and the game is then won, with strengths that fit.
- That the screen shows the warning just when it's due, that it hides no report, place, pick or lead, and that moves, hints and endings are the same with it. The referee and the hints never read it.
- What clears the picks, and that the lead, the counts of witnesses and the highlighted name's section stay in view.
- What ends the wait for an opponent, and that "At the table:" names whoever is waiting, and hides no report, pick, lead, place or warning. That's read from the screen after random keys and clicks.
- That a message which says to press `p` makes plain on whom, and that the claim is then accepted.
- That the help shows whole at 80 by 24, below the top row, and that Ctrl-H does just what Backspace does.
- That a player who goes only by the names in the hints on the screen wins.
- That, without witnesses, the hints are sure to win wherever any way of pairing the contenders is, whichever of them have met so far. Every such position is tried with 8 and 16 entrants.
- That two games with the same known results and different strengths draw the same screens, colors included, in small games and at full size.
- That the allowance comes to 39, or 15 with witnesses.
- That a rematch whose result is already known is always refused, and that a record lists each match once and in order.
- The official prizes. How many places too high or too low one was is proved, given the places that it stands for.
- That the keys act on the highlighted name, and that no other key or click changes a result or gives back a rematch.
- The names and the layout.

## The code
In src/, the rules are `bracket`, `evidence` (what the player knows), `leads`, `witnesses` and `game` (the referee). `advice` is the careful player, and `careful_play` proves that she always wins. `outlook` says when a game can't be won, by the sums in `workload`, and `lost_causes` proves that such a game really is lost. `app` holds the interface's state, which `view`, `chart`, `sidebar`, `lead_box` and `dialogs` draw, and `secrecy` proves that it gives no strength away. `refusals` proves what a refused move leaves alone. The tests of the screen share `player.tests`, which types and reads, and `model.tests`, the plain model.
