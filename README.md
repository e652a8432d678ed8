# Who Was Really Second

A deduction game for the terminal. 16,384 arm wrestlers have fought a knockout, and silver went to the losing finalist. Search the bracket, mark the contenders, and prove who was really second, third and fourth with only 39 rematches. Then see how far off the prizes were.

```text
WHO WAS REALLY SECOND  16,384 entrants, draw 12               Rematches left: 38
1st Rex Foxock   2nd: 13 contenders   3rd ?   4th ?
       Semi-final     Final          Champion       ╭ Rex Foxock ──────────────╮
⠀⠀⠀⠀⠀⠀                                             ▒│Proved 1st                │
⣀⣀⣀⣀⠀⠀                                             ▒│R1  beat    ◇Zara Tangan ┃│
⣿⣿⣒⣚⢹⢤                                             ◆│R2  beat    ◆Priya Yarram┃│
⣿⣿⣒⣚⠉⢸◆Yusuf Darrey ┐                              ▒│R3  beat    ◆Bruno Cobdon │
⣿⣿⣒⣚⢹⠼              │                              ▒│R4  beat    ◆Kai Belham   │
⣛⣛⣒⣚⠉⠀              ├◆Yusuf Darrey ┐               ▒│R5  beat    ◆Iris Hartrey │
⣿⣿⣒⣚⢹⢤              │              │               ▒│R6  beat    ◆Malik Dunman │
⣿⣿⣒⣚⠉⢸ Kit Pening ──┘              │               ▒╰──────────────────────────╯
⣿⣿⣒⣚⢹⠼                             │               ▒╭ Shortlist ───────────────╮
⣛⣛⣒⣚⠉⠀                             ├★Rex Foxock    ▒│◆Priya Yarram 2 wins     ┃│
⣿⣿⣒⣚⢹⢤                             │               ▒│◆Bruno Cobdon 2 wins     ┃│
⣿⣿⣒⣚⠉⢸◆Dara Dungan ─┐              │               ◆│◆Kai Belham   3 wins     ┃│
⣿⣿⣒⣚⢹⠼              │              │               ▒│◆Iris Hartrey 4 wins     ┃│
◆◆◆◆⠉⠀              ├★Rex Foxock ──┘               ◆│◆Malik Dunman 5 wins      │
⣿⣿⣒⣚◆⢤              │                              ★│◆Theo Bargan  6 wins      │
⣿⣿⣒⣚⠉◆★Rex Foxock ──┘                              ▒│◆Zeke Tolham  7 wins      │
⣿⣿⣒⣚⢹⠼                                             ◆│◆Nico Gardon  8 wins      │
⠛⠛⠒⠚⠉⠀                                             ▒╰──────────────────────────╯
Priya Yarram outlasts Zara Tangan.

+- zoom  tab pane  enter follow  space mark  r rematch  p place  h hint  ? help
```

## Running it

    stet build
    tmp/main        # a random tournament
    tmp/main 12     # draw 12, which is the same every time

It's laid out for a UTF-8 terminal of 80 by 24 or more.

## Playing
The stronger wrestler always wins, so a loss to anyone who has no place yet rules a wrestler out of the next place. The committee accepts a name only when everyone else is ruled out. There are no spare rematches, so match the contenders who have the fewest wins first.

To begin, press Enter to close the rules, `1` for the champion's record, and Space to mark each name in it. Then press Tab for your shortlist, and `r`, Down, `r` for a rematch.

| Key | What it does |
|-|-|
| Arrows, PgUp, PgDn, Home, End | Move through the bracket or a list |
| `+` `-` | Zoom in and out |
| Tab | Go from the bracket to the record to the shortlist |
| Enter, Backspace | Follow the highlighted name, and go back |
| `1` to `4` | Go to whoever has that place |
| Space | Mark a name: ◆ if it could take the next place, and ◇ if it's ruled out |
| `r` on one name and then another | Hold a rematch. Esc calls it off |
| `p` | Claim the next place for a name |
| `h`, `g`, `?`, `q` | Hint, give up, help, quit |
| `v`, `n` | After the game: the verdict again, or a new tournament |

## What's proved
For every draw:
- The stronger contestant wins every match and rematch, and no move changes a strength.
- While the game is on, a placing is accepted if and only if everyone else without a place has lost to someone without one. No accepted placing is wrong.
- A player who follows the hints' advice from her first move is never refused, and proves all three places within the allowance. The advice is worked out from the known results alone.
- Nobody gets more rematches than the allowance, and a refused move leaves the game as it was. A game isn't lost for want of rematches while one is left, or while a place could be claimed.
- Asking for a true place or the true podium gets no answer until the game is over.

## What's only tested
- That the allowance comes to 39, and that pairing by fewest wins is enough too.
- That everyone shown as a contender really could take the place. This is compared with every possible order of eight contestants.
- Records, "at best" places, and the refusal of a rematch whose result is already known.
- The true places and the prizes in the verdict.
- The names, the screen and the keys, including that they pass the right contestants to the rules.

## The code
In src/, the rules are `bracket`, `evidence` (what the player knows) and `game` (the referee). `advice` is the careful player, and `fairness` proves that she always wins. `app` holds the interface's state, which `view`, `chart`, `sidebar` and `dialogs` draw.
