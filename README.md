# Who Was Really Second

A deduction game for the terminal. 16,384 arm wrestlers have fought a knockout, and silver went to the losing finalist. Search the bracket, mark the contenders, and prove who was really second, third and fourth with only 39 rematches. Then see how far off the prizes were.

```text
WHO WAS REALLY SECOND  16,384 entrants, draw 12               Rematches left: 38
1st Rex Foxock   2nd: 13 contenders   3rd ?   4th ?
       Semi-final     Final          Champion       ╭ Rex Foxock ──────────────╮
⠀⠀⠀⠀⠀⠀                                             ▒│Proved 1st                │
⣀⣀⣀⣀⠀⠀                                             ▒│R1  beat    ◇Zara Tangan ┃│
⣿⣿⣒⣚⢹⢤                                             ◆│R2  beat    ◆Priya Yarram┃│
⣿⣿⣒⣚⠉⢸◆Yusuf Darrey ┐                              ▒│R3  beat    ◆Bruno Cobdon │
⣿⣿⣒⣚⢹⠼              │                              ▒│R4  beat    ◆Kai Belham   │
⣛⣛⣒⣚⠉⠀              ├◆Yusuf Darrey ┐               ▒│R5  beat    ◆Iris Hartrey │
⣿⣿⣒⣚⢹⢤              │              │               ▒│R6  beat    ◆Malik Dunman │
⣿⣿⣒⣚⠉⢸ Kit Pening ──┘              │               ▒╰──────────────────────────╯
⣿⣿⣒⣚⢹⠼                             │               ▒╭ Shortlist ───────────────╮
⣛⣛⣒⣚⠉⠀                             ├★Rex Foxock    ▒│◆Priya Yarram 2 wins     ┃│
⣿⣿⣒⣚⢹⢤                             │               ▒│◆Bruno Cobdon 2 wins     ┃│
⣿⣿⣒⣚⠉⢸◆Dara Dungan ─┐              │               ◆│◆Kai Belham   3 wins     ┃│
⣿⣿⣒⣚⢹⠼              │              │               ▒│◆Iris Hartrey 4 wins     ┃│
◆◆◆◆⠉⠀              ├★Rex Foxock ──┘               ◆│◆Malik Dunman 5 wins      │
⣿⣿⣒⣚◆⢤              │                              ★│◆Theo Bargan  6 wins      │
⣿⣿⣒⣚⠉◆★Rex Foxock ──┘                              ▒│◆Zeke Tolham  7 wins      │
⣿⣿⣒⣚⢹⠼                                             ◆│◆Nico Gardon  8 wins      │
⠛⠛⠒⠚⠉⠀                                             ▒╰──────────────────────────╯
Priya Yarram outlasts Zara Tangan.

+- zoom  tab pane  enter follow  space mark  r rematch  p place  h hint  ? help
```

## Running it

    stet build
    tmp/main                  # a random tournament
    tmp/main 12               # draw 12, which is the same every time
    tmp/main --witnesses 12   # the same tournament, with witnesses to track down

It's laid out for a UTF-8 terminal of 80 by 24 or more.

## Playing
The stronger wrestler always wins, so a loss to anyone who has no place yet rules a wrestler out of the next place. The committee accepts a name only when everyone else is ruled out. You may need every rematch, so match the contenders who have the fewest wins first.

To begin, press Enter to close the rules, `1` for the champion's record, and Space to mark each name in it. Then press Tab for your shortlist, and `r`, Down, `r` for a rematch.

| Key | What it does |
|-|-|
| Arrows, PgUp, PgDn, Home, End | Move through the bracket or a list |
| `+` `-` | Zoom in and out |
| Tab | Go from the bracket to the record to the shortlist |
| Enter, Backspace | Follow the highlighted name, and go back |
| `1` to `4` | Go to whoever has that place |
| Space | Mark a name: ◆ if it could take the next place, and ◇ if it's ruled out |
| `r` on one name and then another | Hold a rematch. Esc calls it off |
| `p` | Claim the next place for a name |
| `h`, `g`, `?`, `q` | Hint, give up, help, quit |
| `v`, `n` | After the game: the verdict again, or a new tournament |

### With witnesses
`--witnesses` leaves you only 15 rematches, and hides six witnesses in the bracket. One lead is open at a time:

```text
╭ Witnesses: 6 hidden, 0 waiting ──────────────────╮
│Lead: in Vera Darsey's section, out in round 7,   │
│      first name Gil, beat a Foxcot               │
│Rex Foxock is in Rex Foxock's section.            │
╰──────────────────────────────────────────────────╯
```

A section is the 1,024 entrants from whom one of the last sixteen came, and goes by her name. Find her under Round 11, go left to the lead's round, and read the records up and down that column. The box's last line says which section the highlighted name is in.

| Key | What it does |
|-|-|
| `w` | Find the witness, if this name fits the lead. She waits until you want her |
| `a` | Pick or unpick a contender, up to five. A pick shows as ●, and Esc drops them all |
| `t` | Have a waiting witness put your picks in order. That uses her up, and costs no rematch |

Each in a testimony counts as having beaten the next, which their records show as `tes`. While five or more contend, ask about the five who have the fewest wins. Otherwise match the two who have the fewest. You lose only if two or more still contend when no rematch is left and all six have testified.

### When you can't win any more
In both kinds of game, the top row then says "This game can't be won. Press g to give up." until the game ends. It's only a warning: you may play on, and claim any place that you can prove.

It comes at the very move after which no way of going on could win, even if every result still unknown went your way. That counts the rematches and witnesses that are left, and what third and fourth will need. It goes only by what you know, so as to give no strength away. While you could still win by luck there's no warning, even if the hidden strengths won't give you that luck. So its absence doesn't promise a win, and the move that throws a game away may also be the one that ends it.

## What's proved
For every draw:
- The stronger contestant wins every match and rematch. No move changes a strength or takes back a result, and none changes a game that's over.
- While the game is on, a placing is accepted if and only if everyone else without a place has lost to someone without one. No accepted placing is wrong, and none is lucky: it would be right for any strengths that fit the known results. Each contender really could take the open place.
- Without witnesses, a player who always matches the two contenders with the fewest wins is never refused, and proves all three places within the allowance, however she breaks ties. That's what the hints advise, so she may take them or not at any move.
- With six witnesses, a player who moves as the hints would is never refused, and proves all three places within 15 rematches, however she breaks ties.
- Testimony is true, and is about just the contenders who were picked. It's given just when the game is on, a witness is waiting, and there are two to five picks who all contend. It uses up that witness, and no rematch. A witness is found only by naming the one whom the open lead is to.
- There are six leads, to witnesses in different sections who went out in rounds 7, 7, 6, 6, 5 and 4, and not to the champion. That a lead fits her and nobody else is checked against the whole field as each lead is made.
- Nobody gets more rematches than the allowance. A refused move or a hint leaves the game as it was, and a placing costs no rematch. A game is lost for want of rematches just when none is left, every witness has testified and no place can be claimed.
- Once the rules call for the warning, no moves prove all three places, whatever strengths fit the known results. They go on calling for it until the game is over, and not after.
- The reason that the referee gives for a refusal is true, including who is already known to be stronger than whom.
- A record holds all of a contestant's results and no others, each with the right winner, and the right round or source.
- Opening a game, claiming a place, taking a hint, looking for a witness, picking, and asking for a rematch or a testimony give no strength away, beyond who won that rematch or the order in that testimony. Two games with the same known results get the same names, leads, message, warning, marks and cursor. Asking for a true place or the true podium gets no answer until the game is over.
- After the game, the true places and the true podium follow the strengths, and the podium begins with the placings that were accepted.

The proofs stop short of the screen. They cover what the rules answer, and not the words or the drawing. Secrecy is proved for a given draw number and random generator. The strengths come from those too, so anyone can learn the answer by giving up the same draw in another window. Only the careful player's game is proved never to panic: elsewhere, indexes and arithmetic that the compiler can't prove safe are checked at run time.

## What's only tested
- That the screen tells the truth. Reports, refusals, hints, records, "at best" places and the verdict are read from it and compared with a plain model, in small games and at full size. The drawn bracket is compared with 16 entrants and, as it's panned and zoomed, at full size. The shortlist and the header are compared with 8.
- That a lead can always be made, that its clues mean what the screen says, and that a wrong name is refused with a clue that she really fails. Leads are read from the screen and solved against the plain model, and are made even when everyone has the same name.
- That the warning is never late. With 4 and 8 entrants it's compared with a search of every way to go on. In random games up to full size, the move that brought it is taken back and the game is then won, with strengths that fit.
- That the screen shows the warning just when the rules call for it, that it hides no report, place, pick or lead, and that moves, hints and endings are the same with it. The referee and the hints never read it.
- What clears the picks, and that the lead, the counts of witnesses and the highlighted name's section stay in view.
- That a player who goes only by the names in the hints on the screen wins.
- That, without witnesses, the hints are sure to win wherever any way of pairing the contenders is, whichever of them have met so far. Every such position is tried with 8 and 16 entrants.
- That two games with the same known results and different strengths draw the same screens, colors included, in small games and at full size.
- That the allowance comes to 39, or 15 with witnesses.
- That a rematch whose result is already known is always refused, and that a record lists each match once and in order.
- The official prizes. How many places too high or too low one was is proved, given the places that it stands for.
- That the keys act on the highlighted name, and that no other key or click changes a result or gives back a rematch. The claims about moves are about the referee, and wouldn't stop the interface from putting back an earlier game.
- The names and the layout.

## The code
In src/, the rules are `bracket`, `evidence` (what the player knows), `leads`, `witnesses` and `game` (the referee). `advice` is the careful player, and `fairness` proves that she always wins. `outlook` says when a game can't be won, by the sums in `workload`, and `lost_causes` proves that such a game really is lost. `app` holds the interface's state, which `view`, `chart`, `sidebar`, `search` and `dialogs` draw, and `secrecy` proves that it gives no strength away. The tests of the screen share `player.tests`, which types and reads, and `model.tests`, the plain model.
