# Chalk on the Boulder

A climbing game for two to six players, served over TCP. Everyone studies a wall and secretly bids
how few moves it will take. The boldest climbs first, a hand or a foot at a time, and finds out
which holds are worse than they look. Rivals see only the chalk.

## Running it

    stet build
    tmp/main --listen 127.0.0.1:7411

Add `--seed 1` to give every game the same walls. Nothing is saved, and there are no passwords.

## Playing
Each player connects with a line-by-line client, such as `nc 127.0.0.1 7411`, and types
`join NAME`, or `join NAME ROOM` for a separate game. Then anyone types `start`.

    You are the gecko (reach 160 cm, strength 150%).
    bob is the heron (reach 220 cm, strength 80%).
    10  .     U     .     .     .     .     .    | kg borne  hand foot
     9  .     .     =     .     H     ^     .    | U jug       54   24
     8  .     .     U     ^     o     .     .    | = edge      36   22
     7  .     .     =     U     .     .     o    | H pinch     36   14
     6  H     =     .     .     .     ^     .    | o sloper    27   18
     5  .     o     .     ^     o     .     .    | ^ chip      12   20
     4  H     .     =     =     .     .     .    |
     3  .     H     U:lh  ^     U:rh  .     .    | * chalk
     2  .     =     o     =     .     .     .    | ~ greasy: half, until chalked
     1  .     .     =:lf  .     =:rf  .     .    | ! loose: half
        a     b     c     d     e     f     g
      lh on c3 can go to b2 c2 d2 b3 d3 c4 d4
      rh on e3 can go to b2 c2 d2 b3 d3 c4 d4
      lf on c1 can go to b2 c2 d2
      rf on e1 can go to b2 c2 d2

| Type | To |
|-|-|
| `try lh c4`, `undo` | Rehearse from the ground, as if every hold were as good as it looks |
| `bid 16` | Bid that many moves to get a hand to the top hold. You have 5 minutes |
| `lh c4` | Move a limb (`lh`, `rh`, `lf` or `rf`) on your turn, which lasts 4 minutes |
| `drop` | Give up your turn |
| `look`, `help`, `quit` | See the wall, read the rules, or leave |

A move takes one limb to a free hold. Every two limbs have to stay within your reach (the grid is
40 cm), your feet below your hands, and the three holds that you keep have to bear your 60 kg. A
greasy or loose hold bears half, and chalk dries a greasy one for everyone who follows. When a
wall is finished, everyone sees all of its flaws, even the grease under the chalk, as in `*H~`.

A kept bid scores 10, less 1 for each move that it's over your climber's shortest route, and at
least 1. The first on the wall gets 3 more for keeping theirs. The most points after three walls win.

## What's proved, checked and tested
**Proved**
- A move is accepted exactly when it's that player's turn and the rule above allows it, and nobody
  is ever stretched beyond their reach. No hold bears more than it looks as if it would. The kg for
  each hold are only tested.
- After each turn, the wall's chalk is exactly where hands have been in the turns so far.
- Chalk never spoils a route, so a wall that could be climbed still can be.
- What a climber knows of the wall has just the flaws that could be felt where their hands and feet
  have been. That dried grease can't be felt, and that pictures show no more, is only tested.
- A bid that's accepted joins the line, and nobody climbs while a bolder bid is waiting.
- Nobody gets more moves than they bid. A player who's still in the round earns points exactly when
  they reached the top within their bid, and a bolder bid never earns less for the same climb.

**Checked on every wall:** a route for each of the six climbers is found and replayed under the rule
for moves. It's proved that no wall is dealt without them. That the search soon finds such a wall,
and that its routes are the shortest, is only tested.

**Only tested:** that bids, moves and unfelt flaws stay secret; that a finished wall shows all of its
flaws and chalk; the number of points and their totals; the order of equal bids; the time limits;
joining and leaving; the commands; and all that's drawn or said.
