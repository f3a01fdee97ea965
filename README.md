# Chalk on the Boulder

A climbing game for two to six players, served over TCP. Everyone studies a wall and secretly bids
how few moves it will take. The boldest climbs first, a hand or a foot at a time, and finds out
which holds are worse than they look. Rivals see only the chalk, and any of them can be a bot.

## Running it

    stet build
    tmp/main --listen 127.0.0.1:7411

Add `--seed 1` to give every game the same walls. Nothing is saved, and there are no passwords.

Two limits to know of before you open it to strangers:
- **Anyone may take a seat, or several,** in any room whose name they know. So a player can find the
  flaws with a second connection, and someone who never bids makes each bidding last its 5 minutes.
  A stranger can clear out your bots by joining until each has given up its seat, which it doesn't
  get back. They can also deny you the 3 points for being first on the wall, by bidding 1 and making
  no move.
- **There's no quota on starting games.** Addresses take turns at having walls set, so a flood of
  `start`s delays the games of everyone who shares that address, as behind a proxy. While
  your `start` waits, you keep your seat and hear the room's news, but your later lines wait too.

A room seats at most 50 people in any second, and at most 50 bots, so that their coming and going
can't unseat a player who reads 10 KB a second. Past that, `join` or `bot` gets "This room is too
busy. Try again in a second." No refusal counts toward the 50.

## Playing
Each player connects with a line-by-line client, such as `nc 127.0.0.1 7411`, and types
`join NAME`, or `join NAME ROOM` for a separate game. Then anyone types `start`. If you're
alone, type `bot` first.

    You are the gecko (reach 160 cm, strength 150%).
    bob is the heron (reach 220 cm, strength 80%).
    10  .     U     .     .     .     .     .    | kg borne  hand foot
     9  .     .     =     .     H     ^     .    | U jug       54   24
     8  .     .     U     ^     o     .     .    | = edge      36   22
     7  .     .     =     U     .     .     o    | H pinch     36   14
     6  H     =     .     .     .     ^     .    | o sloper    27   18
     5  .     o     .     ^     o     .     .    | ^ chip      12   20
     4  H     .     =     =     .     .     .    |
     3  .     H     U:lh  ^     U:rh  .     .    | * chalk
     2  .     =     o     =     .     .     .    | ~ greasy: half, until chalked
     1  .     .     =:lf  .     =:rf  .     .    | ! loose: half
        a     b     c     d     e     f     g
      lh on c3 can go to b2 c2 d2 b3 d3 c4 d4
      rh on e3 can go to b2 c2 d2 b3 d3 c4 d4
      lf on c1 can go to b2 c2 d2
      rf on e1 can go to b2 c2 d2

| Type | To |
|-|-|
| `try lh c4`, `undo` | Rehearse from the ground, as if every hold were as good as it looks. A plan ends at the top |
| `bid 16` | Bid that many moves to get a hand to the top hold. You have 5 minutes |
| `lh c4` | Move a limb (`lh`, `rh`, `lf` or `rf`) on your turn, which lasts 4 minutes |
| `drop` | Give up your turn |
| `who` | See who's here, with their scores and bids. Only you get the answer |
| `bot`, `unbot bot1` | Add a rival that the server plays, or remove one between games |
| `look`, `help`, `quit` | See the wall, read the rules, or leave |

A move takes one limb to a free hold. Every two limbs have to stay within your reach (the grid is
40 cm), your feet below your hands, and the three holds that you keep have to bear your 60 kg. A
greasy or loose hold bears half, and chalk dries a greasy one for everyone who follows. When a
wall is finished, everyone sees all of its flaws, even the grease under the chalk, as in `*H~`.

A kept bid scores 10, less 1 for each move that it's over your climber's shortest route, and at
least 1. If chalk opens a shorter route, each move under earns 1 more. The first on the wall gets 3
more for keeping theirs. The most points after three walls win.

`who` costs no move and doesn't stop the clock. It gives the scores from the finished walls, with
the bidders first, in climbing order. Between games, it gives just the names.

    Wall 2 of 3.
    bot1 (steady bot), the ibex: 11 points, bid 9, off the wall.
    ann, the marten: 1 point, bid 12, on the wall.
    bob, the gibbon: 0 points, bid 15, waiting.
    cat, the gecko: 8 points, sitting out.
    dan: 0 points, watching.

Until the bidding is over, you see only your own bid. Anyone else "has bid, waiting" or is "yet to
bid", and the bidders are in seat order.

## Bots
`bot bold`, `bot steady` or `bot wary` gives the next seat to a bot, and plain `bot` is steady. It's
dealt a climber, leaves chalk, scores and can win, as you do. It knows only what you would in its seat.

Bots bid after the people, so you win a tie. Each bids its shortest route as the wall looks, plus 0 if
it's bold, 2 if steady and 4 if wary. It takes the shortest way that it knows of, finds flaws by
touching them, and never drops. Its turn takes 1 to 3 seconds.

Bots stay from one game to the next, and go with the room's last person. If a person joins a full
room, the newest bot gives up its seat, even during a game.

Bots think on the core that serves players, for about a millisecond a turn. Turns keep their time
with five bots in each of 1,000 rooms, whose biddings all end within 5 seconds. On four cores,
slow/bots_keep_time.stet measured the longest at 1.5 seconds, and at 2.9 with 3,000 rooms.

## What's proved, checked and tested
The proofs cover the game within one room, and not the connections to it. Nothing proves that the
code can't crash or hang. That a game's very last turn is recorded and scored is only tested.

**Proved**
- **Moves.** A move is accepted exactly when it's that player's turn and the rule above allows it,
  and nobody is ever stretched beyond their reach. A hold bears just what its shape and the climber's
  strength give, or half of that if it's loose, or greasy with no chalk.
- **Rehearsals.** A plan takes a move exactly when it hasn't reached the top, has under 99 moves, and
  the wall as it looks allows the move. At the top, that's the reason given, whatever else is wrong.
  A refused move leaves the plan as it was.
- **Chalk.** After each turn, it's exactly where hands have been in the turns so far. It never
  spoils a route, so a wall that could be climbed still can be.
- **Bids.** A player who's dealt in gets one bid while the bidding is open, and then one turn unless
  they leave. Turns go from the lowest bid to the highest, and the earlier of two equal bids goes first.
- **Turns.** A turn ends exactly when its climber reaches the top, makes the last move of their bid,
  drops or leaves, or the timer finds that its time is up: 4 minutes, or 1 to 2 seconds for a bot.
  The bidding ends exactly when every person who was dealt in has bid or left, or the timer finds
  that its 5 minutes are up. The last bid and the last move both count. The game ends if every
  person leaves.
- **No stalling.** A game only waits for someone who's in the room and has something to do. Nothing
  moves a deadline, and a game has at most 21 biddings and turns. That the server runs each room's
  timer ten times a second is only tested.
- **Points.** A wall's points are exactly as above, so a player who hasn't left earns some
  just when they keep their bid, and a bolder bid never earns less for the same climb. A score is the
  sum of what the player has earned on this game's walls since they joined. The winners are just
  those with the highest score, if it's above 0. How all of that is announced is only tested.
- **Pictures.** The answer to `look` has every hold and all the chalk. It marks just the flaws that
  you've felt if it's your turn, and none otherwise. A rehearsal marks none. When a wall is finished,
  the room writes each player and watcher a picture with every flaw that it was set with, no other,
  and all of its chalk. The limbs, the labels and the key are only tested.
- **Secrets.** These are the size of the others' bids, their rehearsals, their moves apart from the
  chalk, and the flaws that you haven't felt. None is given away by a new wall, `look`, the picture
  of your rehearsal, the report of your move, or the reason that a move on your turn is refused.
  That a refused `try` gives none away is only tested. When you look, rehearse, bid or move, the
  others hear only that you've bid, unless that ends the bidding or your turn.
- **Who.** Asking changes nothing in the room, and only you are answered. The answer gives away no
  rehearsal, move or flaw, and nobody else's bid until the bidding is over. It looks up the right
  score, climber, bid and state for everyone there. That it then prints those correctly, and in the
  right order, is only tested.
- **Seats.** Only your name being taken, six other people, or the room's limit on seating people can
  keep you from a seat. The first of those that applies is the reason given, and a refused `join`
  changes nothing. Counting to 50, and the limit on seating bots, are only tested.
- **Bots.** The rules above hold for bots as for people. A room never has bots without a person. A
  bot bids on every wall that it's dealt, unless it leaves, and the bots' bids go behind any person's
  equal one. When the timer ends its turn, it has reached the top or used its bid.
- **What a bot knows.** Its bid depends only on its climber, its style and how the wall looks. The
  route that it plans doesn't depend on flaws that it hasn't felt. That it climbs by those plans
  alone is only tested.

**Checked on every wall:** a route for each of the six climbers is found and replayed under the rule
for moves. It's proved that no wall is dealt without them. That the search soon finds such a wall,
and that the routes which bids are scored against are the shortest, is only tested.

**Only tested**
- That the rest of what's said keeps the secrets too, such as the words of a refusal, what's
  announced when a turn ends, and the results. src/twins.tests plays drawn pairs of games that differ
  in a bid, a climb or the flaws, and compares all that each rival and watcher is told.
- What's announced of the bids, the clock, the results and the scores, and the text of `who`.
  src/referee.tests checks that against a plain model, in drawn games where six seats are taken,
  left and taken again, and that the scores add up to the points that are announced.
- That a bot's bid is the right number, and that each of its moves is on a shortest way. Its name,
  `unbot`, the order of equal bids among bots, and what's said and how long passes during its turn.
  The referee's games and the twin games have bots too, and test/full_games.stet times their turns.
- That nobody is promised a next wall during the last one, which the referee checks too.
- That you hear the news while your `start` waits, and that nothing others type unseats you if you
  read 10 KB a second. src/main.tests and src/gym.tests draw what the others do, and test/floods.stet
  floods the built server.
- That a command is answered with the right one of the proved texts, on just that player's
  connection; who gets which climber; what's said on taking and leaving a seat; reading commands;
  and the limits on connections.

Nothing checks whether the time that a reply takes gives a secret away.
