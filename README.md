# Chalk on the Boulder

This is a game of reading a climbing wall, for two to six players at their terminals. Everyone
studies the wall and secretly bids how few moves it will take them to reach the top. The boldest
climbs first, a hand or a foot at a time, and finds out which holds are worse than they look. Rivals
see only the chalk that's left behind. You score by keeping your bid, and if you're alone, you can
play against bots.

## Your first wall
Build the server and start it. `--seed 1` gives every game the same walls, so that yours will match
this example.

    stet build
    tmp/main --listen 127.0.0.1:7411 --seed 1

In another terminal, connect with any line-by-line client.

    nc 127.0.0.1 7411

Take a seat, add a bot, and start a game. Type what follows each `>`. A `...` stands for lines that
are left out here.

    ...
    > join ann
    Welcome, ann. Here: ann.
    ...
    > bot
    bot1 joins, a steady bot.
    > start
    ann starts a game.

    === Wall 1 of 3 ===
    You are the gecko (reach 160 cm, strength 150%).
    bot1 is the heron (reach 220 cm, strength 80%).
    10  .     U     .     .     .     .     .    | kg borne  hand foot
     9  .     .     =     .     H     ^     .    | U jug       54   24
     8  .     .     U     ^     o     .     .    | = edge      36   22
     7  .     .     =     U     .     .     o    | H pinch     36   14
     6  H     =     .     .     .     ^     .    | o sloper    27   18
     5  .     o     .     ^     o     .     .    | ^ chip      12   20
     4  H     .     =     =     .     .     .    |
     3  .     H     U:lh  ^     U:rh  .     .    | * chalk
     2  .     =     o     =     .     .     .    | ~ greasy: half, until chalked
     1  .     .     =:lf  .     =:rf  .     .    | ! loose: half
        a     b     c     d     e     f     g
      lh on c3 can go to b2 c2 d2 b3 d3 c4 d4
      rh on e3 can go to b2 c2 d2 b3 d3 c4 d4
      lf on c1 can go to b2 c2 d2
      rf on e1 can go to b2 c2 d2
    In how few moves can you get a hand to the top? Rehearse with: try LIMB HOLD
    You have 5 minutes. When you're ready: bid N

Your left and right hands (`lh` and `rh`) are on c3 and e3, and your feet (`lf` and `rf`) are on c1
and e1. You have to get a hand to the jug on b10. The key says how many kilograms each shape of hold
bears for your climber. Bid 14 moves, and wait a moment while the bot, which is bolder, goes first.

    > bid 14
    You bid 14.
    bot1 has bid.
    The bids: bot1 9, ann 14.
    ...
    bot1 is off the wall.
    ...
    Your turn: 14 moves left.

Now you have 4 minutes to climb. A move names a limb and a hold, and the answer says how the hold
feels and shows the wall again.

    > lh c4
    c4 is loose! It bears half of what it should.
    ...
    Your turn: 13 moves left.

These moves take you the rest of the way. Only the answer to the last is shown.

    > rh d4
    > lf b3
    > rf c3
    > lh a6
    > rh b6
    > lf b5
    > lh c7
    > rf d5
    > rh c8
    > lf b6
    > lh d8
    > rf c7
    > lh b10
    Top! You kept your bid.
    ...
    bot1 kept a bid of 9 (shortest 7): 11 points.
    ann kept a bid of 14 (shortest 14): 10 points.
    Scores: bot1 11, ann 10.

    === Wall 2 of 3 ===
    ...

The other two walls are up to you. For new walls in every game, start the server without `--seed`.

## How to play
Each player connects and joins, and then anyone types `start`. Someone who joins during a game
watches until the next wall is dealt.

| Type | To |
|-|-|
| `join ann`, `join ann cave` | Take a seat in the main room, or in another room for a separate game |
| `bot`, `unbot bot1` | Add a rival that the server plays, or remove one between games |
| `start` | Begin a game for everyone in the room |
| `try lh c4`, `undo` | Rehearse a move, or take the last one back |
| `bid 16` | Bid that many moves to get a hand to the top hold |
| `lh c4` | Move a limb (`lh`, `rh`, `lf` or `rf`) on your turn |
| `drop` | Give up your turn |
| `who` | See who's here, with their scores and bids |
| `look`, `help`, `quit` | See the wall, read the rules, or leave |

### Bidding
For each wall, you're dealt a climber with their own reach and strength. You can rehearse a plan in
private, from the ground, as if every hold were as good as it looks. A plan ends at the top, or at
99 moves.

You have 5 minutes to bid from 1 to 99 moves, or else you sit that wall out. A bid is final. The
lowest bid climbs first, and of two equal bids, the earlier does.

### Climbing
Your turn lasts until you reach the top or use up your bid, for at most 4 minutes. A move takes one
limb to a free hold. Every two limbs have to stay within your reach (the grid is 40 cm), your feet
have to stay below your hands, and the three holds that you keep have to bear your 60 kg. Nobody
falls. A move that breaks these rules is refused, so it isn't counted and its hold isn't touched.

A hold may have a flaw, which you feel when you touch it. It's greasy or loose, and bears half of
what it should. Hands leave chalk, which dries a greasy hold for everyone who follows. When a wall
is finished, everyone sees all of its flaws, even the grease under the chalk, as in `*H~`.

### Scoring
A kept bid scores 10, less 1 for each move that it's over your climber's shortest route, and at
least 1. That route is the one on the wall without chalk, so if chalk opens a shorter one, each move
under earns 1 more. The first on the wall gets 3 more for keeping their bid. That's whoever has the
first turn, even if they make no move.

The most points after three walls win. Equal scores share the win, and if nobody scored, nobody
wins.

`who` gives the scores from the finished walls, with the bidders first, in climbing order. It costs
no move and doesn't stop the clock, and only you get the answer. In a game with five seats taken,
that might be:

    Wall 2 of 3.
    bot1 (steady bot), the ibex: 11 points, bid 9, off the wall.
    ann, the marten: 1 point, bid 12, on the wall.
    bob, the gibbon: 0 points, bid 15, waiting.
    cat, the gecko: 8 points, sitting out.
    dan: 0 points, watching.

Until the bidding is over, you see only your own bid. Anyone else "has bid, waiting" or is "yet to
bid", and the bidders are in seat order. Between games, `who` gives just the names.

### Bots
`bot bold`, `bot steady` or `bot wary` gives the next seat to a bot, and plain `bot` is steady. It's
dealt a climber, leaves chalk, scores and can win, as you do. It knows only what you would in its
seat.

Bots bid after the people, so you win a tie. Each bids its shortest route as the wall looks, plus 0
if it's bold, 2 if steady and 4 if wary. It takes the shortest way that it knows of, finds flaws by
touching them, and never drops. Its turn takes 1 to 3 seconds.

Bots stay from one game to the next, and go with the room's last person. If a person joins a full
room, the newest bot gives up its seat, even during a game.

## Limits and warnings
Read these before you open a server to strangers.
- **Nothing is saved, and there are no passwords.**
- **Anyone may take a seat, or several,** in any room whose name they know. So a player can find the
  flaws with a second connection, and someone who never bids makes each bidding last its 5 minutes.
  A stranger can clear out your bots by joining until each has given up its seat, which it doesn't
  get back. They can also deny you the 3 points for being first on the wall, by bidding 1 and making
  no move.
- **There's no quota on starting games.** Addresses take turns at having walls set, so a flood of
  `start`s delays the games of everyone who shares that address, as behind a proxy. While your
  `start` waits, you keep your seat and hear the room's news, but your later lines wait too.
- **A room seats at most 50 people in any second, and at most 50 bots,** so that their coming and
  going can't unseat a player who reads 10 KB a second. Past that, `join` or `bot` gets "This room
  is too busy. Try again in a second." No refusal counts toward the 50.
- **Bots think on the core that serves players,** for about a millisecond a turn. Turns keep their
  time with five bots in each of 1,000 rooms, whose biddings all end within 5 seconds. On four
  cores, slow/bots_keep_time.stet measured the longest at 1.5 seconds, and at 2.9 with 3,000 rooms.

## What's proved
The compiler proves these rules for every game that could be played. They cover the game within one
room, and not the connections to it. Nothing proves that the code can't crash or hang. The next
section says where each proof stops.

**Walls and moves**
- No wall is dealt without a route for each of the six climbers. That holds because it's checked on
  every wall: the routes are found, and then replayed under the rule for moves.
- A move is accepted exactly when it's that player's turn and the rule above allows it. Nobody is
  ever stretched beyond their reach.
- A hold bears just what its shape and the climber's strength give, or half of that if it's loose,
  or greasy with no chalk.
- After each turn, chalk is exactly where hands have been so far. It never spoils a route.
- A plan takes a move exactly when it hasn't reached the top, has under 99 moves, and the wall as it
  looks allows the move. At the top, that's the reason given, whatever else is wrong. A refused move
  leaves the plan as it was.

**Bids and turns**
- A player who's dealt in gets one bid while the bidding is open, and then one turn unless they
  leave. Turns go from the lowest bid to the highest, and the earlier of two equal bids goes first.
- The bidding ends exactly when every person who was dealt in has bid or left, or the timer finds
  that its 5 minutes are up. The last bid counts.
- A turn ends exactly when its climber reaches the top, makes the last move of their bid, drops or
  leaves, or the timer finds that its time is up. That's 4 minutes, or 1 to 2 seconds for a bot. The
  last move counts.
- A game only waits for someone who's in the room and has something to do. Nothing moves a deadline,
  a game has at most 21 biddings and turns, and it ends if every person leaves.

**Points**
- A wall's points are exactly as above. A player who hasn't left earns some just when they keep
  their bid, and a bolder bid never earns less for the same climb.
- A score is the sum of what the player has earned on this game's walls since they joined.
- The winners are just those with the highest score, if it's above 0.

**What you're shown**
- The answer to `look` has every hold and all the chalk. It marks just the flaws that you've felt if
  it's your turn, and none otherwise. A rehearsal marks none.
- When a wall is finished, the room writes each player and watcher a picture with every flaw that it
  was set with, no other, and all of its chalk.
- `who` looks up the right score, climber, bid and state for everyone there. Asking changes nothing
  in the room, and only you are answered.

**Secrets**
- The secrets are the size of the others' bids, their rehearsals, their moves apart from the chalk,
  and the flaws that you haven't felt. None is given away by a new wall, `look`, the picture of your
  rehearsal, the report of your move, or the reason that a move on your turn is refused.
- `who` gives away no rehearsal, move or flaw, and nobody else's bid until the bidding is over.
- When you look, rehearse, bid or move, the others hear only that you've bid, unless that ends the
  bidding or your turn.

**Seats**
- Only your name being taken, six other people, or the room's limit on seating people can keep you
  from a seat. The first of those that applies is the reason given, and a refused `join` changes
  nothing.
- A room never has bots without a person.

**Bots**
- The rules above hold for bots as for people.
- A bot bids on every wall that it's dealt, unless it leaves, and its bid goes behind any person's
  equal one. When the timer ends its turn, it has reached the top or used its bid.
- Its bid depends only on its climber, its style and how the wall looks. The route that it plans
  doesn't depend on flaws that it hasn't felt.

## What's only tested
- **Walls and moves.** Only tests show that the search soon finds a wall that everyone can climb,
  and that the routes which bids are scored against are the shortest.
- **Bids and turns.** Tests check that the server runs each room's timer ten times a second, and
  what's announced of the bids and the clock.
- **Points.** Tests check that a game's very last turn is recorded and scored, how the results, the
  scores and the winners are announced, and that the scores add up to the points announced.
- **What you're shown.** Tests check a picture's limbs, labels and key, and that `who` prints what
  it looked up correctly and in the right order.
- **Secrets.** Tests check that the rest of what's said keeps the secrets too, such as a refused
  `try`, the words of a refusal, what's announced when a turn ends, and the results.
- **Seats.** Tests check the count to 50, the limit on seating bots, what's said on taking and
  leaving a seat, who gets which climber, and that nobody is promised a next wall during the last.
- **Bots.** Tests check that a bot bids the right number, that it climbs by its plans alone, and
  that each of its moves is on a shortest way. They also check its name, `unbot`, the order of equal
  bids among bots, and what's said and how long passes during its turn.
- **Connections.** Tests check how commands are read, that each is answered with the right one of
  the proved texts on just that player's connection, and the limits on connections. They also check
  that you hear the news while your `start` waits, and that nothing others type unseats you if you
  read 10 KB a second.

Nothing checks whether the time that a reply takes gives a secret away.

To run the proofs and the tests, type `stet prove --thorough` and `stet test --thorough --scripts`.
Many of the tests play random games. src/referee.tests compares what's announced with a plain model
of the rules, and src/twins.tests compares what rivals are told in two games that differ in a
secret. The scripts in test/ flood the built server and time its bots.
