# Reviews

## 2027-01-07, at e8896e2
One bug, which takes a hostile client. I found none in the game's rules, secrets or scores.

### Bug: another player can get me disconnected when I type `start`
**Input.** Run with `--seed 1`. All connections share an address, and ann, bob and mal each read
all that they're sent, as it comes.
1. ann, bob and mal join one room. 50 more connections each join a room of their own and type `bot`.
2. mal sends the two lines `bot` and `unbot bot1`, 20,000 times over, in one write.
3. 30 ms after mal begins, the 50 each type `start`, and then ann types `start`.

**Right answer.** ann keeps her seat and plays, perhaps after a wait. NOTES.md closes a connection
for "falling 64 KB behind in reading", and she had read all that was sent. README.md says only that
a flood of `start`s delays games.

**What happened.** In 6 runs of 10, ann was told "You fell too far behind." and her connection was
closed. bob heard "ann starts a game." and then "ann leaves." With 20 other `start`s it was 1 run
of 20, and with none it didn't happen. bob was sent the same lines and never lost his seat, and
neither did ann when she didn't type `start`.

### For the owner to decide
- **A stranger can wipe out the bots in my game.** ann had five bots with 8 points each on wall 2.
  Five connections joined and hung up, which left her alone, and the game ended after that wall.
  That follows from two settled rules: anyone may take a seat, and a bot gives up its own. Should a
  bot keep its seat until the game is over, or get it back?
- **Someone who joins on the last wall is told "You'll be dealt in on the next wall."** Then the
  game ends. NOTES.md says that they wait for the next game. Should the message say so?
- **A `start` that waits behind a flood holds up all else on its connection.** Behind 1,500 of them,
  ann's `who` went unanswered for 2 seconds. bob had started the game from another address, so her
  time to bid was running before she saw the wall. Is that within README.md's "no quota"?

### What I tried
- 40 whole games of two to six people on random walls, against a model written for this review:
  5,556 moves accepted or refused, the flaws felt, the chalk, the order with tied bids, the shortest
  routes, the points (on the last turn too) and the winners. All agreed.
- 650,000 random commands in 150 rooms at once, with bots, hang-ups and reused names, people called
  bot1 among them. They finished 2,921 walls, with no panic and no lost connection.
- The real clock: both warnings, the 5 and 4 minutes, `who` across a deadline, and silence without
  a seat.
- Odd lines: capitals, tabs, CR LF, bytes that aren't text, huge numbers, 256 and 257 bytes, HTTP,
  half a line while news arrives, and a 100th rehearsed move.
- Floods of blank lines, `help` and `who`, which delayed another room's replies by under 2 ms, and
  5,000 connections joining and quitting a game together.
- Whether a reply's time gives a bid away. The medians for `who` and `look` were within 0.3 µs for
  a rival's bids of 1 and 99. I didn't time other secrets.
- Two slips in a scratch copy: refusing a `try` by flaws that nobody had felt, and printing the wrong
  score in `who`. Every claim was still proved, so README.md now calls both jobs only tested.
