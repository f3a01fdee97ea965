# Reviews

## 2027-01-07, at e8896e2
One bug, which takes a hostile client. I found none in the game's rules, secrets or scores.

### Bug: another player can get me disconnected when I type `start`
**Input.** Run with `--seed 1`. All connections share an address, and ann, bob and mal each read
all that they're sent, as it comes.
1. ann, bob and mal join one room. 50 more connections each join a room of their own and type `bot`.
2. mal sends the two lines `bot` and `unbot bot1`, 20,000 times over, in one write.
3. 30 ms after mal begins, the 50 each type `start`, and then ann types `start`.

**Right answer.** ann keeps her seat and plays, perhaps after a wait. NOTES.md closes a connection
for "falling 64 KB behind in reading", and she had read all that was sent. README.md says only that
a flood of `start`s delays games.

**What happened.** In 6 runs of 10, ann was told "You fell too far behind." and her connection was
closed. bob heard "ann starts a game." and then "ann leaves." With 20 other `start`s it was 1 run
of 20, and with none it didn't happen. bob was sent the same lines and never lost his seat, and
neither did ann when she didn't type `start`.

### For the owner to decide
- **A stranger can wipe out the bots in my game.** ann had five bots with 8 points each on wall 2.
  Five connections joined and hung up, which left her alone, and the game ended after that wall.
  That follows from two settled rules: anyone may take a seat, and a bot gives up its own. Should a
  bot keep its seat until the game is over, or get it back?
- **Someone who joins on the last wall is told "You'll be dealt in on the next wall."** Then the
  game ends. NOTES.md says that they wait for the next game. Should the message say so?
- **A `start` that waits behind a flood holds up all else on its connection.** Behind 1,500 of them,
  ann's `who` went unanswered for 2 seconds. bob had started the game from another address, so her
  time to bid was running before she saw the wall. Is that within README.md's "no quota"?

### What I tried
- 40 whole games of two to six people on random walls, against a model written for this review:
  5,556 moves accepted or refused, the flaws felt, the chalk, the order with tied bids, the shortest
  routes, the points (on the last turn too) and the winners. All agreed.
- 650,000 random commands in 150 rooms at once, with bots, hang-ups and reused names, people called
  bot1 among them. They finished 2,921 walls, with no panic and no lost connection.
- The real clock: both warnings, the 5 and 4 minutes, `who` across a deadline, and silence without
  a seat.
- Odd lines: capitals, tabs, CR LF, bytes that aren't text, huge numbers, 256 and 257 bytes, HTTP,
  half a line while news arrives, and a 100th rehearsed move.
- Floods of blank lines, `help` and `who`, which delayed another room's replies by under 2 ms, and
  5,000 connections joining and quitting a game together.
- Whether a reply's time gives a bid away. The medians for `who` and `look` were within 0.3 µs for
  a rival's bids of 1 and 99. I didn't time other secrets.
- Two slips in a scratch copy: refusing a `try` by flaws that nobody had felt, and printing the wrong
  score in `who`. Every claim was still proved, so README.md now calls both jobs only tested.

## 2027-01-07, second review, at 1be9f1a
One small bug, which takes a busy server. I found none in how bots bid, climb or score. The code
hasn't changed since the review above, so its bug and its questions are still open.

### Bug: bots' turns run over 3 seconds at the load that README.md says they can bear
**Input.** Run without a seed. 1,000 connections each join a room of their own, type `bot` five
times, and type `start`. Once all have their wall, each types `bid 99`, spread evenly over 5 seconds.
Time each turn from "is on the wall." to "is off the wall."

**Right answer.** No turn is over 3 seconds. README.md says that a turn "takes 1 to 3 seconds", and
that turns "kept their time with bots climbing in 1,000 rooms at once". TICKET.md keeps that limit.

**What happened.** In all 10 runs, between 54 and 202 of the 5,000 turns were over, by up to 0.75
seconds. Each was the first turn on its wall. With the bids sent all at once, 11 runs of 15 had late
turns, the longest 4 seconds, and 5 runs with 500 rooms had none. This was on four cores, with the
client using at most 0.3 seconds of one, so a faster machine may differ.

### For the owner to decide
- **A stranger can throw me out of a game if my link is slow.** ann led with 13 points on wall 2, and
  read steadily at 1 Mbit/s. Three clients joined her room and quit, over and over, some 20,000 times
  in all. In 3 runs of 3 she lost her seat within 2 seconds, with "You fell too far behind.", and
  came back with 0 points. At 10 Mbit/s that didn't unseat her, but between games a flood of `bot`
  and `unbot bot1` did, in 3 runs of 3. At 100 Mbit/s she kept up with it. Unlike the earlier bug,
  this needs no `start` from her, and she really is 64 KB behind, as NOTES.md has it. Should there be
  a limit on how much news one player can cause?
- **A second seat can take away a rival's bonus at no cost.** With `--seed 1`, bob and then ann join,
  and she keeps a bid of 7 for 13 points. If bob also joins as bob2, bids 1, and quits once bob2 is
  on the wall, the same climb earns her 10. Nobody has made a move before her, and only the starting
  holds have chalk. README.md warns that a second seat can find the flaws, but not of this. Should a
  turn with no moves count as the first on the wall?
- **A rehearsal goes on past the top.** In that game, ann tries `lf b2`, `rf c2`, `lh d7`, `rh a6`,
  `lf b5`, `rf d5` and `rh b10`, and then `lh c8`. She's told "Rehearsed: 8 moves to the top", though
  a real climb ends at the 7th, so bidding that number costs a point. Should the 8th be refused?

### What I tried
- 200 whole games of one person and five bots on random walls, two in a row in each room, against a
  model written for this review. For all 3,000 bots' turns, the bid was right, and some climb that
  keeps to a shortest known way gave just that chalk and that result. The order, the shortest routes,
  the points (34 kept bids were under the shortest route), the winners, 3,000 answers to `who` and
  26,596 lines on where a limb can go all agreed. The turns took 1.3 to 2.3 seconds.
- A full server, which turned newcomers away and kept its players, even one halfway through a line.
- 14,000 rooms of six filled and emptied four times, and 3,000 games abandoned on a bot's turn.
  Memory didn't keep growing, and no `start` took over 20 ms.
- 600 players flooding `try` and `undo` on plans of 98 moves. Another room was answered in about
  30 ms, and its bots kept their time.
- Commands piped in and then half-closed, typed a byte at a time, or pasted 20,000 at once and read
  late. First lines that look like HTTP or telnet, and odd ways to write a bid or a hold.
- A reset just after `start`, a watcher left alone, quitting after a kept bid, and a climber who
  stops reading, who lost the seat after 61 seconds and left the right chalk.
- SIGTERM during a game, and pausing the server for 12 seconds during a bot's turn.
- Whether the time of `look` gives away a rival's rehearsal. The medians for 0 and 98 moves were
  within 0.1 µs.
