# Notes

## Open questions
None.

## Rules that must always hold
1. My climber can get to the top of every wall that I'm given, whoever climbed before me.
2. I can only make a move if my limbs stay within reach of each other, and the three holds that I
   keep bear my weight.
3. Chalk is on every hold that a hand has touched, and nowhere else.
4. Nobody sees my bid until the bidding is over, and all that they see of my climb is its chalk.
5. The boldest climbs first, and that's whoever bid the fewest moves, whatever their climber.
6. I score if I reach the top within my bid, and never otherwise.
7. Nobody can hold up my game by going quiet or leaving.
8. When a wall is finished, I see every flaw that it was set with, and no other, whoever touched it.
9. Until then, I'm shown only the flaws that I've felt myself.
10. My score is the sum of my points on this game's walls since I joined.
11. My turn ends only at the top, at the end of my bid, when I drop or leave, or by the clock.
12. A bot knows only what I would in its seat. Its bid and each of its moves are the same whatever
    flaws it hasn't felt, and whatever anyone else has bid or rehearsed.
13. A bot plays by my rules for moves, chalk, secrets, order and points.
14. A bot never keeps me from a seat or holds up my game, and none outlasts the people in its room.
15. Asking `who` changes nothing. It costs me no move, gains me no time, and nobody else hears of it.
16. Every bid and score that `who` shows is the one that the game goes by.
17. If I read at least 10 KB a second, nothing that other players type costs me my seat.
18. A rehearsal ends where a real climb would, at the first move that puts a hand on the top.
19. Nobody is promised a next wall during the last one.

## Other rules
- Each climber may have a route of their own. No one list of moves has to suit them all.
- A bid is final, and from 1 to 99. Of two equal bids, the earlier climbs first.
- The first on the wall is whoever has the first turn, even if they make no move.
- Someone who doesn't bid in time sits that wall out. Everyone is warned 30 seconds before the
  bidding or a turn ends, and either may run up to a second over.
- Nobody falls, and a bad hold costs moves. A climber feels it on touching it, and a move that the
  other holds can't bear is refused.
- A move that's refused isn't counted, and its hold isn't touched.
- Everyone starts on the same four sound holds. The starting handholds get chalk like any others.
- Chalk appears when a turn ends, however it ends, so it doesn't help the climber who leaves it.
- Chalk dries a greasy hold for later climbers. It looks and feels sound until the wall is finished.
- The shortest route that a bid is scored against is the one on the wall without chalk, and is at
  most 20 moves. If chalk opens a shorter one, a bid can score more than 10.
- When a wall is finished, players and watchers see its flaws, all of its chalk and who kept their
  bid. Each player also sees their own shortest route.
- Climbers are dealt afresh for each wall, and no two players get the same one.
- Someone who joins during a game watches, and is dealt in on the next wall with no points. If they
  join on the last wall, they wait for the next game, and they're told so then and at each `bid`,
  `try` and `undo`.
- Someone who leaves loses their bid and their points, even if they come back under the same name.
  The results show a bid that they kept as worth 0. If only one player is left when a wall is
  finished, the game ends.
- Equal scores share the win. If nobody scored, nobody wins.
- Names are 1 to 16 of a-z, 0-9, - and _. Case doesn't matter, in names or in commands.
- A mistyped line gets a hint. A connection is closed for a line of over 256 bytes, for 5 minutes
  of silence without a seat or an hour with one, for falling 64 KB behind in reading, or for
  reading nothing for a minute once its buffers are full. Like any line, `who` ends a silence.

## Other rules for bots
- A bot is named the first of bot1, bot2 and so on that's free in the room.
- The newest bot is the one that was added last, whatever its number. It gives up its seat unless
  the person's name is taken, even by that bot. It leaves first, as a person would. So if that ends
  a wall, the next is dealt before the person sits down, and they watch it.
- A watcher counts as a person, so the bots and the game go on while one is left.
- Bots bid in seat order, once every person who was dealt in has bid or left, or the time is up. So
  a bot never sits out a wall that it was dealt.
- A bot remembers only the flaws that it has felt on this turn. The same seed and commands give the
  same game.
- A bot's turn ends with no warning and no "Time's up." It makes all of its moves then, so one that
  loses its seat on the wall chalks only the starting handholds.
- Someone who's alone is pointed to `bot`, on joining and when `start` is refused.
