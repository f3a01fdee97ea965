# Notes

## Rules that must always hold
1. My climber can get to the top of every wall that I'm given, whoever climbed before me.
2. I can only make a move if my limbs stay within reach of each other, and the three holds that I
   keep bear my weight.
3. Chalk is on every hold that a hand has touched, and nowhere else.
4. Nobody sees my bid until the bidding is over, and all that they see of my climb is its chalk.
5. I'm shown only the flaws that I've felt myself, until the wall is finished. Then I see every flaw
   that it was set with, and no other, whoever touched it.
6. The boldest climbs first, and that's whoever bid the fewest moves, whatever their climber.
7. My turn ends only at the top, at the end of my bid, when I drop or leave, or by the clock. A
   climb and a rehearsal alike end at the first move that puts a hand on the top.
8. I earn points if I reach the top within my bid, and never otherwise. My score is their sum over
   this game's walls since I joined.
9. No bot can hold up my game, and nor can anyone by going quiet or leaving.
10. If I read at least 10 KB a second, nothing that other players type costs me my seat.
11. A bot never keeps me from a seat, and none outlasts the people in its room.
12. A bot plays by my rules for moves, chalk, secrets, order and points, and knows only what I would
    in its seat. Its bid and each of its moves are the same whatever flaws it hasn't felt, and
    whatever anyone else has bid or rehearsed.
13. `who` shows the bids and scores that the game goes by, and changes nothing. It costs me no move,
    gains me no time, and nobody else hears of it.
14. Nobody is promised a next wall during the last one.

## Other rules
### Walls
- Climbers are dealt afresh for each wall, and no two players get the same one.
- Each climber may have a route of their own. No one list of moves has to suit them all. Without
  chalk, each one's shortest is at most 20 moves.
- Everyone starts on the same four sound holds. The starting handholds get chalk like any others.
- Chalk appears when a turn ends, however it ends, so it doesn't help the climber who leaves it. A
  greasy hold that it has dried looks and feels sound until the wall is finished.
- When a wall is finished, players and watchers see who kept their bid. Each player also sees their
  own shortest route.
- Everyone is warned 30 seconds before the bidding or a person's turn ends, and either may run up to
  a second over.

### Seats and connections
- Someone who joins during a game starts with no points. If they join on the last wall, they're told
  that they wait for the next game, then and at each `bid`, `try` and `undo`.
- Someone who leaves loses their bid and their points, even if they come back under the same name.
  The results show a bid that they kept as worth 0. If only one player is left when a wall is
  finished, the game ends.
- Names are 1 to 16 of a-z, 0-9, - and _. Case doesn't matter, in names or in commands.
- A line may end in LF or CR LF. A mistyped one gets a hint, but a seated player's blank one gets no
  answer.
- A connection is closed for a line of over 256 bytes, for 5 minutes of silence without a seat or an
  hour with one, for falling 64 KB behind in reading, or for reading nothing for a minute once its
  buffers are full. Like any line, `who` ends a silence.

### Bots
- Someone who's alone is pointed to `bot`, on joining and when `start` is refused.
- A bot is named the first of bot1, bot2 and so on that's free in the room.
- The newest bot is the one that was added last, whatever its number. It gives up its seat unless
  the person's name is taken, even by that bot. It leaves first, as a person would. So if that ends
  a wall, the next is dealt before the person sits down, and they watch it.
- A watcher counts as a person, so the bots and the game go on while one is left.
- Bots bid in seat order, as the bidding ends.
- A bot remembers only the flaws that it has felt on this turn. The same seed and commands give the
  same game.
- A bot's turn ends with no warning and no "Time's up." It makes all of its moves then, so one that
  loses its seat on the wall chalks only the starting handholds.
