# Notes

## Open questions
SPEC.md is a short brief. These are the readings that most change the game.

- **What happens on a hold that's worse than it looks?** A climber feels it on touching it, and a
  move that the other holds can't bear is refused. Nobody falls: a bad hold costs moves.
- **How does chalk help?** It shows where hands have been, and it also dries a greasy hold for
  everyone who climbs later.
- **Who is boldest, when climbers differ?** Whoever bid the fewest moves. The points allow for the
  difference, since a bid is measured against the shortest route for its own climber.

## Rules that must always hold
1. My climber can get to the top of every wall that I'm given, whoever climbed before me.
2. I can only make a move if my limbs stay within reach of each other, and the three holds that I
   keep bear my weight.
3. Chalk is on every hold that a hand has touched, and nowhere else.
4. Nobody sees my bid until the bidding is over, and all that they see of my climb is its chalk.
5. The boldest bid climbs first.
6. I score if I reach the top within my bid, and never otherwise.
7. Nobody can hold up my game by going quiet or leaving.
