import ./samples { at, ladder, ladder_route }

// Follows the ladder's route of 25 moves for as long as the bid allows.
fn played(moves: MoveCount, face: Wall) -> Turn {
  var turn = Turn(Bid { player: "ann", climber: :lynx, moves }, face)
  for move in ladder_route() {
    if not turn.is_over() { turn.make(move) }
  }

  turn
}

fn chalky_ladder() -> Wall { Wall { ..ladder(), chalk: Set.of([at("c3")]) } }

test "a bid that's one move short ends the turn, and scores nothing" {
  turn = played(24, ladder())
  expect turn.is_over() and turn.climb.moves.size == 24 and turn.points(20) == 0
}

expect played(25, chalky_ladder()).points(25) == 10
expect played(28, chalky_ladder()).points(25) == 7
expect played(99, chalky_ladder()).points(25) == 1
expect played(28, ladder()).points(25) == 7 + 3

// Chalk can open a route that's shorter than the clean wall's.
expect played(25, chalky_ladder()).points(26) == 11
