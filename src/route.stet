// Finds the shortest way up a wall.
import ./climb { Climb }
import ./climber { Climber, weight }
import ./stance { Limb, Move, Stance, start }
import ./wall { Spot, Wall }

// A stance that the search has reached, and the visit and the move that it came by.
data Visit { stance: Stance, from: (Size, Move)? }

// Returns a climb that reaches the top in the fewest moves, or none if there isn't one.
pub fn shortest(face: Wall, climber: Climber) -> Climb? {
  claim if result is some(route) {
    route.is_at_top() and route.climber == climber and identical(route.wall, face)
  }

  var route = Climb(face, climber)
  for move in try search(face, climber) {
    route.make(move) catch _ { panic("the search made a move that isn't allowed") }
  }

  if not route.is_at_top() { panic("the search stopped short of the top") }
  route
}

// A breadth-first search, in which `visits` is also the queue.
fn search(face: Wall, climber: Climber) -> List<Move>? {
  spots = face.spots()
  var visits: List<Visit> = [Visit { stance: start, from: none }]
  var seen = Set.of([key(start)]), next = 0
  while next < visits.size {
    from = visits[next].stance
    for limb in Limb.all {
      // Most limbs can't be lifted at all, and this saves trying every hold for them.
      if from.support_without(face, climber, limb) < weight { continue }
      for to in spots {
        move = Move { limb, to }
        if from.refusal(face, climber, move) is not none { continue }
        reached = from.after(move)
        if not seen.add(key(reached)) { continue }
        visits.push(Visit { stance: reached, from: (next, move) })
        if reached.is_at_top() { return moves_to_last(visits) }
      }
    }

    next += 1
  }

  none
}

// The rules treat left and right alike, so stances that only swap them share a key.
fn key(held: Stance) -> Int {
  (pair_key(held.left_hand, held.right_hand) << 16) + pair_key(held.left_foot, held.right_foot)
}

fn pair_key(a: Spot, b: Spot) -> Int {
  (first, second) = (a.row * wall.columns + a.column, b.row * wall.columns + b.column)
  (min(first, second) << 8) + max(first, second)
}

fn moves_to_last(visits: [Visit]) -> List<Move> {
  var moves = List<Move>(), at = visits.size - 1
  while visits[at].from is some((before, move)) {
    moves.push(move)
    at = before
  }

  moves.reversed()
}
