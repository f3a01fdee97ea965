// Finds the shortest way up a wall.
import u128
import ./climb { Climb }
import ./climber { Climber, weight }
import ./stance { Limb, Move, Stance, can_span, start, support }
import ./wall { Spot, Wall }

// The search numbers the holds from the bottom up. This has each limb's, in Limb.all's order.
type Holds = [u8; 4]

// A bit for each hold.
type HoldSet = i128

// What a limb that stays on a hold bears, and where it lets a hand or a foot go. These tables are
// the rule for a move over again, for speed. Every route is then climbed under the rule itself.
data Grip { support: Int, for_hand: HoldSet, for_foot: HoldSet }

// A stance that the search has reached, and the visit and the move that it came by.
data Visit { holds: Holds, from: (Size, Move)? }

// Returns a climb that reaches the top in the fewest moves, or none if there isn't one.
pub fn shortest(face: Wall, climber: Climber) -> Climb? {
  claim if result is some(route) {
    route.is_at_top() and route.climber == climber and identical(route.wall, face)
  }

  var route = Climb(face, climber)
  for move in try search(face, climber, start) {
    route.make(move) catch _ { panic("the search made a move that isn't allowed") }
  }

  if not route.is_at_top() { panic("the search stopped short of the top") }
  route
}

// The fewest moves from this stance to the top, or none if there's no way. It's a breadth-first
// search, in which `visits` is also the queue.
pub fn search(face: Wall, climber: Climber, held: Stance) -> List<Move>? {
  require not held.is_at_top()

  var spots = face.spots(), first: Holds = [0; 4]
  for i, limb in Limb.all {
    spots.push_unique(held.spot(limb))  // A limb may begin where there's no hold.
    first[i] = u8(spots.find(held.spot(limb)) else panic("it was just added"))
  }

  grips = Limb.all.map(limb => spots.map(spot => grip(face, climber, limb, spot, spots)))
  var visits: List<Visit> = [Visit { holds: first, from: none }]
  pairs = pair_count(spots.size)
  var seen = List.filled(pairs * pairs, false), next = 0
  seen[key(first, pairs)] = true
  while next < visits.size {
    from = visits[next].holds
    for moving, limb in Limb.all {
      var borne = 0, open: HoldSet = -1
      for i, hold in from {
        if i == moving { continue }
        kept = grips[i][hold]
        borne += kept.support
        open &= if limb.is_hand { kept.for_hand } else { kept.for_foot }
      }

      if borne < weight { continue }
      while open != 0 {
        to = u128.wrap(open).trailing_zeros()
        open &= open - 1
        var reached = from
        reached[moving] = u8(to)
        if replace(edit seen[key(reached, pairs)], true) { continue }
        visits.push(Visit { holds: reached, from: (next, Move { limb, to: spots[to] }) })
        if limb.is_hand and spots[to].row == wall.rows - 1 { return moves_to_last(visits) }
      }
    }

    next += 1
  }

  none
}

fn grip(face: Wall, climber: Climber, limb: Limb, spot: Spot, spots: [Spot]) -> Grip {
  var for_hand: HoldSet = 0, for_foot: HoldSet = 0
  for i, other in spots {
    if other == spot or face.hold(other) is none or not can_span(climber, spot, other) { continue }
    if limb.is_hand or other.row > spot.row { for_hand |= i128(1) << i }
    if not limb.is_hand or other.row < spot.row { for_foot |= i128(1) << i }
  }

  Grip { support: support(face, climber, limb, spot), for_hand, for_foot }
}

// The rules treat left and right alike, so stances that only swap them share a key.
fn key(holds: Holds, pairs: Int) -> Int {
  pair_key(holds[0], holds[1]) * pairs + pair_key(holds[2], holds[3])
}

fn pair_key(a: Int, b: Int) -> Int { pair_count(max(a, b)) + min(a, b) }

fn pair_count(holds: Int) -> Int { holds * (holds - 1) / 2 }

fn moves_to_last(visits: [Visit]) -> List<Move> {
  var moves = List<Move>(), at = visits.size - 1
  while visits[at].from is some((before, move)) {
    moves.push(move)
    at = before
  }

  moves.reversed()
}
