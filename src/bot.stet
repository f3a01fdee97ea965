// How a bot bids and climbs. It decides on just the wall that a person in its seat would be shown.
import ./climb { Climb }
import ./climber { Climber }
import ./command { MoveCount }
import ./route
import ./stance { Move, Stance, start }
import ./turn { Turn }
import ./wall { Spot, Wall }

// `spare` is how many moves a bot bids beyond the shortest route that it can see.
pub table Style | spare: u8 {
  bold          | 0
  steady        | 2
  wary          | 4
}

pub fn bid(face: Wall, climber: Climber, style: Style) -> MoveCount {
  shortest_way(face.as_it_looks(), climber, start).size + style.spare
}

// Climbs until it's at the top or has used its bid.
pub fn take_turn(edit turn: Turn) {
  claim turn.climb.is_at_top() or turn.climb.moves.size == turn.bid.moves
  claim turn.bid == old turn.bid and identical(turn.climb.wall, old turn.climb.wall)

  var way = List<Move>()
  while not turn.is_over() {
    way = way_up(turn.climb, way)
    turn.make(way.remove(0)) catch _ { panic("a bot has felt every hold that bears it") }
  }
}

// A shortest way on from here, given the flaws that have been felt. `planned` is the rest of the
// last one. A flaw never opens a way, so that's still the shortest if it still works.
fn way_up(climb: Climb, planned: [Move]) -> List<Move> {
  (known, held) = (climb.known_wall(), climb.stance())
  if leads_to_top(known, climb.climber, held, planned) { return planned }
  shortest_way(known, climb.climber, held)
}

fn leads_to_top(known: Wall, climber: Climber, from: Stance, moves: [Move]) -> Bool {
  var held = from
  for move in moves {
    if held.refusal(known, climber, move) is not none { return false }
    held = held.after(move)
  }

  held.is_at_top()
}

// Every move can be taken back, and a wall is never worse for having flaws left out.
fn shortest_way(known: Wall, climber: Climber, from: Stance) -> List<Move> {
  route.search(known, climber, from) else panic("a wall that's dealt has a way up from anywhere")
}

// Two walls that look alike get the same bid, whatever their flaws.
pub proof fn bid_ignores_flaws(a: Wall, b: Wall, climber: Climber, style: Style) {
  require a.looks_like(b)
  claim if bid(a, climber, style) returns one and bid(b, climber, style) returns other {
    one == other
  }

  wall.is_same_wall(a.as_it_looks(), b.as_it_looks())
}

// Two climbs that have been the same so far go on the same way, whatever flaws haven't been felt.
pub proof fn way_ignores_unfelt_flaws(a: Climb, b: Climb, planned: [Move]) {
  require a.wall.looks_like(b.wall), a.climber == b.climber, a.stances == b.stances
  require a.shares_felt_flaws(b)
  claim if way_up(a, planned) returns one and way_up(b, planned) returns other { one == other }

  wall.is_same_wall(a.known_wall(), b.known_wall())
}
