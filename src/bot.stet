// How a bot bids and climbs. It decides on just the wall that a person in its seat would be shown.
import ./climb { Climb }
import ./climber { Climber }
import ./command { MoveCount }
import ./route
import ./stance { Move, Stance, start }
import ./turn { Turn }
import ./wall { Wall }

// `spare` is how many moves a bot bids beyond the shortest route that it can see.
pub table Style | spare: u8 {
  bold          | 0
  steady        | 2
  wary          | 4
}

pub fn bid(face: Wall, climber: Climber, style: Style) -> MoveCount {
  shortest_way(face.as_it_looks(), climber, start).size + style.spare
}

// Climbs until it's at the top or has used its bid.
pub fn take_turn(edit turn: Turn) {
  var way = List<Move>()
  while not turn.is_over() {
    way = way_up(turn.climb, way)
    turn.make(way.remove(0)) catch _ { panic("a bot has felt every hold that bears it") }
  }
}

// A shortest way on from here, given the flaws that have been felt. `planned` is the rest of the
// last one. A flaw never opens a way, so that's still the shortest if it still works.
fn way_up(climb: Climb, planned: [Move]) -> List<Move> {
  (known, held) = (climb.known_wall(), climb.stance())
  if leads_to_top(known, climb.climber, held, planned) { return planned }
  shortest_way(known, climb.climber, held)
}

fn leads_to_top(known: Wall, climber: Climber, from: Stance, moves: [Move]) -> Bool {
  var held = from
  for move in moves {
    if held.refusal(known, climber, move) is not none { return false }
    held = held.after(move)
  }

  held.is_at_top()
}

// Every move can be taken back, and a wall is never worse for having flaws left out.
fn shortest_way(known: Wall, climber: Climber, from: Stance) -> List<Move> {
  route.search(known, climber, from) else panic("a wall that's dealt has a way up from anywhere")
}
