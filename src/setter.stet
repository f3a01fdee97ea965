// Makes walls at random, and keeps only those that every climber can get up.
import random { Rng }
import ./climb { Climb }
import ./climber { Climber }
import ./route
import ./stance { Limb, start }
import ./wall { Hold, Shape, Wall, columns, rows }

// The most moves that a wall may need. It's well under the highest bid.
pub const max_route_size = 20

const holds_per_row = 3
const flaw_chance = 0.25

// A shape is as common as it is here.
const shapes: List<Shape> = [:jug, :edge, :edge, :pinch, :pinch, :sloper, :sloper, :chip, :chip]

// A wall with no chalk on it, and each climber's shortest route up it, in Climber.all's order.
pub type Problem { pub readonly wall: Wall, routes: List<Climb> }
  claim @wall.chalk.is_empty()
  claim @routes.size == Climber.all.size
  claim every i, found in @routes { solves(found, @wall, Climber.all[i]) }

pub spec fn solves(found: Climb, face: Wall, climber: Climber) -> Bool {
  identical(found.wall, face)
    and found.climber == climber
    and found.is_at_top()
    and found.moves.size <= max_route_size
}

pub fn Problem.route(self, climber: Climber) -> read Climb {
  claim solves(result, @wall, climber)

  @routes[Int(climber)]
}

// Returns none unless every climber has a route.
pub fn Problem.of(holds: wall.Grid) -> Problem? {
  face = Wall { holds }
  var routes = List<Climb>()
  for climber in Climber.all {
    found = try route.shortest(face, climber)
    if found.moves.size > max_route_size { return none }
    routes.push(found)
  }

  Problem { wall: face, routes }
}

pub fn set_problem(edit rng: Rng) -> Problem {
  loop {
    if Problem.of(scatter_holds(edit rng)) is some(problem) { return problem }
  }
}

// A wall, and the order in which climbers are dealt for it.
pub data Deal { problem: Problem, climbers: List<Climber> }

pub fn deal_walls(seed: u64, count: Size) -> List<Deal> {
  var rng = random.new(seed), deals = List<Deal>()
  for _ in 0..count {
    problem = set_problem(edit rng)
    deals.push(Deal { problem, climbers: rng.sample(Climber.all, Climber.all.size) })
  }

  deals
}

fn scatter_holds(edit rng: Rng) -> wall.Grid {
  var holds = wall.bare_grid
  for row in 1..rows - 1 {
    for column in rng.sample(List.filled_by(columns, i => i), holds_per_row) {
      holds[row][column] = random_hold(edit rng)
    }
  }

  for limb in Limb.all {
    spot = start.spot(limb)
    holds[spot.row][spot.column] = Hold { shape: if limb.is_hand { :jug } else { :edge } }
  }

  holds[rows - 1][rng.below(columns)] = Hold { shape: :jug }
  holds
}

fn random_hold(edit rng: Rng) -> Hold {
  shape = shapes[rng.below(shapes.size)]
  if not rng.chance(flaw_chance) { return Hold { shape } }
  Hold { shape, flaw: if rng.chance(0.6) { :greasy } else { :loose } }
}
