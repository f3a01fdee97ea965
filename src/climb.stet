// One climber's moves up one wall, and the chalk that they leave.
import ./climber { Climber }
import ./stance { Limb, Move, MoveRefusal, Stance, bears, is_in_reach, start }
import ./wall { Spot, Wall }

// `stances` has the stance before each move, and then the current one.
pub type Climb {
  pub readonly wall: Wall,
  pub readonly climber: Climber,
  pub readonly moves: List<Move>,
  pub readonly stances: List<Stance>,
}
  claim is_legal(@wall, @climber, @moves, @stances)

  // Nobody is ever stretched beyond their reach, or has two limbs in one place.
  claim every held in @stances { is_possible(@climber, held) }

  // Any climb, whether it's a turn, a rehearsal or a route, ends as soon as a hand is on the top.
  claim every i in 0..@moves.size { not @stances[i].is_at_top() }

// Whether the moves lead from the start through these stances, and each of them is allowed.
pub spec fn is_legal(face: Wall, climber: Climber, moves: [Move], stances: [Stance]) -> Bool {
  stances.size == moves.size + 1 and stances[0] == start and every i in 0..moves.size {
    stances[i].allows(face, climber, moves[i]) and stances[i + 1] == stances[i].after(moves[i])
  }
}

spec fn is_possible(climber: Climber, held: Stance) -> Bool {
  every a: Limb, b: Limb {
    is_in_reach(climber, held.spot(a), held.spot(b)) and (a == b or held.spot(a) != held.spot(b))
  }
}

pub fn Climb.new(face: Wall, climber: Climber) -> Climb {
  Climb { wall: face, climber, moves: [], stances: [start] }
}

pub fn Climb.stance(self) -> Stance { @stances[@moves.size] }

pub fn Climb.is_at_top(self) -> Bool { @stance().is_at_top() }

pub fn Climb.make(edit self, move: Move) fails MoveRefusal {
  require not @is_at_top()
  claim succeeds == (old self).stance().allows(@wall, @climber, move)
  claim @moves == if succeeds { old @moves + [move] } else { old @moves }
  claim identical(@wall, old @wall) and @climber == old @climber

  from = @stance()
  if from.refusal(@wall, @climber, move) is some(refusal) { fail refusal }
  @stances.push(from.after(move))
  @moves.push(move)
}

// The wall with only the flaws that a hand or a foot has felt on this climb.
pub fn Climb.known_wall(self) -> Wall {
  claim every spot: Spot {
    result.hold(spot)?.flaw == if @has_touched(spot) { @wall.flaw(spot) } else { none }
  }

  claim result.looks_like(@wall)

  @wall.as_known(@stances.flat_map(held => Limb.all.map(limb => held.spot(limb))))
}

pub spec fn Climb.has_touched(self, spot: Spot) -> Bool {
  any held in @stances { held.limb_on(spot) is not none }
}

// Whether the other climb's wall is alike in every flaw that has been felt on this one.
pub spec fn Climb.shares_felt_flaws(self, other: Climb) -> Bool {
  every spot: Spot {
    if @has_touched(spot) { @wall.flaw(spot) == other.wall.flaw(spot) }
  }
}

pub spec fn Climb.has_handled(self, spot: Spot) -> Bool {
  any held in @stances { held.left_hand == spot or held.right_hand == spot }
}

// The wall as this climb leaves it.
pub fn Climb.chalked_wall(self) -> Wall {
  claim result.holds == @wall.holds
  claim every spot: Spot {
    result.chalk.has(spot) == (@wall.chalk.has(spot) or @has_handled(spot))
  }

  var chalked = @wall
  for held in @stances {
    chalked.chalk.add(held.left_hand)
    chalked.chalk.add(held.right_hand)
  }

  chalked
}

// Whatever could be climbed before can still be climbed once there's more chalk.
pub proof fn chalk_never_hinders(route: Climb, later: Wall) {
  require later.holds == route.wall.holds
  require every spot: Spot {
    if route.wall.chalk.has(spot) { later.chalk.has(spot) }
  }

  claim is_legal(later, route.climber, route.moves, route.stances)

  // No hold bears less than it did.
  prove every limb: Limb, spot: Spot {
    bears(route.wall, route.climber, limb, spot) <= bears(later, route.climber, limb, spot)
  }
}

// There's nothing more to a climb than its wall, its climber and its moves.
pub proof fn moves_settle_climb(a: Climb, b: Climb) {
  require identical(a.wall, b.wall), a.climber == b.climber, a.moves == b.moves
  claim identical(a, b)

  prove every i in 0..a.stances.size { a.stances[i] == b.stances[i] }
}
