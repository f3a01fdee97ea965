// A route that a player rehearses from the ground, where every hold seems as good as it looks.
import ./climb { Climb }
import ./climber { Climber }
import ./command { max_bid }
import ./stance { Move }
import ./wall { Wall }

pub type Plan { pub readonly moves: List<Move> = [] }
  claim @moves.size <= max_bid

pub table PlanRefusal | message: Str {
  at_top              | "Your plan already reaches the top. To change it, type: undo"
  too_long            | "Your plan is already as long as the highest bid."
}

pub fn Plan.new() -> Plan { Plan {} }

// Chalk is all that can change on a wall, and that has no effect where there are no flaws.
pub fn Plan.rehearsed(self, face: Wall, climber: Climber) -> Climb {
  claim identical(result.wall, face.as_it_looks())
  claim result.climber == climber and result.moves == @moves

  var climb = Climb(face.as_it_looks(), climber)
  for move in @moves {
    climb.make(move) catch _ { panic("a plan is only for one wall") }
  }

  climb
}

pub fn Plan.add(edit self, face: Wall, climber: Climber, move: Move) {
  // A plan ends at the top, whatever else is wrong with the move. Until then, it takes any move
  // that the wall's looks allow.
  claim (old self).rehearsed(face, climber).is_at_top() == fails PlanRefusal.at_top
  claim succeeds
    == (not (old self).rehearsed(face, climber).is_at_top()
      and (old @moves).size < 99
      and (old self).rehearsed(face, climber).stance().allows(face.as_it_looks(), climber, move))
  claim @moves == if succeeds { old @moves + [move] } else { old @moves }

  var climb = @rehearsed(face, climber)
  if climb.is_at_top() { fail PlanRefusal.at_top }
  if @moves.size >= max_bid { fail PlanRefusal.too_long }
  climb.make(move)
  @moves.push(move)
}

pub fn Plan.undo(edit self) { _ = @moves.pop() }
