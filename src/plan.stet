// A route that a player rehearses from the ground, where every hold seems as good as it looks.
import ./climb { Climb }
import ./climber { Climber }
import ./command { max_bid }
import ./stance { Move }
import ./wall { Wall }

pub type Plan { pub readonly moves: List<Move> = [] }
  claim @moves.size <= max_bid

pub data PlanTooLong {}

pub fn Plan.new() -> Plan { Plan {} }

// Chalk is all that can change on a wall, and that has no effect where there are no flaws.
pub fn Plan.rehearsed(self, face: Wall, climber: Climber) -> Climb {
  claim identical(result.wall, face.as_it_looks())
  claim result.climber == climber and result.moves == @moves

  var climb = Climb(face.as_it_looks(), climber)
  for move in @moves {
    climb.make(move) catch _ { panic("a plan is only for one wall") }
  }

  climb
}

pub fn Plan.add(edit self, face: Wall, climber: Climber, move: Move) {
  if @moves.size >= max_bid { fail PlanTooLong {} }
  var climb = @rehearsed(face, climber)
  climb.make(move)
  @moves.push(move)
}

pub fn Plan.undo(edit self) { _ = @moves.pop() }
