// Draws walls and climbs as plain text, at most 80 columns wide.
import ./climb { Climb }
import ./climber { Climber, weight }
import ./stance { Limb, Move, MoveRefusal, Stance, rating }
import ./wall { Shape, Spot, Wall, columns, rows }

const cell_width = 6

// Draws the wall beside its key. Every flaw is shown, even grease under chalk, so pass only what
// the player may know.
pub fn picture(face: Wall, climber: Climber?, held: Stance?) -> Text {
  key = key_lines(climber)
  var lines = List<Text>()
  for row in reverse 0..rows {
    cells = List.filled_by(columns, column => cell(face, Spot { column, row }, held)).join("")
    label = "{row + 1}".pad_start(2)
    lines.push("{label} {cells}| {key.get(lines.size) else ""}".trim_end())
  }

  letters = List.filled_by(columns, column => " {Char(u8('a' + column))}".pad_end(cell_width))
  lines.push("   {letters.join("")}".trim_end())
  lines.join("\n")
}

fn cell(face: Wall, spot: Spot, held: Stance?) -> Text {
  hold = face.hold(spot) else return " .".pad_end(cell_width)
  chalk = if face.chalk.has(spot) { "*" } else { " " }
  limb = if held is some(limbs) and limbs.limb_on(spot) is some(on) { on.code } else { "" }
  mark = match hold.flaw {
    some(:greasy) => "~"
    some(:loose) => "!"
    none => if limb.is_empty() { "" } else { ":" }
  }

  "{chalk}{hold.shape.symbol}{mark}{limb}".pad_end(cell_width)
}

// Someone who's only watching has no climber, and so no ratings.
fn key_lines(climber: Climber?) -> List<Text> {
  var lines: List<Text> = [if climber is none { "" } else { "kg borne  hand foot" }]
  for shape in Shape.all {
    var line = "{shape.symbol} {shape.name}".pad_end(9)
    if climber is some(own) {
      for limb in [Limb.left_hand, Limb.left_foot] {
        line.add("{rating(shape, own, limb)}".pad_start(5))
      }
    }

    lines.push(line)
  }

  lines + ["", "* chalk", "~ greasy: half, until chalked", "! loose: half"]
}

pub fn describe_climber(climber: Climber) -> Text {
  "the {climber.name} (reach {climber.reach} cm, strength {climber.strength}%)"
}

pub fn list_moves(moves: [Move]) -> Text { moves.map(move => move.name()).join(", ") }

// The climb as its own climber knows it, and where each limb can go next.
pub fn climb_view(climb: Climb) -> Text {
  (known, held) = (climb.known_wall(), climb.stance())
  drawn = picture(known, climb.climber, held)
  if climb.is_at_top() { return drawn }
  "{drawn}\n{Limb.all.map(limb => limb_options(known, climb.climber, held, limb)).join("\n")}"
}

fn limb_options(known: Wall, climber: Climber, held: Stance, limb: Limb) -> Text {
  borne = held.support_without(known, climber, limb)
  spots = held.moves(known, climber, limb).map(move => move.to.name())
  options = if borne < weight {
    "can't let go, as the others bear {borne} of {weight} kg"
  } else if spots.is_empty() {
    "has nowhere to go"
  } else {
    "can go to {spots.join(" ")}"
  }

  "  {limb.code} on {held.spot(limb).name()} {options}"
}

// What a limb finds when it arrives.
pub fn feel(face: Wall, spot: Spot) -> Text {
  match face.flaw(spot) {
    some(flaw) => "{spot.name()} is {flaw.name}! It bears half of what it should."
    none => "{spot.name()} is as good as it looks."
  }
}

pub fn explain(refusal: MoveRefusal) -> Text {
  match refusal {
    :no_hold => "There's no hold there."
    :taken(limb) => "Your {limb.title} is on that hold."
    :out_of_reach(limb) => "That's too far from your {limb.title}."
    :not_upright => "Both feet have to stay below both hands."
    :too_heavy(borne) => "Your other three holds bear only {borne} of your {weight} kg."
  }
}
