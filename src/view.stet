// Draws walls and climbs as plain text, at most 80 columns wide.
import ./climb { Climb }
import ./climber { Climber, weight }
import ./stance { Limb, Move, MoveRefusal, Stance, rating }
import ./wall { Column, Row, Shape, Spot, Wall, columns, rows }

const cell_width = 6

// Draws the wall beside its key. Every flaw is shown, even grease under chalk, so pass only what
// the player may know.
pub fn picture(face: Wall, climber: Climber?, held: Stance?) -> Text {
  claim depicts(result, face)

  key = key_lines(climber)
  var lines = List.filled_by(rows, i => row_line(face, rows - 1 - i, held, key.get(i) else ""))
  lines.push(letter_line())
  proof lines_split_back(lines)
  lines.join("\n")
}

// Whether the text begins with a line for each of the wall's rows, from the top down.
pub spec fn depicts(text: [u8], face: Wall) -> Bool {
  lines = text.parts('\n')
  lines.size > rows and every row: Row { is_line_of(lines[rows - 1 - row], face, row) }
}

pub proof fn text_may_follow(pieces: [[u8]], face: Wall) {
  require pieces.size > 0 and depicts(pieces[0], face)
  claim depicts(pieces.join("\n"), face)

  last = pieces.size - 1
  if last > 0 { text_may_follow(pieces[..last], face) }
}

// A row's cells come after its number, which takes three bytes.
spec fn is_line_of(line: [u8], face: Wall, row: Row) -> Bool {
  line.size > 3 + 6 * columns and every column: Column {
    is_cell_of(line[3 + 6 * column..9 + 6 * column], face, Spot { column, row })
  }
}

fn row_line(face: Wall, row: Row, held: Stance?, key: Str) -> Text {
  claim is_line_of(result, face, row)
  claim if not key.has('\n') { not result.has('\n') }

  cells = List.filled_by(columns, column => cell(face, Spot { column, row }, held))
  proof cells_line_up(cells)
  label = "{row + 1}".pad_start(2)
  line = "{label} {cells.join("")}| {key}"
  prove label.size == 2 and line[3 + 6 * columns] == '|'
  trimmed = line.trim_end()
  prove trimmed.size > 3 + 6 * columns
  trimmed
}

fn letter_line() -> Text {
  claim not result.has('\n')

  letters = List.filled_by(columns, column => " {Char(u8('a' + column))}".pad_end(cell_width))
  proof cells_line_up(letters)
  "   {letters.join("")}".trim_end()
}

proof fn cells_line_up(cells: [[u8]]) {
  require every each in cells { each.size == 6 and not each.has('\n') }
  claim cells.join("").size == 6 * cells.size and not cells.join("").has('\n')
  claim every i, each in cells { cells.join("")[6 * i..6 * i + 6] == each }

  if cells.size > 0 { cells_line_up(cells[..cells.size - 1]) }
}

proof fn lines_split_back(lines: [[u8]]) {
  require lines.size > 0, every line in lines { not line.has('\n') }
  claim lines.join("\n").parts('\n') == lines

  last = lines.size - 1
  if last > 0 { lines_split_back(lines[..last]) }
}

// Whether a cell has this spot's hold, chalk and flaw, and marks nothing that isn't there.
spec fn is_cell_of(drawn: [u8], face: Wall, spot: Spot) -> Bool {
  drawn.size == 6
    and not drawn.has('\n')
    and drawn[1..2] == (if face.hold(spot) is some(hold) { hold.shape.symbol } else { "." })
    and drawn.has('*') == (face.hold(spot) is not none and face.chalk.has(spot))
    and drawn.has('~') == face.is_set_with(:greasy, spot)
    and drawn.has('!') == face.is_set_with(:loose, spot)
}

fn cell(face: Wall, spot: Spot, held: Stance?) -> Text {
  claim is_cell_of(result, face, spot)

  hold = face.hold(spot) else return " .".pad_end(cell_width)
  chalk = if face.chalk.has(spot) { "*" } else { " " }
  limb = if held is some(limbs) and limbs.limb_on(spot) is some(on) { on.code } else { "" }
  mark = match hold.flaw {
    some(:greasy) => "~"
    some(:loose) => "!"
    none => if limb.is_empty() { "" } else { ":" }
  }

  "{chalk}{hold.shape.symbol}{mark}{limb}".pad_end(cell_width)
}

// Someone who's only watching has no climber, and so no ratings.
fn key_lines(climber: Climber?) -> List<Text> {
  claim every line in result { not line.has('\n') }

  var lines: List<Text> = [if climber is none { "" } else { "kg borne  hand foot" }]
  for shape in Shape.all {
    var line = "{shape.symbol} {shape.name}".pad_end(9)
    if climber is some(own) {
      for limb in [Limb.left_hand, Limb.left_foot] {
        line.add("{rating(shape, own, limb)}".pad_start(5))
      }
    }

    lines.push(line)
  }

  lines + ["", "* chalk", "~ greasy: half, until chalked", "! loose: half"]
}

pub fn describe_climber(climber: Climber) -> Text {
  "the {climber.name} (reach {climber.reach} cm, strength {climber.strength}%)"
}

pub fn list_moves(moves: [Move]) -> Text { moves.map(move => move.name()).join(", ") }

// The climb as its own climber knows it, and where each limb can go next.
pub fn climb_view(climb: Climb) -> Text {
  claim depicts(result, climb.known_wall())

  (known, held) = (climb.known_wall(), climb.stance())
  drawn = picture(known, climb.climber, held)
  if climb.is_at_top() { return drawn }
  options = Limb.all.map(limb => limb_options(known, climb.climber, held, limb)).join("\n")
  "{drawn}\n{options}"
}

fn limb_options(known: Wall, climber: Climber, held: Stance, limb: Limb) -> Text {
  borne = held.support_without(known, climber, limb)
  spots = held.moves(known, climber, limb).map(move => move.to.name())
  options = if borne < weight {
    "can't let go, as the others bear {borne} of {weight} kg"
  } else if spots.is_empty() {
    "has nowhere to go"
  } else {
    "can go to {spots.join(" ")}"
  }

  "  {limb.code} on {held.spot(limb).name()} {options}"
}

// What a limb finds when it arrives.
pub fn feel(face: Wall, spot: Spot) -> Text {
  match face.flaw(spot) {
    some(flaw) => "{spot.name()} is {flaw.name}! It bears half of what it should."
    none => "{spot.name()} is as good as it looks."
  }
}

pub fn explain(refusal: MoveRefusal) -> Text {
  match refusal {
    :no_hold => "There's no hold there."
    :taken(limb) => "Your {limb.title} is on that hold."
    :out_of_reach(limb) => "That's too far from your {limb.title}."
    :not_upright => "Both feet have to stay below both hands."
    :too_heavy(borne) => "Your other three holds bear only {borne} of your {weight} kg."
  }
}
