// Walls, moves and answers for the tests, written as players would see and type them.
import random { Rng }
import ./climb { Climb }
import ./climber { Climber }
import ./command { Name }
import ./room { Notice }
import ./stance { Limb, Move, Stance }
import ./wall { Flaw, Hold, Shape, Spot, Wall }

pub fn at(name: Str) -> Spot { Spot.from_name(name) else panic("no such spot") }

// Reads moves such as "lh c5, rf e2".
pub fn moves(text: Str) -> List<Move> {
  text.split(',').map(part => {
    [code, spot] = part.words().list() else panic("not a move")
    Move {
      limb: Limb.all.first_where(limb => limb.code == code) else panic("no limb"),
      to: at(spot),
    }
  })
}

pub fn move(text: Str) -> Move { moves(text)[0] }

// Sound jugs in every row of columns c and e.
pub fn ladder() -> Wall {
  var holds = wall.bare_grid
  for row in 0..wall.rows {
    for column in [2, 4] { holds[row][column] = Hold { shape: :jug } }
  }

  Wall { holds }
}

pub fn put(edit target: Wall, name: Str, hold: Hold?) {
  spot = at(name)
  target.holds[spot.row][spot.column] = hold
}

// Any climber can go up the ladder by these moves, one row at a time.
pub fn ladder_route() -> List<Move> {
  var route = List<Move>()
  for row in 4..wall.rows {
    route += moves("lh c{row}, rh e{row}, lf c{row - 2}, rf e{row - 2}")
  }

  route + moves("lh c10")
}

pub fn climbed(face: Wall, climber: Climber, route: [Move]) -> Climb {
  var climb = Climb(face, climber)
  for step in route { climb.make(step) }
  climb
}

pub fn allowed_moves(climb: Climb) -> List<Move> {
  Limb.all.flat_map(limb => climb.stance().moves(climb.wall, climb.climber, limb))
}

// The fewest moves to the top, by trying every move from every stance.
pub fn plain_distance(face: Wall, climber: Climber, from: Stance) -> Int? {
  var seen = Set.of([from]), frontier: List<Stance> = [from], distance = 0
  while not frontier.is_empty() {
    if frontier.any(held => held.is_at_top()) { return distance }
    reached = frontier.flat_map(held => {
      Limb.all.flat_map(limb => held.moves(face, climber, limb)).map(move => held.after(move))
    })

    frontier = []
    for held in reached {
      if seen.add(held) { frontier.push(held) }
    }

    distance += 1
  }

  none
}

// A move to one of the wall's holds, which may well be refused. Low holds are the likeliest.
pub fn any_move(face: Wall, edit rng: Rng) -> Move {
  spots = face.spots()
  Move { limb: Limb.all[rng.below(4)], to: spots[rng.below(1 + rng.below(spots.size))] }
}

// All that the notices tell this player.
pub fn told_to(name: Name, notices: [Notice]) -> Text {
  notices.filter(notice => notice.to == name).map(notice => notice.text).join("\n")
}

// A picture of a wall, read back from the text. Its cells go from a1 to g10, without their padding.
pub data Picture { cells: Map<Spot, Text> }

// Every picture in the text, in order.
pub fn pictures(text: Str) -> List<Picture> {
  lines = text.lines()
  var found = List<Picture>()
  for top, line in lines {
    if not line.starts_with("{wall.rows} ") { continue }
    var cells = Map<Spot, Text>()
    for row in 0..wall.rows {
      drawn = lines[top + wall.rows - 1 - row].cut('|').0.words().list()
      for column in 0..wall.columns { cells[Spot { column, row }] = drawn[1 + column] }
    }

    found.push(Picture { cells })
  }

  found
}

pub fn Picture.cell(self, name: Str) -> Text { @cells.get(at(name)) else panic("no such cell") }

pub fn Picture.chalk(self) -> Set<Spot> { Set.of(@cells.filter((_, cell) => cell.has('*')).keys()) }

pub fn Picture.flaws(self) -> Map<Spot, Flaw> {
  var flaws = Map<Spot, Flaw>()
  for spot, cell in @cells {
    if cell.has('~') { flaws[spot] = :greasy }
    if cell.has('!') { flaws[spot] = :loose }
  }

  flaws
}
