// A wall: a grid of holds, some of them worse than they look, and the chalk on them.

pub const columns = 7
pub const rows = 10

// The distance between neighboring columns or rows, in cm.
pub const spacing = 40

pub type Column = Int where 0 <= it < columns
pub type Row = Int where 0 <= it < rows

// A place on the grid. Players write it as on a chessboard, with a1 at the bottom left.
pub data Spot { column: Column, row: Row }

pub fn Spot.name(self) -> Text { "{Char(u8('a' + @column))}{@row + 1}" }

pub fn Spot.from_name(name: Str) -> Spot? {
  letter = try name.get(0)
  number = try name.bytes[1..].parse_digits(10)
  Spot { column: try Column.of(Int(letter) - 'a'), row: try Row.of(Int(number) - 1) }
}

// The ratings are how many kg a sound hold bears, for an average hand and for any foot.
pub table Shape | symbol: Str | hand_rating: u8 | foot_rating: u8 {
  jug           | "U"         | 36              | 24
  edge          | "="         | 24              | 22
  pinch         | "H"         | 24              | 14
  sloper        | "o"         | 18              | 18
  chip          | "^"         | 8               | 20
}

// A flaw can't be seen, and halves what a hold bears. Chalk cures grease, but not looseness.
pub type Flaw = greasy | loose

pub data Hold { shape: Shape, flaw: Flaw? = none }

pub type Grid = [[Hold?; columns]; rows]

pub const bare_grid: Grid = [[none; columns]; rows]

pub data Wall { holds: Grid, chalk: Set<Spot> = Set() }

pub fn Wall.hold(self, spot: Spot) -> Hold? { @holds[spot.row][spot.column] }

pub spec fn Wall.is_set_with(self, flaw: Flaw, spot: Spot) -> Bool {
  @holds[spot.row][spot.column] is some(hold) and hold.flaw == flaw
}

// The flaw that a limb would feel there now.
pub fn Wall.flaw(self, spot: Spot) -> Flaw? {
  claim (result == :loose) == @is_set_with(:loose, spot)
  claim (result == :greasy) == (@is_set_with(:greasy, spot) and not @chalk.has(spot))

  flaw = try (try @hold(spot)).flaw
  if flaw is :greasy and @chalk.has(spot) { none } else { flaw }
}

// The spots that have a hold, from the bottom up.
pub fn Wall.spots(self) -> List<Spot> {
  claim every spot: Spot { result.has(spot) == (@hold(spot) is not none) }

  var spots = List<Spot>()
  for row in 0..rows {
    for column in 0..columns {
      if @holds[row][column] is not none { spots.push(Spot { column, row }) }
    }
  }

  spots
}

// Whether the walls have the same holds and the same chalk, whatever their flaws.
pub spec fn Wall.looks_like(self, other: Wall) -> Bool {
  identical(@chalk, other.chalk)
    and every spot: Spot { @hold(spot)?.shape == other.hold(spot)?.shape }
}

// There's nothing more to a wall than how it looks and the flaws that it's set with.
pub proof fn is_same_wall(a: Wall, b: Wall) {
  require a.looks_like(b), every spot: Spot { a.hold(spot)?.flaw == b.hold(spot)?.flaw }
  claim identical(a, b)

  prove every row: Row, column: Column { a.holds[row][column] == b.holds[row][column] } by {
    has_same_hold(a, b, Spot { column, row })
  }

  prove every row: Row { a.holds[row] == b.holds[row] }
}

proof fn has_same_hold(a: Wall, b: Wall, at: Spot) {
  require a.looks_like(b), every spot: Spot { a.hold(spot)?.flaw == b.hold(spot)?.flaw }
  claim a.holds[at.row][at.column] == b.holds[at.row][at.column]
}

// The wall as it seems to someone who has felt only these spots. Grease under chalk can't be felt.
pub fn Wall.as_known(self, felt: [Spot]) -> Wall {
  claim every spot: Spot {
    result.hold(spot)?.flaw == if felt.has(spot) { @flaw(spot) } else { none }
  }

  claim result.looks_like(self)

  var known = copy self
  spots = @spots()
  for at, spot in spots {
    invariant known.looks_like(self)
    invariant every done in spots[..at] {
      known.hold(done)?.flaw == if felt.has(done) { @flaw(done) } else { none }
    }

    if edit known.holds[spot.row][spot.column] is some(hold) {
      hold.flaw = if felt.has(spot) { @flaw(spot) } else { none }
    }
  }

  known
}

pub fn Wall.as_it_looks(self) -> Wall { @as_known([]) }
