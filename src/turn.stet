// One player's try at keeping their bid, and what it scores.
import ./climb { Climb }
import ./climber { Climber }
import ./command { MoveCount, Name }
import ./stance { Move, MoveRefusal }
import ./wall { Wall }

// What a kept bid scores if it equals the shortest route. Each spare move costs a point.
pub const exact_points = 10

// The bonus for keeping a bid with no chalk to help, which only the boldest can earn.
pub const onsight_bonus = 3

pub data Bid { player: Name, climber: Climber, moves: MoveCount }

pub type Turn { pub readonly bid: Bid, pub readonly climb: Climb }
  claim @climb.climber == @bid.climber

  // Nobody gets more moves than they bid.
  claim @climb.moves.size <= @bid.moves

pub fn Turn.new(bid: Bid, face: Wall) -> Turn { Turn { bid, climb: Climb(face, bid.climber) } }

pub fn Turn.moves_left(self) -> Int { @bid.moves - @climb.moves.size }

pub fn Turn.is_over(self) -> Bool {
  claim result == (@climb.is_at_top() or @climb.moves.size == @bid.moves)

  @climb.is_at_top() or @moves_left() == 0
}

pub fn Turn.make(edit self, move: Move) fails MoveRefusal {
  require not @is_over()
  claim succeeds == (old @climb).stance().allows(@climb.wall, @bid.climber, move)
  claim @climb.moves == if succeeds { old @climb.moves + [move] } else { old @climb.moves }
  claim @bid == old @bid and identical(@climb.wall, old @climb.wall)

  @climb.make(move)
}

// `par` is the size of the climber's shortest route up the wall before it had any chalk.
pub fn Turn.points(self, par: Size) -> Int {
  claim result >= 0

  if not @climb.is_at_top() { return 0 }
  bonus = if @climb.wall.chalk.is_empty() { onsight_bonus } else { 0 }
  max(exact_points - (@bid.moves - par), 1) + bonus
}

// Of two bids that the same climb would keep, the bolder never scores less.
pub proof fn boldness_pays(bold: Turn, timid: Turn, par: Size) {
  require identical(bold.climb, timid.climb), bold.bid.moves <= timid.bid.moves
  claim bold.points(par) >= timid.points(par)
}
