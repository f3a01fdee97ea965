// Where a climber's limbs are, and the rule for moving one of them.
import ./climber { Climber, weight }
import ./wall { Hold, Shape, Spot, Wall, rows, spacing }

pub table Limb | code: Str | title: Str   | is_hand: Bool {
  left_hand    | "lh"      | "left hand"  | true
  right_hand   | "rh"      | "right hand" | true
  left_foot    | "lf"      | "left foot"  | false
  right_foot   | "rf"      | "right foot" | false
}

pub data Move { limb: Limb, to: Spot }

pub fn Move.name(self) -> Text { "{@limb.code} {@to.name()}" }

pub data Stance { left_hand: Spot, right_hand: Spot, left_foot: Spot, right_foot: Spot }

// Every climb starts here, on the same four spots.
pub const start = Stance {
  left_hand: Spot { column: 2, row: 2 },
  right_hand: Spot { column: 4, row: 2 },
  left_foot: Spot { column: 2, row: 0 },
  right_foot: Spot { column: 4, row: 0 },
}

pub fn Stance.spot(self, limb: Limb) -> Spot {
  match limb {
    :left_hand => @left_hand
    :right_hand => @right_hand
    :left_foot => @left_foot
    :right_foot => @right_foot
  }
}

pub fn Stance.limb_on(self, spot: Spot) -> Limb? {
  if @left_hand == spot { return :left_hand }
  if @right_hand == spot { return :right_hand }
  if @left_foot == spot { return :left_foot }
  if @right_foot == spot { :right_foot } else { none }
}

pub fn Stance.after(self, move: Move) -> Stance {
  claim every limb: Limb {
    result.spot(limb) == if limb == move.limb { move.to } else { @spot(limb) }
  }

  match move.limb {
    :left_hand => Stance { ..self, left_hand: move.to }
    :right_hand => Stance { ..self, right_hand: move.to }
    :left_foot => Stance { ..self, left_foot: move.to }
    :right_foot => Stance { ..self, right_foot: move.to }
  }
}

pub fn Stance.is_at_top(self) -> Bool {
  claim result == any limb: Limb { limb.is_hand and @spot(limb).row == rows - 1 }

  max(@left_hand.row, @right_hand.row) == rows - 1
}

// How many kg a sound hold of this shape bears for the limb.
pub fn rating(shape: Shape, climber: Climber, limb: Limb) -> Int {
  if limb.is_hand { Int(shape.hand_rating) * climber.strength / 100 } else { shape.foot_rating }
}

// How many kg the limb really gets from a spot.
pub fn support(wall: Wall, climber: Climber, limb: Limb, spot: Spot) -> Int {
  claim result == bears(wall, climber, limb, spot)

  // Nothing bears more than it looks as if it would.
  claim 0
    <= result
    <= if wall.hold(spot) is some(seen) { rating(seen.shape, climber, limb) } else { 0 }

  hold = wall.hold(spot) else return 0
  sound = rating(hold.shape, climber, limb)
  if wall.flaw(spot) is none { sound } else { sound / 2 }
}

// What a hold bears, as the claims state it. It calls none of the code that it judges.
pub spec fn bears(wall: Wall, climber: Climber, limb: Limb, spot: Spot) -> Int {
  hold = wall.holds[spot.row][spot.column] else return 0
  sound = match limb {
    :left_hand | :right_hand => hold.shape.hand_rating * climber.strength / 100
    :left_foot | :right_foot => hold.shape.foot_rating
  }

  match hold.flaw {
    none => sound
    some(:loose) => sound / 2
    some(:greasy) => if wall.chalk.has(spot) { sound } else { sound / 2 }
  }
}

// Of two holds of one shape, a flawed one bears half as much, rounded down. Chalk makes up for
// grease, and does nothing for a loose hold.
pub proof fn flaws_halve(flawed: Wall, sound: Wall, climber: Climber, limb: Limb, spot: Spot) {
  require flawed.hold(spot) is some(hold) and sound.hold(spot) == Hold { shape: hold.shape }

  spec borne = support(flawed, climber, limb, spot)
  spec whole = support(sound, climber, limb, spot)
  claim if flawed.is_set_with(:loose, spot) { borne == whole / 2 }
  claim if flawed.is_set_with(:greasy, spot) {
    borne == if flawed.chalk.has(spot) { whole } else { whole / 2 }
  }

  // No hold is useless.
  claim borne > 0
}

// How many kg the other three limbs bear while this one moves.
pub fn Stance.support_without(self, wall: Wall, climber: Climber, moving: Limb) -> Int {
  all = support(wall, climber, :left_hand, @left_hand)
    + support(wall, climber, :right_hand, @right_hand)
    + support(wall, climber, :left_foot, @left_foot)
    + support(wall, climber, :right_foot, @right_foot)
  all - support(wall, climber, moving, @spot(moving))
}

pub fn can_span(climber: Climber, a: Spot, b: Spot) -> Bool {
  (across, up) = ((a.column - b.column) * spacing, (a.row - b.row) * spacing)
  across * across + up * up <= Int(climber.reach) * climber.reach
}

// A limb that would be too far from where the move goes.
fn Stance.limb_out_of_reach(self, climber: Climber, move: Move) -> Limb? {
  next = @after(move)
  if not can_span(climber, move.to, next.left_foot) { return :left_foot }
  if not can_span(climber, move.to, next.right_foot) { return :right_foot }
  if not can_span(climber, move.to, next.left_hand) { return :left_hand }
  if not can_span(climber, move.to, next.right_hand) { :right_hand } else { none }
}

fn Stance.is_upright(self) -> Bool {
  max(@left_foot.row, @right_foot.row) < min(@left_hand.row, @right_hand.row)
}

pub type MoveRefusal =
  | no_hold
  | taken(by: Limb)
  | out_of_reach(of: Limb)
  | not_upright
  | too_heavy(support: Int)

// Why the move isn't allowed, or none if it is.
pub fn Stance.refusal(self, wall: Wall, climber: Climber, move: Move) -> MoveRefusal? {
  claim (result is none) == @allows(wall, climber, move)

  if wall.hold(move.to) is none { return :no_hold }
  if @limb_on(move.to) is some(limb) { return :taken(limb) }
  if @limb_out_of_reach(climber, move) is some(limb) { return :out_of_reach(limb) }
  if not @after(move).is_upright() { return :not_upright }

  borne = @support_without(wall, climber, move.limb)
  if borne < weight { :too_heavy(borne) } else { none }
}

// The rule for a move, as the claims state it.
pub spec fn Stance.allows(self, wall: Wall, climber: Climber, move: Move) -> Bool {
  next = @after(move)
  wall.hold(move.to) is not none
    and (every limb: Limb { @spot(limb) != move.to })
    and (every limb: Limb { is_in_reach(climber, move.to, next.spot(limb)) })
    and (every hand: Limb, foot: Limb {
      if hand.is_hand and not foot.is_hand { next.spot(foot).row < next.spot(hand).row }
    })
    and @load(wall, climber, move, :left_hand)
        + @load(wall, climber, move, :right_hand)
        + @load(wall, climber, move, :left_foot)
        + @load(wall, climber, move, :right_foot)
      >= weight
}

pub spec fn is_in_reach(climber: Climber, a: Spot, b: Spot) -> Bool {
  (across, up) = (a.column - b.column, a.row - b.row)
  spacing * spacing * (across * across + up * up) <= climber.reach * climber.reach
}

// What a limb can bear during a move.
spec fn Stance.load(self, wall: Wall, climber: Climber, move: Move, limb: Limb) -> Int {
  if limb == move.limb { 0 } else { bears(wall, climber, limb, @spot(limb)) }
}

// The moves that are allowed for one limb.
pub fn Stance.moves(self, wall: Wall, climber: Climber, limb: Limb) -> List<Move> {
  wall.spots().map(to => Move { limb, to }).filter(move => @refusal(wall, climber, move) is none)
}
