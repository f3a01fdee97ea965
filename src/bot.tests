import random { Rng }
import ./samples { ladder, plain_distance }
import ./turn { Bid }
import ./setter

fn played(face: Wall, climber: Climber, moves: MoveCount) -> Turn {
  var turn = Turn(Bid { player: "bot1", climber, moves }, face)
  take_turn(edit turn)
  turn
}

// A wall that could be dealt, perhaps with some chalk on it.
fn drawn_wall(edit rng: Rng) -> Wall {
  var face = copy setter.set_problem(edit rng).wall
  for spot in rng.sample(face.spots(), rng.below(10)) { face.chalk.add(spot) }
  face
}

test "a bot bids the shortest route as the wall looks, and more if it's careful" {
  face = setter.deal_walls(1, 1)[0].problem.wall
  expect Style.all.map(style => Int(bid(face, :heron, style))) == [7, 9, 11]

  // The gecko really needs 14.
  expect bid(face, :gecko, :bold) == 13
}

test "a bot uses every move of a bid that it can't keep" {
  turn = played(ladder(), :gecko, 3)
  expect turn.climb.moves.size == 3 and not turn.climb.is_at_top()
}

test "a bot that feels a flaw finds another way" {
  face = setter.deal_walls(1, 1)[0].problem.wall
  turn = played(face, :gecko, 99)
  expect turn.climb.is_at_top() and turn.climb.moves.size >= 14
}

// The wall with only these spots' flaws. It doesn't use Wall's own rules.
fn with_flaws_at(face: Wall, felt: [Spot]) -> Wall {
  var known = copy face
  for spot in face.spots() {
    if not felt.has(spot) and edit known.holds[spot.row][spot.column] is some(hold) {
      hold.flaw = none
    }
  }

  known
}

test "each of a bot's moves is on a shortest way, given the flaws that it has felt" (seed: u64) {
  set_time_limit(120s)
  var rng = random.new(seed)
  face = drawn_wall(edit rng)
  (climber, style) = (Climber.all[rng.below(6)], Style.all[rng.below(3)])
  moves = bid(face, climber, style)
  expect moves - style.spare == plain_distance(with_flaws_at(face, []), climber, start)

  climb = played(face, climber, moves).climb
  expect climb.is_at_top() or climb.moves.size == moves

  // The search is tested against the plain one, which is too slow to run for every move.
  for i in 0..climb.moves.size {
    known = with_flaws_at(face, climb.moves[..i].map(move => move.to))
    distances = climb.stances[i..i + 2].map(held => {
      if held.is_at_top() { 0 } else { route.search(known, climber, held)?.size else -1 }
    })

    expect distances[1] == distances[0] - 1
  }
}

test "a bot bids and moves the same whatever flaws it hasn't felt" (seed: u64) {
  var rng = random.new(seed)
  face = drawn_wall(edit rng)
  climber = Climber.all[rng.below(6)]
  climb = played(face, climber, 24).climb

  // Each move has to be the same on a wall that only shares the flaws that were felt before it.
  for i, move in climb.moves {
    other = with_flaws_at(face, climb.moves[..i].map(each => each.to))
    expect played(other, climber, i + 1).climb.moves == climb.moves[..i] + [move]
    expect bid(other, climber, :bold) == bid(face, climber, :bold)
  }
}
