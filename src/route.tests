import random
import ./samples { allowed_moves, ladder, plain_distance, put }
import ./wall { Hold, Shape }
import ./setter

test "the search agrees with a plain one, on walls with and without a route" {
  var rng = random.new(1), climbable = 0
  for _ in 0..60 {
    var face = ladder()
    for _ in 0..22 {
      hold = Hold {
        shape: Shape.all[rng.below(5)],
        flaw: if rng.chance(0.3) { :loose } else { none },
      }

      face.holds[1 + rng.below(9)][rng.between(2, 4)] = if rng.chance(0.5) { hold } else { none }
    }

    climber = Climber.all[rng.below(6)]
    expected = plain_distance(face, climber, start)
    expect shortest(face, climber).map(route => route.moves.size) == expected
    if expected is not none { climbable += 1 }
  }

  expect 10 <= climbable <= 50
}

test "the search agrees with a plain one from partway up a wall" (seed: u64) {
  var rng = random.new(seed)
  face = setter.set_problem(edit rng).wall
  var climb = Climb(face, Climber.all[rng.below(6)])
  for _ in 0..rng.below(40) {
    move = rng.choice(allowed_moves(climb)) else panic("a move can always be taken back")
    if not climb.stance().after(move).is_at_top() { climb.make(move) }
  }

  way = search(face, climb.climber, climb.stance()) else panic("no way")
  expect way.size == plain_distance(face, climb.climber, climb.stance())
  for move in way { climb.make(move) }
  expect climb.is_at_top()
}

test "a gap stops a short climber, and not a tall one" {
  var face = ladder()
  for name in ["c5", "e5", "c6", "e6", "c7", "e7"] { put(edit face, name, none) }
  expect shortest(face, :gecko) is none
  put(edit face, "e7", Hold { shape: :jug })
  put(edit face, "c7", Hold { shape: :jug })
  expect shortest(face, :gecko) is none and shortest(face, :heron) is not none
}
