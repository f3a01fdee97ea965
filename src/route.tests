import random
import ./samples { ladder, put }
import ./wall { Hold, Shape }

// The fewest moves to the top, by trying every move from every stance.
fn plain_distance(face: Wall, climber: Climber) -> Int? {
  var seen = Set.of([start]), frontier: List<Stance> = [start], distance = 0
  while not frontier.is_empty() {
    if frontier.any(held => held.is_at_top()) { return distance }
    reached = frontier.flat_map(held => {
      Limb.all.flat_map(limb => held.moves(face, climber, limb)).map(move => held.after(move))
    })

    frontier = []
    for held in reached {
      if seen.add(held) { frontier.push(held) }
    }

    distance += 1
  }

  none
}

test "the search agrees with a plain one, on walls with and without a route" {
  var rng = random.new(1), climbable = 0
  for _ in 0..60 {
    var face = ladder()
    for _ in 0..22 {
      hold = Hold {
        shape: Shape.all[rng.below(5)],
        flaw: if rng.chance(0.3) { :loose } else { none },
      }

      face.holds[1 + rng.below(9)][rng.between(2, 4)] = if rng.chance(0.5) { hold } else { none }
    }

    climber = Climber.all[rng.below(6)]
    expected = plain_distance(face, climber)
    expect shortest(face, climber).map(route => route.moves.size) == expected
    if expected is not none { climbable += 1 }
  }

  expect 10 <= climbable <= 50
}

test "a gap stops a short climber, and not a tall one" {
  var face = ladder()
  for name in ["c5", "e5", "c6", "e6", "c7", "e7"] { put(edit face, name, none) }
  expect shortest(face, :gecko) is none
  put(edit face, "e7", Hold { shape: :jug })
  put(edit face, "c7", Hold { shape: :jug })
  expect shortest(face, :gecko) is none and shortest(face, :heron) is not none
}
