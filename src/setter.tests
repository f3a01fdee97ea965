import ./samples

test "walls differ, are short, and hide flaws, but never on a starting hold" {
  var rng = random.new(1), layouts = List<wall.Grid>(), flaws = 0
  for _ in 0..30 {
    problem = set_problem(edit rng)
    face = problem.wall
    layouts.push_unique(face.holds)
    flaws += face.spots().count(spot => face.flaw(spot) is not none)
    for limb in Limb.all {
      expect face.hold(start.spot(limb)) is some(hold) and hold.flaw is none
    }

    for climber in Climber.all {
      var again = Climb(face, climber)
      for move in problem.route(climber).moves { again.make(move) }
      expect again.is_at_top() and 4 <= again.moves.size <= 20
    }
  }

  expect layouts.size == 30 and 3 * 30 <= flaws <= 9 * 30
}

test "each wall deals every climber once, and not always in one order" {
  deals = deal_walls(1, 6)
  expect deals.all(deal => deal.climbers.sorted_by(climber => Int(climber)) == Climber.all)
  expect deals.any(deal => deal.climbers != deals[0].climbers)
}

test "a seed repeats its wall" {
  var first = random.new(7), second = random.new(7)
  expect set_problem(edit first).wall == set_problem(edit second).wall
}

test "a wall that only some climbers can get up is thrown away" {
  var face = samples.ladder()
  for name in ["c5", "e5", "c6", "e6"] { samples.put(edit face, name, none) }
  expect route.shortest(face, :heron) is not none
  expect Problem.of(face.holds) is none
}
