test "a spot's name reads back" (spot: Spot) { expect Spot.from_name(spot.name()) == spot }

expect Spot.from_name("a1") == Spot { column: 0, row: 0 }
expect Spot.from_name("g10") == Spot { column: 6, row: 9 }
expect Spot.from_name(each("", "a", "a0", "a11", "h1", "1a", "a-1", "é1")) is none
expect Spot.from_name(each("a9223372036854775808", "a18446744073709551615")) is none

test "chalk dries a greasy hold, and does nothing for a loose one" {
  (greasy, loose) = (Spot { column: 0, row: 0 }, Spot { column: 1, row: 0 })
  var wall = Wall { holds: bare_grid }
  wall.holds[0][0] = Hold { shape: :jug, flaw: :greasy }
  wall.holds[0][1] = Hold { shape: :jug, flaw: :loose }
  expect wall.flaw(greasy) == :greasy and wall.flaw(loose) == :loose

  wall.chalk = Set.of([greasy, loose])
  expect wall.flaw(greasy) is none and wall.flaw(loose) == :loose
}
