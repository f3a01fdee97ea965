// The climbers that are dealt to the players. Whoever reaches further has weaker fingers.

// What every climber weighs, in kg.
pub const weight = 60

// `reach` is the furthest that any two limbs can be apart, in cm. `strength` is the percentage of a
// hold's rating that a hand gets from it.
pub table Climber | reach: u8 | strength: u8 {
  gecko           | 160       | 150
  marten          | 170       | 135
  lynx            | 180       | 120
  ibex            | 200       | 105
  gibbon          | 210       | 90
  heron           | 220       | 80
}

test "each climber trades reach for strength, so no two are alike" {
  (a, b) = (each(Climber.all), each(Climber.all))
  if a != b {
    expect a.reach != b.reach and (a.reach < b.reach) == (a.strength > b.strength)
  }
}
