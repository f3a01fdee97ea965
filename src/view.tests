import ./samples { at, climbed, ladder, moves, put }
import ./wall { Hold }

fn flawed_ladder() -> Wall {
  var face = ladder()
  put(edit face, "c4", Hold { shape: :pinch, flaw: :greasy })
  put(edit face, "d2", Hold { shape: :chip, flaw: :loose })
  put(edit face, "e5", Hold { shape: :sloper, flaw: :loose })
  face.chalk.add(at("e4"))
  face
}

test "a climber sees chalk, their own limbs, and only the flaws that they've felt" {
  expect climb_view(climbed(flawed_ladder(), :heron, moves("lf d2, lf c1, lh c4"))) == """
    10  .     .     U     .     U     .     .    | kg borne  hand foot
     9  .     .     U     .     U     .     .    | U jug       28   24
     8  .     .     U     .     U     .     .    | = edge      19   22
     7  .     .     U     .     U     .     .    | H pinch     19   14
     6  .     .     U     .     U     .     .    | o sloper    14   18
     5  .     .     U     .     o     .     .    | ^ chip       6   20
     4  .     .     H~lh  .    *U     .     .    |
     3  .     .     U     .     U:rh  .     .    | * chalk
     2  .     .     U     ^!    U     .     .    | ~ greasy: half, until chalked
     1  .     .     U:lf  .     U:rf  .     .    | ! loose: half
        a     b     c     d     e     f     g
      lh on c4 can go to c2 d2 e2 c3 e4 c5 e5 c6 e6
      rh on e3 can't let go, as the others bear 57 of 60 kg
      lf on c1 can go to c2 d2 e2
      rf on e1 can go to c2 d2 e2
    """
}

test "from the ground, a flawed wall looks just like a sound one" {
  var sound = flawed_ladder()
  put(edit sound, "c4", Hold { shape: :pinch })
  put(edit sound, "d2", Hold { shape: :chip })
  put(edit sound, "e5", Hold { shape: :sloper })
  expect flawed_ladder().as_it_looks() == sound
  expect climb_view(Climb(flawed_ladder(), :lynx)) == climb_view(Climb(sound, :lynx))
}

expect feel(flawed_ladder(), at("c4")) == "c4 is greasy! It bears half of what it should."
expect feel(flawed_ladder(), at("c5")) == "c5 is as good as it looks."
expect explain(:out_of_reach(:left_foot)) == "That's too far from your left foot."
