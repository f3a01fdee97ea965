import ./samples { at, climbed, ladder, ladder_route, move, moves, put }
import ./wall { Hold }

expect climbed(ladder(), each(Climber.all), ladder_route()).is_at_top()

test "a refused move isn't counted, and leaves no chalk" {
  var climb = Climb(ladder(), :gecko)
  expect climb.make(move("lh c9")) fails :out_of_reach(_)
  expect climb.moves.is_empty() and climb.stance() == start
  expect climb.chalked_wall().chalk == Set.of([at("c3"), at("e3")])
}

test "hands leave chalk, even where they let go again, and feet don't" {
  climb = climbed(ladder(), :ibex, moves("lf c2, lh c5, lh c3"))
  expect climb.chalked_wall().chalk == Set.of([at("c3"), at("e3"), at("c5")])
}

test "chalk on a greasy hold helps the next climber, and not the one who leaves it" {
  var face = ladder()
  put(edit face, "c4", Hold { shape: :pinch, flaw: :greasy })
  var first = climbed(face, :heron, moves("lh c4"))
  expect first.make(move("rh e4")) fails :too_heavy(57)
  expect climbed(first.chalked_wall(), :heron, moves("lh c4, rh e4")).moves.size == 2
}
