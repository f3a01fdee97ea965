import ./samples { at, ladder, move, put }
import ./wall { Hold }

expect start.refusal(ladder(), :gecko, move("lh c4")) is none
expect start.refusal(ladder(), :gecko, move("lh d4")) == :no_hold
expect start.refusal(ladder(), :gecko, move("lh e3")) == :taken(:right_hand)
expect start.refusal(ladder(), :gecko, move("lh c3")) == :taken(:left_hand)

// From e1, c5 is 179 cm away.
expect start.refusal(ladder(), :marten, move("lh c5")) == :out_of_reach(:right_foot)
expect start.refusal(ladder(), :lynx, move("lh c5")) is none

test "a foot stays below both hands" {
  stance = start.after(move("lh c4"))
  expect stance.refusal(ladder(), :ibex, move("lf c2")) is none
  expect stance.refusal(ladder(), :ibex, move("lf c3")) == :not_upright
}

test "the holds that remain have to bear the weight, and exactly is enough" {
  var face = ladder()
  put(edit face, "c1", Hold { shape: :chip })
  put(edit face, "e1", Hold { shape: :edge })
  put(edit face, "e3", Hold { shape: :sloper })

  // The feet bear 42 kg, and the sloper 18 for an ibex but 16 for a gibbon.
  expect start.refusal(face, :ibex, move("lh c4")) is none
  expect start.refusal(face, :gibbon, move("lh c4")) == :too_heavy(58)
  expect start.refusal(face, :gibbon, move("rh e4")) is none
}

test "a flaw halves a hold, and matters only once it's held" {
  var face = ladder()
  put(edit face, "c4", Hold { shape: :pinch, flaw: each(:greasy, :loose) })
  expect start.refusal(face, :heron, move("lh c4")) is none
  expect start.after(move("lh c4")).refusal(face, :heron, move("rh e4")) == :too_heavy(48 + 9)
}

expect start.moves(ladder(), :gecko, :left_foot).map(each => each.to) == [at("c2"), at("e2")]
expect start.after(move("rh e10")).is_at_top() and not start.after(move("lh c9")).is_at_top()
