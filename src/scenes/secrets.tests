// What's kept secret during a wall, and what's shown when it's finished.
import server/scenarios
import /src/samples { Picture, at, pictures }
import ./client { join, place_bids, receive, send, send_each, start_game, with_server }

fn last_picture(told: Str) -> Picture {
  pictures(told.cut_text("The wall as it really was:").1 else panic("the wall isn't finished"))[0]
}

// The cells that show a flaw, from the bottom up.
fn flaws(shown: Picture) -> Text {
  shown.flaws().map((spot, _) => "{spot.name()} {shown.cell(spot.name())}").join(", ")
}

// With a seed, both rooms get the same wall. Ann's two climbs both chalk b3 and nothing else.
test "rivals and watchers are sent the same bytes whatever is done in secret" with scenarios {
  with_server(() => {
    secrets = [
      ("cave", "try lh c4\nbid 3", "lh b3\nlf d2\nlook"),
      ("roof", "bid 7", "lf d2\nlh g9\nlf c1\nlh b3\nlh c3"),
    ]

    heard = secrets.map(((room, bidding, climbing)) => {
      _ = start_game(["ann {room}", "bob {room}"])
      var told = join("cat {room}")
      expect send("ann {room}", bidding).contains("You bid")
      for name in ["bob", "cat"] { told += send("{name} {room}", "look") }

      // The bids are public from here on.
      _ = send("bob {room}", "bid 20")
      _ = receive("cat {room}")
      expect send("ann {room}", climbing).contains("b3 is greasy!")
      for name in ["bob", "cat"] { told += send("{name} {room}", "look") }
      _ = send("ann {room}", "drop")
      told + receive("bob {room}") + receive("cat {room}")
    })

    expect heard[0] == heard[1] and heard[0].contains("ann is off the wall.")
  })
}

test "a dried hold looks and feels sound until the wall is finished" with scenarios {
  with_server(() => {
    _ = start_game(["ann", "bob"])
    place_bids([("ann", 5), ("bob", 6)])
    _ = send("ann", "lh b3")
    _ = send("ann", "drop")
    expect pictures(receive("bob")).last()?.cell("b3") == "*H"
    reply = send("bob", "lh b3")
    expect reply.starts_with("b3 is as good as it looks.")
    expect pictures(reply)[0].cell("b3") == "*H:lh"
    expect last_picture(send("bob", "drop")).cell("b3") == "*H~"
  })
}

test "players and watchers see a finished wall's flaws, even under chalk" with scenarios {
  with_server(() => {
    _ = start_game(["ann", "bob"])
    place_bids([("ann", 5), ("bob", 6)])
    _ = join("cat")
    expect send("ann", "lh b3").contains("b3 is greasy!")
    _ = send("ann", "drop")
    for told in [send("bob", "drop"), receive("ann"), receive("cat")] {
      expect told.contains(" 3  .    *H~   *U     ^    *U     .     .    | * chalk\n")
      expect flaws(last_picture(told)) == "d2 =~, b3 *H~, c4 =!, c8 U!, f9 ^~"
      expect last_picture(told).chalk() == Set.of([at("b3"), at("c3"), at("e3")])
    }
  })
}

test "a finished wall shows the grease that its last climber found" with scenarios {
  with_server(() => {
    _ = start_game(["ann", "bob"])
    place_bids([("ann", 5), ("bob", 6)])
    _ = send("ann", "drop")
    expect send("bob", "lh b3").contains("b3 is greasy!")
    expect last_picture(send("bob", "drop")).cell("b3") == "*H~"
  })
}

test "a finished wall shows grease that no hand touched, and a chalked loose hold" with scenarios {
  with_server(() => {
    _ = start_game(["ann", "bob"])
    place_bids([("ann", 5), ("bob", 6)])
    _ = send_each("ann", ["lf d2", "lh c4", "drop"])
    expect flaws(last_picture(send("bob", "drop"))) == "d2 =~, b3 H~, c4 *=!, c8 U!, f9 ^~"
  })
}
