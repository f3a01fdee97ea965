// Rehearsing a route, and climbing it.
import server/scenarios
import /src/samples { pictures }
import ./client {
  gecko_route, heron_route, listen, place_bids, receive, send, send_each, start_game, with_server,
}

test "a rehearsal ends at the top, until I undo its last move" with scenarios {
  with_server(() => {
    _ = start_game(["bob", "ann"])
    topped = "Rehearsed: 7 moves to the top, if the holds are as they look.\n"
    expect send_each("ann", heron_route.map(move => "try {move}")).ends_with(topped)
    for move in ["lh c8", "rh c8", "lh a10"] {
      expect send("ann", "try {move}")
        == "Your plan already reaches the top. To change it, type: undo\n"
    }

    expect send("ann", "undo").ends_with("Rehearsed: 6 moves so far.\n")
    expect send("ann", "try rh b10").ends_with(topped)

    place_bids([("bob", 20), ("ann", 7)])
    expect send("ann", "try lh c8").starts_with("It's too late to rehearse.")
  })
}

test "a rehearsal says when a limb has nowhere to go" with scenarios {
  with_server(() => {
    _ = start_game(["ann"], bots: [:steady])
    told = send("ann", "try lh b2")
    expect told.contains("\n  lf on c1 has nowhere to go\n  rf on e1 has nowhere to go\n")
    expect told.ends_with("Rehearsed: 1 move so far.\n")
  })
}

test "I can rehearse in private while a rival climbs, and see my plan on my turn" with scenarios {
  with_server(() => {
    _ = start_game(["ann", "bob"])
    place_bids([("ann", 5), ("bob", 6)])
    _ = send("ann", "lh c4")
    _ = receive("bob")
    rehearsed = send("bob", "try lh c4")
    expect pictures(rehearsed)[0].cell("c4") == "=:lh"
    expect rehearsed.ends_with("Rehearsed: 1 move so far.\n") and receive("ann") == ""

    _ = send("ann", "drop")
    told = receive("bob")
    expect pictures(told)[0].cell("c4") == "*="
    expect told.ends_with("Your plan: lh c4\nYour turn: 6 moves left.\n")
  })
}

test "my bid is final, and only a move that's allowed counts against it" with scenarios {
  with_server(() => {
    _ = start_game(["ann", "bob"])
    expect send_each("ann", ["bid 5", "bid 4"]) == "You've already bid.\n"
    _ = send("bob", "bid 6")
    _ = receive("ann")
    expect send("ann", "lh e3") == "Your right hand is on that hold.\n"
    expect send("ann", "lf b3") == "Both feet have to stay below both hands.\n"

    told = send("ann", "lh c4")
    expect told.starts_with("c4 is loose! It bears half of what it should.\n")
    expect pictures(told)[0].cell("c4") == "=!lh" and told.ends_with("Your turn: 4 moves left.\n")
  })
}

test "I keep my bid against a bot, and score" with scenarios {
  with_server(() => {
    _ = start_game(["ann"], bots: [:steady])
    _ = send("ann", "bid 14")
    _ = listen("ann", 3s)
    told = send_each("ann", gecko_route)
    expect told.starts_with("Top! You kept your bid.\n")
    expect told.contains("ann kept a bid of 14 (shortest 14): 10 points.\n")
    expect told.contains("Scores: bot1 11, ann 10.\n")
  })
}
