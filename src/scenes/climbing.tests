// Rehearsing a route, and climbing it.
import server/scenarios
import ./client { heron_route, place_bids, send, send_each, start_game, with_server }

test "a rehearsal ends at the top, until I undo its last move" with scenarios {
  with_server(() => {
    _ = start_game(["bob", "ann"])
    topped = "Rehearsed: 7 moves to the top, if the holds are as they look.\n"
    expect send_each("ann", heron_route.map(move => "try {move}")).ends_with(topped)
    for move in ["lh c8", "rh c8", "lh a10"] {
      expect send("ann", "try {move}")
        == "Your plan already reaches the top. To change it, type: undo\n"
    }

    expect send("ann", "undo").ends_with("Rehearsed: 6 moves so far.\n")
    expect send("ann", "try rh b10").ends_with(topped)

    place_bids([("bob", 20), ("ann", 7)])
    expect send("ann", "try lh c8").starts_with("It's too late to rehearse.")
  })
}
