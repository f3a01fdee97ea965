// People and bots who join during a game, and wait to be dealt in.
import server/scenarios { wait }
import ./client {
  give_up_wall, join, listen, place_bids, receive, send, send_each, start_game, with_server,
}

const on_last_wall = "A game is on its last wall. You'll be dealt in on the next game.\n"

test "a watcher has no ratings in their key, and no turn" with scenarios {
  with_server(() => {
    _ = start_game(["ann", "bob"])
    _ = join("cat")
    seen = send("cat", "look")
    expect seen.contains("| U jug\n") and not seen.contains("kg borne")

    place_bids([("ann", 5), ("bob", 6)])
    _ = receive("cat")
    for line in ["lh c4", "drop"] { expect send("cat", line) == "It isn't your turn.\n" }
  })
}

test "someone who joins on the last wall is promised the next game, and gets it" with scenarios {
  with_server(() => {
    _ = start_game(["ann", "bob"])
    give_up_wall([("ann", 1), ("bob", 2)])
    expect join("dan").ends_with("A game is under way. You'll be dealt in on the next wall.\n")
    _ = send("dan", "quit")

    give_up_wall([("ann", 1), ("bob", 2)])
    expect join("cat").ends_with(on_last_wall)
    for line in ["bid 5", "try lh c4", "undo"] {
      expect send("cat", line) == "You'll be dealt in on the next game.\n"
    }

    give_up_wall([("ann", 1), ("bob", 2)])
    expect send("cat", "start").contains("You are the")
  })
}

test "if taking a bot's seat brings on the last wall, I'm promised the next game" with scenarios {
  with_server(() => {
    bids: List<(Text, Int)> = [("ann", 1), ("bob", 1), ("cat", 1), ("dan", 1), ("eve", 1)]
    _ = start_game(bids.map(bid => bid.0), bots: [:steady])
    give_up_wall(bids)
    wait(3s)
    give_up_wall(bids)
    expect join("fay").ends_with(on_last_wall)
    expect receive("ann").cut_text("bot1 leaves.").1?.contains("=== Wall 3 of 3 ===") == true
  })
}

test "a bot that's added during a game waits for the next wall" with scenarios {
  with_server(() => {
    _ = start_game(["ann"], bots: [:steady])
    expect send_each("ann", ["bot bold", "bid 14"]).contains("The bids: bot1 9, ann 14.")
    _ = listen("ann", 3s)
    wall_2 = send("ann", "drop").cut_text("=== Wall 2 of 3 ===").1 else ""
    expect ["You are the", "bot1 is the", "bot2 is the"].all(who => wall_2.contains(who))
  })
}

test "a bot that's added on the last wall waits for the next game" with scenarios {
  with_server(() => {
    _ = start_game(["ann", "bob"])
    for _ in 0..2 { give_up_wall([("ann", 1), ("bob", 2)]) }
    expect send_each("ann", ["bot bold", "who"]).ends_with("bot1 (bold bot): 0 points, watching.\n")
    _ = send("ann", "bid 1")
    expect send("bob", "bid 2").contains("You bid 2.\nThe bids: ann 1, bob 2.\n")
    _ = send("ann", "drop")
    expect send("bob", "drop").contains("Scores: ann 0, bob 0, bot1 0.\nGame over.")
    expect send("ann", "start").contains("bot1 is the ibex")
  })
}
