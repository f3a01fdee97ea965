// The answer to `who`.
import tasks
import server/scenarios { wait }
import ./client {
  heron_route, join, listen, place_bids, receive, seat, send, send_each, start_game, with_server,
}

fn expect_who(name: Str, lines: [Str]) {
  _ = receive(name)
  expect send(name, "who") == "{lines.join("\n")}\n"
}

test "who needs a seat, gives just the names between games, and is in the help" with scenarios {
  with_server(() => {
    expect send("ann", "help").contains("\n  who  ")
    hint = send("ann", "look")
    expect hint.starts_with("Type: join NAME") and send("ann", "who") == hint
    seat(["ann"], bots: [:wary])
    expect_who("ann", ["No game is under way.", "ann", "bot1 (wary bot)"])
  })
}

test "only the one who asks gets the answer to who" with scenarios {
  with_server(() => {
    _ = start_game(["ann", "bob"])
    expect_who("bob", [
      "Wall 1 of 3.",
      "ann, the gecko: 0 points, yet to bid.",
      "bob, the heron: 0 points, yet to bid.",
    ])

    expect receive("ann") == ""
  })
}

test "who shows no bid but my own, and not their order, until the bidding is over" with scenarios {
  with_server(() => {
    _ = start_game(["ann", "bob", "cat"])
    place_bids([("cat", 8), ("bob", 12)])
    expect_who("bob", [
      "Wall 1 of 3.",
      "bob, the heron: 0 points, bid 12, waiting.",
      "cat, the ibex: 0 points, has bid, waiting.",
      "ann, the gecko: 0 points, yet to bid.",
    ])

    _ = join("dan")
    expect_who("dan", [
      "Wall 1 of 3.",
      "bob, the heron: 0 points, has bid, waiting.",
      "cat, the ibex: 0 points, has bid, waiting.",
      "ann, the gecko: 0 points, yet to bid.",
      "dan: 0 points, watching.",
    ])
  })
}

test "who, asked as the last bid is made, shows the bids only after they're announced"
    with scenarios {
  with_server(() => {
    _ = start_game(["ann", "bob", "cat"])
    place_bids([("ann", 12), ("bob", 11)])
    _ = receive("ann")
    lines = [("ann", "who"), ("cat", "bid 10")]
    replies = simulate(only: [], () => tasks.map(lines, ((name, line)) => send(name, line)))
    (before, after) = (replies[0] + receive("ann")).cut_text("The bids: cat 10, bob 11, ann 12.")
    is_secret = before.contains("bob, the heron: 0 points, has bid, waiting.")
    expect after?.contains("bob, the heron: 0 points, bid 11, waiting.") == not is_secret
    expect not before.contains("bid 11")
  })
}

test "who gives newcomers the climbing order, even one who has climbed and left" with scenarios {
  with_server(() => {
    _ = start_game(["ann", "bob", "cat"])
    place_bids([("cat", 12), ("ann", 12), ("bob", 8)])
    _ = join("dan")
    expect_who("dan", [
      "Wall 1 of 3.",
      "bob, the heron: 0 points, bid 8, on the wall.",
      "cat, the ibex: 0 points, bid 12, waiting.",
      "ann, the gecko: 0 points, bid 12, waiting.",
      "dan: 0 points, watching.",
    ])

    _ = send_each("bob", ["drop", "quit"])
    _ = send("again", "join bob")
    expect_who("again", [
      "Wall 1 of 3.",
      "cat, the ibex: 0 points, bid 12, on the wall.",
      "ann, the gecko: 0 points, bid 12, waiting.",
      "dan: 0 points, watching.",
      "bob: 0 points, watching.",
    ])
  })
}

test "who gains me no time to bid, and then says that I'm sitting out" with scenarios {
  with_server(() => {
    _ = start_game(["ann", "bob", "cat"])
    place_bids([("bob", 11), ("cat", 10)])
    wait(4m + 50s)
    expect send("ann", "who").contains("ann, the gecko: 0 points, yet to bid.")
    wait(11s)
    expect_who("ann", [
      "Wall 1 of 3.",
      "cat, the ibex: 0 points, bid 10, on the wall.",
      "bob, the heron: 0 points, bid 11, waiting.",
      "ann, the gecko: 0 points, sitting out.",
    ])
  })
}

test "who costs no move, and counts a wall's points once it's finished" with scenarios {
  with_server(() => {
    _ = start_game(["ann"], bots: [:steady])
    _ = send("ann", "bid 14")
    _ = listen("ann", 3s)
    expect_who("ann", [
      "Wall 1 of 3.",
      "bot1 (steady bot), the heron: 0 points, bid 9, off the wall.",
      "ann, the gecko: 0 points, bid 14, on the wall.",
    ])

    expect send("ann", "look").ends_with("Your turn: 14 moves left.\n")
    _ = send("ann", "drop")
    expect_who("ann", [
      "Wall 2 of 3.",
      "ann, the marten: 0 points, yet to bid.",
      "bot1 (steady bot), the ibex: 11 points, yet to bid.",
    ])
  })
}

test "who says 1 point, and not 1 points" with scenarios {
  with_server(() => {
    _ = start_game(["ann", "bob"])
    place_bids([("ann", 1), ("bob", 30)])
    _ = send("ann", "drop")
    _ = send_each("bob", heron_route)
    expect_who("bob", [
      "Wall 2 of 3.",
      "ann, the marten: 0 points, yet to bid.",
      "bob, the ibex: 1 point, yet to bid.",
    ])
  })
}
