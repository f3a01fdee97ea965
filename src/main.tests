// These tests run the real main on a simulated network and clock.
import random
import sim
import tasks
import server/scenarios { close, send_sigterm, wait }
import ./samples { Picture, at, pictures }
import ./scenes/client {
  exchange, give_up_wall, heron_route, join, listen, place_bids, receive, seat, send, send_each,
  start_game, with_server,
}

test "when two players start at once, there's one game" with scenarios {
  with_server(() => {
    names: List<Text> = ["ann", "bob"]
    seat(names)
    replies =
      simulate(only: [], () => tasks.map(names, name => send(name, "start") + receive(name)))
    for reply in replies { expect reply.count("=== Wall 1 of 3 ===") == 1 }
    expect replies.count(reply => reply.contains("A game is already under way.")) == 1
  })
}

test "players who bid at once all hear the same order" with scenarios {
  with_server(() => {
    _ = start_game(["p0", "p1", "p2"])
    replies = simulate(only: [], () => tasks.map_index(3, i => send("p{i}", "bid {12 - i}")))
    for i, reply in replies {
      expect (reply + receive("p{i}")).count("The bids: p2 10, p1 11, p0 12.") == 1
    }
  })
}

test "a game goes on to its end though one player hangs up and another goes quiet" with scenarios {
  with_server(() => {
    _ = start_game(["ann", "bob", "cat"])
    place_bids([("ann", 5), ("bob", 6)])
    wait(5m + 1s)  // A bidding may run up to a second over.
    expect receive("bob").contains("Time's up.\nThe bids: ann 5, bob 6.")
    close("ann")
    wait(1s)
    expect receive("bob").ends_with("Your turn: 6 moves left.\n")
    for _ in 0..3 { wait(5m) }
    expect receive("bob").ends_with("Game over. The wall wins. To play again, type: start\n")
  })
}

const six_people: List<Text> = ["p0", "p1", "p2", "p3", "p4", "p5"]

// The first few of them bid 9, 10 and so on, and so climb in seat order.
fn rising_bids(count: Size) -> List<(Text, Int)> {
  List.filled_by(count, i => (six_people[i], 9 + i))
}

test "six who bid and then go quiet are each called in time, and keep their seats" with scenarios {
  with_server(() => {
    _ = start_game(six_people)
    for number in 1..=3 {
      place_bids(rising_bids(6))
      for i in 0..6 {
        wait(3m + 50s)
        expect not receive("p0").contains("Time's up.")
        told = exchange("p0", "", 12s)
        expect told.starts_with("Time's up.\np{i} is off the wall.")
        expect told.contains("Game over.") == (number == 3 and i == 5)
      }
    }

    for i in 1..6 { expect receive("p{i}").contains("Game over.") }
  })
}

test "a climber who stops reading holds nobody up" with scenarios {
  with_server(() => {
    _ = start_game(six_people)
    place_bids(rising_bids(6))

    // The answers come to far more than the connection holds, and the timeout leaves them unread.
    _ = exchange("p0", "{"look\n".repeat(300)}drop\n", 0s)
    wait(1s)
    expect send("p1", "look").ends_with("p0 is on the wall.\n")
    wait(4m)
    expect receive("p1").contains("Your turn: 10 moves left.")
  })
}

test "the last bid and three players leaving at once end the bidding just once" with scenarios {
  with_server(() => {
    _ = start_game(six_people)
    place_bids(rising_bids(3))
    lines = [("p0", "quit"), ("p3", "bid 20"), ("p4", "quit"), ("p5", "quit")]
    _ = simulate(only: [], () => tasks.map(lines, ((name, line)) => send(name, line)))
    told = receive("p1")
    expect told.count("The bids: ") == 1 and told.contains("p1 10, p2 11, p3 20.")
    expect send("p1", "look").ends_with("Your turn: 10 moves left.\n")
  })
}

// With a seed, both rooms get the same wall. Ann's two climbs both chalk b3 and nothing else.
test "rivals and watchers are sent the same bytes whatever is done in secret" with scenarios {
  with_server(() => {
    secrets = [
      ("cave", "try lh c4\nbid 3", "lh b3\nlf d2\nlook"),
      ("roof", "bid 7", "lf d2\nlh g9\nlf c1\nlh b3\nlh c3"),
    ]

    heard = secrets.map(((room, bidding, climbing)) => {
      _ = start_game(["ann {room}", "bob {room}"])
      var told = join("cat {room}")
      expect send("ann {room}", bidding).contains("You bid")
      for name in ["bob", "cat"] { told += send("{name} {room}", "look") }

      // The bids are public from here on.
      _ = send("bob {room}", "bid 20")
      _ = receive("cat {room}")
      expect send("ann {room}", climbing).contains("b3 is greasy!")
      for name in ["bob", "cat"] { told += send("{name} {room}", "look") }
      _ = send("ann {room}", "drop")
      told + receive("bob {room}") + receive("cat {room}")
    })

    expect heard[0] == heard[1] and heard[0].contains("ann is off the wall.")
  })
}

fn last_picture(told: Str) -> Picture {
  pictures(told.cut_text("The wall as it really was:").1 else panic("the wall isn't finished"))[0]
}

// The cells that show a flaw, from the bottom up.
fn flaws(shown: Picture) -> Text {
  shown.flaws().map((spot, _) => "{spot.name()} {shown.cell(spot.name())}").join(", ")
}

test "players and watchers see a finished wall's flaws, even under chalk" with scenarios {
  with_server(() => {
    _ = start_game(["ann", "bob"])
    place_bids([("ann", 5), ("bob", 6)])
    _ = join("cat")
    expect send("ann", "lh b3").contains("b3 is greasy!")
    _ = send("ann", "drop")
    for told in [send("bob", "drop"), receive("ann"), receive("cat")] {
      expect told.contains(" 3  .    *H~   *U     ^    *U     .     .    | * chalk\n")
      expect flaws(last_picture(told)) == "d2 =~, b3 *H~, c4 =!, c8 U!, f9 ^~"
      expect last_picture(told).chalk() == Set.of([at("b3"), at("c3"), at("e3")])
    }
  })
}

test "a dried hold looks and feels sound until the wall is finished" with scenarios {
  with_server(() => {
    _ = start_game(["ann", "bob"])
    place_bids([("ann", 5), ("bob", 6)])
    _ = send("ann", "lh b3")
    _ = send("ann", "drop")
    expect pictures(receive("bob")).last()?.cell("b3") == "*H"
    reply = send("bob", "lh b3")
    expect reply.starts_with("b3 is as good as it looks.")
    expect pictures(reply)[0].cell("b3") == "*H:lh"
    expect last_picture(send("bob", "drop")).cell("b3") == "*H~"
  })
}

test "a finished wall shows the grease that its last climber found" with scenarios {
  with_server(() => {
    _ = start_game(["ann", "bob"])
    place_bids([("ann", 5), ("bob", 6)])
    _ = send("ann", "drop")
    expect send("bob", "lh b3").contains("b3 is greasy!")
    expect last_picture(send("bob", "drop")).cell("b3") == "*H~"
  })
}

test "a finished wall shows grease that no hand touched, and a chalked loose hold" with scenarios {
  with_server(() => {
    _ = start_game(["ann", "bob"])
    place_bids([("ann", 5), ("bob", 6)])
    _ = send_each("ann", ["lf d2", "lh c4", "drop"])
    expect flaws(last_picture(send("bob", "drop"))) == "d2 =~, b3 H~, c4 *=!, c8 U!, f9 ^~"
  })
}

test "without a seed, two rooms get different walls" with scenarios {
  scenarios.run(main, settings: ["--listen", "127.0.0.1:8090"], () => {
    briefings = ["cave", "roof"].map(room => start_game(["ann {room}", "bob {room}"]))
    expect briefings.all(text => text.contains("=== Wall 1")) and briefings[0] != briefings[1]
  })
}

test "a bot that's added during a game waits for the next wall" with scenarios {
  with_server(() => {
    _ = start_game(["ann"], bots: [:steady])
    expect send_each("ann", ["bot bold", "bid 14"]).contains("The bids: bot1 9, ann 14.")
    _ = listen("ann", 3s)
    wall_2 = send("ann", "drop").cut_text("=== Wall 2 of 3 ===").1 else ""
    expect ["You are the", "bot1 is the", "bot2 is the"].all(who => wall_2.contains(who))
  })
}

// In this server, a `start` that's typed in the first 10 seconds has to wait this long for its
// walls.
fn with_slow_start(delay: Duration, scenario: fn()) {
  deals = setter.deal_walls(1, 3)
  scenarios.run(
    () => {
      slow_until = Clock.monotonic() + 10s
      serve(cli.read<Options>("chalk").listen, () => {
        if Clock.monotonic() < slow_until and tasks.sleep(delay) is not :woke { return none }
        some(deals)
      })

      0
    },
    settings: ["--listen", "127.0.0.1:8090"],
    scenario,
  )
}

// Sends a line for this player in two rooms at once. Returns the replies.
fn send_in_both_rooms(name: Str, line: Str) -> List<Text> {
  tasks.map(["cave", "roof"], place => {
    send("{name} {place}", if line == "join" { "join {name} {place}" } else { line })
  })
}

// The two rooms differ only in that Ann has typed `start` in the cave.
test "however long my start waits, I hear the news just as if I hadn't typed it" (seed: u64)
    with scenarios {
  sim.set_max_delay(0ms)
  var rng = random.new(seed)
  lines = ["join", "join", "bot", "unbot bot1", "start", "bid 3", "lh b3", "drop", "who"]
  with_slow_start(50m, () => {
    for name in ["ann", "p0"] { _ = send_in_both_rooms(name, "join") }
    _ = send_in_both_rooms("ann", "")

    // She may have typed more, or be halfway through a line.
    later = ["", "who\nlook\n", "wh"][rng.below(3)]
    expect exchange("ann cave", "start\n{later}", 10s) == ""
    for _ in 0..rng.between(1, 20) {
      name = "p{rng.below(3)}"
      match rng.below(8) {
        0 => {
          _ = send_in_both_rooms(name, "")  // Only a connection that's open can be closed.
          for place in ["cave", "roof"] { close("{name} {place}") }
        }
        1 | 2 => wait(2m)
        else => _ = send_in_both_rooms(name, lines[rng.below(lines.size)])
      }

      heard = tasks.map(["ann cave", "ann roof"], receive)
      expect heard[0] == heard[1]
    }
  })
}

test "a start that waits is answered once, and before my later lines" with scenarios {
  with_slow_start(1m, () => {
    seat(["ann", "bob"])
    _ = send("ann", "start\nbid 5")
    wait(10s)
    is_overtaken = each(true, false)
    if is_overtaken {
      _ = send("bob", "start")
      expect receive("ann").starts_with("bob starts a game.\n\n=== Wall 1 of 3 ===")
    }

    told = listen("ann", 1m)
    if is_overtaken {
      expect told == "A game is already under way.\nYou bid 5.\n"
    } else {
      expect told.starts_with("ann starts a game.") and told.ends_with("bid N\nYou bid 5.\n")
    }
  })
}

test "someone who hangs up while their start waits is gone once news can't reach them"
    with scenarios {
  with_slow_start(1m, () => {
    _ = start_game(["ann", "bob"])
    close("ann")
    told = send("bob", "bot") + send("bob", "bot") + listen("bob", 2m)
    expect told.contains("ann leaves.") and not told.contains("starts a game.")
  })
}

test "a shutdown answers a start that's still waiting" with scenarios {
  with_slow_start(1m, () => {
    expect start_game(["ann"], bots: [:steady]) == ""
    send_sigterm()
    expect receive("ann")
      == "The server can't set walls just now. Try again.\nThe server is shutting down.\n"
  })
}

test "a rehearsal ends at the top, until I undo its last move" with scenarios {
  with_server(() => {
    _ = start_game(["bob", "ann"])
    topped = "Rehearsed: 7 moves to the top, if the holds are as they look.\n"
    expect send_each("ann", heron_route.map(move => "try {move}")).ends_with(topped)
    for move in ["lh c8", "rh c8", "lh a10"] {
      expect send("ann", "try {move}")
        == "Your plan already reaches the top. To change it, type: undo\n"
    }

    expect send("ann", "undo").ends_with("Rehearsed: 6 moves so far.\n")
    expect send("ann", "try rh b10").ends_with(topped)

    place_bids([("bob", 20), ("ann", 7)])
    expect send("ann", "try lh c8").starts_with("It's too late to rehearse.")
  })
}

const on_last_wall = "A game is on its last wall. You'll be dealt in on the next game.\n"

test "someone who joins on the last wall is promised the next game, and gets it" with scenarios {
  with_server(() => {
    _ = start_game(["ann", "bob"])
    give_up_wall([("ann", 1), ("bob", 2)])
    expect join("dan").ends_with("A game is under way. You'll be dealt in on the next wall.\n")
    _ = send("dan", "quit")

    give_up_wall([("ann", 1), ("bob", 2)])
    expect join("cat").ends_with(on_last_wall)
    for line in ["bid 5", "try lh c4", "undo"] {
      expect send("cat", line) == "You'll be dealt in on the next game.\n"
    }

    give_up_wall([("ann", 1), ("bob", 2)])
    expect send("cat", "start").contains("You are the")
  })
}

test "if taking a bot's seat brings on the last wall, I'm promised the next game" with scenarios {
  with_server(() => {
    bids: List<(Text, Int)> = [("ann", 1), ("bob", 1), ("cat", 1), ("dan", 1), ("eve", 1)]
    _ = start_game(bids.map(bid => bid.0), bots: [:steady])
    give_up_wall(bids)
    wait(3s)
    give_up_wall(bids)
    expect join("fay").ends_with(on_last_wall)
    expect receive("ann").cut_text("bot1 leaves.").1?.contains("=== Wall 3 of 3 ===") == true
  })
}
