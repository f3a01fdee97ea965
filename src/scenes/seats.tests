// Who gets a seat: people, then bots, and then the limit on how fast a room seats either.
import sim
import tasks
import server/scenarios { close, wait }
import /src/samples { at, pictures }
import ./client { join, listen, receive, seat, send, send_each, start_game, with_server }

test "players hear who comes and goes, in their own room only" with scenarios {
  with_server(() => {
    expect join("ann").starts_with("Chalk on the Boulder\n")
    expect join("bob").contains("Welcome, bob. Here: ann, bob.")
    expect join("cat cave").contains("Welcome, cat. Here: cat.")
    close("bob")
    expect receive("ann").contains("bob joins.")
    expect send("cat cave", "quit") == "Bye.\n"
    expect receive("ann") == ""
  })
}

test "a name is held until its player leaves" with scenarios {
  with_server(() => {
    _ = join("ann")
    expect send("other", "join ann").ends_with("That name is taken in this room.\n")
    expect send("ann", "join bob") == "You've already joined.\n"
    _ = send("ann", "quit")
    expect send("other", "join ann").starts_with("Welcome, ann.")
  })
}

test "of seven who join at once, six get a seat" with scenarios {
  with_server(() => {
    replies = simulate(only: [], () => tasks.map_index(7, i => join("p{i}")))
    expect replies.count(reply => reply.contains("Welcome")) == 6
    expect replies.count(reply => reply.contains("That room is full.")) == 1
  })
}

test "someone who's alone is pointed to bots, and help explains them" with scenarios {
  with_server(() => {
    hint = "To add a rival that the server plays, type: bot\n"
    expect join("ann").ends_with("anyone can type: start\n{hint}")
    expect send("ann", "start") == "It takes at least 2 players.\n{hint}"
    expect join("bob").ends_with("anyone can type: start\n")
    help = send("bob", "help")
    expect ["bot [STYLE]", "unbot NAME", "2 if steady"].all(words => help.contains(words))
  })
}

test "unbot only removes a bot, and only between games" with scenarios {
  with_server(() => {
    seat(["ann", "bot1"])
    _ = receive("ann")
    expect send("ann", "bot wary") == "bot2 joins, a wary bot.\n"
    expect send("ann", "unbot bot1") == "bot1 isn't a bot here.\n"
    expect send("ann", "unbot bot2") == "bot2 leaves.\n"
    expect receive("bot1") == "bot2 joins, a wary bot.\nbot2 leaves.\n"
    _ = send_each("ann", ["bot", "start"])
    expect send("ann", "unbot bot2") == "Bots stay until the game is over.\n"
    for name in ["ann", "bot1", "bot3"] {
      expect send("ann", "unbot {name}") == "{name} isn't a bot here.\n"
    }
  })
}

test "a person takes the newest bot's seat, unless their name is taken" with scenarios {
  with_server(() => {
    seat(["ann"], bots: [:steady; 4])
    expect send("ann", "bot") == "bot5 joins, a steady bot.\n"
    expect send("ann", "bot") == "The room is full.\n"
    for name in ["ann", "bot5"] {
      expect send("other", "join {name}").ends_with("That name is taken in this room.\n")
    }

    expect receive("ann") == ""
    expect send("other", "join bob").contains("Here: ann, bot1, bot2, bot3, bot4, bob.")
    expect receive("ann") == "bot5 leaves.\nbob joins.\n"
  })
}

test "a bot's name is used again, and the newest bot is the last to have been added"
    with scenarios {
  with_server(() => {
    seat(["ann"], bots: [:steady; 5])
    expect send_each("ann", ["unbot bot2", "bot bold"]) == "bot2 joins, a bold bot.\n"
    _ = join("bob")
    expect receive("ann") == "bot2 leaves.\nbob joins.\n"
  })
}

test "a bot gives up its seat even on the wall, and the next climber is called" with scenarios {
  with_server(() => {
    _ = start_game(["ann"], bots: [:wary, :wary, :wary, :wary, :bold])
    expect send("ann", "bid 20").ends_with("bot5 is on the wall.\n")
    expect join("bob").ends_with("You'll be dealt in on the next wall.\n")
    told = receive("ann")
    expect told.starts_with("bot5 leaves.\nbot5 is off the wall.\n")
    expect told.ends_with("bot1 is on the wall.\nbob joins.\n")
    expect pictures(told)[0].chalk() == Set.of([at("c3"), at("e3")])
  })
}

test "of six who join a game with five bots at once, five get a seat" with scenarios {
  with_server(() => {
    _ = start_game(["ann"], bots: [:steady; 5])
    _ = send("ann", "bid 20")
    replies = simulate(only: [], () => tasks.map_index(6, i => join("p{i}")))
    expect replies.count(reply => reply.contains("Welcome")) == 5
    expect replies.count(reply => reply.contains("That room is full.")) == 1
    told = listen("ann", 1s)
    expect told.count(" leaves.") == 5 and told.contains("Your turn: 20 moves left.")
  })
}

test "when the last person hangs up, the bots and the game go too" with scenarios {
  with_server(() => {
    _ = start_game(["ann"], bots: [:steady, :steady])
    expect send("ann", "bid 20").ends_with("bot1 is on the wall.\n")
    close("ann")
    expect send("again", "join ann").contains("Welcome, ann. Here: ann.\n")
    expect listen("again", 10s) == ""
    expect send("again", "look") == "No game is under way. Type: start\n"
  })
}

const too_busy = "This room is too busy. Try again in a second.\n"

test "a room seats 50 bots a second, which holds back no person and no other room" with scenarios {
  with_server(() => {
    _ = join("cat cave")
    _ = join("ann")
    expect send("ann", "{"bot\nunbot bot1\n".repeat(50)}bot")
      == "bot1 joins, a steady bot.\nbot1 leaves.\n".repeat(50) + too_busy
    expect join("bob").contains("Welcome, bob. Here: ann, bob.")
    expect send("cat cave", "bot") == "bot1 joins, a steady bot.\n"
    expect send("ann", "bot") == "bob joins.\n{too_busy}"
    expect receive("bob") == ""
    expect send("ann", "bot") == "bot1 joins, a steady bot.\n"
  })
}

test "of 60 who come and go at once, 50 get a seat, and whoever is refused can try again"
    with scenarios {
  sim.set_max_delay(0ms)
  with_server(() => {
    _ = join("ann")
    wait(1s)
    replies = tasks.map_index(60, i => {
      _ = tasks.sleep(1ms * i)
      send("p{i}", "join p{i}\nquit")
    })

    expect replies.count(reply => reply.contains("Welcome")) == 50
    expect replies.count(reply => reply.ends_with("{too_busy}Bye.\n")) == 10
    expect join("bob").ends_with(too_busy)
    expect listen("ann", 1s).count(" joins.") == 50
    expect join("bob").starts_with("Welcome, bob. Here: ann, bob.")
  })
}
