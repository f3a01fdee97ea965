// How bots bid, climb and keep time. Their seats are tested in seats.tests.
import random
import server/scenarios { wait }
import /src/samples { at, pictures }
import ./client { exchange, join, listen, seat, send, start_game, with_server }

test "a bot bids after me, climbs within 3 seconds, leaves chalk and scores" with scenarios {
  with_server(() => {
    _ = join("ann")
    expect send("ann", "bot") == "bot1 joins, a steady bot.\n"
    expect not (send("ann", "start") + listen("ann", 10s)).contains("has bid")
    expect send("ann", "bid 14")
      .starts_with("You bid 14.\nbot1 has bid.\nThe bids: bot1 9, ann 14.\n")
    expect send("ann", "look").ends_with("bot1 is on the wall.\n")
    expect listen("ann", 990ms) == ""

    told = listen("ann", 2s)
    expect told.starts_with("bot1 is off the wall.\n10 ")
    expect told.ends_with("Your turn: 14 moves left.\n") and pictures(told)[0].cell("b10") == "*U"
    expect send("ann", "drop").contains("bot1 kept a bid of 9 (shortest 7): 11 points.")
  })
}

test "each style of bot has its own bid" with scenarios {
  with_server(() => {
    _ = start_game(["ann"], bots: [:bold, :wary, :steady])
    expect send("ann", "bid 20").contains("The bids: bot1 7, bot3 11, bot2 13, ann 20.")
  })
}

test "I win a tie with a bot" with scenarios {
  with_server(() => {
    _ = start_game(["ann"], bots: [:steady])
    expect send("ann", "bid 9").contains("The bids: ann 9, bot1 9.")
    _ = send("ann", "drop")
    expect listen("ann", 3s).contains("bot1 kept a bid of 9 (shortest 7): 8 points.")
  })
}

test "a bold bot is fooled by the wall's looks, and still leaves chalk" with scenarios {
  with_server(() => {
    seat(["ann"], bots: [:bold])
    _ = join("bob")
    _ = send("ann", "quit")
    _ = send("bob", "start")
    expect send("bob", "bid 20").contains("The bids: bot1 13, bob 20.")
    chalk = pictures(listen("bob", 3s))[0].chalk()
    expect chalk.any(spot => spot.row >= 3) and not chalk.has(at("b10"))
    expect send("bob", "drop").contains("bot1 missed a bid of 13 (shortest 14): 0 points.")
  })
}

test "bots bid and climb when the time is up, and I'm dealt in on the next wall" with scenarios {
  with_server(() => {
    _ = start_game(["ann"], bots: [:bold, :wary, :steady])
    expect listen("ann", 5m - 1s) == "30 seconds left.\n"
    told = listen("ann", 11s)
    expect told.starts_with("Time's up.\nbot1 has bid.\nbot2 has bid.\nbot3 has bid.\n")
    expect told.contains("The bids: bot1 7, bot3 11, bot2 13.")
    expect told.count("is off the wall.") == 3 and told.count("Time's up.") == 1
    expect told.contains("=== Wall 2 of 3 ===\nYou are the ")
  })
}

test "bots can win, and stay for the next game" with scenarios {
  with_server(() => {
    _ = start_game(["ann"], bots: [:wary])
    expect listen("ann", 16m).contains("Game over. bot1 wins!")
    _ = send("ann", "start")
    expect send("ann", "bid 14").contains("The bids: bot1 11, ann 14.")
  })
}

// Work takes no time in a scene. On a real server it comes on top, and can be over a second.
test "whenever a bot's turn begins, the timer leaves half of its 3 seconds for a busy server" (
  seed: u64,
) with scenarios {
  var rng = random.new(seed)
  with_server(() => {
    _ = start_game(["ann"], bots: [:steady; 5])
    wait(1ms * rng.below(1000))
    expect send("ann", "bid 99").ends_with("is on the wall.\n")
    for _ in 0..5 {
      began = Clock.monotonic()
      expect exchange("ann", "", 3s).count("is off the wall.") == 1
      took = Clock.monotonic() - began
      expect took >= 1s and took <= 1500ms
    }
  })
}
