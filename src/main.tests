// How main sets walls: with no seed, and so slowly that a `start` has to wait. The scenes on other
// subjects are in scenes/.
import random
import sim
import tasks
import server/scenarios { close, send_sigterm, wait, write_bytes }
import ./scenes/client { exchange, listen, receive, seat, send, start_game }

fn with_walls_from(set_walls: concurrent fn() -> List<Deal>?, scenario: fn()) {
  scenarios.run(
    () => {
      serve(cli.read<Options>("chalk").listen, set_walls)
      0
    },
    settings: ["--listen", "127.0.0.1:8090"],
    scenario,
  )
}

// In this server, a `start` that's typed in the first 10 seconds has to wait this long for its
// walls.
fn with_slow_start(delay: Duration, scenario: fn()) {
  deals = setter.deal_walls(1, 3)
  slow_until = Clock.monotonic() + 10s
  with_walls_from(() => {
    if Clock.monotonic() < slow_until and tasks.sleep(delay) is not :woke { return none }
    some(deals)
  }, scenario)
}

// Sends a line for this player in two rooms at once. Returns the replies.
fn send_in_both_rooms(name: Str, line: Str) -> List<Text> {
  tasks.map(["cave", "roof"], place => {
    send("{name} {place}", if line == "join" { "join {name} {place}" } else { line })
  })
}

const no_walls = "The server can't set walls just now. Try again.\n"

test "without a seed, two rooms get different walls" with scenarios {
  scenarios.run(main, settings: ["--listen", "127.0.0.1:8090"], () => {
    briefings = ["cave", "roof"].map(room => start_game(["ann {room}", "bob {room}"]))
    expect briefings.all(text => text.contains("=== Wall 1")) and briefings[0] != briefings[1]
  })
}

test "a start is answered even if its walls couldn't be set" with scenarios {
  with_walls_from(
    () => none,
    () => {
      expect start_game(["ann"], bots: [:steady]) == no_walls
      expect send("ann", "look") == "No game is under way. Type: start\n"
    },
  )
}

// The two rooms differ only in that Ann has typed `start` in the cave.
test "however long my start waits, I hear the news just as if I hadn't typed it" (seed: u64)
    with scenarios {
  sim.set_max_delay(0ms)
  var rng = random.new(seed)
  lines = ["join", "join", "bot", "unbot bot1", "start", "bid 3", "lh b3", "drop", "who"]
  with_slow_start(50m, () => {
    for name in ["ann", "p0"] { _ = send_in_both_rooms(name, "join") }
    _ = send_in_both_rooms("ann", "")

    // She may have typed more, or be halfway through a line.
    later = ["", "who\nlook\n", "wh"][rng.below(3)]
    expect exchange("ann cave", "start\n{later}", 10s) == ""
    for _ in 0..rng.between(1, 20) {
      name = "p{rng.below(3)}"
      match rng.below(8) {
        0 => {
          _ = send_in_both_rooms(name, "")  // Only a connection that's open can be closed.
          for place in ["cave", "roof"] { close("{name} {place}") }
        }
        1 | 2 => wait(2m)
        else => _ = send_in_both_rooms(name, lines[rng.below(lines.size)])
      }

      heard = tasks.map(["ann cave", "ann roof"], receive)
      expect heard[0] == heard[1]
    }
  })
}

test "a start that waits is answered once, and before my later lines" with scenarios {
  with_slow_start(1m, () => {
    seat(["ann", "bob"])
    _ = send("ann", "start\nbid 5")
    wait(10s)
    is_overtaken = each(true, false)
    if is_overtaken {
      _ = send("bob", "start")
      expect receive("ann").starts_with("bob starts a game.\n\n=== Wall 1 of 3 ===")
    }

    told = listen("ann", 1m)
    if is_overtaken {
      expect told == "A game is already under way.\nYou bid 5.\n"
    } else {
      expect told.starts_with("ann starts a game.") and told.ends_with("bid N\nYou bid 5.\n")
    }
  })
}

test "someone who hangs up while their start waits is gone once news can't reach them"
    with scenarios {
  with_slow_start(1m, () => {
    _ = start_game(["ann", "bob"])
    close("ann")
    told = send("bob", "bot") + send("bob", "bot") + listen("bob", 2m)
    expect told.contains("ann leaves.") and not told.contains("starts a game.")
  })
}

test "someone who falls too far behind is sent away, even while their start waits" with scenarios {
  with_slow_start(50m, () => {
    seat(["ann", "bob"])
    _ = send("ann", each("start", "who"))

    // This news fills her connection and then her outbox, before a write has waited for a minute.
    for _ in 0..72 {
      _ = send("bob", "bot\nunbot bot1\n".repeat(50))
      wait(1s)
    }

    reply = write_bytes("ann", "", 1s)
    expect reply.is_closed() and reply.bytes().ends_with("\nYou fell too far behind.\n")
    expect listen("bob", 55m) == "ann leaves.\n"
  })
}

test "a shutdown answers a start that's still waiting" with scenarios {
  with_slow_start(1m, () => {
    expect start_game(["ann"], bots: [:steady]) == ""
    send_sigterm()
    expect receive("ann") == "{no_walls}The server is shutting down.\n"
  })
}
