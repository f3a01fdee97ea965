// What the scenes share. A scene runs the real main on a simulated network and clock.
import server/scenarios { write_bytes }
import /src/bot { Style }
import /src/main

// Seed 1's first wall deals the gecko, the heron and the ibex, in seat order. On it, b3, d2 and f9
// are greasy, and c4 and c8 are loose.
pub fn with_server(scenario: fn()) {
  scenarios.run(main.main, settings: ["--listen", "127.0.0.1:8090", "--seed", "1"], scenario)
}

// The heron's shortest route up that wall.
pub const heron_route: List<Text> = ["lf b2", "rf c2", "lh d7", "rh a6", "lf b5", "rf d5", "rh b10"]

// The gecko's, before there's any chalk.
pub const gecko_route: List<Text> = [
  "lh c4", "rh d4", "lf b3", "rf c3", "lh a6", "rh b6", "lf b5", "lh c7", "rf d5", "rh c8", "lf b6",
  "lh d8", "rf c7", "lh b10",
]

// Writes on the named connection, and returns the first reply to arrive within this time.
pub fn exchange(connection: Str, text: Str, time: Duration) -> Text {
  write_bytes(connection, text, time).bytes().utf8_lossy()
}

pub fn send(connection: Str, line: Str) -> Text { exchange(connection, "{line}\n", 1s) }

// Sends the lines one at a time, and returns the answer to the last.
pub fn send_each(connection: Str, lines: [Text]) -> Text {
  var told = ""
  for line in lines { told = send(connection, line) }
  told
}

pub fn receive(connection: Str) -> Text { exchange(connection, "", 1s) }

// Waits out the whole time, and returns all that arrived.
pub fn listen(connection: Str, time: Duration) -> Text {
  until = Clock.monotonic() + time
  var told = ""
  while Clock.monotonic() < until { told += exchange(connection, "", until - Clock.monotonic()) }
  told
}

// A player's connection is named for their seat, such as "ann", or "ann cave" in another room.
pub fn join(player: Str) -> Text { send(player, "join {player}") }

// Seats the people, and then the bots.
pub fn seat(people: [Text], bots: [Style] = []) {
  for player in people { _ = join(player) }
  for style in bots { _ = send(people[0], "bot {style.name}") }
}

// Seats them, and returns what the first person is told on typing `start`.
pub fn start_game(people: [Text], bots: [Style] = []) -> Text {
  seat(people, bots)
  send(people[0], "start")
}

pub fn place_bids(bids: [(Text, Int)]) {
  for (player, moves) in bids { _ = send(player, "bid {moves}") }
}

// Each of these people bids, and then they drop in turn.
pub fn give_up_wall(bids: [(Text, Int)]) {
  place_bids(bids)
  for (player, _) in bids { _ = send(player, "drop") }
}
