// Plays whole games against the built server, in many full rooms at once.
//
// With a fixed seed, every game has the same walls. A first room gives up on each wall, and is told
// the shortest routes. The other rooms then bid those exactly, and every bid has to be kept.
// Last, many people each play a wall against five bots, whose turns have to keep time.
import net
import tasks
import server/listener { Connection }
import ./client { ask, join, read_to, with_server }

const room_count = 40
const bot_room_count = 100
const seats = 6
const walls = 3

// The moves for each seat.
type Routes = List<List<Text>>

fn with_game<R: Owned, E>(
  port: net.Port,
  room: Str,
  play: fn(edit List<Connection>) -> R fails E,
) -> R {
  var players = List<Connection>()
  for seat in 0..seats { players.push(join(port, "p{seat}", room)) }
  ask(edit players[0], "start", "starts a game")
  play(edit players)
}

fn bid(edit player: Connection, moves: Int) {
  _ = read_to(edit player, "When you're ready")
  ask(edit player, "bid {moves}", "You bid")
}

fn scout(edit players: List<Connection>) -> List<Routes> {
  var all = List<Routes>()
  for _ in 0..walls {
    for edit player in players { bid(edit player, 1) }
    for seat, edit player in players {
      _ = read_to(edit player, "Your turn")
      ask(edit player, "drop", "p{seat} is off the wall")
    }

    var routes: Routes = []
    for edit player in players {
      line = read_to(edit player, "Your shortest route: ").trim_prefix("Your shortest route: ")
      routes.push(line.split(',').map(move => "{move.trim()}"))
    }

    all.push(routes)
  }

  all
}

fn climb_all(edit players: List<Connection>, all: [Routes]) {
  for routes in all {
    for seat, edit player in players { bid(edit player, routes[seat].size) }
    for seat in List.filled_by(seats, i => i).sorted_by(i => routes[i].size) {
      _ = read_to(edit players[seat], "Your turn")
      ask(edit players[seat], routes[seat].join("\n"), "Top!")
    }
  }

  // Everyone gets 10 points for each wall, and the boldest gets 3 more.
  scores = read_to(edit players[0], "Scores: ").trim_suffix(".").trim_prefix("Scores: ")
  total =
    scores.split(',').list().sum(score => score.cut_last(' ').1?.to_int() else panic("no score"))
  if total != walls * (10 * seats + 3) { panic("wrong scores") }
  _ = read_to(edit players[0], "Game over.")
}

fn play_bots(port: net.Port, room: Str) {
  var player = join(port, "ann", room)
  for style in ["bold", "steady", "wary", "wary", "wary"] {
    ask(edit player, "bot {style}", "joins")
  }

  ask(edit player, "start", "starts a game")
  bid(edit player, 99)
  _ = read_to(edit player, "The bids: ")
  for _ in 1..seats {
    began = Clock.monotonic()
    ask(edit player, "undo", "Rehearsed")
    ask(edit player, "who", "0 points, bid 99, waiting.")
    _ = read_to(edit player, "is off the wall")
    if not (1s <= Clock.monotonic() - began <= 3s) { panic("a bot's turn didn't keep time") }
  }

  ask(edit player, "drop", "=== Wall 2")
}

fn main() {
  with_server(["--seed", "2"], port => {
    all = with_game(port, "scouts", players => scout(edit players))
    _ = tasks.map_index(
      room_count,
      i => with_game(port, "r{i}", players => climb_all(edit players, all)),
    )

    tasks.each_index(bot_room_count, i => play_bots(port, "b{i}"))
  })
}
