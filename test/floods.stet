// Floods the built server, while a player has to keep her seat and hear her room's news.
import net
import sockets { Sockets }
import tasks
import server/listener { Connection }
import ./client { ask, join, read_to, say, with_server }

// Each is alone in a room with a bot, and so may start a game.
fn crowd(port: net.Port, count: Size) -> List<Connection> {
  var players = List<Connection>()
  for i in 0..count {
    players.push(join(port, "pat", "r{i}"))
    ask(edit players[i], "bot", "joins")
  }

  players
}

// Reads all that's sent, until the connection ends or the task is canceled.
fn keep_reading(socket: net.ConnId) {
  var heard = List<u8>()
  while Net.read(socket, edit heard, 1 << 16) is :ok(_) { heard.clear() }
}

fn start_during_flood_of_bots(port: net.Port) {
  var ann = join(port, "ann", "cave")
  (bob, mal) = (join(port, "bob", "cave").socket, join(port, "mal", "cave").socket)
  var others = crowd(port, 50)
  ann_socket = ann.socket
  tasks.cancel_when_with(
    edit others,
    () => {
      _ = read_to(edit ann, "You are the")
      ask(edit ann, "who", "Wall 1 of 3.")
    },
    starters => {
      _ = tasks.all(
        () => {
          _ = tasks.sleep(30ms)
          for player in starters { _ = Net.write(player.socket, "start\n") }
          _ = Net.write(ann_socket, "start\n")
        },
        () => Net.write(mal, "bot\nunbot bot1\n".repeat(20_000)),
        () => keep_reading(mal),
        () => keep_reading(bob),
      )
    },
  )
}

fn connect_from_other_address(port: net.Port) -> Connection {
  :ok(socket) = Sockets.open(:ipv4) else panic("no socket")
  if Sockets.bind(socket, "127.0.0.2", 0) is not :done { panic("no second address") }
  if Sockets.connect(socket, "127.0.0.1", port) is not :connected { panic("no connection") }
  listener.wrap_outgoing(socket.into_id(), 60s)
}

// Addresses take turns at having walls set, so Bob's `start` overtakes Ann's.
fn start_behind_flood_of_starts(port: net.Port) {
  var ann = join(port, "ann", "cave"), bob = connect_from_other_address(port)
  ask(edit bob, "join bob cave", "Welcome")
  var others = crowd(port, 1500)
  for edit player in others { say(edit player, "start") }
  say(edit ann, "start")
  say(edit bob, "start")

  _ = read_to(edit bob, "=== Wall 1")
  dealt = Clock.monotonic()
  _ = read_to(edit ann, "=== Wall 1")
  if Clock.monotonic() - dealt > 1s { panic("the news waited for the answer to start") }
  _ = read_to(edit ann, "A game is already under way.")
}

fn connect_with_small_buffer(port: net.Port) -> Connection {
  :ok(socket) = Sockets.open(:ipv4) else panic("no socket")
  if Sockets.set_option(socket, :receive_buffer, :number(64 << 10)) is not :done {
    panic("no buffer")
  }

  if Sockets.connect(socket, "127.0.0.1", port) is not :connected { panic("no connection") }
  listener.wrap_outgoing(socket.into_id(), 60s)
}

fn come_and_go(port: net.Port, name: Str) {
  for _ in 0..7000 {
    socket = net.connect("127.0.0.1", port)
    socket.add("join {name} cave\nquit\n")
    keep_reading(socket.id())
  }
}

// Reads 125,000 bytes a second, until the task is canceled.
fn read_slowly(socket: net.ConnId) {
  var heard = List<u8>()
  while Net.read(socket, edit heard, 1250) is :ok(_) and tasks.sleep(10ms) is :woke {
    heard.clear()
  }
}

fn read_slowly_during_flood_of_strangers(port: net.Port) {
  var bob = join(port, "bob", "cave"), ann = connect_with_small_buffer(port)
  ask(edit ann, "join ann cave", "Welcome")
  ask(edit bob, "start\nbid 20", "You bid")
  ask(edit ann, "bid 7\nlf b2\nrf c2\nlh d7\nrh a6\nlf b5\nrf d5\nrh b10", "Top!")
  ask(edit bob, "drop", "=== Wall 2")

  tasks.cancel_when(
    () => tasks.each_index(3, i => come_and_go(port, "{i}".pad_start(16, 'x'))),
    () => {
      _ = tasks.all(() => read_slowly(ann.socket), () => keep_reading(bob.socket))
    },
  )

  ask(edit ann, "who", "13 points, yet to bid.")
}

fn main() {
  for _ in 0..10 { with_server(["--seed", "1"], start_during_flood_of_bots) }
  with_server(["--seed", "1"], start_behind_flood_of_starts)
  with_server(["--seed", "1"], read_slowly_during_flood_of_strangers)
}
