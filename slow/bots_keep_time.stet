// Measures bots' turns at the load that README.md gives, on five fresh servers. It takes over a
// minute, and needs the machine to itself:
//
//     stet build && PROGRAM=tmp/main PORT=7411 stet run slow/bots_keep_time.stet -- 1000
import net
import tasks
import server/listener { Connection }
import /test/client { ask, join, read_to, say, with_server }

const bots = 5

// Bids, and returns how long each bot's turn then takes.
fn time_turns(edit player: Connection) -> List<Duration> {
  say(edit player, "bid 99")
  var times = List<Duration>()
  for _ in 0..bots {
    _ = read_to(edit player, "is on the wall.")
    began = Clock.monotonic()
    _ = read_to(edit player, "is off the wall.")
    times.push(Clock.monotonic() - began)
  }

  times
}

type Room { player: Connection, times: List<Duration> = [] }

fn measure(port: net.Port, room_count: Int) {
  var rooms = List<Room>()
  for i in 0..room_count { rooms.push(Room { player: join(port, "ann", "r{i}") }) }
  tasks.each(
    edit rooms,
    (_, room) => ask(edit room.player, "{"bot\n".repeat(bots)}start", "When you're ready"),
  )
  tasks.each(edit rooms, (i, room) => {
    _ = tasks.sleep(5s * i / room_count)
    room.times = time_turns(edit room.player)
  })

  times = rooms.flat_map(room => room.times).sorted()
  (shortest, longest) = (times[0], times[times.size - 1])
  Console.print("{times.size} turns took from {shortest} to {longest}")
  if shortest < 1s or longest > 3s { panic("a bot's turn didn't keep time") }
}

fn main() {
  room_count = Env.args().first()?.to_int() else panic("give the number of rooms")
  for _ in 0..5 { with_server([], port => measure(port, room_count)) }
}
