// Chalk on the Boulder: a climbing game that players reach with a line-by-line client.

import cli
import cores
import net
import shared_state
import tasks
import server/listener
import ./gym { Shared }
import ./room
import ./setter { Deal }
import ./talk

// Serves Chalk on the Boulder, a climbing game for two to six players.
data Options is cli.Cli {
  listen: net.Address,  // where players connect
  seed: u64?,           // gives every game the same walls and climbers, in place of random ones
}

fn main() {
  Options { listen: address, seed } = cli.read<Options>("chalk")
  serve(address, () => compute_walls(seed))
}

// Setting the walls takes about a tenth of a second, so it's done off the core that serves players.
fn compute_walls(fixed_seed: u64?) -> List<Deal>? {
  seed = fixed_seed else Random.bytes(8).load_le64(0)
  cores.compute(() => setter.deal_walls(seed, room.walls_per_game))
}

fn serve(address: net.Address, set_walls: concurrent fn() -> List<Deal>?) {
  with Shared = gym.new() {
    has_listened = listener.serve(
      address.host,
      address.port,
      talk.options,
      port => Console.line("listening on {address.line_with_port(port)}"),
      connection => talk.handle_connection(edit connection, set_walls),
      talk.send_goodbye,
      background: keep_time,
    )
    if not has_listened { tasks.quit(1) }
  }
}

// Even an idle server may end a turn this late. A busy one needs the rest of a bot's 3 seconds.
const timer_interval = 100ms

// Runs each room's clock, which gives warnings and ends biddings and turns, and forgets the rooms
// that have been left empty. A bug in one room doesn't stop the others.
fn keep_time() {
  while tasks.sleep(timer_interval) is :woke {
    names = shared_state.read(Shared, state => state.rooms_to_tick_or_forget(Clock.monotonic()))
    for room_name in names {
      tasks.isolated(() => {
        // Each room reads the clock, or the work on earlier rooms would come off its next turn.
        now = Clock.monotonic()
        shared_state.change(Shared, (state, tx) => state.tick_or_forget(edit tx, room_name, now))
      }) catch why {
        Log.line("a room's timer failed: {why}")
      }
    }
  }
}
