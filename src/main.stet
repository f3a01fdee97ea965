// Chalk on the Boulder: a climbing game that players reach with a line-by-line client.

import cli
import net
import shared_state
import tasks
import server/listener
import ./gym { Shared }
import ./talk

// Serves Chalk on the Boulder, a climbing game for two to six players.
data Options is cli.Cli {
  listen: net.Address,  // where players connect
  seed: u64?,           // gives every game the same walls and climbers, in place of random ones
}

fn main() {
  Options { listen: address, seed } = cli.read<Options>("chalk")
  with Shared = gym.new() {
    has_listened = listener.serve(
      address.host,
      address.port,
      talk.options,
      port => Console.line("listening on {address.line_with_port(port)}"),
      connection => talk.handle_connection(edit connection, seed),
      talk.send_goodbye,
      background: keep_time,
    )
    if not has_listened { tasks.quit(1) }
  }
}

// Ends the biddings and turns that have run out of time. A bug in one room doesn't stop the others.
fn keep_time() {
  while tasks.sleep(1s) is :woke {
    now = Clock.monotonic()
    for room_name in shared_state.read(Shared, state => state.due_rooms(now)) {
      tasks.isolated(() => {
        shared_state.change(Shared, (state, tx) => state.tick(edit tx, room_name, now))
      }) catch why {
        Log.line("a room's timer failed: {why}")
      }
    }
  }
}
