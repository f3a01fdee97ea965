// Handles one connection: it reads the player's lines, and sends what's in their outbox.
part starting

import net
import shared_state
import tasks
import server/listener
import ./command { Seat }
import ./gym { Shared }
import ./help
import ./room { Room }
import ./setter { Deal }

const max_line_size = 256

// This is longer than anyone has to wait for their turn.
const seated_idle_timeout = 1h

pub const options: listener.Options = listener.Options {
  idle_timeout: 5m,
  shutdown_timeout: 4s,
  files_per_connection: 0,
  memory_per_connection: 2 * gym.max_outbox_size,
  limits: tasks.Limits { cpu: :per_slice(10s), memory: 16 << 20 },
}

const join_hint = "Type: join NAME [ROOM]   (a name is 1 to 16 of a-z, 0-9, - and _)\n"

// However the connection ends, its Member is dropped, and that frees the seat.
unique type Member { seat: Seat } cleanup leave(seat)

fn leave(seat: Seat) {
  shared_state.change(Shared, (state, tx) => state.leave(edit tx, seat, Clock.monotonic()))
}

// `set_walls` gives a game's walls, or none if it can't. It may wait for any length of time.
pub fn handle_connection(
  edit connection: listener.Connection,
  set_walls: concurrent fn() -> List<Deal>?,
) {
  connection.send("Chalk on the Boulder\nFor the rules, type: help\n{join_hint}")
  member = admit(edit connection) else return connection.send("Bye.\n")
  connection.idle_timeout = seated_idle_timeout
  play(edit connection, member.seat, set_walls) catch FellBehind(_) {}
}

// Reads lines until the player has a seat. Returns none if they quit first.
fn admit(edit connection: listener.Connection) -> Member? {
  loop {
    connection.mark_idle()
    match command.parse(connection.read_line(max_line_size)) {
      some(:join(seat)) => {
        shared_state.change(
          Shared,
          (state, tx) => state.join(edit tx, seat, Clock.monotonic()),
        ) catch refusal {
          connection.send("{refusal.message}\n")
          continue
        }

        return Member { seat }
      }
      some(:help) => connection.send("{help.text()}\n")
      some(:quit) => return none
      else => connection.send(join_hint)
    }
  }
}

fn play(
  edit connection: listener.Connection,
  seat: Seat,
  set_walls: concurrent fn() -> List<Deal>?,
) {
  name = seat.player
  loop {
    send_outbox(edit connection, seat)
    connection.mark_idle()
    line = connection.read_line_or(max_line_size, gym.output_signal(seat), () => has_output(seat))
      else continue
    if line.trim().is_empty() { continue }

    // A typo mustn't cost a player their game, so a bad line doesn't end the connection.
    match command.parse(line) {
      some(:join(_)) => connection.send("You've already joined.\n")
      some(:add_bot(style)) => change_room(seat, (room, now) => room.add_bot(name, style, now))
      some(:remove_bot(bot)) => change_room(seat, (room, now) => room.remove_bot(name, bot, now))
      some(:act(action)) => change_room(seat, (room, now) => room.act(name, action, now))
      some(:who) => change_room(seat, (room, _) => room.tell_standings(name))
      some(:start) => answer_start(edit connection, seat, set_walls)
      some(:help) => connection.send("{help.text()}\n")
      some(:quit) => return connection.send("Bye.\n")
      none => connection.send("That isn't a command. For a list, type: help\n")
    }
  }
}

// The player's answer goes to their outbox, in order with the room's news.
fn change_room(seat: Seat, change: pure fn(edit Room, MonotonicTime)) {
  shared_state.change(Shared, (state, tx) => {
    state.change_room(edit tx, seat.room, room => change(edit room, Clock.monotonic()))
  })
}

fn has_output(seat: Seat) -> Bool { shared_state.read(Shared, state => state.has_output(seat)) }

// The player has been told that they fell too far behind, and their connection has to end.
type FellBehind {}

fn send_outbox(edit connection: listener.Connection, seat: Seat) {
  outbox = shared_state.change(Shared, (state, _) => state.take_outbox(seat))
  connection.send(outbox.text)
  if outbox.is_last { fail FellBehind {} }
}

pub fn send_goodbye(socket: net.Conn, reason: listener.EndReason) {
  message = match reason {
    :full => "The server is full. Try again later.\n"
    :draining => "The server is shutting down.\n"
    :idle => "You've been quiet for too long. Bye.\n"
    :too_long => "That line is too long. Bye.\n"
    :stopped(_) | :closed | :aborted => return
  }

  _ = Net.write(socket, message)
}
