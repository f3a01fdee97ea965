// `start` is the one command that waits, since a game's walls have to be set first.
part of talk

const no_walls = "The server can't set walls just now. Try again."

// How the task that waits for the walls tells the one that sends the news to stop. Canceling that
// one could cut off a write.
shared port Waiting = WaitForWalls { is_over, end }

type WaitForWalls { has_ended: Bool = false }

fn WaitForWalls.is_over(self) -> Bool { @has_ended }

fn WaitForWalls.end(edit self) { @has_ended = true }

// The player's later lines wait for the answer, but the room's news mustn't.
fn answer_start(
  edit connection: listener.Connection,
  seat: Seat,
  set_walls: concurrent fn() -> List<Deal>?,
) {
  if shared_state.read(Shared, state => state.start_refusal(seat)) is some(refusal) {
    return connection.send("{refusal}\n")
  }

  with Waiting = WaitForWalls {} {
    _ = tasks.all(
      () => {
        while not Waiting.is_over() {
          connection.flush()

          // A shutdown cancels the walls too, and leaves their answer for `play` to send.
          if not gym.output_signal(seat).wait_until(() => has_output(seat)) { break }
          send_outbox(edit connection, seat)
        }
      },
      () => {
        walls = set_walls()
        Waiting.end()

        // Either way the player is told something, which wakes the loop above.
        if walls is some(deals) {
          change_room(seat, (room, now) => room.start(seat.player, deals, now))
        } else {
          shared_state.change(Shared, (state, tx) => state.tell(edit tx, seat, no_walls))
        }
      },
    )
  }
}
