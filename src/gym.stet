// The state that all connections share: the rooms, and what each player has yet to be sent.
import shared_state { SharedState, Table, Tx, Visitor }
import tasks
import ./command { Name, Seat }
import ./room { Room }

// A player who falls further behind than this is disconnected.
pub const max_outbox_size = 64 << 10

const output_added = tasks.Notify.new()

// If `is_last` is set, the connection ends once the text has been sent.
pub data Outbox { text: Text = "", is_last: Bool = false }

// A room outlasts its last person by about a second at most, so the limit on connections, and the
// pace at which they can be made, bound both tables.
pub type Gym { rooms: Table<Name, Room> = Table(), outboxes: Table<Seat, Outbox> = Table() }

pub shared port Shared = SharedState<Gym>

fn Gym.visit_tables(edit self, edit visitor: Visitor) {
  @rooms.visit(edit visitor)
  @outboxes.visit(edit visitor)
}

pub fn new() -> SharedState<Gym> { shared_state.new(Gym {}, Gym.visit_tables) }

// This is woken whenever the seat's outbox grows.
pub fn output_signal(seat: Seat) -> tasks.Notify {
  output_added.derive_from_text("{seat.room} {seat.player}")
}

pub fn Gym.has_output(self, seat: Seat) -> Bool { not @outboxes.at(seat).text.is_empty() }

pub fn Gym.take_outbox(edit self, seat: Seat) -> Outbox {
  replace(edit @outboxes.at_to_edit(seat), Outbox {})
}

fn Outbox.add_line(edit self, line: Str) {
  if @is_last { return }
  @is_last = @text.size + line.size >= max_outbox_size
  @text.add(if @is_last { "You fell too far behind." } else { line })
  @text.add("\n")
}

pub fn Gym.tell(edit self, edit tx: Tx, seat: Seat, line: Str) {
  @outboxes.at_to_edit(seat).add_line(line)
  tx.wake_all(output_signal(seat))
}

// Moves a room's notices to its players' outboxes. A bot has none.
fn Gym.deliver(edit self, edit tx: Tx, room_name: Name) {
  for notice in @rooms.at_to_edit(room_name).take_notices() {
    if @rooms.at(room_name).is_bot(notice.to) { continue }
    @tell(edit tx, Seat { room: room_name, player: notice.to }, notice.text)
  }
}

// People have to come and go by `join` and `leave` instead, which see to their outboxes too.
pub fn Gym.change_room(edit self, edit tx: Tx, room_name: Name, change: fn(edit Room)) {
  change(edit @rooms.at_to_edit(room_name))
  @deliver(edit tx, room_name)
}

pub fn Gym.join(edit self, edit tx: Tx, seat: Seat, now: MonotonicTime) {
  @rooms.get_or_insert(seat.room, Room()).join(seat.player, now)
  @outboxes.put(seat, Outbox {})
  @deliver(edit tx, seat.room)
}

pub fn Gym.leave(edit self, edit tx: Tx, seat: Seat, now: MonotonicTime) {
  if not @outboxes.has(seat) { return }  // A cleanup that's interrupted runs again.
  @change_room(edit tx, seat.room, room => room.leave(seat.player, now))
  @outboxes.remove(seat)
  if @rooms.at(seat.room).can_be_forgotten(now) { @rooms.remove(seat.room) }
}

pub fn Gym.start_refusal(self, seat: Seat) -> Text? { @rooms.at(seat.room).start_refusal() }

pub fn Gym.rooms_to_tick_or_forget(self, now: MonotonicTime) -> List<Name> {
  @rooms.keys_where((_, each) => each.is_due(now) or each.can_be_forgotten(now))
}

pub fn Gym.tick_or_forget(edit self, edit tx: Tx, room_name: Name, now: MonotonicTime) {
  due = @rooms.get(room_name) else return  // It may have emptied since it was listed.
  if due.can_be_forgotten(now) { return @rooms.remove(room_name) }
  @change_room(edit tx, room_name, room => room.tick(now))
}
