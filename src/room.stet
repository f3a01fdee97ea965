// A room of players, and what each of them is told.
import ./command { Name }

pub const max_players = 6

// Text for one player, without its last newline.
pub data Notice { to: Name, text: Text }

pub table JoinRefusal | message: Str {
  name_taken          | "That name is taken in this room."
  room_full           | "That room is full. Pick another with: join NAME ROOM"
}

data Player { name: Name }

pub type Room { players: List<Player> = [], notices: List<Notice> = [] }
  claim @players.size <= max_players

pub fn Room.new() -> Room { Room {} }

pub fn Room.is_empty(self) -> Bool { @players.is_empty() }

// Returns what players have to be told, in order, and forgets it.
pub fn Room.take_notices(edit self) -> List<Notice> { replace(edit @notices, []) }

fn Room.tell(edit self, to: Name, text: Str) { @notices.push(Notice { to, text }) }

fn Room.tell_everyone(edit self, text: Str) {
  for player in @players { @notices.push(Notice { to: player.name, text }) }
}

pub fn Room.join(edit self, name: Name) {
  if @players.any(player => player.name == name) { fail JoinRefusal.name_taken }
  if @players.size >= max_players { fail JoinRefusal.room_full }
  @tell_everyone("{name} joins.")
  @players.push(Player { name })
  @tell(name, "Welcome, {name}. Here: {@players.map(player => player.name).join(", ")}.")
}

pub fn Room.leave(edit self, name: Name) {
  @players.retain(player => player.name != name)
  @tell_everyone("{name} leaves.")
}
