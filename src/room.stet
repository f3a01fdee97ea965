// A room of players, the game that they play, and what each of them is told. This file has its
// state and what always holds of that. The parts have the ways in which it changes.
part room/seating, room/flow, room/actions, room/clock, room/standings
part room/terms/notices, room/terms/seats, room/terms/stages, room/terms/who

import ./bot { Style }
import ./climber { Climber }
import ./command { Action, MoveCount, Name }
import ./plan { PlanRefusal }
import ./report
import ./round { Entrant, Refusal, Round }
import ./seating_limit { SeatingLimit, too_busy_message }
import ./setter { Deal }
import ./stance { Move, MoveRefusal }
import ./turn { Bid, Turn }
import ./view

pub const min_players = 2
pub const max_players = 6
pub const walls_per_game = 3

const bot_hint = "To add a rival that the server plays, type: bot"

// Text for one player, without its last newline.
pub data Notice { to: Name, text: Text }

// `style` is none for a person. `missed` has this game's rounds that were finished before the
// player joined.
data Player {
  name: Name,
  style: Style? = none,
  points: Int = 0,
  missed: ProofOnly<List<Round>> = proof_only([]),
}

data Game { round: Round, upcoming: List<Deal>, timer: Timer }

fn Game.wall_title(self) -> Text { "Wall {walls_per_game - @upcoming.size} of {walls_per_game}" }

// `played` has this game's finished rounds.
pub type Room {
  players: List<Player> = [],
  game: Game? = none,
  notices: List<Notice> = [],
  people_limit: SeatingLimit = SeatingLimit(),
  bot_limit: SeatingLimit = SeatingLimit(),
  played: ProofOnly<List<Round>> = proof_only([]),
}
  claim @players.size <= max_players
  claim every i in 0..@players.size, j in 0..i { @players[i].name != @players[j].name }

  // No bot outlasts the people in its room.
  claim @players.is_empty() or any player in @players { player.style is none }

  // A score is the sum of what the player has earned on each wall since they joined.
  claim every player in @players {
    player.missed.size <= @played.size
      and player.points == @played[player.missed.size..].sum(round => round.earned(player.name))
  }

  // Each of those walls was played out. `is_settled` says that none is skipped or counted twice.
  claim every round in @played { round.stage is :over }

  // Nobody can hold up a game. It only waits for someone who's there, nothing gives it more stages
  // to play, and each stage ends by its deadline, as `tick` claims.
  claim if @game is some(game) { game.round.entrants.size <= max_players }
  claim every pub method {
    if (old self).is_settled() {
      @is_settled() and (old @game is none or @stages_left() <= (old self).stages_left())
    }
  }

  // Only these four can change a game that's under way, and each claims when it ends a stage.
  claim every pub method except [act, join, leave, tick] {
    if old @game is not none { identical(@game, old @game) }
  }

pub fn Room.new() -> Room {
  claim result.is_settled()

  Room {}
}

pub fn Room.is_empty(self) -> Bool { @players.is_empty() }

fn Room.names(self) -> List<Name> { @players.map(player => player.name) }

pub fn Room.is_bot(self, name: Name) -> Bool {
  @players.any(player => player.name == name and player.style is not none)
}

fn Room.current_game(self) -> edit Game { @game else panic("no game is under way") }

fn Room.round(self) -> edit Round { @current_game().round }

fn Room.is_on_last_wall(self) -> Bool { @game is some(game) and game.upcoming.is_empty() }

// Returns what players have to be told, in order, and forgets it.
pub fn Room.take_notices(edit self) -> List<Notice> { replace(edit @notices, []) }

fn Room.tell(edit self, to: Name, text: Str) { @notices.push(Notice { to, text }) }

fn Room.tell_everyone(edit self, text: Str) {
  claim (old @notices).is_prefix_of(@notices)

  for player in @players { @notices.push(Notice { to: player.name, text }) }
}

// Tells one player one thing, and the others another.
fn Room.tell_each(edit self, name: Name, own: Str, others: Str) {
  claim (old @notices).is_prefix_of(@notices)
  claim every notice in @notices[(old @notices).size..] {
    notice.to == name or notice.text == others
  }

  for player in @players {
    @notices.push(Notice { to: player.name, text: if player.name == name { own } else { others } })
  }
}
