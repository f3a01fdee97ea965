// A room of players, the game that they play, and what each of them is told.
part room/seating, room/clock, room/standings
part room/terms/notices, room/terms/seats, room/terms/stages, room/terms/who

import ./bot { Style }
import ./climber { Climber }
import ./command { Action, MoveCount, Name }
import ./plan { PlanRefusal }
import ./report
import ./round { Entrant, Refusal, Round }
import ./seating_limit { SeatingLimit, too_busy_message }
import ./setter { Deal }
import ./stance { Move, MoveRefusal }
import ./turn { Bid }
import ./view

pub const min_players = 2
pub const max_players = 6
pub const walls_per_game = 3

const bot_hint = "To add a rival that the server plays, type: bot"
const next_game_promise = "You'll be dealt in on the next game."

// Text for one player, without its last newline.
pub data Notice { to: Name, text: Text }

// `style` is none for a person. `missed` has this game's rounds that were finished before the
// player joined.
data Player {
  name: Name,
  style: Style? = none,
  points: Int = 0,
  missed: ProofOnly<List<Round>> = proof_only([]),
}

data Game { round: Round, upcoming: List<Deal>, timer: Timer }

// `played` has this game's finished rounds.
pub type Room {
  players: List<Player> = [],
  game: Game? = none,
  notices: List<Notice> = [],
  people_limit: SeatingLimit = SeatingLimit(),
  bot_limit: SeatingLimit = SeatingLimit(),
  played: ProofOnly<List<Round>> = proof_only([]),
}
  claim @players.size <= max_players
  claim every i in 0..@players.size, j in 0..i { @players[i].name != @players[j].name }

  // No bot outlasts the people in its room.
  claim @players.is_empty() or any player in @players { player.style is none }

  // A score is the sum of what the player has earned on each wall since they joined.
  claim every player in @players {
    player.missed.size <= @played.size
      and player.points == @played[player.missed.size..].sum(round => round.earned(player.name))
  }

  // Each of those walls was played out. `is_settled` says that none is skipped or counted twice.
  claim every round in @played { round.stage is :over }

  // Nobody can hold up a game. It only waits for someone who's there, nothing gives it more stages
  // to play, and each stage ends by its deadline, as `tick` claims.
  claim if @game is some(game) { game.round.entrants.size <= max_players }
  claim every pub method {
    if (old self).is_settled() {
      @is_settled() and (old @game is none or @stages_left() <= (old self).stages_left())
    }
  }

  // Only these four can change a game that's under way, and each claims when it ends a stage.
  claim every pub method except [act, join, leave, tick] {
    if old @game is not none { identical(@game, old @game) }
  }

pub fn Room.new() -> Room {
  claim result.is_settled()

  Room {}
}

pub fn Room.is_empty(self) -> Bool { @players.is_empty() }

fn Room.names(self) -> List<Name> { @players.map(player => player.name) }

pub fn Room.is_bot(self, name: Name) -> Bool {
  @players.any(player => player.name == name and player.style is not none)
}

// Returns what players have to be told, in order, and forgets it.
pub fn Room.take_notices(edit self) -> List<Notice> { replace(edit @notices, []) }

fn Room.tell(edit self, to: Name, text: Str) { @notices.push(Notice { to, text }) }

fn Room.tell_everyone(edit self, text: Str) {
  claim (old @notices).is_prefix_of(@notices)

  for player in @players { @notices.push(Notice { to: player.name, text }) }
}

// Tells one player one thing, and the others another.
fn Room.tell_each(edit self, name: Name, own: Str, others: Str) {
  claim (old @notices).is_prefix_of(@notices)
  claim every notice in @notices[(old @notices).size..] {
    notice.to == name or notice.text == others
  }

  for player in @players {
    @notices.push(Notice { to: player.name, text: if player.name == name { own } else { others } })
  }
}

// Why a game can't start now, or none if it can.
pub fn Room.start_refusal(self) -> Text? {
  if @game is not none { return "A game is already under way." }
  if @players.size < min_players {
    "It takes at least {min_players} players.\n{bot_hint}"
  } else {
    none
  }
}

pub fn Room.start(edit self, name: Name, deals: [Deal], now: MonotonicTime) {
  require deals.size == walls_per_game
  claim if old @game is none {
    (@game is not none) == (@players.size >= 2)
      and @stages_left() <= max_stages
      and if @game is some(game) { game.has_full_time(now) }
  }

  if @start_refusal() is some(refusal) { return @tell(name, refusal) }
  @tell_everyone("{name} starts a game.")
  @begin_round(deals, now)
}

// Deals the first of these walls to everyone who's here.
fn Room.begin_round(edit self, deals: [Deal], now: MonotonicTime) {
  claim (old @notices).is_prefix_of(@notices)
  claim identical(@players, old @players) and identical(@played, old @played)
  claim @game is some(game)
    and game.round.stage is :bidding
    and game.round.waiting.is_empty()
    and game.round.entrants.size == @players.size
    and (every i, entrant in game.round.entrants {
      entrant.player == @players[i].name and entrant.style == @players[i].style
    })
    and game.upcoming.size == deals.size - 1
    and game.has_full_time(now)

  deal = deals[0]
  entrants = List.filled_by(@players.size, i => {
    Entrant { player: @players[i].name, climber: deal.climbers[i], style: @players[i].style }
  })

  round = Round(deal.problem, entrants)
  @tell_everyone("\n=== Wall {walls_per_game - deals.size + 1} of {walls_per_game} ===")
  for entrant in entrants {
    @tell(entrant.player, report.briefing(round, entrant.player))
  }

  @tell_everyone("You have {bidding_time.seconds() / 60} minutes. When you're ready: bid N")
  @game = Game { round, upcoming: deals[1..], timer: bidding_timer(now) }
}

fn Room.current_game(self) -> edit Game { @game else panic("no game is under way") }

fn Room.round(self) -> edit Round { @current_game().round }

fn Room.is_on_last_wall(self) -> Bool { @game is some(game) and game.upcoming.is_empty() }

pub fn Room.act(edit self, name: Name, action: Action, now: MonotonicTime) {
  claim if (old self).is_settled() and old @game is not none {
    @follows_action(old self, name, action, now)
  }

  claim if (old self).is_settled()
      and old @game is some(before)
      and not action_ends_stage(before.round, name, action) {
    @has_kept_private(old self, name, action)
  }

  if @game is none { return @tell(name, "No game is under way. Type: start") }
  @perform(name, action, now) catch e {
    @tell(name, match e {
      Refusal(:not_dealt_in) if @is_on_last_wall() => next_game_promise
      Refusal(refusal) => refusal.message
      MoveRefusal(refusal) => view.explain(refusal)
      PlanRefusal(refusal) => refusal.message
    })
  }
}

// An action that fails has changed nothing.
fn Room.perform(edit self, name: Name, action: Action, now: MonotonicTime) {
  claim if (old self).is_settled() and old @game is not none {
    @is_settled() and @follows_action(old self, name, action, now)
  }

  claim if (old self).is_settled()
      and old @game is some(before)
      and not action_ends_stage(before.round, name, action) {
    @has_kept_private(old self, name, action)
  }

  match action {
    :look => @tell(name, report.look(@round(), name))
    :rehearse(move) => {
      @round().rehearse(name, move)
      @tell(name, report.rehearsal(@round(), name))
    }
    :undo => {
      @round().undo(name)
      @tell(name, report.rehearsal(@round(), name))
    }
    :bid(moves) => {
      @round().bid(name, moves)
      @tell_each(name, "You bid {moves}.", "{name} has bid.")
    }
    :move(move) => {
      @round().make(name, move)
      @tell(name, report.after_move(@round(), name, move))
    }
    :drop => {
      if @round().turn_of(name) is none { fail Refusal.not_your_turn }
      return @advance(now)
    }
  }

  @advance_if_done(now)
}

fn Room.advance_if_done(edit self, now: MonotonicTime) {
  claim if (old self).is_consistent() and old @game is some(before) {
    @is_settled()
      and @line_since(before) == before.round.waiting
      and if before.round.has_nothing_to_wait_for() {
        @has_moved_on_from(old self, now) and @has_recorded_turn(before, [])
      } else {
        identical(self, old self)
      }
  }

  claim @has_seats_of(old self)

  if @round().is_stage_done() { @advance(now) }
}

// Ends the bidding or the turn, and begins whatever comes next.
fn Room.advance(edit self, now: MonotonicTime) {
  claim if (old self).is_consistent() { @is_settled() and @has_moved_on_from(old self, now) }
  claim if (old self).is_consistent() and old @game is some(before) {
    @line_since(before) == before.round.waiting and @has_recorded_turn(before, [])
  }

  claim @has_seats_of(old self)

  match @round().stage {
    :bidding => {
      for name in @round().bid_for_bots() { @tell_everyone("{name} has bid.") }
      @tell_everyone(report.bids(@round()))
    }
    :climbing(turn) => @tell_everyone("{turn.bid.player} is off the wall.")
    :over => panic("a round that's over is replaced at once")
  }

  if @game is some(game) {
    proof round.line_is_short(game.round)
  }

  @round().advance()
  if @round().stage is :over { return @finish_round(now) }
  @current_game().timer = turn_timer(@round(), now)
  for name in @names() { @tell(name, report.look(@round(), name)) }
}

fn Room.finish_round(edit self, now: MonotonicTime) {
  proved require @game is some(game) and game.round.stage is :over
  claim if (old self).counts_every_wall() { @is_settled() }
  claim @has_seats_of(old self)
  claim old @game is some(finished) and @has_told_results(finished.round)
  claim old @game is some(before) and match @game {
    some(game) => game.round.stage is :bidding
      and game.upcoming.size == before.upcoming.size - 1
      and game.has_full_time(now)
      and identical(@played, old @played + [before.round])
    none => before.upcoming.is_empty() or @players.size < 2
  }

  Game { round, upcoming, .. } = @game.take() else panic("no game is under way")
  @tell_results(round)
  for edit player in @players { player.points += round.points_of(player.name) }
  @played = proof_only(@played + [round])

  @tell_everyone(report.scores(@players.map(player => (player.name, player.points))))
  if upcoming.is_empty() or @players.size < min_players {
    @finish_game()
  } else {
    @begin_round(upcoming, now)
  }
}

fn Room.tell_results(edit self, round: Round) {
  proved require round.stage is :over
  claim @has_told_results(round)
  claim identical(self, Room { ..old self, notices: @notices })

  for player in @players {
    @notices.push(Notice { to: player.name, text: report.results(round, player.name) })
  }
}

fn Room.finish_game(edit self) {
  claim (old @notices).is_prefix_of(@notices)
  claim every player in @players { player.points == 0 }
  claim @has_seats_of(old self) and @played.is_empty() and identical(@game, old @game)

  @tell_everyone(report.game_over(winners(@players)))
  for edit player in @players { player = Player { name: player.name, style: player.style } }
  @played = proof_only([])
}

// Equal scores share the win. If nobody scored, nobody wins.
fn winners(players: [Player]) -> List<Name> {
  claim every name: Name {
    result.has(name) == any player in players {
      player.name == name
        and player.points > 0
        and every rival in players { rival.points <= player.points }
    }
  }

  best = players.map(player => player.points).max() else return []
  if best <= 0 { return [] }
  players.filter(player => player.points == best).map(player => player.name)
}
