// A game from its start to its end: each wall's bidding, its turns and its results.
part of room

// Why a game can't start now, or none if it can.
pub fn Room.start_refusal(self) -> Text? {
  if @game is not none { return "A game is already under way." }
  if @players.size < min_players {
    "It takes at least {min_players} players.\n{bot_hint}"
  } else {
    none
  }
}

pub fn Room.start(edit self, name: Name, deals: [Deal], now: MonotonicTime) {
  require deals.size == walls_per_game
  claim if old @game is none {
    (@game is not none) == (@players.size >= 2)
      and @stages_left() <= max_stages
      and if @game is some(game) { game.has_full_time(now) }
  }

  if @start_refusal() is some(refusal) { return @tell(name, refusal) }
  @tell_everyone("{name} starts a game.")
  @begin_round(deals, now)
}

// Deals the first of these walls to everyone who's here.
fn Room.begin_round(edit self, deals: [Deal], now: MonotonicTime) {
  claim (old @notices).is_prefix_of(@notices)
  claim identical(@players, old @players) and identical(@played, old @played)
  claim @game is some(game)
    and game.round.stage is :bidding
    and game.round.waiting.is_empty()
    and game.round.entrants.size == @players.size
    and (every i, entrant in game.round.entrants {
      entrant.player == @players[i].name and entrant.style == @players[i].style
    })
    and game.upcoming.size == deals.size - 1
    and game.has_full_time(now)

  deal = deals[0]
  entrants = List.filled_by(@players.size, i => {
    Entrant { player: @players[i].name, climber: deal.climbers[i], style: @players[i].style }
  })

  round = Round(deal.problem, entrants)
  game = Game { round, upcoming: deals[1..], timer: bidding_timer(now) }
  @tell_everyone("\n=== {game.wall_title()} ===")
  for entrant in entrants {
    @tell(entrant.player, report.briefing(game.round, entrant.player))
  }

  @tell_everyone("You have {bidding_time.seconds() / 60} minutes. When you're ready: bid N")
  @game = game
}

fn Room.advance_if_done(edit self, now: MonotonicTime) {
  claim if (old self).is_consistent() and old @game is some(before) {
    @is_settled()
      and @line_since(before) == before.round.waiting
      and if before.round.has_nothing_to_wait_for() {
        @has_moved_on_from(old self, now) and @has_recorded_turn(before, [])
      } else {
        identical(self, old self)
      }
  }

  claim @has_seats_of(old self)

  if @round().is_stage_done() { @advance(now) }
}

// Ends the bidding or the turn, and begins whatever comes next.
fn Room.advance(edit self, now: MonotonicTime) {
  claim if (old self).is_consistent() { @is_settled() and @has_moved_on_from(old self, now) }
  claim if (old self).is_consistent() and old @game is some(before) {
    @line_since(before) == before.round.waiting and @has_recorded_turn(before, [])
  }

  claim @has_seats_of(old self)

  match @round().stage {
    :bidding => {
      for name in @round().bid_for_bots() { @tell_everyone("{name} has bid.") }
      @tell_everyone(report.bids(@round()))
    }
    :climbing(turn) => @tell_everyone("{turn.bid.player} is off the wall.")
    :over => panic("a round that's over is replaced at once")
  }

  if @game is some(game) {
    proof round.line_is_short(game.round)
  }

  @round().advance()
  if @round().stage is :over { return @finish_round(now) }
  @current_game().timer = turn_timer(@round(), now)
  for name in @names() { @tell(name, report.look(@round(), name)) }
}

fn Room.finish_round(edit self, now: MonotonicTime) {
  proved require @game is some(game) and game.round.stage is :over
  claim if (old self).counts_every_wall() { @is_settled() }
  claim @has_seats_of(old self)
  claim old @game is some(finished) and @has_told_results(finished.round)
  claim old @game is some(before) and match @game {
    some(game) => game.round.stage is :bidding
      and game.upcoming.size == before.upcoming.size - 1
      and game.has_full_time(now)
      and identical(@played, old @played + [before.round])
    none => before.upcoming.is_empty() or @players.size < 2
  }

  Game { round, upcoming, .. } = @game.take() else panic("no game is under way")
  @tell_results(round)
  for edit player in @players { player.points += round.points_of(player.name) }
  @played = proof_only(@played + [round])

  @tell_everyone(report.scores(@players.map(player => (player.name, player.points))))
  if upcoming.is_empty() or @players.size < min_players {
    @finish_game()
  } else {
    @begin_round(upcoming, now)
  }
}

fn Room.tell_results(edit self, round: Round) {
  proved require round.stage is :over
  claim @has_told_results(round)
  claim identical(self, Room { ..old self, notices: @notices })

  for player in @players {
    @notices.push(Notice { to: player.name, text: report.results(round, player.name) })
  }
}

fn Room.finish_game(edit self) {
  claim (old @notices).is_prefix_of(@notices)
  claim every player in @players { player.points == 0 }
  claim @has_seats_of(old self) and @played.is_empty() and identical(@game, old @game)

  @tell_everyone(report.game_over(winners(@players)))
  for edit player in @players { player = Player { name: player.name, style: player.style } }
  @played = proof_only([])
}

// Equal scores share the win. If nobody scored, nobody wins.
fn winners(players: [Player]) -> List<Name> {
  claim every name: Name {
    result.has(name) == any player in players {
      player.name == name
        and player.points > 0
        and every rival in players { rival.points <= player.points }
    }
  }

  best = players.map(player => player.points).max() else return []
  if best <= 0 { return [] }
  players.filter(player => player.points == best).map(player => player.name)
}
