// The terms in which Room's claims say when a bidding or a turn ends, and that a game can't stall.
// A stage is one wall's bidding, or one turn.
part of room

// No game has more stages than this, since each wall has a bidding and a turn for each player.
const max_stages = walls_per_game * (1 + max_players)

// Between calls, a game is always waiting for someone who's in the room and has something to do.
spec fn Room.is_settled(self) -> Bool {
  @is_consistent() and not (@game is some(game) and game.round.has_nothing_to_wait_for())
}

spec fn Room.is_consistent(self) -> Bool {
  @counts_every_wall()
    and if @game is some(game) {
      game.round.stage is not :over and every entrant in game.round.entrants {
        any player in @players {
          player.name == entrant.player and player.style == entrant.style
        }
      }
    }
}

spec fn Room.counts_every_wall(self) -> Bool {
  game = @game else return @played.is_empty()
  @played.size + 1 + game.upcoming.size == walls_per_game
}

// The most stages that may yet be played, including this one.
spec fn Room.stages_left(self) -> Int {
  game = @game else return 0
  game.upcoming.size * (1 + max_players) + match game.round.stage {
    :bidding => 1 + max_players
    :climbing(_) => 1 + game.round.waiting.size
    :over => 0
  }
}

spec fn Game.is_at_stage_of(self, earlier: Game) -> Bool {
  @upcoming.size == earlier.upcoming.size and match earlier.round.stage {
    :bidding => @round.stage is :bidding
    :climbing(turn) => @round.stage is :climbing(current) and current.bid == turn.bid
    :over => false
  }
}

// It's still the same bidding or the same turn, and its deadline hasn't moved.
spec fn Room.carries_on_from(self, earlier: Room) -> Bool {
  earlier.game is some(before)
    and @game is some(game)
    and game.is_at_stage_of(before)
    and game.timer.deadline == before.timer.deadline
    and @keeps_entrants(before)
    and @stages_left() <= earlier.stages_left()
}

spec fn Room.has_same_climbs(self, before: Game) -> Bool {
  @game is some(game)
    and identical(game.round.stage, before.round.stage)
    and identical(game.round.finished, before.round.finished)
}

// The bidding or the turn has ended, and a fresh turn or the next wall's bidding has its full time.
// A game only ends before its last wall if a player would be left alone.
spec fn Room.has_moved_on_from(self, earlier: Room, now: MonotonicTime) -> Bool {
  before = earlier.game else return false
  @stages_left() < earlier.stages_left()
    and @keeps_entrants(before)
    and @has_bots_bids(before)
    and match @game {
      some(game) => not game.is_at_stage_of(before)
        and game.has_full_time(now)
        and match game.round.stage {
          :bidding => game.upcoming.size == before.upcoming.size - 1
          :climbing(turn) =>
            game.upcoming.size == before.upcoming.size and turn.climb.moves.is_empty()
          :over => false
        }
      none => before.upcoming.is_empty() or @players.size < 2
    }
}

// The bids that are in line on the earlier game's wall, led by any that has been called since. A
// bid that's lost, or whose turn is skipped, is missing from these.
spec fn Room.whole_line_since(self, before: Game) -> [Bid] {
  game = @game else return []
  if game.upcoming.size != before.upcoming.size { return [] }
  if game.round.stage is :climbing(turn) and not game.is_at_stage_of(before) {
    [turn.bid] + game.round.waiting
  } else {
    game.round.waiting
  }
}

// The same, without the bids that bots have added since, by the bidding's ending.
spec fn Room.line_since(self, before: Game) -> [Bid] {
  game = @game else return []
  line = @whole_line_since(before)
  if before.round.stage is :bidding and game.round.stage is not :bidding {
    line.filter(bid => not game.round.is_bot(bid.player))
  } else {
    line
  }
}

// If the earlier game was bidding, none of its bots that's still here sits that wall out.
spec fn Room.has_bots_bids(self, before: Game) -> Bool {
  before.round.stage is not :bidding or every entrant in before.round.entrants {
    if entrant.style is not none and @names().has(entrant.player) {
      any placed in @whole_line_since(before) { placed.player == entrant.player }
    }
  }
}

// The earlier game's round, as it is now. A game that's over has no record left.
spec fn Room.round_since(self, before: Game) -> Round? {
  game = @game else return none
  if game.upcoming.size == before.upcoming.size { some(game.round) } else { @played.last() }
}

// Whoever was dealt in and hasn't left is still in that round, and so gets what they earn there.
spec fn Room.keeps_entrants(self, before: Game) -> Bool {
  round = @round_since(before) else return @game is none
  every entrant in before.round.entrants {
    if @names().has(entrant.player) {
      any kept in round.entrants { kept.player == entrant.player }
    }
  }
}

// If the earlier game was in a turn, that's now the last on its round's record. `has_ended_right`
// is given the turn as it was then, and as it's recorded.
spec fn Room.has_recorded(self, before: Game, has_ended_right: fn(Turn, Turn) -> Bool) -> Bool {
  :climbing(turn) = before.round.stage else return true
  round = @round_since(before) else return @game is none
  done = round.finished.last() else return false
  identical(round.finished, before.round.finished + [done])
    and done.bid == turn.bid
    and has_ended_right(turn, done)
}

// The turn is recorded with just these moves added.
spec fn Room.has_recorded_turn(self, before: Game, added: [Move]) -> Bool {
  @has_recorded(before, (turn, done) => {
    done.climb.moves == turn.climb.moves + added
      and if added.is_empty() { done.climb.is_at_top() == turn.climb.is_at_top() }
  })
}

// A bot's turn is recorded once it has reached the top or used its bid.
spec fn Room.has_recorded_whole_turn(self, before: Game) -> Bool {
  @has_recorded(
    before,
    (turn, done) => done.climb.is_at_top() or done.climb.moves.size == turn.bid.moves,
  )
}

spec fn Game.has_full_time(self, now: MonotonicTime) -> Bool {
  if @round.is_bots_turn() { return now + 1s <= @timer.deadline <= now + 2s }
  @timer.deadline == now + if @round.stage is :bidding { 5m } else { 4m }
}

// The bidding ends with the last person's bid. A turn ends when its climber drops, reaches the top,
// or makes the last move that they bid.
spec fn action_ends_stage(round: Round, name: Name, action: Action) -> Bool {
  match round.stage {
    :bidding => action is :bid(_) and round.awaits_only(name)
    :climbing(turn) => name == turn.bid.player and match action {
      :drop => true
      :move(move) => turn.climb.stance().allows(round.wall, turn.bid.climber, move)
        and (turn.climb.stance().after(move).is_at_top()
          or turn.climb.moves.size + 1 == turn.bid.moves)
      :look | :rehearse(_) | :undo | :bid(_) => false
    }
    :over => false
  }
}

spec fn leaving_ends_stage(round: Round, name: Name) -> Bool {
  match round.stage {
    :bidding => round.awaits_only(name)
    :climbing(turn) => name == turn.bid.player
    :over => false
  }
}

// All that's claimed of a game when someone leaves, and a person stays. Nobody else loses their
// place in line.
spec fn Room.follows_leaving(self, earlier: Room, name: Name, now: MonotonicTime) -> Bool {
  before = earlier.game else return @game is none
  if not earlier.is_settled() { return true }
  @line_since(before) == before.round.waiting.filter(bid => bid.player != name)
    and if leaving_ends_stage(before.round, name) {
      @has_moved_on_from(earlier, now) and @has_recorded_turn(before, [])
    } else {
      @carries_on_from(earlier) and @has_same_climbs(before)
    }
}

// All that's claimed of an action in a game that's under way.
spec fn Room.follows_action(
  self,
  earlier: Room,
  name: Name,
  action: Action,
  now: MonotonicTime,
) -> Bool {
  before = earlier.game else return false
  if not shows_any_bid(@line_since(before), before.round, name, action) { return false }
  if action_ends_stage(before.round, name, action) {
    return @has_moved_on_from(earlier, now)
      and @has_recorded_turn(before, if action is :move(move) { [move] } else { [] })
  }

  game = @game else return false
  @carries_on_from(earlier)
    and identical(game.round.finished, before.round.finished)
    and shows_any_move(game.round, before.round, name, action)
}

// A player's first bid joins the line, and nothing else changes it.
spec fn shows_any_bid(line: [Bid], before: Round, name: Name, action: Action) -> Bool {
  may_bid =
    before.stage is :bidding and before.climber_of(name) is not none and not before.has_bid(name)
  if may_bid and action is :bid(moves) {
    any place, placed in line {
      placed.player == name and placed.moves == moves and line.without(place) == before.waiting
    }
  } else {
    line == before.waiting
  }
}

// A climber's move is made if it's allowed, and nothing else changes their climb.
spec fn shows_any_move(round: Round, before: Round, name: Name, action: Action) -> Bool {
  :climbing(turn) = before.stage else return true
  :climbing(current) = round.stage else return false
  if name == turn.bid.player
      and action is :move(move)
      and turn.climb.stance().allows(before.wall, turn.bid.climber, move) {
    current.climb.moves == turn.climb.moves + [move]
  } else {
    current.climb.moves == turn.climb.moves
  }
}
