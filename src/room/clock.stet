// How long a bidding or a turn lasts, and what happens as its time runs out.
part of room

pub const bidding_time = 5m
pub const turn_time = 4m
const warning_time = 30s

// A bot's turn has to last 1 to 3 seconds, and a busy server may find it well after this.
const bot_turn_time = 1250ms

// When the bidding or the turn ends, and whether the players have yet to be warned of that.
data Timer { deadline: MonotonicTime, will_warn: Bool = true }

fn bidding_timer(now: MonotonicTime) -> Timer { Timer { deadline: now + bidding_time } }

fn turn_timer(round: Round, now: MonotonicTime) -> Timer {
  if round.is_bots_turn() {
    return Timer { deadline: now + bot_turn_time, will_warn: false }
  }

  Timer { deadline: now + turn_time }
}

// Whether `tick` has anything to do.
pub fn Room.is_due(self, now: MonotonicTime) -> Bool {
  claim if @game is some(game) and now >= game.timer.deadline { result }

  timer = (@game else return false).timer
  now >= if timer.will_warn { timer.deadline - warning_time } else { timer.deadline }
}

pub fn Room.tick(edit self, now: MonotonicTime) {
  claim if (old self).is_settled() and old @game is some(before) {
    if now >= before.timer.deadline {
      @has_moved_on_from(old self, now)
        and if before.round.is_bots_turn() {
          @has_recorded_whole_turn(before)
        } else {
          @has_recorded_turn(before, [])
        }
    } else {
      @carries_on_from(old self) and @has_same_climbs(before)
    }
  }

  claim if (old self).is_settled() and old @game is some(before) {
    @line_since(before) == before.round.waiting
  }

  if not @is_due(now) { return }
  if now < @current_game().timer.deadline {
    @current_game().timer.will_warn = false
    return @tell_everyone("{warning_time.seconds()} seconds left.")
  }

  if @round().is_bots_turn() { @round().climb_for_bot() } else { @tell_everyone("Time's up.") }
  @advance(now)
}
