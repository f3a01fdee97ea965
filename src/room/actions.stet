// What a player does during a game, and the answer that they get.
part of room

pub fn Room.act(edit self, name: Name, action: Action, now: MonotonicTime) {
  claim if (old self).is_settled() and old @game is not none {
    @follows_action(old self, name, action, now)
  }

  claim if (old self).is_settled()
      and old @game is some(before)
      and not action_ends_stage(before.round, name, action) {
    @has_kept_private(old self, name, action)
  }

  if @game is none { return @tell(name, "No game is under way. Type: start") }
  @perform(name, action, now) catch e {
    @tell(name, match e {
      Refusal(refusal) => report.explain(refusal, @is_on_last_wall())
      MoveRefusal(refusal) => view.explain(refusal)
      PlanRefusal(refusal) => refusal.message
    })
  }
}

// An action that fails has changed nothing.
fn Room.perform(edit self, name: Name, action: Action, now: MonotonicTime) {
  claim if (old self).is_settled() and old @game is not none {
    @is_settled() and @follows_action(old self, name, action, now)
  }

  claim if (old self).is_settled()
      and old @game is some(before)
      and not action_ends_stage(before.round, name, action) {
    @has_kept_private(old self, name, action)
  }

  match action {
    :look => @tell(name, report.look(@round(), name))
    :rehearse(move) => {
      @round().rehearse(name, move)
      @tell(name, report.rehearsal(@round(), name))
    }
    :undo => {
      @round().undo(name)
      @tell(name, report.rehearsal(@round(), name))
    }
    :bid(moves) => {
      @round().bid(name, moves)
      @tell_each(name, "You bid {moves}.", "{name} has bid.")
    }
    :move(move) => {
      @round().make(name, move)
      @tell(name, report.after_move(@round(), name, move))
    }
    :drop => {
      if @round().turn_of(name) is none { fail Refusal.not_your_turn }
      return @advance(now)
    }
  }

  @advance_if_done(now)
}
