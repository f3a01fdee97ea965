// Proves that what a player is told during a wall doesn't depend on what they mustn't know.
part of report

// Two rounds that this player mustn't be able to tell apart. They may differ in the size and order
// of the bids that wait, in anyone else's plan or climb, in how the chalk got there, in every flaw
// that the player hasn't felt, and in the shortest routes.
spec fn seem_alike(a: Round, b: Round, viewer: Name) -> Bool {
  a.wall.looks_like(b.wall)
    and a.entrants.size == b.entrants.size
    and (every i, entrant in a.entrants {
      entrant.player == b.entrants[i].player
        and entrant.climber == b.entrants[i].climber
        and if entrant.player == viewer { entrant.plan.moves == b.entrants[i].plan.moves }
    })
    and match a.stage {
      :bidding => b.stage is :bidding and every name: Name { a.has_bid(name) == b.has_bid(name) }
      :climbing(turn) => b.stage is :climbing(other)
        and turn.bid.player == other.bid.player
        and if turn.bid.player == viewer { feel_alike(turn, other) }
      :over => false
    }
}

spec fn feel_alike(a: Turn, b: Turn) -> Bool {
  a.bid == b.bid
    and a.climb.moves == b.climb.moves
    and a.climb.stances == b.climb.stances
    and a.climb.shares_felt_flaws(b.climb)
}

pub proof fn look_keeps_secrets(a: Round, b: Round, viewer: Name) {
  require seem_alike(a, b, viewer)
  claim if look(a, viewer) returns one and look(b, viewer) returns other { one == other }

  ground_is_alike(a, b, viewer)
  if a.stage is :bidding { undecided_are_alike(a, b, viewer) }
  if a.stage is :climbing(turn) and b.stage is :climbing(other) and turn.bid.player == viewer {
    climbs_are_drawn_alike(turn.climb, other.climb)
  }
}

pub proof fn briefing_keeps_secrets(a: Round, b: Round, viewer: Name) {
  require seem_alike(a, b, viewer)
  claim if briefing(a, viewer) returns one and briefing(b, viewer) returns other { one == other }

  ground_is_alike(a, b, viewer)
  prove a.entrants.map(entrant => introduction(entrant, viewer))
    == b.entrants.map(entrant => introduction(entrant, viewer))
}

pub proof fn rehearsal_keeps_secrets(a: Round, b: Round, viewer: Name) {
  require seem_alike(a, b, viewer)
  claim if rehearsal(a, viewer) returns one and rehearsal(b, viewer) returns other { one == other }

  ground_is_alike(a, b, viewer)
  if a.entrant(viewer) is some(one) and b.entrant(viewer) is some(other) {
    climb.moves_settle_climb(
      one.plan.rehearsed(a.wall, one.climber),
      other.plan.rehearsed(b.wall, other.climber),
    )
  }
}

pub proof fn move_report_keeps_secrets(a: Round, b: Round, viewer: Name, move: Move) {
  require seem_alike(a, b, viewer)
  require a.turn_of(viewer) is some(turn) and turn.climb.has_touched(move.to)
  claim if after_move(a, viewer, move) returns one and after_move(b, viewer, move) returns other {
    one == other
  }

  look_keeps_secrets(a, b, viewer)
}

// Whether a move is refused, and why, gives away no flaw that the climber hasn't felt.
pub proof fn refusal_keeps_secrets(a: Turn, b: Turn, move: Move) {
  require a.climb.wall.looks_like(b.climb.wall), feel_alike(a, b)
  claim a.climb.stance().refusal(a.climb.wall, a.bid.climber, move)
    == b.climb.stance().refusal(b.climb.wall, b.bid.climber, move)

  held = a.climb.stance()
  prove every limb: Limb {
    stance.support(a.climb.wall, a.bid.climber, limb, held.spot(limb))
      == stance.support(b.climb.wall, a.bid.climber, limb, held.spot(limb))
  }
}

proof fn ground_is_alike(a: Round, b: Round, viewer: Name) {
  require seem_alike(a, b, viewer)
  claim identical(a.wall.as_it_looks(), b.wall.as_it_looks())
  claim a.climber_of(viewer) == b.climber_of(viewer)
  claim a.entrant(viewer)?.plan.moves == b.entrant(viewer)?.plan.moves
  claim plan_line(a, viewer) == plan_line(b, viewer)

  wall.is_same_wall(a.wall.as_it_looks(), b.wall.as_it_looks())
}

proof fn climbs_are_drawn_alike(a: Climb, b: Climb) {
  require a.wall.looks_like(b.wall), a.climber == b.climber, a.stances == b.stances
  require a.shares_felt_flaws(b)
  claim view.climb_view(a) == view.climb_view(b)

  wall.is_same_wall(a.known_wall(), b.known_wall())
}

proof fn undecided_are_alike(a: Round, b: Round, viewer: Name) {
  require seem_alike(a, b, viewer), a.stage is :bidding
  claim a.undecided() == b.undecided()
}
