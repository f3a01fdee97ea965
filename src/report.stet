// What players are told about a round. Nothing here gives away a bid or a climb before its time.
import ./climb { Climb }
import ./command { Name }
import ./round { Round }
import ./stance { Move }
import ./view

// The round as this player may see it.
pub fn look(round: Round, player: Name) -> Text {
  if round.turn_of(player) is some(turn) {
    left = turn.moves_left().with_noun("move", "moves")
    return "{view.climb_view(turn.climb)}\n{plan_line(round, player)}Your turn: {left} left."
  }

  "{view.picture(round.wall.as_it_looks(), round.climber_of(player), none)}\n{status(round)}"
}

fn plan_line(round: Round, player: Name) -> Text {
  moves = (round.entrant(player) else return "").plan.moves
  if moves.is_empty() { "" } else { "Your plan: {view.list_moves(moves)}\n" }
}

pub fn rehearsal(round: Round, player: Name) -> Text {
  entrant = round.entrant(player) else panic("only an entrant rehearses")
  climb = entrant.plan.rehearsed(round.wall, entrant.climber)
  count = climb.moves.size.with_noun("move", "moves")
  verdict = if climb.is_at_top() { "to the top, if the holds are as they look" } else { "so far" }
  "{view.climb_view(climb)}\n{plan_line(round, player)}Rehearsed: {count} {verdict}."
}

fn status(round: Round) -> Text {
  match round.stage {
    :bidding => "Yet to bid: {round.undecided().join(", ")}."
    :climbing(turn) => "{turn.bid.player} is on the wall."
    :over => "This wall is finished."
  }
}

pub fn briefing(round: Round, player: Name) -> Text {
  climber = round.climber_of(player) else panic("only an entrant is briefed")
  var lines = round.entrants.map(entrant => {
    who = if entrant.player == player { "You are" } else { "{entrant.player} is" }
    "{who} {view.describe_climber(entrant.climber)}."
  })

  lines.push(view.climb_view(Climb(round.wall, climber)))
  lines.push("In how few moves can you get a hand to the top? Rehearse with: try LIMB HOLD")
  lines.join("\n")
}

// The bids, in the order that they'll be climbed. This is only for when the bidding ends.
pub fn bids(round: Round) -> Text {
  if round.waiting.is_empty() { return "Nobody bid." }
  "The bids: {round.waiting.map(bid => "{bid.player} {bid.moves}").join(", ")}."
}

// What a climber is told after moving.
pub fn after_move(round: Round, player: Name, move: Move) -> Text {
  turn = round.turn_of(player) else panic("only a climber moves")
  if turn.climb.is_at_top() { return "Top! You kept your bid." }
  felt = view.feel(turn.climb.wall, move.to)
  "{felt}\n{if turn.is_over() { "You're out of moves." } else { look(round, player) }}"
}

// The wall's secrets and everyone's points. This is only for when the round is over.
pub fn results(round: Round, player: Name) -> Text {
  climber = round.climber_of(player)
  var lines: List<Text> = ["\nThe wall as it really was:", view.picture(round.wall, climber, none)]
  if climber is some(own) {
    lines.push("Your shortest route: {view.list_moves(round.problem.route(own).moves)}")
  }

  for turn in round.finished {
    outcome = if turn.climb.is_at_top() { "kept" } else { "missed" }
    points = round.points(turn).with_noun("point", "points")
    par = round.par(turn.bid.climber)
    lines.push("{turn.bid.player} {outcome} a bid of {turn.bid.moves} (shortest {par}): {points}.")
  }

  lines.join("\n")
}
