// What players are told about a round. Nothing here gives away a bid or a climb before its time.
import ./command { Name }
import ./round { Round }
import ./stance { Move, start }
import ./turn { Turn }
import ./view

// The round as this player may see it.
pub fn look(round: Round, player: Name) -> Text {
  if round.turn_of(player) is some(turn) {
    return "{view.climb_view(turn.climb)}\nYour turn: {turn.moves_left().with_noun("move", "moves")} left."
  }

  "{view.picture(round.wall.as_it_looks(), round.climber_of(player), none)}\n{status(round)}"
}

fn status(round: Round) -> Text {
  match round.stage {
    :bidding => "Yet to bid: {round.undecided().join(", ")}."
    :climbing(turn) => "{turn.bid.player} is on the wall."
    :over => "This wall is finished."
  }
}

pub fn briefing(round: Round, player: Name) -> Text {
  climber = round.climber_of(player) else return look(round, player)
  var lines = round.entrants.map(entrant => {
    who = if entrant.player == player { "You are" } else { "{entrant.player} is" }
    "{who} {view.describe_climber(entrant.climber)}."
  })

  lines.push(view.picture(round.wall.as_it_looks(), climber, start))
  lines.push("How few moves will it take you to get a hand to the top? Type: bid N")
  lines.join("\n")
}

// The bids, in the order that they'll be climbed. This is only for when the bidding ends.
pub fn bids(round: Round) -> Text {
  if round.waiting.is_empty() { return "Nobody bid." }
  "The bids: {round.waiting.map(bid => "{bid.player} {bid.moves}").join(", ")}."
}

// What a climber is told after moving.
pub fn after_move(round: Round, turn: Turn, move: Move) -> Text {
  if turn.climb.is_at_top() { return "Top! You kept your bid." }
  felt = view.feel(turn.climb.wall, move.to)
  "{felt}\n{if turn.is_over() { "You're out of moves." } else { look(round, turn.bid.player) }}"
}

// The wall's secrets and everyone's points. This is only for when the round is over.
pub fn results(round: Round, player: Name) -> Text {
  climber = round.climber_of(player)
  var lines: List<Text> = ["\nThe wall as it really was:", view.picture(round.wall, climber, none)]
  if climber is some(own) {
    lines.push("Your shortest route: {view.list_moves(round.problem.route(own).moves)}")
  }

  for turn in round.finished {
    outcome = if turn.climb.is_at_top() { "kept" } else { "missed" }
    points = round.points(turn).with_noun("point", "points")
    par = round.par(turn.bid.climber)
    lines.push("{turn.bid.player} {outcome} a bid of {turn.bid.moves} (shortest {par}): {points}.")
  }

  lines.join("\n")
}
