// What players are told about a round. Nothing here gives away a bid or a climb before its time.
import ./command { Name }
import ./round { Round }
import ./stance { start }
import ./view

// The round as this player may see it.
pub fn look(round: Round, player: Name) -> Text {
  if round.turn_of(player) is some(turn) {
    return "{view.climb_view(turn.climb)}\nYour turn: {turn.moves_left().with_noun("move", "moves")} left."
  }

  "{view.picture(round.wall.as_it_looks(), round.climber_of(player), none)}\n{status(round)}"
}

fn status(round: Round) -> Text {
  match round.stage {
    :bidding => "Yet to bid: {round.undecided().join(", ")}."
    :climbing(turn) => "{turn.bid.player} is on the wall."
    :over => "This wall is finished."
  }
}

pub fn briefing(round: Round, player: Name) -> Text {
  climber = round.climber_of(player) else return look(round, player)
  var lines = round.entrants.map(entrant => {
    who = if entrant.player == player { "You are" } else { "{entrant.player} is" }
    "{who} {view.describe_climber(entrant.climber)}."
  })

  lines.push(view.picture(round.wall.as_it_looks(), climber, start))
  lines.push("How few moves will it take you to get a hand to the top? Type: bid N")
  lines.join("\n")
}

// The bids, in the order that they'll be climbed. This is only for when the bidding ends.
pub fn bids(round: Round) -> Text {
  if round.waiting.is_empty() { return "Nobody bid." }
  "The bids: {round.waiting.map(bid => "{bid.player} {bid.moves}").join(", ")}."
}
