// What players are told about a game. Nothing here gives away a bid or a climb before its time.
part secrecy

import ./climb { Climb }
import ./command { Name }
import ./round { Entrant, Refusal, Round }
import ./stance { Limb, Move }
import ./turn { Turn }
import ./view { depicts }
import ./wall { Spot, Wall }

// The round as this player may see it.
pub fn look(round: Round, player: Name) -> Text {
  // A climber is shown the flaws that they've felt, and nobody else is shown any.
  claim if round.turn_of(player) is some(turn) {
    depicts(result, turn.climb.known_wall())
  } else {
    depicts(result, round.wall.as_it_looks())
  }

  if round.turn_of(player) is some(turn) {
    left = turn.moves_left().with_noun("move", "moves")
    return captioned(
      view.climb_view(turn.climb),
      "{plan_line(round, player)}Your turn: {left} left.",
    )
  }

  captioned(view.picture(round.wall.as_it_looks(), round.climber_of(player), none), status(round))
}

fn captioned(picture: Str, caption: Str) -> Text {
  claim every face: Wall {
    if depicts(picture, face) { depicts(result, face) }
  }

  "{picture}\n{caption}"
}

fn plan_line(round: Round, player: Name) -> Text {
  moves = (round.entrant(player) else return "").plan.moves
  if moves.is_empty() { "" } else { "Your plan: {view.list_moves(moves)}\n" }
}

pub fn rehearsal(round: Round, player: Name) -> Text {
  claim depicts(result, round.wall.as_it_looks())

  entrant = round.entrant(player) else panic("only an entrant rehearses")
  climb = entrant.plan.rehearsed(round.wall, entrant.climber)
  proof wall.is_same_wall(climb.known_wall(), round.wall.as_it_looks())
  count = climb.moves.size.with_noun("move", "moves")
  verdict = if climb.is_at_top() { "to the top, if the holds are as they look" } else { "so far" }
  captioned(view.climb_view(climb), "{plan_line(round, player)}Rehearsed: {count} {verdict}.")
}

fn status(round: Round) -> Text {
  match round.stage {
    :bidding => "Yet to bid: {round.undecided().join(", ")}."
    :climbing(turn) => "{turn.bid.player} is on the wall."
    :over => "This wall is finished."
  }
}

pub fn briefing(round: Round, player: Name) -> Text {
  climber = round.climber_of(player) else panic("only an entrant is briefed")
  var lines = round.entrants.map(entrant => introduction(entrant, player))
  lines.push(view.climb_view(Climb(round.wall.as_it_looks(), climber)))
  lines.push("In how few moves can you get a hand to the top? Rehearse with: try LIMB HOLD")
  lines.join("\n")
}

fn introduction(entrant: Entrant, to: Name) -> Text {
  who = if entrant.player == to { "You are" } else { "{entrant.player} is" }
  "{who} {view.describe_climber(entrant.climber)}."
}

// The bids, in the order that they'll be climbed. This is only for when the bidding ends.
pub fn bids(round: Round) -> Text {
  if round.waiting.is_empty() { return "Nobody bid." }
  "The bids: {round.waiting.map(bid => "{bid.player} {bid.moves}").join(", ")}."
}

// What a climber is told after moving.
pub fn after_move(round: Round, player: Name, move: Move) -> Text {
  turn = round.turn_of(player) else panic("only a climber moves")
  if turn.climb.is_at_top() { return "Top! You kept your bid." }
  felt = view.feel(turn.climb.wall, move.to)
  "{felt}\n{if turn.is_over() { "You're out of moves." } else { look(round, player) }}"
}

pub fn explain(refusal: Refusal, is_last_wall: Bool) -> Text {
  match refusal {
    :not_dealt_in => promise_to_watcher(is_last_wall)
    :already_bid => "You've already bid."
    :bidding_over => "The bidding is over."
    :not_your_turn => "It isn't your turn."
    :on_the_wall => "It's too late to rehearse. You're on the wall, and every move counts."
  }
}

// What someone is told on joining during a game.
pub fn watcher_greeting(is_last_wall: Bool) -> Text {
  state = if is_last_wall { "on its last wall" } else { "under way" }
  "A game is {state}. {promise_to_watcher(is_last_wall)}"
}

fn promise_to_watcher(is_last_wall: Bool) -> Text {
  "You'll be dealt in on the next {if is_last_wall { "game" } else { "wall" }}."
}

const results_heading = "\nThe wall as it really was:\n"

// The wall's secrets and everyone's points.
pub fn results(round: Round, player: Name) -> Text {
  proved require round.stage is :over
  claim reveals(result, round)

  climber = round.climber_of(player)
  var lines: List<Text> = [view.picture(round.wall, climber, none)]
  if climber is some(own) {
    lines.push("Your shortest route: {view.list_moves(round.problem.route(own).moves)}")
  }

  for turn in round.finished { lines.push(result_line(round, turn)) }

  proof view.text_may_follow(lines, round.wall)
  results_heading + lines.join("\n")
}

fn result_line(round: Round, turn: Turn) -> Text {
  (player, is_kept) = (turn.bid.player, turn.climb.is_at_top())
  outcome = if is_kept { "kept" } else { "missed" }
  par = round.par(turn.bid.climber)
  forfeit = if is_kept and round.entrant(player) is none { ", but left" } else { "" }
  points = round.points_of(player).with_noun("point", "points")
  "{player} {outcome} a bid of {turn.bid.moves} (shortest {par}){forfeit}: {points}."
}

// Equal scores stay in the order given.
pub fn scores(take totals: List<(Name, Int)>) -> Text {
  totals.sort_by(((_, points)) => -points)
  "Scores: {totals.map(((name, points)) => "{name} {points}").join(", ")}."
}

pub fn game_over(winners: [Name]) -> Text {
  verdict = match winners {
    [] => "The wall wins."
    [winner] => "{winner} wins!"
    several => "{several.join(" and ")} share the win!"
  }

  "Game over. {verdict} To play again, type: start"
}

// Whether the text opens with a picture of every flaw that the wall was set with, and its chalk.
pub spec fn reveals(text: [u8], round: Round) -> Bool {
  opaque

  text.starts_with(results_heading) and depicts(text[results_heading.size..], Wall {
    holds: round.problem.wall.holds,
    chalk: round.wall.chalk,
  })
}
