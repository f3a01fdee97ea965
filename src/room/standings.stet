// The answer to `who`: everyone's score, and where they stand on this wall.
part of room

// `has_bid` is a bid whose size is still secret.
type Status =
  | watching
  | yet_to_bid
  | sitting_out
  | has_bid
  | waiting(MoveCount)
  | on_the_wall(MoveCount)
  | off_the_wall(MoveCount)

// All that one line of the answer is made from. Lower places are listed first.
data Standing { player: Player, climber: Climber?, status: Status, place: Int }

pub fn Room.tell_standings(edit self, name: Name) {
  // Asking changes nothing, and nobody else hears of it.
  claim identical(self, Room { ..old self, notices: @notices })
  claim @notices == old @notices + [Notice { to: name, text: (old self).standings_text(name) }]

  @tell(name, @standings_text(name))
}

fn Room.standings_text(self, viewer: Name) -> Text {
  game = @game else return "No game is under way.\n{@players.map(Player.title).join("\n")}"
  lines = standings(@players, game.round, viewer).map(Standing.line)
  "{game.wall_title()}.\n{lines.join("\n")}"
}

// Equal places stay in seat order.
fn standings(players: [Player], round: Round, viewer: Name) -> List<Standing> {
  // Everyone is listed with their own score, and nobody else is.
  claim result.size == players.size
  claim every player in players {
    any each in result { identical(each.player, player) }
  }

  claim every each in result { each.is_true_of(round, viewer) }

  players.map(player => standing(player, round, viewer)).sorted_by(each => each.place)
}

fn standing(player: Player, round: Round, viewer: Name) -> Standing {
  Standing {
    player,
    climber: round.climber_of(player.name),
    status: status(round, player.name, viewer),
    place: place(round, player.name),
  }
}

fn status(round: Round, name: Name, viewer: Name) -> Status {
  // This comes first, since a newcomer may have the name of someone who climbed and left.
  if round.climber_of(name) is none { return :watching }
  if round.turn_of(name) is some(turn) { return :on_the_wall(turn.bid.moves) }
  if round.finished.first_where(turn => turn.bid.player == name) is some(done) {
    return :off_the_wall(done.bid.moves)
  }

  is_bidding = round.stage is :bidding
  bid = round.waiting.first_where(each => each.player == name)
    else return if is_bidding { :yet_to_bid } else { :sitting_out }
  if is_bidding and name != viewer { :has_bid } else { :waiting(bid.moves) }
}

// Bidders come first. While the bidding is open they share a place, as their order is secret too.
fn place(round: Round, name: Name) -> Int {
  bids = round.bids()
  is_dealt_in = round.climber_of(name) is not none
  at = if is_dealt_in { bids.find_where(bid => bid.player == name) } else { none }
  if round.stage is :bidding {
    return if at is none { 1 } else { 0 }
  }

  at else bids.size
}

fn Player.title(self) -> Text {
  if @style is some(style) { "{@name} ({style.name} bot)" } else { "{@name}" }
}

fn Standing.line(self) -> Text {
  climber = if @climber is some(dealt) { ", the {dealt.name}" } else { "" }
  "{@player.title()}{climber}: {@player.points.with_noun("point", "points")}, {@status.words()}."
}

fn Status.words(self) -> Text {
  match self {
    :watching => "watching"
    :yet_to_bid => "yet to bid"
    :sitting_out => "sitting out"
    :has_bid => "has bid, waiting"
    :waiting(moves) => "bid {moves}, waiting"
    :on_the_wall(moves) => "bid {moves}, on the wall"
    :off_the_wall(moves) => "bid {moves}, off the wall"
  }
}
