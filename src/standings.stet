// The answer to `who`: everyone's score, and where they stand on this wall.
part of room

// `has_bid` is a bid whose size is still secret.
type Status =
  | watching
  | yet_to_bid
  | sitting_out
  | has_bid
  | waiting(MoveCount)
  | on_the_wall(MoveCount)
  | off_the_wall(MoveCount)

// All that one line of the answer is made from. Lower places are listed first.
data Standing { player: Player, climber: Climber?, status: Status, place: Int }

pub fn Room.tell_standings(edit self, name: Name) {
  // Asking changes nothing, and nobody else hears of it.
  claim identical(self, Room { ..old self, notices: @notices })
  claim @notices == old @notices + [Notice { to: name, text: (old self).standings_text(name) }]

  @tell(name, @standings_text(name))
}

fn Room.standings_text(self, viewer: Name) -> Text {
  game = @game else return "No game is under way.\n{@players.map(Player.title).join("\n")}"
  lines = standings(@players, game.round, viewer).map(Standing.line)
  "Wall {walls_per_game - game.upcoming.size} of {walls_per_game}.\n{lines.join("\n")}"
}

// Equal places stay in seat order.
fn standings(players: [Player], round: Round, viewer: Name) -> List<Standing> {
  // Everyone is listed with their own score, and nobody else is.
  claim result.size == players.size
  claim every player in players {
    any each in result { identical(each.player, player) }
  }

  claim every each in result { each.is_true_of(round, viewer) }

  players.map(player => standing(player, round, viewer)).sorted_by(each => each.place)
}

fn standing(player: Player, round: Round, viewer: Name) -> Standing {
  Standing {
    player,
    climber: round.climber_of(player.name),
    status: status(round, player.name, viewer),
    place: place(round, player.name),
  }
}

fn status(round: Round, name: Name, viewer: Name) -> Status {
  // This comes first, since a newcomer may have the name of someone who climbed and left.
  if round.climber_of(name) is none { return :watching }
  if round.turn_of(name) is some(turn) { return :on_the_wall(turn.bid.moves) }
  if round.finished.first_where(turn => turn.bid.player == name) is some(done) {
    return :off_the_wall(done.bid.moves)
  }

  is_bidding = round.stage is :bidding
  bid = round.waiting.first_where(each => each.player == name)
    else return if is_bidding { :yet_to_bid } else { :sitting_out }
  if is_bidding and name != viewer { :has_bid } else { :waiting(bid.moves) }
}

// Bidders come first. While the bidding is open they share a place, as their order is secret too.
fn place(round: Round, name: Name) -> Int {
  bids = round.bids()
  is_dealt_in = round.climber_of(name) is not none
  at = if is_dealt_in { bids.find_where(bid => bid.player == name) } else { none }
  if round.stage is :bidding {
    return if at is none { 1 } else { 0 }
  }

  at else bids.size
}

fn Player.title(self) -> Text {
  if @style is some(style) { "{@name} ({style.name} bot)" } else { "{@name}" }
}

fn Standing.line(self) -> Text {
  climber = if @climber is some(dealt) { ", the {dealt.name}" } else { "" }
  "{@player.title()}{climber}: {@player.points.with_noun("point", "points")}, {@status.words()}."
}

fn Status.words(self) -> Text {
  match self {
    :watching => "watching"
    :yet_to_bid => "yet to bid"
    :sitting_out => "sitting out"
    :has_bid => "has bid, waiting"
    :waiting(moves) => "bid {moves}, waiting"
    :on_the_wall(moves) => "bid {moves}, on the wall"
    :off_the_wall(moves) => "bid {moves}, off the wall"
  }
}

// The climber and the bid are the ones that the round goes by.
spec fn Standing.is_true_of(self, round: Round, viewer: Name) -> Bool {
  name = @player.name
  is_secret = round.stage is :bidding and name != viewer
  if @climber != round.climber_of(name) { return false }
  if @climber is none { return @status is :watching }
  match @status {
    :watching => false
    :yet_to_bid => round.stage is :bidding and not round.has_bid(name)
    :sitting_out => round.stage is not :bidding
      and not round.has_bid(name)
      and round.turn_of(name) is none
      and every done in round.finished { done.bid.player != name }
    :has_bid => is_secret and round.has_bid(name)
    :waiting(moves) => not is_secret
      and any bid in round.waiting { bid.player == name and bid.moves == moves }
    :on_the_wall(moves) =>
      round.stage is :climbing(turn) and turn.bid.player == name and turn.bid.moves == moves
    :off_the_wall(moves) => any done in round.finished {
      done.bid.player == name and done.bid.moves == moves
    }
  }
}

// Two rounds that `who` mustn't tell apart. They may differ in any plan, climb or flaw, and while
// the bidding is open, in the size and order of all the bids but the viewer's.
spec fn stand_alike(a: Round, b: Round, viewer: Name) -> Bool {
  (every name: Name { a.climber_of(name) == b.climber_of(name) }) and match a.stage {
    :bidding => b.stage is :bidding
      and (every name: Name { a.has_bid(name) == b.has_bid(name) })
      and every one in a.waiting, other in b.waiting {
        if one.player == viewer and other.player == viewer { one.moves == other.moves }
      }
    :climbing(turn) => b.stage is :climbing(other)
      and turn.bid == other.bid
      and a.waiting == b.waiting
      and a.finished.map(done => done.bid) == b.finished.map(done => done.bid)
    :over => false
  }
}

pub proof fn who_keeps_secrets(a: Room, b: Room, viewer: Name) {
  require identical(a.players, b.players)
  require a.game is some(one)
    and b.game is some(other)
    and one.upcoming.size == other.upcoming.size
    and stand_alike(one.round, other.round, viewer)
  claim if a.standings_text(viewer) returns first and b.standings_text(viewer) returns second {
    first == second
  }

  if a.game is some(one) and b.game is some(other) {
    standings_are_alike(a.players, one.round, other.round, viewer)
  }
}

proof fn standings_are_alike(players: [Player], a: Round, b: Round, viewer: Name) {
  require stand_alike(a, b, viewer)
  claim identical(standings(players, a, viewer), standings(players, b, viewer))

  prove every player in players {
    identical(standing(player, a, viewer), standing(player, b, viewer))
  } by {
    standing_is_alike(a, b, player.name, viewer)
  }
}

proof fn standing_is_alike(a: Round, b: Round, name: Name, viewer: Name) {
  require stand_alike(a, b, viewer)
  claim status(a, name, viewer) == status(b, name, viewer)
  claim place(a, name) == place(b, name)
}
