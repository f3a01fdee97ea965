// What it means for the answer to `who` to be true, and the proof that it keeps the secrets.
part of room

// The climber and the bid are the ones that the round goes by.
spec fn Standing.is_true_of(self, round: Round, viewer: Name) -> Bool {
  name = @player.name
  is_secret = round.stage is :bidding and name != viewer
  if @climber != round.climber_of(name) { return false }
  if @climber is none { return @status is :watching }
  match @status {
    :watching => false
    :yet_to_bid => round.stage is :bidding and not round.has_bid(name)
    :sitting_out => round.stage is not :bidding
      and not round.has_bid(name)
      and round.turn_of(name) is none
      and every done in round.finished { done.bid.player != name }
    :has_bid => is_secret and round.has_bid(name)
    :waiting(moves) => not is_secret
      and any bid in round.waiting { bid.player == name and bid.moves == moves }
    :on_the_wall(moves) =>
      round.stage is :climbing(turn) and turn.bid.player == name and turn.bid.moves == moves
    :off_the_wall(moves) => any done in round.finished {
      done.bid.player == name and done.bid.moves == moves
    }
  }
}

// Two rounds that `who` mustn't tell apart. They may differ in any plan, climb or flaw, and while
// the bidding is open, in the size and order of all the bids but the viewer's.
spec fn stand_alike(a: Round, b: Round, viewer: Name) -> Bool {
  (every name: Name { a.climber_of(name) == b.climber_of(name) }) and match a.stage {
    :bidding => b.stage is :bidding
      and (every name: Name { a.has_bid(name) == b.has_bid(name) })
      and every one in a.waiting, other in b.waiting {
        if one.player == viewer and other.player == viewer { one.moves == other.moves }
      }
    :climbing(turn) => b.stage is :climbing(other)
      and turn.bid == other.bid
      and a.waiting == b.waiting
      and a.finished.map(done => done.bid) == b.finished.map(done => done.bid)
    :over => false
  }
}

pub proof fn who_keeps_secrets(a: Room, b: Room, viewer: Name) {
  require identical(a.players, b.players)
  require a.game is some(one)
    and b.game is some(other)
    and one.upcoming.size == other.upcoming.size
    and stand_alike(one.round, other.round, viewer)
  claim if a.standings_text(viewer) returns first and b.standings_text(viewer) returns second {
    first == second
  }

  if a.game is some(one) and b.game is some(other) {
    standings_are_alike(a.players, one.round, other.round, viewer)
  }
}

proof fn standings_are_alike(players: [Player], a: Round, b: Round, viewer: Name) {
  require stand_alike(a, b, viewer)
  claim identical(standings(players, a, viewer), standings(players, b, viewer))

  prove every player in players {
    identical(standing(player, a, viewer), standing(player, b, viewer))
  } by {
    standing_is_alike(a, b, player.name, viewer)
  }
}

proof fn standing_is_alike(a: Round, b: Round, name: Name, viewer: Name) {
  require stand_alike(a, b, viewer)
  claim status(a, name, viewer) == status(b, name, viewer)
  claim place(a, name) == place(b, name)
}
