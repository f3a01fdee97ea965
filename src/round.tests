import ./samples { at, ladder, move, moves }

fn three_players() -> Round {
  Round(Problem.of(ladder().holds) else panic("no route"), [
    Entrant { player: "ann", climber: :lynx },
    Entrant { player: "bob", climber: :ibex },
    Entrant { player: "cat", climber: :heron },
  ])
}

// Bids for ann, bob and cat, in that order, and calls the first of them.
fn after_bids(ann: MoveCount, bob: MoveCount, cat: MoveCount) -> Round {
  var round = three_players()
  round.bid("ann", ann)
  round.bid("bob", bob)
  expect not round.is_stage_done()
  round.bid("cat", cat)
  expect round.is_stage_done()
  round.advance()
  round
}

fn order(take round: Round) -> List<Name> {
  while round.stage is not :over { round.advance() }
  round.finished.map(done => done.bid.player)
}

expect order(after_bids(12, 9, 10)) == ["bob", "cat", "ann"]
expect order(after_bids(9, 9, 9)) == ["ann", "bob", "cat"]
expect order(after_bids(99, 1, 99)) == ["bob", "ann", "cat"]

test "a bid is final, and only for someone who's dealt in while the bidding is open" {
  var round = three_players()
  round.bid("ann", 9)
  expect round.bid("ann", 8) fails :already_bid
  expect round.bid("dan", 8) fails :not_dealt_in
  round.advance()
  expect round.bid("bob", 8) fails :bidding_over
  expect order(round) == ["ann"]
}

test "only the bidder who was called can move, and only as often as they bid" {
  var round = after_bids(1, 5, 5)
  expect round.make("bob", move("lh c4")) fails Refusal.not_your_turn
  round.make("ann", move("lh c4"))
  expect round.is_stage_done()
  expect round.make("ann", move("rh e4")) fails Refusal.not_your_turn
}

test "chalk appears when a turn ends, and builds up" {
  var round = after_bids(5, 6, 7)
  for step in moves("lh c4, lf c2") { round.make("ann", step) }
  expect round.wall.chalk.is_empty()
  round.advance()
  round.make("bob", move("rh e5"))
  round.advance()
  expect round.wall.chalk == Set.of([at("c3"), at("e3"), at("c4"), at("e5")])
}

test "a player who leaves loses their place in line, and leaves their chalk" {
  var round = after_bids(5, 6, 7)
  round.make("ann", move("lh c4"))
  round.withdraw("bob")
  expect not round.is_stage_done()
  round.withdraw("ann")
  expect round.is_stage_done()
  round.advance()
  expect round.turn_of("cat") is some(next) and next.climb.wall.chalk.has(at("c4"))
}

// Three bots with the same climber, of which the first and the last bid alike.
fn ann_and_bots() -> Round {
  Round(Problem.of(ladder().holds) else panic("no route"), [
    Entrant { player: "bot3", climber: :lynx, style: :steady },
    Entrant { player: "ann", climber: :ibex },
    Entrant { player: "bot2", climber: :lynx, style: :bold },
    Entrant { player: "bot1", climber: :lynx, style: :steady },
  ])
}

test "bots bid in seat order after the people, and so lose a tie with one" {
  var round = ann_and_bots()
  expect not round.is_stage_done()
  round.bid("ann", round.par(:lynx) + 2)
  expect round.is_stage_done()
  expect round.bid_for_bots() == ["bot3", "bot2", "bot1"]
  expect order(round) == ["bot2", "ann", "bot3", "bot1"]
}

test "a bot climbs on its own turn, and leaves chalk and scores as a person does" {
  var round = ann_and_bots()
  round.bid("ann", 1)
  _ = round.bid_for_bots()
  round.advance()
  expect not round.is_bots_turn()
  round.advance()
  round.climb_for_bot()
  expect round.is_stage_done()
  round.advance()
  expect round.wall.chalk.any(spot => spot.row == 9) and round.points_of("bot2") == 10
}
