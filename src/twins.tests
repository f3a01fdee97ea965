// Plays pairs of games that differ only in a secret, and compares all that the others are told.
import random { Rng }
import ./bot { Style }
import ./climb { Climb }
import ./command { Action, MoveCount, Name }
import ./room { Room, max_players, walls_per_game }
import ./samples { allowed_moves, any_move, told_to }
import ./setter { Deal, Problem }
import ./stance { Move, start }
import ./wall { Flaw, Spot, Wall }

// `names` has the players, and then any watchers.
data Twins { rooms: List<Room>, names: List<Name>, players: List<Name>, now: MonotonicTime }

// Seats the people and then the bots in each room, and starts a game there with that room's deal.
fn Twins.new(deals: [Deal], players: [Name], bots: [Style]) -> Twins {
  var pair = Twins { rooms: [Room(), Room()], names: [], players, now: Clock.monotonic() }
  for name in players { pair.join(name) }
  for i, edit each in pair.rooms {
    for style in bots { each.add_bot(players[0], style, pair.now) }
    each.start(players[0], List.filled(walls_per_game, deals[i]), pair.now)
  }

  pair
}

// Two to six people play, and a watcher takes any seat that's left.
fn twins(deals: [Deal], edit rng: Rng) -> Twins {
  var pair = Twins(deals, List.filled_by(rng.between(2, max_players), i => Name("p{i}")), [])
  if pair.players.size < max_players { pair.join("watcher") }
  pair
}

// Ann plays one to five bots.
fn twins_with_bots(deals: [Deal], edit rng: Rng) -> Twins {
  styles = List.filled_by(rng.between(1, max_players - 1), _ => Style.all[rng.below(3)])
  Twins(deals, ["ann"], styles)
}

fn Twins.join(edit self, name: Name) {
  for edit each in @rooms { each.join(name, @now) }
  @names.push(name)
}

fn Twins.act(edit self, name: Name, action: Action) {
  for edit each in @rooms { each.act(name, action, @now) }
}

fn Twins.tick(edit self, after: Duration) {
  @now += after
  for edit each in @rooms { each.tick(@now) }
}

// Expects that everyone else has been told the same in both rooms, up to any line that's meant to
// end the secret. Returns whether there was such a line.
fn Twins.compare(edit self, apart_from: Name?, until: Str? = none) -> Bool {
  (first, second) = (@rooms[0].take_notices(), @rooms[1].take_notices())
  var is_revealed = false
  for name in @names.filter(each => each != apart_from) {
    var told = [first, second].map(notices => told_to(name, notices))
    if until is some(line) and told[0].contains(line) {
      told = told.map(text => "{text.cut_text(line).0}")
      is_revealed = true
    }

    expect told[0] == told[1]
  }

  is_revealed
}

// Anything that a player might type to learn a secret, short of a bid.
fn probe(face: Wall, edit rng: Rng) -> Action {
  match rng.below(6) {
    0 | 1 => :look
    2 => :undo
    3 | 4 => :rehearse(any_move(face, edit rng))
    else => :move(any_move(face, edit rng))
  }
}

// Someone who isn't `busy` pries and asks `who`, in both rooms.
fn Twins.pry(edit self, face: Wall, busy: Name?, edit rng: Rng) {
  name = rng.choice(@names.filter(each => each != busy)) else return
  @act(name, probe(face, edit rng))
  for edit each in @rooms { each.tell_standings(name) }
}

fn any_bid(edit rng: Rng) -> MoveCount {
  rng.between(1, if rng.chance(0.5) { 4 } else { 99 })
}

test "nobody can tell what someone else bid or rehearsed until the bidding is over" (seed: u64) {
  var rng = random.new(seed)
  deal = setter.deal_walls(seed, 1)[0]
  face = deal.problem.wall
  for _ in 0..4 {
    var pair = twins([deal, deal], edit rng)
    seat = rng.below(pair.players.size)
    owner = pair.players[seat]
    for move in deal.problem.route(deal.climbers[seat]).moves.first_items(rng.below(4)) {
      pair.rooms[0].act(owner, :rehearse(move), pair.now)
    }

    // The secret bid may come first, or after some of the others.
    for name in rng.sample(pair.players, rng.below(pair.players.size)) {
      if name != owner { pair.act(name, :bid(any_bid(edit rng))) }
    }

    for edit each in pair.rooms { each.act(owner, :bid(any_bid(edit rng)), pair.now) }

    // The bidding may end with a last bid, with a player leaving, or by the clock.
    while not pair.compare(owner, until: "The bids:") {
      name = pair.names[rng.below(pair.names.size)]
      match rng.below(12) {
        0 if name != owner => {
          for edit each in pair.rooms { each.leave(name, pair.now) }
          pair.names.retain(each => each != name)
          if pair.names.size == 1 { break }
        }
        1 => pair.tick(140s)
        2..=4 => pair.act(name, :bid(any_bid(edit rng)))
        else => pair.pry(face, none, edit rng)
      }
    }
  }
}

// Makes the same moves, but often takes a limb elsewhere and back, where that adds no chalk.
fn with_detours(model: Climb, bid: MoveCount, edit rng: Rng) -> List<Move> {
  var climb = Climb(model.wall, model.climber)
  handled = model.stances.flat_map(held => [held.left_hand, held.right_hand])
  for i in 0..=model.moves.size {
    while not climb.is_at_top()
        and climb.moves.size + 2 + model.moves.size - i <= bid
        and rng.chance(0.6) {
      held = climb.stance()
      harmless = allowed_moves(climb).filter(move => {
        not held.after(move).is_at_top() and (not move.limb.is_hand or handled.has(move.to))
      })

      move = rng.choice(harmless) else break
      climb.make(move)
      climb.make(Move { limb: move.limb, to: held.spot(move.limb) })
    }

    if model.moves.get(i) is some(move) { climb.make(move) }
  }

  climb.moves
}

// One climb may end in a drop where its twin runs out of moves. The others hear the same even so,
// right through their own turns and the results.
test "nobody can tell two climbs apart if they leave the same chalk" (seed: u64) {
  var rng = random.new(seed)
  deal = setter.deal_walls(seed, 1)[0]
  var pair = twins([deal, deal], edit rng), face = copy deal.problem.wall
  bids = List.filled_by(pair.players.size, i => MoveCount(4 + 5 * i))
  for i, name in copy pair.players { pair.act(name, :bid(bids[i])) }
  _ = pair.compare(none)

  for i, name in copy pair.players {
    var climb = Climb(face, deal.climbers[i])
    route = if rng.chance(0.4) { deal.problem.route(climb.climber).moves } else { List<Move>() }
    for at in 0..min(max(route.size, rng.below(8)), bids[i]) {
      climb.make(route.get(at) else rng.choice(allowed_moves(climb)) else break)
      if climb.is_at_top() { break }
    }

    climbs = [climb.moves, with_detours(climb, bids[i], edit rng)]
    for at, moves in climbs {
      for move in moves.first_items(max(moves.size - 1, 0)) {
        pair.rooms[at].act(name, :move(move), pair.now)

        // Making the same move again is refused, and that mustn't show either.
        pair.rooms[at].act(name, if rng.chance(0.2) { :look } else { :move(move) }, pair.now)
      }
    }

    for _ in 0..4 { pair.pry(face, name, edit rng) }
    _ = pair.compare(name)
    for at, moves in climbs {
      if moves.last() is some(move) { pair.rooms[at].act(name, :move(move), pair.now) }
    }

    pair.act(name, :drop)
    expect pair.compare(name, until: "=== Wall 2") == (i == pair.players.size - 1)
    face = climb.chalked_wall()
  }
}

// The same holds, with some of their flaws drawn again.
fn with_other_flaws(problem: Problem, edit rng: Rng) -> Problem {
  flaws: List<Flaw?> = [none, none, :greasy, :loose]
  loop {
    var holds = problem.wall.holds
    for spot in problem.wall.spots() {
      if start.limb_on(spot) is not none or rng.chance(0.6) { continue }
      if edit holds[spot.row][spot.column] is some(hold) { hold.flaw = flaws[rng.below(4)] }
    }

    if holds != problem.wall.holds and Problem.of(holds) is some(other) { return other }
  }
}

test "nobody can tell what flaws a wall has, apart from those that they've felt" (seed: u64) {
  var rng = random.new(seed)
  deal = setter.deal_walls(seed, 1)[0]
  other = Deal { ..deal, problem: with_other_flaws(deal.problem, edit rng) }
  var pair = twins([deal, other], edit rng), faces = [deal.problem.wall, other.problem.wall]
  for name in copy pair.players {
    for _ in 0..3 { pair.pry(faces[0], none, edit rng) }
    pair.act(name, :bid(30))
  }

  for i, name in copy pair.players {
    var climbs = faces.map(face => Climb(face, deal.climbers[i])), knows_more = false
    for _ in 0..rng.below(20) {
      move = if rng.chance(0.4) {
        any_move(faces[0], edit rng)
      } else {
        rng.choice(allowed_moves(climbs[0])) else break
      }

      // Once the climber has felt a difference, only the others have to hear the same.
      allowed = climbs.map(climb => allowed_moves(climb).has(move))
      if knows_more and allowed[0] != allowed[1] { continue }
      if climbs[0].stance().after(move).is_at_top() { continue }
      if allowed[0] {
        for edit climb in climbs { climb.make(move) }
        if faces[0].flaw(move.to) != faces[1].flaw(move.to) { knows_more = true }
      }

      pair.act(name, :move(move))
      pair.pry(faces[0], name, edit rng)
      _ = pair.compare(if knows_more { name } else { none })
    }

    pair.act(name, :drop)
    expect pair.compare(none, until: "The wall as it really was:") == (i == pair.players.size - 1)
    faces = [climbs[0].chalked_wall(), climbs[1].chalked_wall()]
  }
}

// Ann bids too much to go ahead of a bot, so that her climb leaves them no chalk.
test "bots bid and climb the same whatever I've bid or rehearsed" (seed: u64) {
  var rng = random.new(seed)
  deal = setter.deal_walls(seed, 1)[0]
  var pair = twins_with_bots([deal, deal], edit rng)
  for move in deal.problem.route(deal.climbers[0]).moves {
    pair.rooms[0].act("ann", :rehearse(move), pair.now)
  }

  bids: List<MoveCount> = [25, 99]
  for i, edit each in pair.rooms { each.act("ann", :bid(bids[i]), pair.now) }
  var announced = List<Text>()
  for edit each in pair.rooms {
    line = each.take_notices().first_where(notice => notice.text.starts_with("The bids: bot"))
    announced.push((line else panic("the bidding isn't over")).text.cut_text(", ann ").0)
  }

  expect announced[0] == announced[1]

  // The picture after each bot's turn shows its chalk. The last ends with Ann's limbs and her plan.
  for _ in 0..max_players { pair.tick(3s) }
  expect pair.compare(none, until: "\n  rf on ")
}

test "bots bid the same whatever the flaws, and give none away while they climb" (seed: u64) {
  var rng = random.new(seed)
  deal = setter.deal_walls(seed, 1)[0]
  other = Deal { ..deal, problem: with_other_flaws(deal.problem, edit rng) }
  var pair = twins_with_bots([deal, other], edit rng)
  pair.act("ann", :bid(99))
  expect not pair.compare(none, until: "is off the wall.")
  for _ in 0..30 {
    pair.pry(deal.problem.wall, none, edit rng)
    pair.tick(100ms)
    if pair.compare(none, until: "is off the wall.") { return }
  }

  panic("a bot's turn took over 3 seconds")
}
