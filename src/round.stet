// One wall's contest: the secret bids, and then each bidder's turn, boldest first.
import ./bot { Style }
import ./climb { is_legal }
import ./climber { Climber }
import ./command { MoveCount, Name }
import ./plan { Plan }
import ./setter { Problem }
import ./stance { Move, start }
import ./turn { Bid, Turn }
import ./wall { Spot, Wall }

// `style` is none for a person.
pub data Entrant { player: Name, climber: Climber, style: Style? = none, plan: Plan = Plan() }

pub type Stage = bidding | climbing(Turn) | over

// `wall` has the chalk of the finished turns. `waiting` has the bids that are yet to be climbed.
pub type Round {
  pub readonly problem: Problem,
  pub readonly wall: Wall,
  pub readonly entrants: List<Entrant>,
  pub readonly stage: Stage = :bidding,
  pub readonly waiting: List<Bid> = [],
  pub readonly finished: List<Turn> = [],
}
  claim @wall.holds == @problem.wall.holds
  claim if @stage is :climbing(current) { identical(current.climb.wall, @wall) }

  // Chalk marks exactly the holds that hands have touched.
  claim every spot: Spot {
    @wall.chalk.has(spot) == any done in @finished { done.climb.has_handled(spot) }
  }

  // Nobody climbs ahead of a bolder bid.
  claim if @stage is :bidding { @finished.is_empty() }
  claim every i in 0..@waiting.size, j in 0..i { @waiting[j].moves <= @waiting[i].moves }
  claim if @stage is :climbing(current) {
    every later in @waiting { current.bid.moves <= later.moves }
  }
  claim if @stage is :over { @waiting.is_empty() }
  claim every i in 0..@finished.size, j in 0..i { @finished[j].bid.moves <= @finished[i].bid.moves }
  claim every done in @finished, later in @waiting { done.bid.moves <= later.moves }
  claim if @stage is :climbing(current) {
    every done in @finished { done.bid.moves <= current.bid.moves }
  }

  // Each player has one bid at most, and so one turn.
  claim every i in 0..@waiting.size, j in 0..i { @waiting[j].player != @waiting[i].player }
  claim every i in 0..@finished.size, j in 0..i {
    @finished[j].bid.player != @finished[i].bid.player
  }
  claim every done in @finished, later in @waiting { done.bid.player != later.player }
  claim if @stage is :climbing(current) {
    (every later in @waiting { later.player != current.bid.player })
      and every done in @finished { done.bid.player != current.bid.player }
  }

  // Nobody waits in line who has left, or with a climber that they weren't dealt.
  claim every later in @waiting { @climber_of(later.player) == later.climber }

  // Only the first on the wall finds no chalk there.
  claim every i, done in @finished { done.climb.wall.chalk.is_empty() == (i == 0) }

// However a round has gone, each climber has a way to the top of the wall as it is now.
pub proof fn stays_climbable(round: Round, climber: Climber) {
  claim round.problem.route(climber).is_at_top()
  claim is_legal(
    round.wall,
    climber,
    round.problem.route(climber).moves,
    round.problem.route(climber).stances,
  )

  climb.chalk_never_hinders(round.problem.route(climber), round.wall)
}

pub type Refusal = not_dealt_in | already_bid | bidding_over | not_your_turn | on_the_wall

pub fn Round.new(problem: Problem, entrants: [Entrant]) -> Round {
  Round { problem, wall: problem.wall, entrants }
}

pub fn Round.entrant(self, player: Name) -> read Entrant? {
  @entrants.first_where(entrant => entrant.player == player)
}

pub fn Round.climber_of(self, player: Name) -> Climber? { @entrant(player)?.climber }

pub fn Round.is_bot(self, player: Name) -> Bool {
  @entrants.any(entrant => entrant.player == player and entrant.style is not none)
}

pub fn Round.is_bots_turn(self) -> Bool {
  @stage is :climbing(current) and @is_bot(current.bid.player)
}

pub fn Round.turn_of(self, player: Name) -> read Turn? {
  if @stage is :climbing(current) and current.bid.player == player { current } else { none }
}

// The player's position in `entrants`, if they may change their plan.
fn Round.planner(self, player: Name) -> Int fails Refusal {
  if @turn_of(player) is not none { fail Refusal.on_the_wall }
  @entrants.find_where(entrant => entrant.player == player) else fail Refusal.not_dealt_in
}

pub fn Round.rehearse(edit self, player: Name, move: Move) {
  claim @differs_only_in_plans(old self)

  edit entrant = @entrants[@planner(player)]
  entrant.plan.add(@wall, entrant.climber, move)
}

pub fn Round.undo(edit self, player: Name) {
  claim @differs_only_in_plans(old self)

  @entrants[@planner(player)].plan.undo()
}

spec fn Round.differs_only_in_plans(self, earlier: Round) -> Bool {
  identical(self, Round { ..earlier, entrants: @entrants })
    and @entrants.size == earlier.entrants.size
    and every i, entrant in @entrants {
      entrant.player == earlier.entrants[i].player
        and entrant.climber == earlier.entrants[i].climber
        and entrant.style == earlier.entrants[i].style
    }
}

// Those who are dealt in, but have no bid waiting.
pub fn Round.undecided(self) -> List<Name> {
  claim result == @entrants.map(entrant => entrant.player).filter(name => not @has_bid(name))

  @entrants.map(entrant => entrant.player).filter(name => @waiting.all(bid => bid.player != name))
}

// This wall's bids in climbing order, including those of anyone who climbed and then left.
pub fn Round.bids(self) -> List<Bid> {
  var bids = @finished.map(done => done.bid)
  if @stage is :climbing(current) { bids.push(current.bid) }
  bids + @waiting
}

// Of two equal bids, the earlier one climbs first.
pub fn Round.bid(edit self, player: Name, moves: MoveCount) fails Refusal {
  claim succeeds
    == (old @stage is :bidding
      and (any entrant in @entrants { entrant.player == player })
      and every earlier in old @waiting { earlier.player != player })

  // It goes behind every bid that's as bold, and the others stay, in their order.
  claim if succeeds {
    any place, placed in @waiting {
      placed.player == player
        and placed.moves == moves
        and @waiting.without(place) == old @waiting
        and every later in @waiting[place + 1..] { later.moves > moves }
    }
  }

  claim if fails { @waiting == old @waiting }
  claim identical(self, Round { ..old self, waiting: @waiting })

  climber = @climber_of(player) else fail Refusal.not_dealt_in
  if @stage is not :bidding { fail Refusal.bidding_over }
  if @waiting.any(bid => bid.player == player) { fail Refusal.already_bid }

  place = @waiting.find_where(bid => bid.moves > moves) else @waiting.size
  @waiting.insert(place, Bid { player, climber, moves })
}

// Makes every bot's bid, in seat order, as the bidding ends. Returns their names.
pub fn Round.bid_for_bots(edit self) -> List<Name> {
  require @stage is :bidding, @waiting.all(bid => not @is_bot(bid.player))
  claim identical(self, Round { ..old self, waiting: @waiting })
  claim @waiting.filter(bid => not @is_bot(bid.player)) == old @waiting
  claim every entrant in @entrants {
    if entrant.style is not none { @has_bid(entrant.player) }
  }

  // A bot's bid comes from the wall, its climber and its style, and from nobody's bid or plan.
  claim every placed in @waiting {
    if @is_bot(placed.player) {
      any entrant in @entrants {
        entrant.player == placed.player
          and entrant.style is some(style)
          and placed.moves == bot.bid(@wall, entrant.climber, style)
      }
    }
  }

  // No bot goes ahead of a person who bid the same.
  claim every i in 0..@waiting.size, j in 0..i {
    if @is_bot(@waiting[j].player) and not @is_bot(@waiting[i].player) {
      @waiting[j].moves < @waiting[i].moves
    }
  }

  var bidders = List<Name>()
  for entrant in copy @entrants {
    invariant @waiting.filter(bid => not @is_bot(bid.player)) == old @waiting

    style = entrant.style else continue
    @bid(entrant.player, bot.bid(@wall, entrant.climber, style)) catch _ {
      panic("a bot only bids as the bidding ends")
    }

    bidders.push(entrant.player)
  }

  bidders
}

// Whether the bidding or the turn has nothing left to wait for. The bidding doesn't wait for bots.
pub fn Round.is_stage_done(self) -> Bool {
  claim result == @has_nothing_to_wait_for()

  match @stage {
    :bidding => @undecided().all(name => @is_bot(name))
    :climbing(current) => current.is_over() or @climber_of(current.bid.player) is none
    :over => false
  }
}

pub spec fn Round.has_nothing_to_wait_for(self) -> Bool {
  match @stage {
    :bidding => every entrant in @entrants { not @awaits(entrant.player) }
    :climbing(current) => current.climb.is_at_top()
      or current.climb.moves.size == current.bid.moves
      or every entrant in @entrants { entrant.player != current.bid.player }
    :over => false
  }
}

// Whether every person has bid but this one.
pub spec fn Round.awaits_only(self, player: Name) -> Bool {
  (any entrant in @entrants { entrant.player == player })
    and every entrant in @entrants { @awaits(entrant.player) == (entrant.player == player) }
}

spec fn Round.awaits(self, player: Name) -> Bool { not @has_bid(player) and not @is_bot(player) }

pub spec fn Round.has_bid(self, player: Name) -> Bool {
  any placed in @waiting { placed.player == player }
}

// No more bids wait than there are players.
pub proof fn line_is_short(round: Round) {
  claim round.waiting.size <= round.entrants.size

  pigeonhole(round.waiting, bid => bid.player, round.entrants.map(entrant => entrant.player))
}

// Ends the bidding or the turn, wherever it has got to, and calls the next bidder to the wall.
pub fn Round.advance(edit self) {
  claim (@stage is :over) == (old @waiting).is_empty()
  claim if @stage is :climbing(current) { old @waiting == [current.bid] + @waiting }
  claim if old @stage is :climbing(ended) { identical(@finished, old @finished + [ended]) }

  if @stage is :climbing(ended) {
    // Every turn leaves some chalk, since the hands begin on the wall.
    prove every done in @finished { done.climb.has_handled(start.left_hand) }
    prove @wall.chalk.has(start.left_hand) == not @finished.is_empty()

    @wall = ended.climb.chalked_wall()
    @finished.push(ended)
  }

  @stage = if @waiting.is_empty() { :over } else { :climbing(Turn(@waiting.remove(0), @wall)) }
}

pub fn Round.make(edit self, player: Name, move: Move) {
  claim succeeds
    == (old @stage is :climbing(before)
      and before.bid.player == player
      and not before.is_over()
      and before.climb.stance().allows(@wall, before.bid.climber, move))
  claim if succeeds {
    old @stage is :climbing(before)
      and @stage is :climbing(current)
      and current.bid == before.bid
      and current.climb.moves == before.climb.moves + [move]
      and current.climb.stance() == before.climb.stance().after(move)
  }

  claim if fails { identical(@stage, old @stage) }
  claim identical(self, Round { ..old self, stage: @stage })

  if edit @stage is :climbing(current) and current.bid.player == player and not current.is_over() {
    return current.make(move)
  }

  fail Refusal.not_your_turn
}

// Makes all the moves of the bot whose turn it is.
pub fn Round.climb_for_bot(edit self) {
  require @is_bots_turn()
  claim old @stage is :climbing(before)
    and @stage is :climbing(current)
    and current.bid == before.bid
    and current.is_over()
  claim identical(self, Round { ..old self, stage: @stage })

  if edit @stage is :climbing(current) { bot.take_turn(edit current) }
}

// A turn that has begun stays on record, since its chalk does.
pub fn Round.withdraw(edit self, player: Name) {
  claim @waiting == (old @waiting).filter(bid => bid.player != player)
  claim @entrants == (old @entrants).filter(entrant => entrant.player != player)

  @entrants.retain(entrant => entrant.player != player)
  if @waiting.find_where(bid => bid.player == player) is some(at) { _ = @waiting.remove(at) }
}

pub fn Round.par(self, climber: Climber) -> Size { @problem.route(climber).moves.size }

fn Round.points(self, done: Turn) -> Int {
  claim every place in 0..@finished.size {
    if identical(done, @finished[place]) { result == @worth(place) }
  }

  done.points(@par(done.bid.climber))
}

// Someone who left and came back under the same name starts again from nothing.
pub fn Round.points_of(self, player: Name) -> Int {
  // Points go just with a kept bid. This doesn't rest on `earned`, which could share a slip with
  // the code.
  claim (result > 0) == (@climber_of(player) is not none and @has_kept_bid(player))
  claim result == @earned(player)

  if @climber_of(player) is none { return 0 }
  kept = @finished.first_where(done => done.bid.player == player and done.climb.is_at_top())
  @points(kept else return 0)
}

// What the finished turn at this place in the order scores, as README.md gives it.
spec fn Round.worth(self, place: Int) -> Int {
  done = @finished.get(place) else return 0
  if not done.climb.is_at_top() { return 0 }
  spare = done.bid.moves - @problem.route(done.bid.climber).moves.size
  max(10 - spare, 1) + if place == 0 { 3 } else { 0 }
}

pub spec fn Round.earned(self, player: Name) -> Int {
  if every entrant in @entrants { entrant.player != player } { return 0 }
  place = @finished.find_where(done => done.bid.player == player) else return 0
  @worth(place)
}

spec fn Round.has_kept_bid(self, player: Name) -> Bool {
  any done in @finished {
    done.bid.player == player and done.climb.is_at_top() and done.climb.moves.size <= done.bid.moves
  }
}
