import random { Rng }
import ./climber { Climber }
import ./samples { Picture, allowed_moves, ladder, pictures, put, told_to }
import ./setter { Problem }
import ./stance { Move, start }
import ./wall { Flaw, Grid, Hold, Spot }

// The ladder with a greasy hold on it. The tallest climbers are dealt first.
fn ladder_deals() -> List<Deal> {
  var face = ladder()
  put(edit face, "d4", Hold { shape: :pinch, flaw: :greasy })
  problem = Problem.of(face.holds) else panic("no route")
  List.filled(walls_per_game, Deal { problem, climbers: Climber.all.reversed() })
}

fn playing(names: [Name]) -> Room {
  var room = Room()
  for name in names { room.join(name, Clock.monotonic()) }
  room.start(names[0], ladder_deals(), Clock.monotonic())
  room
}

// All that a player has been told since the notices were last taken.
fn Room.told(self, name: Name) -> Text { told_to(name, @notices) }

fn Room.enter(edit self, name: Name, line: Str) {
  some(:act(action)) = command.parse(line) else panic("not an action")
  @act(name, action, Clock.monotonic())
}

// Enters a line, and returns just the answer to it.
fn Room.ask(edit self, name: Name, line: Str) -> Text {
  _ = @take_notices()
  @enter(name, line)
  @told(name)
}

test "a game needs two players, and each gets a different climber" {
  var room = playing(["ann"])
  expect room.told("ann").ends_with("It takes at least 2 players.\n{bot_hint}")
  expect room.ask("ann", "bid 9") == "No game is under way. Type: start"

  room = playing(["ann", "bob"])
  expect room.told("ann")
    .contains("You are the heron (reach 220 cm, strength 80%).\nbob is the gibbon")
  expect room.told("bob").contains("You are the gibbon")
}

test "bids are revealed together, and the boldest is called" {
  var room = playing(["ann", "bob"])
  expect room.ask("ann", "bid 12") == "You bid 12."
  expect room.told("bob") == "ann has bid."
  expect room.ask("bob", "look").ends_with("Yet to bid: bob.")
  expect room.ask("bob", "bid 9").ends_with("Your turn: 9 moves left.")
  expect room.told("ann") == "bob has bid.\nThe bids: bob 9, ann 12.\n{room.ask("ann", "look")}"
  expect room.told("ann").ends_with("bob is on the wall.")
}

test "the bidding doesn't wait for someone who left, or who came late" {
  var room = playing(["ann", "bob", "cat"])
  room.join("dan", Clock.monotonic())
  expect room.ask("dan", "bid 1") == "You'll be dealt in on the next wall."
  room.enter("ann", "bid 9")
  room.enter("bob", "bid 8")
  room.leave("cat", Clock.monotonic())
  expect room.told("dan").contains("The bids: bob 8, ann 9.")
}

fn Room.shortest(self, name: Name) -> List<Move> {
  @round().problem.route(@round().climber_of(name) else panic("not dealt in")).moves
}

fn Room.top_out(edit self, name: Name) {
  for move in @shortest(name) { @enter(name, move.name()) }
}

// Ann is on the wall with 3 moves, and Bob is next with 20.
fn ann_climbing() -> Room {
  var room = playing(["ann", "bob"])
  room.enter("ann", "bid 3")
  room.enter("bob", "bid 20")
  room
}

test "a climber finds a bad hold, and runs out of moves" {
  var room = ann_climbing()
  expect room.ask("bob", each("lh c4", "drop")) == "It isn't your turn."
  expect room.ask("ann", "lh d4").starts_with("d4 is greasy!")
  expect room.ask("ann", "rh e4") == "Your other three holds bear only 57 of your 60 kg."
  expect room.ask("ann", "lh c4").ends_with("Your turn: 1 move left.")
  expect room.ask("ann", "lf c2").contains("You're out of moves.\nann is off the wall.")
  expect room.told("bob").contains(" 4  .     .    *U    *H     U  ")
  expect room.ask("bob", "lh d4").starts_with("d4 is as good as it looks.")
}

test "a rival is told the same whatever the secret bid" {
  var low = playing(["ann", "bob"]), high = playing(["ann", "bob"])
  low.enter("ann", "bid 3")
  high.enter("ann", "bid 30")
  expect low.told("bob") == high.told("bob")
  expect low.ask("bob", "look") == high.ask("bob", "look")
}

test "a rival is told the same about two climbs that leave the same chalk" {
  var rooms = [ann_climbing(), ann_climbing()]
  for i, lines in [["lh d4", "look", "lh c4", "lf c2"], ["rh c4", "lh a1", "lh d4", "drop"]] {
    for line in lines {
      rooms[i].enter("bob", "look")
      rooms[i].enter("ann", line)
    }
  }

  expect rooms[0].told("bob") == rooms[1].told("bob")
}

test "points add up over three walls, and the next game starts from nothing" {
  var room = playing(["ann", "bob"])
  for _ in 0..walls_per_game {
    room.enter("ann", "bid {room.shortest("ann").size}")
    room.enter("bob", "bid {room.shortest("bob").size + 2}")
    room.top_out("ann")
    room.top_out("bob")
  }

  expect room.told("bob").contains("Scores: ann 13, bob 8.\n\n=== Wall 2 of 3 ===")
  expect room.told("bob").contains("Scores: ann 39, bob 24.\nGame over. ann wins!")
  expect room.start_refusal() is none and room.players.all(player => player.points == 0)
}

test "equal scores share the win, unless nobody scored" {
  var room = playing(["ann", "bob"])
  is_topped = each(true, false)
  orders: List<List<Name>> = [["ann", "bob"], ["bob", "ann"], ["ann", "bob"]]
  for i, order in orders {
    for name in order { room.enter(name, "bid 50") }
    for name in order {
      if is_topped and i < 2 { room.top_out(name) } else { room.enter(name, "drop") }
    }
  }

  expect room.told("ann")
    .contains(if is_topped { "ann and bob share the win!" } else { "The wall wins." })
}

test "when a climber leaves, the next is called, and a lone player's wall is the last" {
  var room = ann_climbing()
  room.leave("ann", Clock.monotonic())
  expect room.told("bob").ends_with("Your turn: 20 moves left.")
  room.top_out("bob")
  expect room.told("bob").contains("Game over. bob wins!")
}

test "someone who takes a leaver's name gets none of their points, and plays the next wall" {
  var room = playing(["ann", "bob"])
  room.enter("ann", "bid 19")
  room.enter("bob", "bid 20")
  room.top_out("ann")
  room.leave("ann", Clock.monotonic())
  room.join("ann", Clock.monotonic())
  expect room.ask("bob", "drop").contains("Scores: bob 0, ann 0.")
  expect room.told("ann").contains("You are the gibbon")
}

test "the results give no points to someone who kept their bid and then left" {
  var room = playing(["ann", "bob"])
  shortest = room.shortest("ann").size
  room.enter("ann", "bid {shortest}")
  room.enter("bob", "bid 20")
  room.top_out("ann")
  room.leave("ann", Clock.monotonic())
  if each(true, false) { room.join("ann", Clock.monotonic()) }
  expect room.ask("bob", "drop").lines().first_where(line => line.starts_with("ann kept"))
    == "ann kept a bid of {shortest} (shortest {shortest}), but left: 0 points."
}

test "a rehearsal is private, leaves no chalk, and gives no flaw away" {
  var room = playing(["ann", "bob"])
  _ = room.ask("ann", "try lh d4")
  expect room.ask("ann", "try rh e4")
    .ends_with("Your plan: lh d4, rh e4\nRehearsed: 2 moves so far.")
  expect room.told("ann").contains(" H:lh ") and room.told("bob") == ""
  expect room.ask("ann", "try lf a1") == "There's no hold there."
  expect room.ask("ann", "undo").ends_with("Your plan: lh d4\nRehearsed: 1 move so far.")

  room.enter("bob", "bid 20")
  expect room.ask("ann", "bid 9").ends_with("Your plan: lh d4\nYour turn: 9 moves left.")
  expect room.ask("ann", each("undo", "try lh c4")).starts_with("It's too late to rehearse.")
  room.enter("ann", "drop")
  expect room.round().wall.chalk == Set.of([samples.at("c3"), samples.at("e3")])
}

test "a plan can reach the top, and can't shrink below nothing or grow without end" {
  var room = playing(["ann", "bob"])
  expect room.ask("ann", "undo").ends_with("Rehearsed: 0 moves so far.")
  for move in room.shortest("ann") { room.enter("ann", "try {move.name()}") }
  expect room.told("ann").ends_with("to the top, if the holds are as they look.")

  for i in 0..99 { room.enter("bob", "try lh c{4 - i % 2}") }
  expect room.ask("bob", "try lh c3") == "Your plan is already as long as the highest bid."
}

test "reaching the top comes before a plan's length, and before any fault in the move" {
  var room = playing(["ann", "bob"])
  route = room.shortest("ann")
  if route.size % 2 == 0 {
    for spot in ["c4", "c5", "c3"] { room.enter("ann", "try lh {spot}") }
  }

  while room.round().entrants[0].plan.moves.size + route.size < 99 {
    for spot in ["c4", "c3"] { room.enter("ann", "try lh {spot}") }
  }

  for move in route { room.enter("ann", "try {move.name()}") }
  expect room.told("ann").contains("Rehearsed: 99 moves to the top")
  expect room.ask("ann", "try lf a1")
    == "Your plan already reaches the top. To change it, type: undo"
}

test "the bidding ends on time, after one warning, and a silent player sits the wall out" {
  began = Clock.monotonic()
  var room = playing(["ann", "bob"])
  _ = room.ask("ann", "bid 9")
  for seconds in [269, 270, 271, 299] { room.tick(began + 1s * seconds) }
  expect room.told("bob") == "ann has bid.\n30 seconds left."

  room.tick(began + 5m)
  expect room.told("bob").contains("Time's up.\nThe bids: ann 9.")
  expect room.ask("bob", "bid 1") == "The bidding is over."
}

test "moving doesn't win a climber more time, and each turn gets its own" {
  began = Clock.monotonic()
  var room = ann_climbing()
  room.act("ann", :move(samples.move("lh c4")), began + 3m)
  room.tick(began + 4m)
  room.tick(began + 8m - 1s)
  expect room.round().turn_of("bob") is not none
  room.tick(began + 8m)
  expect room.told("bob").contains("bob missed a bid of 20")
}

type Who = ann | bob | cat

// A `climb` picks among the moves that are allowed, so that random games get off the ground.
type Step = join(Who) | leave(Who) | start(Who) | act(Who, Action) | bid_all | climb(u8) | wait

fn Room.take_step(edit self, step: Step, now: MonotonicTime) {
  match step {
    :join(who) => @join(Name(who.name), now) catch _ {}
    :leave(who) if @names().has(Name(who.name)) => @leave(Name(who.name), now)
    :start(who) if @names().has(Name(who.name)) => @start(Name(who.name), ladder_deals(), now)
    :act(who, action) if @names().has(Name(who.name)) => @act(Name(who.name), action, now)
    :bid_all => for name in @names() { @act(name, :bid(12), now) }
    :climb(pick) if @game is some(game) and game.round.stage is :climbing(turn) => {
      moves = allowed_moves(turn.climb)
      @act(turn.bid.player, :move(moves[Int(pick) % moves.size]), now)
    }
    else => @tick(now)
  }
}

test "whatever players do, a game waits only for someone who's there, and ends if left alone" (
  steps: List<Step>,
) {
  var room = playing(["ann", "bob"]), now = Clock.monotonic()
  for step in steps {
    _ = room.take_notices()
    now += if step is :wait { 150s } else { 1s }
    room.take_step(step, now)
    expect room.notices.all(notice => room.names().has(notice.to))
    if room.game is some(game) {
      expect game.round.stage is not :over and not game.round.is_stage_done()
    }
  }

  for _ in 0..walls_per_game * (1 + max_players) {
    now += bidding_time
    room.tick(now)
  }

  expect room.game is none
}

// A plain model of what the pictures of a wall may show. It doesn't use Wall's own rules. `chalk`
// is from the finished turns, and `felt` has the flaws that each player has felt.
data Witness { holds: Grid, chalk: Set<Spot> = Set(), felt: Map<Name, Map<Spot, Flaw>> = Map() }

fn Witness.set_flaw(self, spot: Spot) -> Flaw? { try (try @holds[spot.row][spot.column]).flaw }

fn Witness.felt_by(self, name: Name) -> Map<Spot, Flaw> { @felt.get(name) else Map() }

fn Witness.touch(edit self, name: Name, spot: Spot) {
  flaw = @set_flaw(spot) else return
  if flaw is :loose or not @chalk.has(spot) { @felt.get_or_insert(name, Map()).put(spot, flaw) }
}

// Checks every picture that has been sent since the notices were last taken.
fn Witness.check(self, edit room: Room, is_finished: Bool) {
  for name in room.names() {
    (before, after) = room.told(name).cut_text("The wall as it really was:")
    for shown in pictures(before) {
      expect shown.flaws().all((spot, flaw) => @felt_by(name).get(spot) == flaw)
    }

    expect (after is not none) == is_finished
    if after is some(results) {
      shown = pictures(results)
      for spot, _ in shown[0].cells { expect shown[0].flaws().get(spot) == @set_flaw(spot) }
      expect shown[0].chalk() == @chalk
      expect shown[1..].all(next_wall => next_wall.flaws().is_empty())
    }
  }

  _ = room.take_notices()
}

// Plays a turn at random, while everyone looks and rehearses. It may end in any of the five ways.
fn Room.play_turn(edit self, edit witness: Witness, edit rng: Rng) {
  :climbing(turn) = copy @round().stage else panic("nobody is on the wall")
  (name, is_last) = (turn.bid.player, @round().waiting.is_empty())
  route = if rng.chance(0.3) { @shortest(name) } else { List<Move>() }
  var climb = copy turn.climb, handled = Set.of([start.left_hand, start.right_hand])
  for i in 0..max(route.size, rng.below(12)) {
    moves = allowed_moves(climb)
    move = route.get(i) else moves[rng.below(moves.size)]
    climb.make(move)
    witness.touch(name, move.to)
    if move.limb.is_hand { handled.add(move.to) }
    @act(name, :move(move), Clock.monotonic())
    if climb.is_at_top() or climb.moves.size == turn.bid.moves { break }

    expect pictures(@told(name)).last()?.flaws() == witness.felt_by(name)
    @act(@names()[rng.below(@players.size)], :look, Clock.monotonic())
    @act(@names()[rng.below(@players.size)], :rehearse(move), Clock.monotonic())
    witness.check(edit self, false)
  }

  if not @told(name).contains("{name} is off the wall.") {
    match rng.below(3) {
      0 => @enter(name, "drop")
      1 => @tick(@current_game().timer.deadline)
      else => @leave(name, Clock.monotonic())
    }
  }

  witness.chalk.add_all(handled)
  witness.check(edit self, is_last)
  if not @names().has(name) { @join(name, Clock.monotonic()) }
}

test "pictures show only the flaws that I've felt, until the last shows all of them" (seed: u64) {
  var rng = random.new(seed), room = Room()
  deals = setter.deal_walls(seed, walls_per_game)
  for name in ["ann", "bob", "cat"] { room.join(Name(name), Clock.monotonic()) }
  room.start("ann", deals, Clock.monotonic())
  for i, deal in deals {
    var witness = Witness { holds: deal.problem.wall.holds }
    room.join(Name("watcher{i}"), Clock.monotonic())
    bidders = room.round().undecided()
    for name in bidders { room.enter(name, "bid {1 + rng.below(20)}") }
    witness.check(edit room, false)
    for _ in bidders { room.play_turn(edit witness, edit rng) }
  }

  expect room.game is none
}

const too_busy = "This room is too busy. Try again in a second."

// Whether 50 of these times are in the last second.
fn is_rush(times: [MonotonicTime], now: MonotonicTime) -> Bool {
  times.count(time => now - time < 1s) >= 50
}

test "a room seats 50 people and 50 bots a second, and no refusal counts or changes anything" (
  seed: u64,
) {
  var rng = random.new(seed), room = Room(), now = Clock.monotonic()
  var people = List<MonotonicTime>(), bots = List<MonotonicTime>()
  crowd = rng.between(1, 12)
  for _ in 0..2000 {
    now += if rng.chance(0.004) { 500ms } else { 1ms * rng.below(3) }
    name = Name("p{rng.below(crowd)}")
    _ = room.take_notices()
    seated = room.names()
    if not seated.has(name) or rng.chance(0.1) {
      refusal: JoinRefusal = if seated.has(name) {
        :name_taken
      } else if seated.count(each => each.starts_with("p")) == 6 {
        :room_full
      } else if is_rush(people, now) {
        :too_busy
      } else {
        room.join(name, now)
        people.push(now)
        continue
      }

      room.join(name, now) catch given { expect given == refusal }

      expect room.names() == seated and room.notices.is_empty()
    } else if rng.chance(0.4) {
      room.add_bot(name, :steady, now)
      if seated.size == 6 or is_rush(bots, now) {
        text = if seated.size == 6 { "The room is full." } else { too_busy }
        expect room.names() == seated and room.notices == [Notice { to: name, text }]
      } else {
        expect room.players.size == seated.size + 1
        bots.push(now)
      }
    } else if rng.chance(0.6) and seated.first_where(each => room.is_bot(each)) is some(bot_name) {
      room.remove_bot(name, bot_name, now)
      expect not room.names().has(bot_name)
    } else {
      room.leave(name, now)
    }
  }
}
