// Plays drawn games with a full room, and checks what's announced against a plain referee.
import random { Rng }
import ./bot { Style }
import ./climb { Climb }
import ./climber { Climber }
import ./command { Action, Name }
import ./room { Notice, Room }
import ./samples { allowed_moves, any_move, told_to }
import ./setter { Deal }
import ./turn { Bid, Turn }
import ./wall { Wall }
import ./route

// The rules as README.md and NOTES.md give them. It shares with the code only the rule for a move,
// which is proved, and the search and a bot's moves, which have their own tests. `number` is the
// wall's, or 0 between games, and `bids` are in order of arrival. `tally` has the points that the
// room has announced for each player.
data Referee {
  deals: List<Deal>,
  scores: Map<Name, Int> = Map(),
  bots: Map<Name, Style> = Map(),
  number: Int = 0,
  face: Wall,
  dealt: Map<Name, Climber> = Map(),
  bids: List<(Name, Int)> = [],
  turn: Attempt? = none,
  finished: List<Attempt> = [],
  earned: Map<Name, Int> = Map(),
  deadline: MonotonicTime,
  has_warned: Bool = false,
  said: List<Text> = [],
  tally: Map<Name, Int> = Map(),
}

data Attempt { name: Name, bid: Int, climb: Climb }

fn Referee.allow(edit self, time: Duration, now: MonotonicTime) {
  @deadline = now + time
  @has_warned = false
}

fn Referee.deal_wall(edit self, now: MonotonicTime) {
  deal = @deals[@number]
  @number += 1
  @face = deal.problem.wall
  @dealt = Map()
  for i, name in @scores.keys() { @dealt[name] = deal.climbers[i] }
  @finished = []
  @earned = Map()
  @said.push("=== Wall {@number} of 3 ===")
  @allow(5m, now)
}

fn Referee.people(self) -> List<Name> { @scores.keys().filter(name => not @bots.has(name)) }

fn Referee.has_every_bid(self) -> Bool {
  @bids.size == @dealt.count((name, _) => not @bots.has(name))
}

fn Referee.bid_for_bots(edit self) {
  for name, climber in @dealt {
    style = @bots.get(name) else continue
    spare = match style {
      :bold => 0
      :steady => 2
      :wary => 4
    }

    seen = route.shortest(@face.as_it_looks(), climber) else panic("no route")
    @bids.push((name, seen.moves.size + spare))
  }
}

fn Referee.end_stage(edit self, now: MonotonicTime) {
  if @turn is none { @bid_for_bots() }
  if @turn.take() is some(turn) {
    @score(turn)
  } else if @bids.is_empty() {
    @said.push("Nobody bid.")
  } else {
    bids = @bids.sorted_by(bid => bid.1).map(bid => "{bid.0} {bid.1}")
    @said.push("The bids: {bids.join(", ")}.")
  }

  boldest = @bids.find_min_by(bid => bid.1) else return @end_wall(now)
  (name, bid) = @bids.remove(boldest)
  @turn = Attempt { name, bid, climb: Climb(@face, @dealt.get(name) else panic("not dealt in")) }

  // These games keep time in whole seconds.
  @allow(if @bots.has(name) { 2s } else { 4m }, now)
}

fn Referee.score(edit self, turn: Attempt) {
  if turn.climb.is_at_top() {
    bonus = if @finished.is_empty() { 3 } else { 0 }
    @earned[turn.name] = max(10 + @shortest(turn) - turn.bid, 1) + bonus
  }

  @finished.push(turn)
  @face = turn.climb.chalked_wall()
  @said.push("{turn.name} is off the wall.")
}

fn Referee.shortest(self, turn: Attempt) -> Int {
  @deals[@number - 1].problem.route(turn.climb.climber).moves.size
}

fn Referee.result_line(self, turn: Attempt) -> Text {
  bid = "a bid of {turn.bid} (shortest {@shortest(turn)})"
  if not turn.climb.is_at_top() { return "{turn.name} missed {bid}: 0 points." }
  points = @earned.get(turn.name) else return "{turn.name} kept {bid}, but left: 0 points."
  "{turn.name} kept {bid}: {points} {if points == 1 { "point" } else { "points" }}."
}

fn Referee.end_wall(edit self, now: MonotonicTime) {
  for name, points in @earned {
    if edit @scores.get(name) is some(score) { score += points }
  }

  ranked = @scores.entry_list().sorted_by(entry => -entry.value)
  @said += @finished.map(turn => @result_line(turn))
  @said.push("Scores: {ranked.map(entry => "{entry.key} {entry.value}").join(", ")}.")
  if @number < 3 and ranked.size >= 2 { return @deal_wall(now) }

  best = ranked.filter(entry => entry.value > 0 and entry.value == ranked[0].value)
  names = best.map(entry => entry.key).join(" and ")
  verdict = match best.size {
    0 => "The wall wins."
    1 => "{names} wins!"
    else => "{names} share the win!"
  }

  @said.push("Game over. {verdict} To play again, type: start")
  for name in @scores.keys() { @scores[name] = 0 }
  @number = 0
}

fn Referee.join(edit self, name: Name, now: MonotonicTime) {
  if @scores.size == 6 { @leave(@bots.keys().last() else panic("no seat"), now) }
  @scores[name] = 0
}

fn Referee.add_bot(edit self, style: Style) {
  if @scores.size == 6 { return }
  names = List.filled_by(6, i => Name("bot{i + 1}"))
  name = names.first_where(each => not @scores.has(each)) else panic("no name")
  @scores[name] = 0
  @bots[name] = style
}

fn Referee.leave(edit self, name: Name, now: MonotonicTime) {
  if @people() == [name] {
    self = Referee { deals: @deals, face: @face, deadline: now }
    return
  }

  @bots.retain((each, _) => each != name)
  @scores.retain((each, _) => each != name)
  @tally.retain((each, _) => each != name)
  if @number == 0 { return }
  @dealt.retain((each, _) => each != name)
  @earned.retain((each, _) => each != name)
  @bids.retain(bid => bid.0 != name)
  is_done = if @turn is some(turn) { turn.name == name } else { @has_every_bid() }
  if is_done { @end_stage(now) }
}

fn Referee.act(edit self, name: Name, action: Action, now: MonotonicTime) {
  if @number == 0 { return }
  if edit @turn is some(turn) {
    if turn.name != name { return }
    if action is :move(move) {
      turn.climb.make(move) catch _ {}
    }

    is_done = action is :drop or turn.climb.is_at_top() or turn.climb.moves.size == turn.bid
    if is_done { @end_stage(now) }
  } else if action is :bid(moves) and @dealt.has(name) and @bids.all(bid => bid.0 != name) {
    @bids.push((name, moves))
    if @has_every_bid() { @end_stage(now) }
  }
}

fn Referee.tick(edit self, now: MonotonicTime) {
  if @number == 0 { return }
  if edit @turn is some(turn) and @bots.has(turn.name) {
    if now < @deadline { return }
    var played =
      Turn(Bid { player: turn.name, climber: turn.climb.climber, moves: turn.bid }, @face)
    bot.take_turn(edit played)
    turn.climb = played.climb
    @end_stage(now)
  } else if now >= @deadline {
    @said.push("Time's up.")
    @end_stage(now)
  } else if now + 30s >= @deadline and not @has_warned {
    @said.push("30 seconds left.")
    @has_warned = true
  }
}

fn Referee.title(self, name: Name) -> Text {
  if @bots.get(name) is some(style) { "{name} ({style.name} bot)" } else { "{name}" }
}

// What's said of each bidder who's still here, in the order that `who` lists them.
fn Referee.bidders(self, asker: Name) -> Map<Name, Text> {
  var bidders = Map<Name, Text>()
  if @turn is some(turn) {
    for done in @finished { bidders[done.name] = "bid {done.bid}, off the wall" }
    bidders[turn.name] = "bid {turn.bid}, on the wall"
    for (name, bid) in @bids.sorted_by(each => each.1) { bidders[name] = "bid {bid}, waiting" }
  } else {
    for name in @scores.keys() {
      (_, bid) = @bids.first_where(each => each.0 == name) else continue
      bidders[name] = if name == asker { "bid {bid}, waiting" } else { "has bid, waiting" }
    }
  }

  bidders.filter((name, _) => @dealt.has(name))
}

fn Referee.who(self, asker: Name) -> List<Text> {
  if @number == 0 {
    return ["No game is under way."] + @scores.keys().map(name => @title(name))
  }

  var states = @bidders(asker), lines: List<Text> = ["Wall {@number} of 3."]
  no_bid = if @turn is none { "yet to bid" } else { "sitting out" }
  for name in @scores.keys() {
    if not states.has(name) {
      states[name] = if @dealt.has(name) { no_bid } else { "watching" }
    }
  }

  for name, state in states {
    climber = if @dealt.get(name) is some(dealt) { ", the {dealt.name}" } else { "" }
    score = @scores.get(name) else panic("not here")
    points = if score == 1 { "1 point" } else { "{score} points" }
    lines.push("{@title(name)}{climber}: {points}, {state}.")
  }

  lines
}

// Everyone asks `who`. The referee takes no note of that, so the game has to go on as if nobody
// had.
fn Referee.check_who(self, edit room: Room) {
  for name in @people() {
    room.tell_standings(name)
    expect room.take_notices() == [Notice { to: name, text: @who(name).join("\n") }]
  }
}

// What someone who's watching is told of when they'll play.
fn Referee.promise(self) -> Text {
  "You'll be dealt in on the next {if @number == 3 { "game" } else { "wall" }}."
}

// Every watcher tries to take part, which changes nothing either.
fn Referee.check_watchers(self, edit room: Room) {
  if @number == 0 { return }
  actions: List<Action> = [:bid(5), :rehearse(samples.move("lh c4")), :undo]
  for name in @people().filter(each => not @dealt.has(each)) {
    for action in actions {
      room.act(name, action, @deadline)
      expect room.take_notices() == [Notice { to: name, text: @promise() }]
    }
  }
}

const announcements: List<Text> = [
  "=== Wall", "The bids:", "Nobody bid.", "is off the wall.", " a bid of ", "Scores:", "Game over.",
  "seconds left.", "Time's up.",
]

// Keeps score as a listener would, from the text alone. The scores have to account for every point
// that's announced, and for no other.
fn Referee.add_up(edit self, heard: [Str]) {
  for line in heard {
    if line.contains(" a bid of ") {
      words = line.words().list()
      points = words[words.size - 2].to_int() else panic("no points")
      if points != 0 { @tally.get_or_insert(Name(words[0]), 0) += points }
    } else if line.strip_prefix("Scores: ") is some(scores) {
      shown = scores.trim_suffix(".").split(',').map(score => "{score.trim()}")
      expect shown.filter(score => not score.ends_with(" 0")).sorted()
        == @tally.map((name, points) => "{name} {points}").sorted()
    } else if line.starts_with("Game over.") {
      @tally = Map()
    }
  }
}

// Everyone in the room has been told just what the referee said, and nobody else anything. A
// newcomer misses whatever happened when a bot left to make room.
fn Referee.check(edit self, edit room: Room, newcomer: Name? = none) {
  notices = room.take_notices()
  expect notices.all(notice => @scores.has(notice.to))
  if @number is 0 | 3 {
    expect notices.all(notice => not notice.text.contains("next wall"))
  }

  if @number > 0 and newcomer is some(to) {
    state = if @number == 3 { "on its last wall" } else { "under way" }
    expect notices.last() == Notice { to, text: "A game is {state}. {@promise()}" }
  }

  for i, name in @scores.keys() {
    told = told_to(name, notices)
    heard = told.lines().filter(line => announcements.any(words => line.contains(words)))
    expect heard.join("\n") == if name == newcomer { "" } else { @said.join("\n") }
    if i == 0 { @add_up(heard) }
  }

  @said = []
  expect (room.start_refusal() == "A game is already under way.") == (@number > 0)
  expect room.is_empty() == @people().is_empty()
  @check_watchers(edit room)
  @check_who(edit room)
}

// Usually this helps the game along, so that bids are kept. Otherwise it's anything, by anyone.
fn Referee.draw_action(self, anyone: Name, edit rng: Rng) -> (Name, Action) {
  if @number > 0 and rng.chance(0.85) {
    problem = @deals[@number - 1].problem
    if @turn is some(turn) and not @bots.has(turn.name) {
      moves = allowed_moves(turn.climb)
      planned = problem.route(turn.climb.climber).moves.get(turn.climb.moves.size)
      if planned is some(move) and moves.has(move) { return (turn.name, :move(move)) }
      if rng.choice(moves) is some(move) { return (turn.name, :move(move)) }
    } else if @dealt.get(anyone) is some(climber) {
      spare = [-1, 0, 0, 0, 1, 2, 12][rng.below(7)]
      return (anyone, :bid(problem.route(climber).moves.size + spare))
    }
  }

  (
    anyone,
    match rng.below(6) {
      0 => :look
      1 => :undo
      2 => :drop
      3 => :bid(rng.between(1, 99))
      4 => :rehearse(any_move(@face, edit rng))
      else => :move(any_move(@face, edit rng))
    },
  )
}

// A room and its referee, which are given the same steps. `unrest` is the chance that a player
// leaves or goes quiet, where they might have played on.
data Trial { room: Room, referee: Referee, now: MonotonicTime, unrest: F64 }

fn Trial.new(seed: u64, unrest: F64) -> Trial {
  (deals, now) = (setter.deal_walls(seed, 3), Clock.monotonic())
  referee = Referee { deals, face: deals[0].problem.wall, deadline: now }
  Trial { room: Room(), referee, now, unrest }
}

fn Trial.join(edit self, name: Name) {
  @room.join(name, @now)
  @referee.join(name, @now)
  @referee.check(edit @room, newcomer: name)
}

// Someone who's seated starts a game, plays on, leaves or goes quiet. A silence ends one of
// `margins` before the deadline.
fn Trial.play(edit self, name: Name, margins: [Duration], edit rng: Rng) {
  if @referee.number == 0 {
    @room.start(name, @referee.deals, @now)
    if @referee.scores.size >= 2 { @referee.deal_wall(@now) }
  } else if not rng.chance(@unrest) {
    (actor, action) = @referee.draw_action(name, edit rng)
    @room.act(actor, action, @now)
    @referee.act(actor, action, @now)
  } else if rng.chance(0.5) {
    @room.leave(name, @now)
    @referee.leave(name, @now)
  } else {
    @now = max(@now, @referee.deadline - margins[rng.below(margins.size)])
  }
}

// Checks what the step brought, and then what the clock does. A second passes.
fn Trial.end_step(edit self) {
  @referee.check(edit @room)
  @tick()
  @now += 1s
}

fn Trial.tick(edit self) {
  // This asks the room whether it's due, as the server's timer does.
  if @room.is_due(@now) { @room.tick(@now) }
  @referee.tick(@now)
  @referee.check(edit @room)
}

// Everyone goes quiet. Three biddings and eighteen turns take 87 minutes.
fn Trial.go_quiet(edit self) {
  limit = @now + 87m
  while @referee.number > 0 {
    @now = max(@now, @referee.deadline)
    @tick()
  }

  expect @now <= limit
}

// Seven people compete for the six seats. In some games they seldom leave or go quiet, and in
// others often.
test "whatever six players do, they hear what a referee would say, and can't stall the game" (
  seed: u64,
) {
  var rng = random.new(seed)
  var trial = Trial(seed, unrest: [0.01, 0.05, 0.3][rng.below(3)])
  for i in 0..6 { trial.join(Name("p{i}")) }
  for _ in 0..rng.between(20, 400) {
    name = Name("p{rng.below(7)}")
    if trial.referee.scores.has(name) {
      trial.play(name, [31s, 30s, 1s, 0s], edit rng)
    } else if trial.referee.scores.size == 6 {
      expect trial.room.join(name, trial.now) fails :room_full
    } else if rng.chance(0.3) {
      trial.join(name)
    }

    trial.end_step()
  }

  trial.go_quiet()
}

// Up to four people come and go, add and remove bots, and take their seats. One uses a bot's name.
test "with bots too, everyone hears what a referee would say, and nobody is kept out" (seed: u64) {
  var rng = random.new(seed)
  people: List<Name> = ["ann", "bot2", "bob", "cat"]
  crowd = rng.between(1, 4)
  var trial = Trial(seed, unrest: [0.02, 0.1, 0.3][rng.below(3)])
  for _ in 0..rng.between(20, 300) {
    name = people[rng.below(crowd)]
    is_between_games = trial.referee.number == 0
    if trial.referee.bots.has(name) {
      expect trial.room.join(name, trial.now) fails :name_taken
    } else if not trial.referee.scores.has(name) {
      if rng.chance(0.3) { trial.join(name) }
    } else if rng.chance(if is_between_games { 0.6 } else { trial.unrest }) {
      style = Style.all[rng.below(3)]
      trial.room.add_bot(name, style, trial.now)
      trial.referee.add_bot(style)
    } else if rng.chance(if is_between_games { 0.5 } else { trial.unrest }) {
      target = Name("bot{rng.between(1, 5)}")
      trial.room.remove_bot(name, target, trial.now)
      if is_between_games and trial.referee.bots.has(target) {
        trial.referee.leave(target, trial.now)
      }
    } else {
      trial.play(name, [0s], edit rng)
    }

    trial.end_step()
  }

  trial.go_quiet()
}
