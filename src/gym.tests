import random { Rng }
import ./bot { Style }
import ./command { Action }
import ./setter { Deal }

test "a room and its outboxes are forgotten when its last player leaves" {
  var gym = Gym {}, tx = Tx.for_test()
  seats = [Seat { room: "cave", player: "ann" }, Seat { room: "cave", player: "bob" }]
  for seat in seats { gym.join(edit tx, seat, Clock.monotonic()) }
  for seat in seats { gym.leave(edit tx, seat, Clock.monotonic() + 1s) }
  gym.leave(edit tx, seats[0], Clock.monotonic() + 1s)
  expect gym.rooms.is_empty() and gym.outboxes.is_empty()
}

test "emptying a room doesn't restart its count, and the timer forgets it a second later" {
  var gym = Gym {}, tx = Tx.for_test()
  (seat, now) = (Seat { room: "cave", player: "ann" }, Clock.monotonic())
  for _ in 0..50 {
    gym.join(edit tx, seat, now)
    gym.leave(edit tx, seat, now)
  }

  expect gym.join(edit tx, seat, now + 999ms) fails :too_busy
  for name in gym.rooms_to_tick_or_forget(now + 1s) { gym.tick_or_forget(edit tx, name, now + 1s) }
  expect gym.rooms.is_empty() and gym.outboxes.is_empty()
}

test "bots get no outbox, and go with the room's last person" {
  var gym = Gym {}, tx = Tx.for_test()
  seat = Seat { room: "cave", player: "ann" }
  gym.join(edit tx, seat, Clock.monotonic())
  for style in Style.all {
    gym.change_room(edit tx, "cave", room => room.add_bot("ann", style, Clock.monotonic()))
  }

  deals = setter.deal_walls(1, 3)
  gym.change_room(edit tx, "cave", room => room.start("ann", deals, Clock.monotonic()))
  expect gym.outboxes.keys() == [seat]
  gym.leave(edit tx, seat, Clock.monotonic() + 1s)
  expect gym.rooms.is_empty() and gym.outboxes.is_empty()
}

test "an outbox that isn't read stops growing, and ends its connection" {
  var outbox = Outbox {}
  for _ in 0..200 { outbox.add_line("x".repeat(1000)) }
  expect outbox.is_last and outbox.text.ends_with("x\nYou fell too far behind.\n")
  expect outbox.text.size <= max_outbox_size
}

fn Gym.act(edit self, edit tx: Tx, seat: Seat, action: Action, now: MonotonicTime) {
  @change_room(edit tx, seat.room, room => room.act(seat.player, action, now))
}

// A stranger joins, or once seated does anything that the room might hear of.
fn Gym.make_news(edit self, seat: Seat, deals: [Deal], now: MonotonicTime, edit rng: Rng) {
  var tx = Tx.for_test()
  if not @outboxes.has(seat) {
    return @join(edit tx, seat, now) catch _ {}
  }

  _ = @take_outbox(seat)
  match rng.below(9) {
    0 | 1 => @leave(edit tx, seat, now)
    2 | 3 => @change_room(edit tx, seat.room, room => room.add_bot(seat.player, :steady, now))
    4 | 5 => @change_room(edit tx, seat.room, room => room.remove_bot(seat.player, "bot1", now))
    6 => @change_room(edit tx, seat.room, room => room.start(seat.player, deals, now))
    7 => @act(edit tx, seat, :bid(rng.between(1, 99)), now)
    else => @act(edit tx, seat, :drop, now)
  }
}

// Ann's link has no buffer, so she takes more only when she has read the last. She may play too,
// and so let the strangers hurry through wall after wall.
test "if I read 10 KB a second, nothing that others type costs me my seat" (seed: u64) {
  var rng = random.new(seed), gym = Gym {}, tx = Tx.for_test(), now = Clock.monotonic()
  deals = setter.deal_walls(seed, 3)
  ann = Seat { room: "cave", player: "ann" }
  gym.join(edit tx, ann, now)
  (strangers, pause) = (rng.between(1, 7), [10us, 200us, 2ms][rng.below(3)])
  is_playing = rng.chance(0.5)
  var has_read_by = now
  for _ in 0..20_000 {
    now += pause
    stranger = Name("{rng.below(strangers)}".pad_start(16, 'x'))
    gym.make_news(Seat { ..ann, player: stranger }, deals, now, edit rng)
    gym.tick_or_forget(edit tx, ann.room, now)
    if now < has_read_by { continue }

    outbox = gym.take_outbox(ann)
    expect not outbox.is_last
    has_read_by = now + 1s * outbox.text.size / 10_000
    if is_playing and outbox.text.contains("bid N") { gym.act(edit tx, ann, :bid(50), now) }
    if is_playing and outbox.text.contains("Your turn") { gym.act(edit tx, ann, :drop, now) }
  }

  expect not gym.take_outbox(ann).is_last
}
