test "a room and its outboxes are forgotten when its last player leaves" {
  var gym = Gym {}, tx = Tx.for_test()
  seats = [Seat { room: "cave", player: "ann" }, Seat { room: "cave", player: "bob" }]
  for seat in seats { gym.join(edit tx, seat, Clock.monotonic()) }
  for seat in seats { gym.leave(edit tx, seat, Clock.monotonic()) }
  gym.leave(edit tx, seats[0], Clock.monotonic())
  expect gym.rooms.is_empty() and gym.outboxes.is_empty()
}

test "bots get no outbox, and go with the room's last person" {
  var gym = Gym {}, tx = Tx.for_test()
  seat = Seat { room: "cave", player: "ann" }
  gym.join(edit tx, seat, Clock.monotonic())
  for style in Style.all { gym.add_bot(edit tx, seat, style) }
  gym.start(edit tx, seat, setter.deal_walls(1, 3), Clock.monotonic())
  expect gym.outboxes.keys() == [seat]
  gym.leave(edit tx, seat, Clock.monotonic())
  expect gym.rooms.is_empty() and gym.outboxes.is_empty()
}

test "an outbox that isn't read stops growing, and ends its connection" {
  var outbox = Outbox {}
  for _ in 0..200 { outbox.add_line("x".repeat(1000)) }
  expect outbox.is_last and outbox.text.ends_with("x\nYou fell too far behind.\n")
  expect outbox.text.size <= max_outbox_size
}

test "a start is answered even if its walls couldn't be set" {
  var gym = Gym {}, tx = Tx.for_test()
  seat = Seat { room: "cave", player: "ann" }
  gym.join(edit tx, seat, Clock.monotonic())
  _ = gym.take_outbox(seat)
  gym.start(edit tx, seat, none, Clock.monotonic())
  expect gym.take_outbox(seat)
    == Outbox { text: "The server can't set walls just now. Try again.\n", answers_start: true }
}
