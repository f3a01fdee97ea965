// How a game starts and moves on, when players act at once, leave or go quiet.
import tasks
import server/scenarios { close, wait }
import ./client { exchange, place_bids, receive, seat, send, start_game, with_server }

const six_people: List<Text> = ["p0", "p1", "p2", "p3", "p4", "p5"]

// The first few of them bid 9, 10 and so on, and so climb in seat order.
fn rising_bids(count: Size) -> List<(Text, Int)> {
  List.filled_by(count, i => (six_people[i], 9 + i))
}

test "when two players start at once, there's one game" with scenarios {
  with_server(() => {
    names: List<Text> = ["ann", "bob"]
    seat(names)
    replies =
      simulate(only: [], () => tasks.map(names, name => send(name, "start") + receive(name)))
    for reply in replies { expect reply.count("=== Wall 1 of 3 ===") == 1 }
    expect replies.count(reply => reply.contains("A game is already under way.")) == 1
  })
}

test "players who bid at once all hear the same order" with scenarios {
  with_server(() => {
    _ = start_game(["p0", "p1", "p2"])
    replies = simulate(only: [], () => tasks.map_index(3, i => send("p{i}", "bid {12 - i}")))
    for i, reply in replies {
      expect (reply + receive("p{i}")).count("The bids: p2 10, p1 11, p0 12.") == 1
    }
  })
}

test "the last bid and three players leaving at once end the bidding just once" with scenarios {
  with_server(() => {
    _ = start_game(six_people)
    place_bids(rising_bids(3))
    lines = [("p0", "quit"), ("p3", "bid 20"), ("p4", "quit"), ("p5", "quit")]
    _ = simulate(only: [], () => tasks.map(lines, ((name, line)) => send(name, line)))
    told = receive("p1")
    expect told.count("The bids: ") == 1 and told.contains("p1 10, p2 11, p3 20.")
    expect send("p1", "look").ends_with("Your turn: 10 moves left.\n")
  })
}

test "a game goes on to its end though one player hangs up and another goes quiet" with scenarios {
  with_server(() => {
    _ = start_game(["ann", "bob", "cat"])
    place_bids([("ann", 5), ("bob", 6)])
    wait(5m + 1s)  // A bidding may run up to a second over.
    expect receive("bob").contains("Time's up.\nThe bids: ann 5, bob 6.")
    close("ann")
    wait(1s)
    expect receive("bob").ends_with("Your turn: 6 moves left.\n")
    for _ in 0..3 { wait(5m) }
    expect receive("bob").ends_with("Game over. The wall wins. To play again, type: start\n")
  })
}

test "six who bid and then go quiet are each called in time, and keep their seats" with scenarios {
  with_server(() => {
    _ = start_game(six_people)
    for number in 1..=3 {
      place_bids(rising_bids(6))
      for i in 0..6 {
        wait(3m + 50s)
        expect not receive("p0").contains("Time's up.")
        told = exchange("p0", "", 12s)
        expect told.starts_with("Time's up.\np{i} is off the wall.")
        expect told.contains("Game over.") == (number == 3 and i == 5)
      }
    }

    for i in 1..6 { expect receive("p{i}").contains("Game over.") }
  })
}

test "a climber who stops reading holds nobody up" with scenarios {
  with_server(() => {
    _ = start_game(six_people)
    place_bids(rising_bids(6))

    // The answers come to far more than the connection holds, and the timeout leaves them unread.
    _ = exchange("p0", "{"look\n".repeat(300)}drop\n", 0s)
    wait(1s)
    expect send("p1", "look").ends_with("p0 is on the wall.\n")
    wait(4m)
    expect receive("p1").contains("Your turn: 10 moves left.")
  })
}
