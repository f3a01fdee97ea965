// The lines that a connection takes, and what ends it.
import server/scenarios { checkpoint, send_sigterm, wait, write_bytes }
import ./client { exchange, join, receive, seat, send, with_server }

test "help works with or without a seat" with scenarios {
  with_server(() => {
    expect send("ann", "help").contains("A kept bid scores 10")
    _ = join("ann")
    expect send("ann", "help").contains("A kept bid scores 10")
  })
}

test "lines may end in CR LF, and a blank one is only answered without a seat" with scenarios {
  with_server(() => {
    _ = receive("ann")
    expect send("ann", "\r").starts_with("Type: join NAME [ROOM]")
    expect send("ann", "JOIN Ann\r").lines() == [
      "Welcome, ann. Here: ann.",
      "Once there are 2 to 6 of you, anyone can type: start",
      "To add a rival that the server plays, type: bot",
    ]

    for blank in ["\r", "   \r"] { expect send("ann", blank) == "" }
    expect send("ann", "who\r") == "No game is under way.\nann\n"
  })
}

test "a typo is forgiven, but an endless line or a browser is turned away" with scenarios {
  with_server(() => {
    expect send("ann", "hello").contains("Type: join NAME")
    _ = join("ann")
    expect send("ann", "jump").starts_with("That isn't a command.")
    expect send("ann", "x".repeat(300)) == "That line is too long. Bye.\n"

    reply = write_bytes("web", "POST / HTTP/1.1\r\nHost: x\r\n\r\njoin web\n", 1s)
    expect reply.is_closed() and not reply.bytes().contains("Welcome")
  })
}

test "a line may have 256 bytes, and no more" with scenarios {
  with_server(() => {
    _ = join("ann")
    expect send("ann", "help".pad_end(256)).contains("A kept bid scores 10")
    expect send("ann", "help".pad_end(257)) == "That line is too long. Bye.\n"
  })
}

const too_quiet = "You've been quiet for too long. Bye.\n"

test "someone without a seat is sent away after 5 minutes of silence" with scenarios {
  with_server(() => {
    _ = send("ann", "help")
    wait(4m + 55s)
    expect receive("ann") == ""
    wait(5s)
    expect receive("ann") == too_quiet
  })
}

test "a seat is freed after an hour of silence, whatever its player was sent" with scenarios {
  with_server(() => {
    _ = join("ann")
    _ = exchange("ann", each("", "half a li"), 1s)
    wait(30m)
    _ = join("bob")
    wait(29m + 50s)
    expect receive("ann") == "bob joins.\n"
    wait(10s)
    expect receive("ann") == too_quiet and receive("bob") == "ann leaves.\n"
  })
}

test "a player whose connection is full loses their seat after a minute" with scenarios {
  with_server(() => {
    seat(["ann", "bob"])
    _ = exchange("ann", "help\n".repeat(300), 0s)
    wait(55s)
    expect receive("bob") == ""
    wait(10s)
    expect receive("bob") == "ann leaves.\n"
  })
}

test "a shutdown tells the players, and doesn't wait for them" with scenarios {
  with_server(() => {
    _ = join("ann")
    since = checkpoint()
    send_sigterm()
    expect since.exit_codes() == [0]
    expect receive("ann") == "The server is shutting down.\n"
  })
}
