import ./climber { Climber }
import ./samples { ladder, put }
import ./setter { Problem }
import ./wall { Hold }

// The ladder with a greasy hold on it. The tallest climbers are dealt first.
fn ladder_deals() -> List<Deal> {
  var face = ladder()
  put(edit face, "d4", Hold { shape: :pinch, flaw: :greasy })
  problem = Problem.of(face.holds) else panic("no route")
  List.filled(walls_per_game, Deal { problem, climbers: Climber.all.reversed() })
}

fn playing(names: [Name]) -> Room {
  var room = Room()
  for name in names { room.join(name) }
  room.start(names[0], ladder_deals())
  room
}

// All that a player has been told since the notices were last taken.
fn Room.told(self, name: Name) -> Text {
  @notices.filter(notice => notice.to == name).map(notice => notice.text).join("\n")
}

fn Room.enter(edit self, name: Name, line: Str) {
  some(:act(action)) = command.parse(line) else panic("not an action")
  @act(name, action)
}

// Enters a line, and returns just the answer to it.
fn Room.ask(edit self, name: Name, line: Str) -> Text {
  _ = @take_notices()
  @enter(name, line)
  @told(name)
}

test "a game needs two players, and each gets a different climber" {
  var room = playing(["ann"])
  expect room.told("ann").ends_with("It takes at least 2 players.")
  expect room.ask("ann", "bid 9") == "No game is under way. Type: start"

  room = playing(["ann", "bob"])
  expect room.told("ann")
    .contains("You are the heron (reach 220 cm, strength 80%).\nbob is the gibbon")
  expect room.told("bob").contains("You are the gibbon")
}

test "bids are revealed together, and the boldest is called" {
  var room = playing(["ann", "bob"])
  expect room.ask("ann", "bid 12") == "You bid 12."
  expect room.told("bob") == "ann has bid."
  expect room.ask("bob", "look").ends_with("Yet to bid: bob.")
  expect room.ask("bob", "bid 9").ends_with("Your turn: 9 moves left.")
  expect room.told("ann") == "bob has bid.\nThe bids: bob 9, ann 12.\nbob is on the wall."
}

test "the bidding doesn't wait for someone who left, or who came late" {
  var room = playing(["ann", "bob", "cat"])
  room.join("dan")
  expect room.ask("dan", "bid 1") == "You'll be dealt in on the next wall."
  room.enter("ann", "bid 9")
  room.enter("bob", "bid 8")
  room.leave("cat")
  expect room.told("dan").contains("The bids: bob 8, ann 9.")
}
