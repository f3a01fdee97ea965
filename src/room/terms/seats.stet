// The terms in which Room's claims say who has a seat.
part of room

spec fn Room.has_person(self, name: Name) -> Bool {
  any player in @players { player.name == name and player.style is none }
}

spec fn Room.has_no_person_but(self, name: Name) -> Bool {
  every player in @players { player.name == name or player.style is not none }
}

// The same people and bots are here, in the same order.
spec fn Room.has_seats_of(self, earlier: Room) -> Bool {
  @names() == earlier.names()
    and @players.size == earlier.players.size
    and every i, player in @players { player.style == earlier.players[i].style }
}
