// People and bots taking and leaving their seats.
part of room

pub table JoinRefusal | message: Str {
  name_taken          | "That name is taken in this room."
  room_full           | "That room is full. Pick another with: join NAME ROOM"
  too_busy            | too_busy_message
}

// In a full room, the newest bot gives up its seat.
pub fn Room.join(edit self, name: Name, now: MonotonicTime) {
  // Only my name, six other people, or a rush of people can keep me from a seat, in that order. No
  // person loses theirs.
  claim if (old self).names().has(name) {
    fails JoinRefusal.name_taken
  } else if (old @players).size == 6 and (every player in old @players { player.style is none }) {
    fails JoinRefusal.room_full
  } else if (old @people_limit).is_reached(now) {
    fails JoinRefusal.too_busy
  } else {
    succeeds
  }

  claim if fails { identical(self, old self) } else { @has_person(name) }
  claim every player in old @players {
    if player.style is none { @has_person(player.name) }
  }

  claim if (old @players).find_last_where(player => player.style is not none) is some(newest)
      and (old @players).size == max_players
      and succeeds {
    @follows_leaving(old self, (old @players)[newest].name, now)
  } else {
    identical(@game, old @game)
  }

  if @players.any(player => player.name == name) { fail JoinRefusal.name_taken }
  is_full = @players.size >= max_players
  newest_bot = @players.find_last_where(player => player.style is not none)
  if is_full and newest_bot is none { fail JoinRefusal.room_full }
  if @people_limit.is_reached(now) { fail JoinRefusal.too_busy }
  if is_full and newest_bot is some(newest) {
    @leave(@players[newest].name, now)
    prove @players.size == max_players - 1
  }

  spec seated = self
  @people_limit.count_one(now)
  @tell_everyone("{name} joins.")
  @players.push(Player { name, missed: @played })
  prove if (old self).is_settled() and old @game is some(before) {
    every entrant in before.round.entrants {
      entrant.player != name and @names().has(entrant.player) == seated.names().has(entrant.player)
    }
  }

  @tell(name, "Welcome, {name}. Here: {@names().join(", ")}.")
  if @game is none {
    @tell(name, "Once there are {min_players} to {max_players} of you, anyone can type: start")
    if @players.size == 1 { @tell(name, bot_hint) }
  } else {
    @tell(name, report.watcher_greeting(@is_on_last_wall()))
  }
}

// Seats a bot for the person with this name.
pub fn Room.add_bot(edit self, name: Name, style: Style, now: MonotonicTime) {
  require @names().has(name)

  if @players.size >= max_players { return @tell(name, "The room is full.") }
  if @bot_limit.is_reached(now) { return @tell(name, too_busy_message) }
  @bot_limit.count_one(now)
  var number = 1
  while @names().has(Name("bot{number}")) { number += 1 }
  @tell_everyone("bot{number} joins, a {style.name} bot.")
  @players.push(Player { name: Name("bot{number}"), style, missed: @played })
}

pub fn Room.remove_bot(edit self, name: Name, bot_name: Name, now: MonotonicTime) {
  if not @is_bot(bot_name) { return @tell(name, "{bot_name} isn't a bot here.") }
  if @game is not none { return @tell(name, "Bots stay until the game is over.") }
  @leave(bot_name, now)
}

pub fn Room.leave(edit self, name: Name, now: MonotonicTime) {
  claim every player in @players { player.name != name and (old self).names().has(player.name) }
  claim every player in old @players {
    if player.style is none and player.name != name { @has_person(player.name) }
  }

  claim if (old self).names().has(name) and not @players.is_empty() {
    @players.size == (old @players).size - 1
  }

  claim if (old self).has_no_person_but(name) {
    @players.is_empty() and @game is none
  } else {
    @follows_leaving(old self, name, now)
  }

  // The last person takes the bots and the game with them. The limits on seating stay, or emptying
  // a room would restart their counts, and so do any notices that have yet to be delivered.
  if @players.all(player => player.name == name or player.style is not none) {
    @players = []
    @game = none
    @played = proof_only([])
    return
  }

  @players.retain(player => player.name != name)
  @tell_everyone("{name} leaves.")
  edit game = @game else return
  game.round.withdraw(name)
  prove if (old self).is_settled() { @is_consistent() }
  prove if (old self).is_settled() and old @game is some(before) and @game is some(mid) {
    every entrant in mid.round.entrants {
      mid.round.is_bot(entrant.player) == before.round.is_bot(entrant.player)
    }
  }

  prove if (old self).is_settled() and old @game is some(before) and @game is some(mid) {
    mid.round.has_nothing_to_wait_for() == leaving_ends_stage(before.round, name)
  }

  @advance_if_done(now)
}

// An empty room is kept until its last second is over, or leaving would start the count again.
pub fn Room.can_be_forgotten(self, now: MonotonicTime) -> Bool {
  @is_empty() and @people_limit.is_idle(now) and @bot_limit.is_idle(now)
}
