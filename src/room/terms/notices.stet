// The terms in which Room's claims say what players have been told.
part of room

// All that the others have been told of the action is that a bid was made.
spec fn Room.has_kept_private(self, earlier: Room, name: Name, action: Action) -> Bool {
  earlier.notices.is_prefix_of(@notices) and every notice in @notices[earlier.notices.size..] {
    notice.to == name or (action is :bid(_) and notice.text == "{name} has bid.")
  }
}

// Players and watchers alike are shown the wall as it really was.
spec fn Room.has_told_results(self, round: Round) -> Bool {
  every player in @players {
    any notice in @notices {
      notice.to == player.name and report.reveals(notice.text, round)
    }
  }
}
