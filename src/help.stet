// The rules and commands, as players read them.
import ./bot { Style }
import ./climber { weight }
import ./command { max_bid }
import ./room { bidding_time, turn_time, walls_per_game }
import ./turn { exact_points, onsight_bonus }
import ./wall { spacing }

pub fn text() -> Text {
  """
    Bid how few moves it will take you to get a hand to the top hold. The lowest
    bid climbs first, and has {turn_time.seconds() / 60} minutes. Bids are secret until all are in, or
    {bidding_time.seconds() / 60} minutes have passed. A game is {walls_per_game} walls.

    A move takes one limb to a free hold. Every two limbs have to stay within your
    reach (the grid is {spacing} cm), your feet below your hands, and the three holds
    that you keep have to bear your {weight} kg. A move that's refused isn't counted.

    Some holds are greasy or loose, and bear only half. You find out by touching
    them. Hands leave chalk, which dries a greasy hold for everyone who follows.

    A kept bid scores {exact_points}, less 1 for each move that it's over your climber's
    shortest route, and at least 1. The first on the wall gets {onsight_bonus} more for it.

    A bot is a rival that the server plays, and knows only what you would. It bids
    after the people: its shortest route as the wall looks, plus {Style.bold.spare} if it's bold,
    {Style.steady.spare} if steady and {Style.wary.spare} if wary. In a full room, it gives its seat to a person.

      join NAME [ROOM]  take a seat
      bot [STYLE]       add a bold, steady or wary bot (steady if you don't say)
      unbot NAME        remove a bot, between games
      start             begin a game for everyone in the room
      look              show the wall
      who               show who's here, with their scores and bids
      try lh c5         rehearse a move from the ground, as the holds look
      undo              take back the last move that you rehearsed
      bid N             bid 1 to {max_bid} moves, once for each wall
      lh c5             on your turn, move a limb: lh, rh, lf or rf
      drop              give up your turn
      help, quit
    """
}

expect text().lines().all(line => line.size <= 80)
