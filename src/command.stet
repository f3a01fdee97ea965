// Reads the lines that players type.
import ./bot { Style }
import ./stance { Limb, Move }
import ./wall { Spot }

// The name of a player or a room. Others see it, so it can't hold spaces or control characters.
pub type Name = Text where 1 <= it.size <= 16 and it.bytes.all(byte => is_name_byte(byte))

fn is_name_byte(byte: u8) -> Bool { byte is 'a'..='z' | '0'..='9' | '-' | '_' }

pub const max_bid = 99

// The size of a bid.
pub type MoveCount = Int where 1 <= it <= max_bid

pub data Seat { room: Name, player: Name }

// What a player can do during a game.
pub type Action = look | rehearse(Move) | undo | bid(MoveCount) | move(Move) | drop

pub type Command =
  | join(Seat)
  | add_bot(Style)
  | remove_bot(Name)
  | start
  | act(Action)
  | who
  | help
  | quit

// Returns none if the line isn't a command. Case doesn't matter.
pub fn parse(line: [u8]) -> Command? {
  text = (try line.utf8()).lower_ascii()
  match text.words().list() {
    ["join", player] => :join(Seat { room: "main", player: try Name.of(player) })
    ["join", player, room] => :join(Seat { room: try Name.of(room), player: try Name.of(player) })
    ["bot"] => :add_bot(:steady)
    ["bot", style] => :add_bot(try Style.from_name(style))
    ["unbot", name] => :remove_bot(try Name.of(name))
    ["start"] => :start
    ["look"] => :act(:look)
    ["try", limb, spot] => :act(:rehearse(try parse_move(limb, spot)))
    ["undo"] => :act(:undo)
    ["bid", moves] => :act(:bid(try MoveCount.of(try moves.to_int())))
    ["drop"] => :act(:drop)
    ["who"] => :who
    ["help"] => :help
    ["quit"] => :quit
    [limb, spot] => :act(:move(try parse_move(limb, spot)))
    else => none
  }
}

fn parse_move(code: Str, spot: Str) -> Move? {
  Move { limb: try Limb.all.first_where(limb => limb.code == code), to: try Spot.from_name(spot) }
}

expect parse(" JOIN  Ann ") == :join(Seat { room: "main", player: "ann" })
expect parse("join ann cave") == :join(Seat { room: "cave", player: "ann" })
expect parse("RF b10") == :act(:move(Move { limb: :right_foot, to: Spot { column: 1, row: 9 } }))
expect parse(each("lh", "lh z9", "knee c4", "lh c4 rh e4")) is none
expect parse(each("bot", "bot steady")) == :add_bot(:steady)
expect parse("Bot BOLD") == :add_bot(:bold)
expect parse(each("bot shy", "bot c4", "bot bold wary", "unbot", "unbot a\u{1b}b")) is none
expect parse("unbot Bot2") == :remove_bot("bot2")
expect parse(each("who", " WHO ")) == :who
expect parse(each("who ann", "who c4")) is none
expect parse("bid 12") == :act(:bid(12))
expect parse(each("bid", "bid 0", "bid -3", "bid 100", "bid 99999999999999999999")) is none
expect parse(each("", "join", "join a b c", "join a\u{1b}b", "join abcdefghijklmnopq")) is none
