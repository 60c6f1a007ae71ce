// The lines that a player can type.
import ./forest { Seed }
import ./game { Move }
import ./grid
import ./water { Level }

// Other players see names, so a name can't hold anything that could pass for the server's words.
pub type Name = Text where 1 <= it.size <= 16 and it.bytes.all(b => b is 'a'..='z' | '0'..='9')

// What a player says to their room. With no control characters, it can't start or redraw a line.
pub type Remark = Text where 1 <= it.size <= 200 and it.bytes.all(b => b is ' '..='~')

pub type Command =
  | help
  | rules
  | rooms
  | join(room: Name, player: Name)
  | rejoin(room: Name, code: Text)
  | seated(Request)
  | chat(Remark)
  | leave
  | quit

// What a player can ask of the room that they're in.
pub type Request =
  | add(Name)
  | remove(Name)
  | start(seed: Seed?)
  | look
  | preview(Level)
  | play(Move)

pub data BadCommand { advice: Text }

pub const rules: Str = embed "rules.txt"

pub const help: Text = """
  rules            explain the game
  rooms            list the rooms that have a free seat
  join ROOM NAME   take a seat in a room, which is opened if it's new
  add NAME         seat a computer dolphin in your room, between seasons
  remove NAME      take a computer dolphin out of your room, between seasons
  start [SEED]     begin a season, once two to four players are seated
  take NUMBER      draft a card
  swim SQUARE      swim to a square, as in: swim c4
  stay             don't swim this round
  river N          have your say, as in: river +1, river -1 or river 0
  look             show the board and whose turn it is
  map LEVEL        show the board as it would be with the river at that level
  chat TEXT        talk to everyone in your room, as in: chat Nice swim!
  leave            give up your seat
  rejoin ROOM CODE get your seat back, with the code from when you joined
  help             show this list
  quit             disconnect

  """

pub const chat_advice = "Type chat and up to 200 plain characters, as in: chat Nice swim!"
const remark_padding = ascii_set(" \t\r")

// Capital letters and extra spaces make no difference, except within a remark.
pub fn parse(line: [u8]) -> Command fails BadCommand {
  if after_chat(line) is some(rest) { return :chat(parse_remark(rest)) }
  text = line.utf8_lossy().lower_ascii()
  match text.words().list() {
    ["help"] => :help
    ["rules"] => :rules
    ["rooms"] => :rooms
    ["join", room, player] => :join(parse_name(room), parse_name(player))
    ["rejoin", room, code] => :rejoin(parse_name(room), code)
    ["leave"] => :leave
    ["quit"] => :quit
    words => :seated(parse_request(words) else fail BadCommand { advice: usage(words) })
  }
}

// The rest of a line whose first word is chat.
pub fn after_chat(line: [u8]) -> [u8]? {
  typed = line.trim_start()
  word_size = typed.find_where(b => b.is_space()) else typed.size
  if typed[..word_size].equals_no_case_ascii("chat") { typed[word_size..] } else { none }
}

fn parse_remark(typed: [u8]) -> Remark fails BadCommand {
  Remark.of(typed.trim_chars(remark_padding).utf8_lossy())
    else fail BadCommand { advice: chat_advice }
}

fn parse_request(words: [Str]) -> Request? {
  match words {
    ["add", name] => :add(parse_name(name))
    ["remove", name] => :remove(parse_name(name))
    ["start"] => :start(none)
    ["start", seed] => :start(try Seed.of(try seed.to_int()))
    ["look"] => :look
    ["map", level] => :preview(try Level.of(try level.to_int()))
    ["take", number] => :play(:draft(try number.to_int()))
    ["swim", square] => :play(:swim(try grid.parse(square)))
    ["stay"] => :play(:stay)
    ["river", amount] => :play(:say(try amount.to_int()))
    else => none
  }
}

fn usage(words: [Str]) -> Text {
  match words {
    ["join", ..] => "Type join ROOM NAME, as in: join creek ann"
    ["rejoin", ..] => "Type rejoin ROOM CODE, with the code that you got when you joined."
    ["add", ..] => "Type add and a name for the computer dolphin, as in: add flip"
    ["remove", ..] => "Type remove and a computer dolphin's name, as in: remove flip"
    ["start", ..] => "Type start by itself, or with a seed that's 0 or more, as in: start 7"
    ["map", ..] => "Type map and a level from 1 to 7, as in: map 3"
    ["take", ..] => "Type take and the number in a card's brackets, as in: take 1"
    ["swim", ..] => "Type swim and a square from a1 to l9, as in: swim c4"
    ["river", ..] => "Type river and how far to move it, as in: river -1"
    else => "That isn't a command. Type help for the list."
  }
}

fn parse_name(word: Str) -> Name fails BadCommand {
  Name.of(word) else fail BadCommand { advice: "A name is 1 to 16 letters or digits." }
}

expect parse(" JOIN  creek Ann2 ") == :join("creek", "ann2")
expect parse("join creek") fails BadCommand { .. }
expect parse("join creek a\u{1b}[2j") fails BadCommand { .. }
expect parse("join creek seventeenletters1") fails BadCommand { .. }
expect parse([0xff]) fails BadCommand { .. }
expect parse("swim B2") == :seated(:play(:swim(13)))
expect parse("river +2") == :seated(:play(:say(2)))
expect parse("add Flip") == :seated(:add("flip"))
expect parse("remove Flip") == :seated(:remove("flip"))

expect parse(each("add", "add a b", "add (computer)", "remove", "remove a!")) fails BadCommand {
  ..,
}

expect parse("start 7") == :seated(:start(7))

expect parse(
  each("start -1", "start 9223372036854775808", "map 0", "map 8", "swim m1", "take")
) fails BadCommand { .. }

expect parse("\tChat\t\r Hi  there \t\r") == :chat("Hi  there")

test "a remark holds only plain characters, and loses only the padding at its ends" {
  for code in 0..256 {
    byte = u8(code)
    (within, around) = (concat(["chat a", [byte], "b"]), concat(["chat ", [byte], "a", [byte]]))
    if 32 <= code <= 126 {
      expect parse(within) == :chat("a{Char(byte)}b")
    } else {
      expect parse(within) fails BadCommand { .. }
    }

    match code {
      9 | 13 | 32 => expect parse(around) == :chat("a")
      33..=126 => expect parse(around) == :chat("{Char(byte)}a{Char(byte)}")
      else => expect parse(around) fails BadCommand { .. }
    }
  }
}
