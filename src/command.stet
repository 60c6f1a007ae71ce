// The lines that a player can type.

// Other players see names, so a name can't hold anything that could pass for the server's words.
pub type Name = Text where 1 <= it.size <= 16 and it.bytes.all(b => b is 'a'..='z' | '0'..='9')

pub type Command = help | join(room: Name, player: Name) | quit

pub data BadCommand { advice: Text }

pub const help: Text = """
  join ROOM NAME   take a seat in a room, which is opened if it's new
  help             show this list
  quit             disconnect

  """

// Capital letters and extra spaces make no difference.
pub fn parse(line: [u8]) -> Command fails BadCommand {
  text = line.utf8_lossy().lower_ascii()
  match text.words().list() {
    ["help"] => :help
    ["join", room, player] => :join(parse_name(room), parse_name(player))
    ["join", ..] => fail BadCommand { advice: "Type join ROOM NAME, as in: join creek ann" }
    ["quit"] => :quit
    else => fail BadCommand { advice: "That isn't a command. Type help for the list." }
  }
}

fn parse_name(word: Str) -> Name fails BadCommand {
  Name.of(word) else fail BadCommand { advice: "A name is 1 to 16 letters or digits." }
}

expect parse(" JOIN  creek Ann2 ") == :join("creek", "ann2")
expect parse("join creek") fails BadCommand { .. }
expect parse("join creek a\u{1b}[2j") fails BadCommand { .. }
expect parse("join creek seventeenletters1") fails BadCommand { .. }
expect parse([0xff]) fails BadCommand { .. }
