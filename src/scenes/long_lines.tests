// Lines over 256 bytes, which end the connection unless they're chats.
import server/scenarios { close, wait, write_bytes }
import ../main { with_server }
import ./helpers { receive, seat, send }
import ./replies { ann_and_bob_seated, bad_chat, too_long }

test "padding around talk counts toward a line's 256 bytes" with scenarios {
  ending = each("\n", "\r\n")
  with_server(() => {
    seat("creek", ["ann", "bob"])
    expect send("ann", "chat Hi.".pad_end(256) + ending) == "<ann> Hi.\n"
    expect send("ann", "chat Hi.".pad_end(257) + ending) == bad_chat
    expect receive("bob") == "<ann> Hi.\n"
  })
}

test "talk that's too long for a line is only refused, and its end isn't a command" with scenarios {
  ending = each("\n", "\r\n")
  with_server(() => {
    seat("creek", ["ann", "bob"])
    for size in [256, 257, 258, 260, 512, 513, 516, 20_000] {
      line = "chat x".pad_end(size - 4) + "quit"
      expect send("ann", "{line}{ending}chat Oops.\n") == "{bad_chat}<ann> Oops.\n"
      expect receive("bob") == "<ann> Oops.\n"
      wait(3s)
    }

    expect send("ann", "{" ".repeat(300)}\nchat Hi.\n") == too_long
  })
}

test "a long line whose first word is chat is only refused, however much padding comes first"
    with scenarios {
  with_server(() => {
    seat("creek", ["ann", "bob"])
    for spaces in [252, 253, 256, 600, 5000] {
      expect send("ann", "{" ".repeat(spaces)}chat hello\n") == bad_chat
    }

    expect receive("bob") == ""
    expect send("ann", "look\n") == ann_and_bob_seated
  })
}

test "any other long line closes the connection" with scenarios {
  line =
    each("{" ".repeat(252)}chatter", "{" ".repeat(253)}chatter", " ".repeat(300), "x".repeat(300))
  with_server(() => {
    seat("creek", ["ann"])
    reply = write_bytes("ann", "{line}\n", 1s)
    expect reply.bytes() == too_long and reply.is_closed()
  })
}

test "an endless line closes the connection" with scenarios {
  with_server(() => {
    seat("creek", ["bob"])
    flood = write_bytes("bob", "x".repeat(300), 1s)
    expect flood.bytes() == too_long and flood.is_closed()
  })
}

type FirstWord = chat | cha | chatter | look | nothing
type Padding = space | tab | carriage_return

// A number of bytes that's close to a multiple of the 256 that a line may have.
data Length { lines: FewLines, extra: FewBytes }

type FewLines = Int where 0 <= it <= 3
type FewBytes = Int where -8 <= it <= 8

fn Length.size(self) -> Int { (256 * @lines + @extra).abs() }

// Each line is sent in two parts, and `held_back` bytes of it are in the second.
test "a line over 256 bytes is refused if its first word is chat, and otherwise ends the connection" (
  lines: List<(Padding, Length, FirstWord, Length, Length)>,
) with scenarios {
  with_server(() => {
    for (padding, before, word, after, held_back) in lines {
      pad = [" ", "\t", "\r"][Int(padding)].repeat(before.size())
      rest = if word is :nothing { "" } else { word.name + " chat".repeat(200)[..after.size()] }
      line = pad + rest
      if line.trim_suffix("\r").size <= 256 { continue }

      _ = receive("ann")
      at = max(line.size - held_back.size(), 0)
      var reply = send("ann", line[..at])
      if reply.is_empty() { reply = send("ann", "{line[at..]}\n") }
      expect reply == if word is :chat { bad_chat } else { too_long }
      if word is not :chat { close("ann") }
    }
  })
}

test "partway through overlong talk, a player gets news, and may pause for only a minute"
    with scenarios {
  (start, rest) = each(("chat ".pad_end(512, 'x'), "quit\n"), (" ".repeat(512), "chat quit\n"))
  with_server(() => {
    seat("creek", ["ann", "bob", "cy"])
    for player in ["ann", "cy"] { expect send(player, start) == "" }
    _ = send("bob", "chat Well?\n")
    expect receive("ann") == "<bob> Well?\n"
    expect send("ann", rest) == bad_chat
    wait(1m)
    expect receive("bob") == "cy leaves.\n"
  })
}
