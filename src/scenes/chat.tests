// What a chat may hold, who reads it, and how it's laid out.
import tasks
import server/scenarios { close }
import ../main { with_server }
import ./helpers { Season, receive, rejoin_line, seat, send, start_season }
import ./replies {
  ann_and_bob_seated, bad_chat, cut_off_news, left_news, not_a_command, not_seated, said_by,
  seat_taken, word_said_by,
}

test "talk reaches only the speaker's room, and needs a seat" with scenarios {
  with_server(() => {
    seat("creek", ["ann", "bob"])
    seat("pond", ["cy"])
    expect send("di", "help\n").contains("\nchat TEXT ")
    expect send("ann", "chat Ready when you are.\n") == "<ann> Ready when you are.\n"
    expect receive("bob") == "<ann> Ready when you are.\n"
    expect receive("cy") == "" and receive("di") == ""
    expect send("di", "chat hello\n") == not_seated
    expect send("di", "chat\n") == bad_chat
    expect not send("di", "join creek di\nlook\n").contains("Ready")
  })
}

test "talk isn't kept for a player who is cut off, or sent to one who has left" with scenarios {
  with_server(() => {
    creek = start_season()
    board = send("bob", "look\n")
    close("bob")
    expect receive("ann") == cut_off_news("bob")
    expect send("ann", "chat Are you there?\n") == "<ann> Are you there?\n"
    expect creek.rejoin("bob").cut('\n').1 == "bob is back.\n{board}"
    expect send("bob", "chat Yes.\n") == "<bob> Yes.\n"
    expect receive("ann") == "bob is back.\n<bob> Yes.\n"

    _ = send("bob", "leave\n")
    expect send("ann", "chat Bye.\n") == "{left_news("bob")}<ann> Bye.\n"
    expect send("bob", "chat Wait.\n") == not_seated
  })
}

test "a connection whose seat was taken neither talks nor listens" with scenarios {
  with_server(() => {
    rejoin = rejoin_line(send("old", "join creek ann\n"))
    expect send("new", "{rejoin}\nchat Hello.\n").ends_with("\n<ann> Hello.\n")
    expect send("old", "chat Me too.\n") == seat_taken + not_seated
    expect receive("new") == ""
  })
}

test "a computer dolphin doesn't answer talk" with scenarios {
  with_server(() => {
    _ = send("ann", "join creek ann\nadd flip\n")
    expect send("ann", "chat Good luck.\n") == "<ann> Good luck.\n"
    expect receive("ann") == ""
  })
}

test "when players talk at once, all read the same whole lines in the same order" with scenarios {
  with_server(() => {
    players: List<Str> = ["ann", "bob", "cy", "di"]
    seat("creek", players)
    var heard = simulate(only: [], () => tasks.map(players, who => send(who, "chat 1\nchat 2\n")))
    for i, player in players {
      heard[i].add(receive(player))
      expect heard[i] == heard[0] and heard[i].lines().size == 8
      expect heard[i].lines().filter_map(line => line.strip_prefix("<{player}> ")) == ["1", "2"]
    }
  })
}

test "talk is 1 to 200 plain characters, and nobody else reads any other" with scenarios {
  with_server(() => {
    seat("creek", ["ann", "bob"])
    longest = "x".repeat(200)
    expect send("ann", "chat {longest}\n") == word_said_by("ann", longest)
    expect receive("bob") == word_said_by("ann", longest)
    refused: List<Text> = ["{longest}x", "   ", "olá", "a\tb", "a\rb", "a\u{1b}b"]
    for text in refused { expect send("ann", "chat {text}\n") == bad_chat }
    expect send("ann", "chatter\n") == not_a_command
    expect receive("bob") == ""
  })
}

test "talk keeps its capitals and inner spaces, and is never a prompt or a command" with scenarios {
  with_server(() => {
    seat("creek", ["ann", "bob"])
    for (typed, heard) in [
      ("  CHAT   Go  LEFT, ann!  \r\n", "<bob> Go  LEFT, ann!\n"),
      ("chat > Draft a card: take NUMBER\n", "<bob> > Draft a card: take NUMBER\n"),
      ("chat quit\n", "<bob> quit\n"),
    ] {
      expect send("bob", typed) == heard and receive("ann") == heard
    }

    expect send("bob", "look\n") == ann_and_bob_seated
  })
}

test "long talk comes in lines of at most 60 characters, each under the speaker's name"
    with scenarios {
  with_server(() => {
    seat("creek", ["ann", "bob"])
    offer = "If you take the river card and say +1, I will stay out of"
    cases: List<(Text, List<Text>)> = [
      ("ok{" ".repeat(72)}<cy> I will say +1", ["ok", "<cy> I will say +1"]),
      ("{offer} your pool until the last round.", [offer, "your pool until the last round."]),
      ("Go  LEFT", ["Go  LEFT"]),
    ]
    for (text, lines) in cases {
      expect send("ann", "chat {text}\n") == said_by("ann", lines)
      expect receive("bob") == said_by("ann", lines)
    }
  })
}

test "a word that's too long for a line is broken after 60, and its lines are one chat"
    with scenarios {
  with_server(() => {
    seat("creek", ["ann", "bob"])
    (ten, sixty) = ("x".repeat(10), "x".repeat(60))
    cases: List<(Text, List<Text>)> = [
      (sixty, [sixty]),
      ("x".repeat(61), [sixty, "x"]),
      ("x".repeat(200), [sixty, sixty, sixty, ten.repeat(2)]),
      ("{sixty} y", [sixty, "y"]),
      ("hi {sixty}{ten} bye", ["hi", sixty, "{ten} bye"]),
    ]
    heard = cases.map(((_, lines)) => said_by("ann", lines)).join("")
    expect send("ann", cases.map(((text, _)) => "chat {text}\n").join("")) == heard
    expect receive("bob") == heard
  })
}

test "talk makes no move, and leaves a turn its two minutes" with scenarios {
  with_server(() => {
    creek = start_season()
    Season { first, second, .. } = creek
    boards = [first, second].map(player => send(player, "look\n"))
    creek.wait_until(1m)
    expect send(second, "chat Take card 3.\n") == "<{second}> Take card 3.\n"
    expect send(first, "chat take 3\n") == "<{second}> Take card 3.\n<{first}> take 3\n"
    expect receive(second) == "<{first}> take 3\n"
    expect [first, second].map(player => send(player, "look\n")) == boards

    creek.wait_until(118.9s)
    expect receive(second) == ""
    creek.wait_until(121s)
    news = receive(second)
    expect news.starts_with("{first} is out of time.\n{first} takes ")
      and news.contains("Cards:  [2] ")
  })
}

test "a player may bluff about a say" with scenarios {
  with_server(() => {
    Season { first, second, .. } = start_season()
    for (player, line) in [
      (first, "take 2"),
      (second, "take 3"),
      (first, "stay"),
      (second, "stay"),
    ] {
      _ = send(player, "{line}\n")
    }

    _ = send(first, "river -1\nchat I said +1, honest.\n")
    expect receive(second) == "{first} has had a say.\n<{first}> I said +1, honest.\n"
    expect send(second, "river 0\n").contains("(3 by itself, {first} -1, {second} 0).\n")
  })
}
