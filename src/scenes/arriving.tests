// A newcomer's first commands and mistakes, and taking a seat.
import tasks
import server/scenarios { close, write_bytes }
import ../main { with_server }
import ./helpers { receive, rejoin_line, seat, send, start_season }
import ./replies {
  already_seated, ann_and_bob_seated, lone_advice, name_taken, no_free_seat, not_a_command,
  not_seated, not_started, room_full,
}

test "a newcomer can read the rules and find a room with a free seat" with scenarios {
  with_server(() => {
    expect send("eve", "rules\n").contains("Catch the most fish")
    for line in ["rules\n", "help\n"] { expect send("eve", line).contains("add NAME") }
    expect send("eve", "rooms\n") == no_free_seat
    _ = start_season()
    seat("full", ["a", "b", "c", "d"])
    seat("lake", ["cy", "di"])
    seat("bay", ["flo"])
    expect send("eve", "rooms\n") == "Room bay: flo\nRoom lake: cy, di\n"
  })
}

test "a mistake is explained, and the connection stays open" with scenarios {
  with_server(() => {
    seat("creek", ["ann"])
    expect send("ann", "\nfly\n") == not_a_command
    expect send("ann", "join lake ann\n") == already_seated
    expect send("bob", "join creek ANN\n").ends_with(name_taken)
    expect send("ann", "help\n").contains("join ROOM NAME")
  })
}

test "a command that's typed wrongly gets advice on how to type it" with scenarios {
  with_server(() => {
    _ = receive("ann")
    for (typed, advice) in [
      ("join creek", "Type join ROOM NAME, as in: join creek ann"),
      ("rejoin creek", "Type rejoin ROOM CODE, with the code that you got when you joined."),
      ("start -1", "Type start by itself, or with a seed that's 0 or more, as in: start 7"),
      ("take", "Type take and the number in a card's brackets, as in: take 1"),
      ("swim m1", "Type swim and a square from a1 to l9, as in: swim c4"),
      ("river up", "Type river and how far to move it, as in: river -1"),
    ] {
      expect send("ann", "{typed}\n") == "! {advice}\n"
    }

    expect send("ann", "look around\n") == not_a_command
  })
}

test "leaving needs a seat and a map needs a season, but quitting needs neither" with scenarios {
  with_server(() => {
    _ = receive("ann")
    for line in ["leave\n", "map 3\n"] { expect send("ann", line) == not_seated }
    quit = write_bytes("ann", "quit\n", 1s)
    expect quit.bytes() == "Goodbye.\n" and quit.is_closed()

    seat("creek", ["bob"])
    expect send("bob", "map 3\n") == not_started
  })
}

test "players see who comes and goes in their own room" with scenarios {
  with_server(() => {
    expect receive("ann").starts_with("Welcome to The Flooded Forest.")
    reply = send("ann", "join creek ann\r\n")
    expect reply == """
      If you're cut off, reconnect and type: {rejoin_line(reply)}
      ann joins. Seated: ann. {lone_advice}

      """
    seat("lake", ["cy"])
    seat("creek", ["bob"])
    expect receive("ann") == "bob joins. {ann_and_bob_seated}"
    close("bob")
    expect receive("ann") == "bob leaves.\n"
    expect receive("cy") == ""
  })
}

test "when six players join at once, four get seats" with scenarios {
  with_server(() => {
    replies = simulate(only: [], () => tasks.map_index(6, i => send("p{i}", "join creek p{i}\n")))
    expect replies.count(reply => reply.contains("joins.")) == 4
    expect replies.count(reply => reply.contains(room_full)) == 2
  })
}
