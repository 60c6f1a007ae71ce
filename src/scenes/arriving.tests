// A newcomer's first commands and mistakes, and taking a seat.
import tasks
import server/scenarios { close }
import ../main { with_server }
import ./helpers { receive, rejoin_line, seat, send, start_season }
import ./replies {
  already_seated, ann_and_bob_seated, lone_advice, name_taken, no_free_seat, not_a_command,
  room_full,
}

test "a newcomer can read the rules and find a room with a free seat" with scenarios {
  with_server(() => {
    expect send("eve", "rules\n").contains("Catch the most fish")
    for line in ["rules\n", "help\n"] { expect send("eve", line).contains("add NAME") }
    expect send("eve", "rooms\n") == no_free_seat
    _ = start_season()
    seat("full", ["a", "b", "c", "d"])
    seat("lake", ["cy", "di"])
    seat("bay", ["flo"])
    expect send("eve", "rooms\n") == "Room bay: flo\nRoom lake: cy, di\n"
  })
}

test "a mistake is explained, and the connection stays open" with scenarios {
  with_server(() => {
    seat("creek", ["ann"])
    expect send("ann", "\nfly\n") == not_a_command
    expect send("ann", "join lake ann\n") == already_seated
    expect send("bob", "join creek ANN\n").ends_with(name_taken)
    expect send("ann", "help\n").contains("join ROOM NAME")
  })
}

test "players see who comes and goes in their own room" with scenarios {
  with_server(() => {
    expect receive("ann").starts_with("Welcome to The Flooded Forest.")
    reply = send("ann", "join creek ann\r\n")
    expect reply == """
      If you're cut off, reconnect and type: {rejoin_line(reply)}
      ann joins. Seated: ann. {lone_advice}

      """
    seat("lake", ["cy"])
    seat("creek", ["bob"])
    expect receive("ann") == "bob joins. {ann_and_bob_seated}"
    close("bob")
    expect receive("ann") == "bob leaves.\n"
    expect receive("cy") == ""
  })
}

test "when six players join at once, four get seats" with scenarios {
  with_server(() => {
    replies = simulate(only: [], () => tasks.map_index(6, i => send("p{i}", "join creek p{i}\n")))
    expect replies.count(reply => reply.contains("joins.")) == 4
    expect replies.count(reply => reply.contains(room_full)) == 2
  })
}
