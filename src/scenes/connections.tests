// What closes a connection, apart from a long line.
import server/scenarios { wait, write_bytes, write_bytes_until }
import ../main { with_server }
import ./helpers { receive, seat, send, start_season }
import ./replies { ann_and_bob_seated, silent_too_long }

test "quitting closes the connection" with scenarios {
  with_server(() => {
    seat("creek", ["ann", "bob"])
    quit = write_bytes("ann", "quit\n", 1s)
    expect quit.bytes() == "Goodbye.\n" and quit.is_closed()
    expect receive("bob") == "ann leaves.\n"
  })
}

test "a connection is closed after 30 minutes of silence, or a minute's pause in a line"
    with scenarios {
  with_server(() => {
    seat("creek", ["ann", "bob", "cy"])
    _ = send("cy", "loo")
    wait(55s)
    expect receive("ann") == ""
    wait(5s)
    expect receive("ann") == "cy leaves.\n"

    wait(28m)
    expect send("ann", "look\n") == ann_and_bob_seated
    wait(1m)
    expect receive("ann") == "bob leaves.\n"
    expect receive("bob").ends_with(silent_too_long)
  })
}

test "players who stay silent all season are told the scores, and then dropped" with scenarios {
  with_server(() => {
    _ = start_season()
    wait(90m, jumps: 90 * 60)  // This lets the clock be checked every second.
    for player in ["ann", "bob"] {
      news = receive(player)
      expect news.contains("ann and bob share the win!\n")
      expect news.ends_with(silent_too_long)
    }

    expect send("cy", "join creek cy\n").contains("Seated: cy.")
  })
}

test "a player who falls far behind is dropped, and delays nobody" with scenarios {
  with_server(() => {
    seat("creek", ["ann", "bob"])

    // Bob asks for more than his connection holds, and reads none of it.
    _ = write_bytes_until("bob", "rules\n".repeat(200), 0s, _ => true)
    expect send("ann", "leave\njoin creek ann\n".repeat(10)).count("ann joins.") == 10

    wait(2m)
    expect receive("ann") == "bob leaves.\n"
  })
}
