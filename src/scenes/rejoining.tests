// Getting a seat back with its code.
import tasks
import server/scenarios { close, write_bytes }
import ../main { with_server }
import ./helpers { Season, join, play_out, receive, rejoin_line, seat, send, start_season }
import ./replies {
  already_seated, ann_and_bob_seated, ending_in, lone_advice, no_such_seat, not_seated, seat_taken,
}

test "only a player's own code gets their seat back" with scenarios {
  with_server(() => {
    rejoin = join("creek", "ann")
    expect not send("bob", "join creek bob\nstart 7\n").contains(rejoin)
    close("ann")
    _ = receive("eve")
    for guess in ["rejoin creek {"0".repeat(32)}", rejoin.replace("creek", "lake")] {
      expect send("eve", "{guess}\n") == no_such_seat
    }

    expect send("bob", "{rejoin}\n").ends_with(already_seated)
    expect send("ann", "{rejoin}\n").contains("ann is back.\n\n== Round 1 of 7")
    expect play_out(["ann", "bob"]).contains("Seated: ann, bob.")
  })
}

test "a code stops working once its seat is given up" with scenarios {
  with_server(() => {
    seat("creek", ["bob"])
    between_seasons = rejoin_line(send("ann", "join creek ann\nleave\n"))
    expect send("ann", "{between_seasons}\n") == no_such_seat

    in_season = rejoin_line(send("ann", "join creek ann\nstart 7\nleave\n"))
    expect in_season != between_seasons
    expect send("ann", "{between_seasons}\n") == no_such_seat
    log = play_out(["bob"])
    expect log.contains("ann wins!\n")
    expect send("ann", "{in_season}\n") == ending_in(log) + no_such_seat
    expect send("ann", "{between_seasons}\n") == no_such_seat
  })
}

test "a code works in capitals, and takes the seat from an open connection between seasons"
    with scenarios {
  with_server(() => {
    rejoin = join("creek", "ann")
    seat("creek", ["bob"])
    for connection in ["ann", "new"] { _ = receive(connection) }
    expect send("new", "{rejoin.upper_ascii()}\n") == "ann is back.\n{ann_and_bob_seated}"
    expect receive("bob") == "ann is back.\n"
    expect receive("ann") == seat_taken
    expect send("ann", "join lake ann\n").ends_with("ann joins. Seated: ann. {lone_advice}\n")
  })
}

test "when several connections rejoin at once, one ends up with the seat" with scenarios {
  with_server(() => {
    rejoin = rejoin_line(send("c0", "join creek ann\n"))
    _ = send("bob", "join creek bob\nstart 7\n")
    _ = simulate(only: [], () => tasks.map_index(2, i => send("c{i + 1}", "{rejoin}\n")))
    expect receive("c0").ends_with(seat_taken)
    close("c0")
    replies = tasks.map_index(2, i => send("c{i + 1}", "look\n"))
    expect replies.count(reply => reply.contains(not_seated)) == 1
    expect not receive("bob").contains("ann leaves")
  })
}

test "a rejoin that races the end of the old connection keeps the seat" with scenarios {
  with_server(() => {
    creek = start_season()
    Season { first, second, .. } = creek
    _ = simulate(
      only: [],
      () => tasks.all(() => send("new", "{creek.rejoin_lines[first]}\n"), () => close(first)),
    )

    creek.wait_until(3m)
    news = receive(second)
    expect news.contains("{first} is back.\n{first} is out of time.\n")
      and not news.contains("leaves")
    expect send("new", "look\n").ends_with("Waiting for {second}.\n")
  })
}

test "an opponent who keeps leaving and coming back can't get a player dropped" with scenarios {
  with_server(() => {
    seat("creek", ["ann"])
    rejoin = rejoin_line(send("pest", "join creek thelongestname16\nstart 7\n"))

    // Ann's link is slow, so she is a few seconds late in reading all this.
    for _ in 0..50 { _ = send("pest", "leave\n{rejoin}\n".repeat(60)) }
    expect not write_bytes("ann", "", 1s).is_closed()
    expect send("ann", "look\n").contains("== Round 1 of 7")
  })
}
