// Adding and removing computer dolphins, and playing with them.
import tasks
import server/scenarios { close, wait }
import ../main { with_server }
import ./helpers { play_out, receive, rejoin_line, seat, send }
import ./replies {
  name_taken, no_free_seat, no_such_seat, not_seated, room_full, too_few_players, under_way,
}

test "a lone player adds a computer dolphin, never waits for it, and removes it" with scenarios {
  with_server(() => {
    seat("creek", ["ann"])
    seating = "Seated: ann, flip (computer). Type start to begin.\n"
    expect send("ann", "add Flip\n") == "flip joins. {seating}"
    expect send("ann", "rooms\n") == "Room creek: ann, flip (computer)\n"
    for _ in 0..2 {
      log = send("ann", "start\n") + play_out(["ann"])
      expect log.count("flip takes ") == 7 and not log.contains("Waiting for")
      expect log.ends_with(seating) and log.count("computer") == 1
    }

    expect send("ann", "remove flip\n") == "flip leaves.\n"
    expect send("ann", "start\n") == too_few_players
  })
}

test "adding a computer is refused as a join is, and only a computer can be removed"
    with scenarios {
  with_server(() => {
    _ = receive("bob")
    expect send("bob", "add zed\nremove flip\n") == not_seated.repeat(2)
    _ = send("ann", "join creek ann\nadd flip\n")
    expect send("ann", "add ann\n") == name_taken
    expect send("bob", "join creek flip\n") == name_taken
    expect send("ann", "remove ann\nremove zed\n")
      == "! No computer dolphin in this room has that name.\n".repeat(2)

    _ = send("ann", "add flap\nadd flop\n")
    expect send("ann", "add zed\n") == room_full
    expect send("bob", "join creek bob\n") == room_full
    _ = send("ann", "start\n")
    expect send("ann", "add zed\nremove flip\nremove zed\n") == under_way.repeat(3)
  })
}

test "each add counts among a room's 20 joins a minute" with scenarios {
  with_server(() => {
    seat("creek", ["ann"])
    expect send("ann", "add flip\nremove flip\n".repeat(19)).count("flip leaves.") == 19
    refused = "! Too many have come and gone in that room. Try again in a minute.\n"
    expect send("ann", "add flip\n") == refused
    expect send("bob", "join creek bob\n").ends_with(refused)
    wait(1m)
    expect send("ann", "add flip\n").starts_with("flip joins.")
  })
}

test "when adds and a join race, one gets the last seat, and one of two removes works"
    with scenarios {
  with_server(() => {
    seat("creek", ["ann", "bob"])
    _ = send("ann", "add flip\n")
    expect receive("bob") == "flip joins. Seated: ann, bob, flip (computer). Type start to begin.\n"
    lines = [("ann", "add flap\n"), ("bob", "add flop\n"), ("cy", "join creek cy\n")]
    (added, removed) = simulate(
      only: [],
      () => (
        tasks.map(lines, ((who, line)) => send(who, line)),
        tasks.map(["ann", "bob"], who => send(who, "remove flip\n")),
      ),
    )

    expect added.count(reply => reply.contains(room_full)) == 2
    expect removed.all(reply => reply.count("flip leaves.\n") == 1)
    expect removed.count(reply => reply.contains("! No computer dolphin")) == 1
  })
}

test "a computer dolphin outstays whoever added it, but not the last person" with scenarios {
  with_server(() => {
    seat("creek", ["ann", "bob"])
    _ = send("bob", "add flip\nleave\n")
    _ = receive("ann")
    expect send("ann", "look\n") == "Seated: ann, flip (computer). Type start to begin.\n"
    expect send("bob", "rooms\n") == "Room creek: ann, flip (computer)\n"
    _ = send("ann", "leave\n")
    expect send("bob", "rooms\n") == no_free_seat
  })
}

test "a computer dolphin waits for a player who is cut off" with scenarios {
  with_server(() => {
    rejoin = rejoin_line(send("ann", "join creek ann\nadd flip\nstart 7\n"))
    board = send("ann", "look\n")
    close("ann")
    wait(1m)
    expect send("ann", "{rejoin}\n").ends_with("ann is back.\n{board}")
  })
}

test "a computer dolphin doesn't keep a room going" with scenarios {
  (lines, away) = each(("start\n", 121s), ("start\nleave\n", 0s), ("leave\n", 0s), ("", 0s))
  with_server(() => {
    rejoin = rejoin_line(send("ann", "join creek ann\nadd flip\n{lines}"))
    close("ann")
    wait(away)
    expect send("ann", "{rejoin}\n").ends_with(no_such_seat)
    expect send("cy", "join creek cy\n").contains("Seated: cy.")
  })
}
