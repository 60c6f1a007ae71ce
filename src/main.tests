// These tests run the real main on a simulated network and clock, so a wait takes no time and a
// race can be repeated.
import tasks
import server/scenarios { checkpoint, close, send_sigterm, wait }
import ./scenes/helpers { play_out, receive, rejoin_line, seat, send, start_season }
import ./scenes/replies {
  already_seated, ann_and_bob_seated, lone_advice, name_taken, no_free_seat, no_such_seat,
  not_a_command, not_seated, room_full, too_few_players, under_way,
}

pub fn with_server(scenario: fn()) {
  scenarios.run(main, settings: ["--listen", "127.0.0.1:8090"], scenario)
}

test "players see who comes and goes in their own room" with scenarios {
  with_server(() => {
    expect receive("ann").starts_with("Welcome to The Flooded Forest.")
    reply = send("ann", "join creek ann\r\n")
    expect reply == """
      If you're cut off, reconnect and type: {rejoin_line(reply)}
      ann joins. Seated: ann. {lone_advice}

      """
    seat("lake", ["cy"])
    seat("creek", ["bob"])
    expect receive("ann") == "bob joins. {ann_and_bob_seated}"
    close("bob")
    expect receive("ann") == "bob leaves.\n"
    expect receive("cy") == ""
  })
}

test "a mistake is explained, and the connection stays open" with scenarios {
  with_server(() => {
    seat("creek", ["ann"])
    expect send("ann", "\nfly\n") == not_a_command
    expect send("ann", "join lake ann\n") == already_seated
    expect send("bob", "join creek ANN\n").ends_with(name_taken)
    expect send("ann", "help\n").contains("join ROOM NAME")
  })
}

test "when six players join at once, four get seats" with scenarios {
  with_server(() => {
    replies = simulate(only: [], () => tasks.map_index(6, i => send("p{i}", "join creek p{i}\n")))
    expect replies.count(reply => reply.contains("joins.")) == 4
    expect replies.count(reply => reply.contains(room_full)) == 2
  })
}

test "a shutdown doesn't wait for an idle player" with scenarios {
  with_server(() => {
    seat("creek", ["ann"])
    since = checkpoint()
    send_sigterm()
    expect since.exit_codes() == [0]
    expect checkpoint().at - since.at < 1000
  })
}

test "a newcomer can read the rules and find a room with a free seat" with scenarios {
  with_server(() => {
    expect send("eve", "rules\n").contains("Catch the most fish")
    for line in ["rules\n", "help\n"] { expect send("eve", line).contains("add NAME") }
    expect send("eve", "rooms\n") == no_free_seat
    _ = start_season()
    seat("full", ["a", "b", "c", "d"])
    seat("lake", ["cy", "di"])
    seat("bay", ["flo"])
    expect send("eve", "rooms\n") == "Room bay: flo\nRoom lake: cy, di\n"
  })
}

test "a lone player adds a computer dolphin, never waits for it, and removes it" with scenarios {
  with_server(() => {
    seat("creek", ["ann"])
    seating = "Seated: ann, flip (computer). Type start to begin.\n"
    expect send("ann", "add Flip\n") == "flip joins. {seating}"
    expect send("ann", "rooms\n") == "Room creek: ann, flip (computer)\n"
    for _ in 0..2 {
      log = send("ann", "start\n") + play_out(["ann"])
      expect log.count("flip takes ") == 7 and not log.contains("Waiting for")
      expect log.ends_with(seating) and log.count("computer") == 1
    }

    expect send("ann", "remove flip\n") == "flip leaves.\n"
    expect send("ann", "start\n") == too_few_players
  })
}

test "adding a computer is refused as a join is, and only a computer can be removed"
    with scenarios {
  with_server(() => {
    _ = receive("bob")
    expect send("bob", "add zed\nremove flip\n") == not_seated.repeat(2)
    _ = send("ann", "join creek ann\nadd flip\n")
    expect send("ann", "add ann\n") == name_taken
    expect send("bob", "join creek flip\n") == name_taken
    expect send("ann", "remove ann\nremove zed\n")
      == "! No computer dolphin in this room has that name.\n".repeat(2)

    _ = send("ann", "add flap\nadd flop\n")
    expect send("ann", "add zed\n") == room_full
    expect send("bob", "join creek bob\n") == room_full
    _ = send("ann", "start\n")
    expect send("ann", "add zed\nremove flip\nremove zed\n") == under_way.repeat(3)
  })
}

test "each add counts among a room's 20 joins a minute" with scenarios {
  with_server(() => {
    seat("creek", ["ann"])
    expect send("ann", "add flip\nremove flip\n".repeat(19)).count("flip leaves.") == 19
    refused = "! Too many have come and gone in that room. Try again in a minute.\n"
    expect send("ann", "add flip\n") == refused
    expect send("bob", "join creek bob\n").ends_with(refused)
    wait(1m)
    expect send("ann", "add flip\n").starts_with("flip joins.")
  })
}

test "when adds and a join race, one gets the last seat, and one of two removes works"
    with scenarios {
  with_server(() => {
    seat("creek", ["ann", "bob"])
    _ = send("ann", "add flip\n")
    expect receive("bob") == "flip joins. Seated: ann, bob, flip (computer). Type start to begin.\n"
    lines = [("ann", "add flap\n"), ("bob", "add flop\n"), ("cy", "join creek cy\n")]
    (added, removed) = simulate(
      only: [],
      () => (
        tasks.map(lines, ((who, line)) => send(who, line)),
        tasks.map(["ann", "bob"], who => send(who, "remove flip\n")),
      ),
    )

    expect added.count(reply => reply.contains(room_full)) == 2
    expect removed.all(reply => reply.count("flip leaves.\n") == 1)
    expect removed.count(reply => reply.contains("! No computer dolphin")) == 1
  })
}

test "a computer dolphin waits for a player who is cut off" with scenarios {
  with_server(() => {
    rejoin = rejoin_line(send("ann", "join creek ann\nadd flip\nstart 7\n"))
    board = send("ann", "look\n")
    close("ann")
    wait(1m)
    expect send("ann", "{rejoin}\n").ends_with("ann is back.\n{board}")
  })
}

test "a computer dolphin doesn't keep a room going" with scenarios {
  (lines, away) = each(("start\n", 121s), ("start\nleave\n", 0s), ("leave\n", 0s), ("", 0s))
  with_server(() => {
    rejoin = rejoin_line(send("ann", "join creek ann\nadd flip\n{lines}"))
    close("ann")
    wait(away)
    expect send("ann", "{rejoin}\n").ends_with(no_such_seat)
    expect send("cy", "join creek cy\n").contains("Seated: cy.")
  })
}
