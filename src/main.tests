// These tests run the real main on a simulated network and clock, so a wait takes no time and a
// race can be repeated.
import tasks
import server/scenarios { checkpoint, close, send_sigterm, wait }
import ./scenes/helpers {
  Season, join, play_out, reach_says, receive, rejoin_line, seat, send, start_season,
}
import ./scenes/replies {
  already_seated, ann_and_bob_seated, lone_advice, name_taken, no_free_seat, no_such_seat,
  not_a_command, not_seated, not_started, room_full, too_few_players, under_way,
}

pub fn with_server(scenario: fn()) {
  scenarios.run(main, settings: ["--listen", "127.0.0.1:8090"], scenario)
}

test "players see who comes and goes in their own room" with scenarios {
  with_server(() => {
    expect receive("ann").starts_with("Welcome to The Flooded Forest.")
    reply = send("ann", "join creek ann\r\n")
    expect reply == """
      If you're cut off, reconnect and type: {rejoin_line(reply)}
      ann joins. Seated: ann. {lone_advice}

      """
    seat("lake", ["cy"])
    seat("creek", ["bob"])
    expect receive("ann") == "bob joins. {ann_and_bob_seated}"
    close("bob")
    expect receive("ann") == "bob leaves.\n"
    expect receive("cy") == ""
  })
}

test "a mistake is explained, and the connection stays open" with scenarios {
  with_server(() => {
    seat("creek", ["ann"])
    expect send("ann", "\nfly\n") == not_a_command
    expect send("ann", "join lake ann\n") == already_seated
    expect send("bob", "join creek ANN\n").ends_with(name_taken)
    expect send("ann", "help\n").contains("join ROOM NAME")
  })
}

test "when six players join at once, four get seats" with scenarios {
  with_server(() => {
    replies = simulate(only: [], () => tasks.map_index(6, i => send("p{i}", "join creek p{i}\n")))
    expect replies.count(reply => reply.contains("joins.")) == 4
    expect replies.count(reply => reply.contains(room_full)) == 2
  })
}

test "a shutdown doesn't wait for an idle player" with scenarios {
  with_server(() => {
    seat("creek", ["ann"])
    since = checkpoint()
    send_sigterm()
    expect since.exit_codes() == [0]
    expect checkpoint().at - since.at < 1000
  })
}

test "a season needs a seat and a friend, and takes no latecomers" with scenarios {
  with_server(() => {
    expect send("cy", "start\n").ends_with(not_seated)
    seat("lake", ["cy"])
    expect send("cy", "start\n") == too_few_players
    expect send("cy", "stay\n") == not_started
    expect send("cy", "leave\n") == "You leave the room.\n"

    _ = start_season()
    expect send("cy", "join creek cy\n") == under_way
    expect send("ann", "start\n") == under_way
  })
}

test "a round goes from the draft to the hunt" with scenarios {
  with_server(() => {
    Season { first, second, .. } = start_season()
    expect send(second, "take 1\n") == "! It isn't your turn.\n"
    expect send(first, "map 3\n").starts_with("With the river at level 3:\n")
    expect send(first, "take 1\n").starts_with("{first} takes swim ")
    expect send(second, "take 2\n").contains("{second} takes river ")
    expect send(first, "swim g5\n").ends_with("! That square isn't under water.\n")
    expect send(first, "swim c5\n") == "{first} swims from f5 to c5.\nWaiting for {second}.\n"
    expect send(second, "stay\n").contains("> Move the river from level 3")

    news = send(second, "river -1\n")
    expect news.contains("The river falls to 2 (3 by itself, {second} -1).\n")
    expect news.contains("{first} is stranded, and catches nothing.\n")
    expect news.contains("{second} hunts alone")
    expect news.contains("is {first}, at c5 with 0 fish, stranded\n")
  })
}

test "a map floods the squares below the level that was asked for, and moves nothing"
    with scenarios {
  with_server(() => {
    _ = start_season()
    board = send("ann", "look\n")
    for level in 1..=7 {
      rows = send("ann", "map {level}\n").lines().filter(line => line.ends_with("|"))
      expect rows.size == 9
      for row in rows {
        for cell in row.bytes[3..][..12 * 6].chunks(6) {
          expect cell.has('~') == (Int(cell[0]) - '0' < level)
        }
      }
    }

    expect send("ann", "look\n") == board
    expect receive("bob") == ""
  })
}

test "nobody is told a say as players leave, rejoin and run out of time" with scenarios {
  amount = each("-1", "0", "+1")
  with_server(() => {
    names: List<Str> = ["ann", "bob", "cy", "di"]
    rejoin_lines = Map.of(names, name => (name, join("creek", name)))
    [sayer, leaver, idler, swimmer] = reach_says() else panic("four are playing")
    before = send(swimmer, "look\n").cut_text("Waiting for").0

    expect send(sayer, "river {amount}\n") == "{sayer} has had a say.\n"
    _ = send(sayer, "quit\n")
    _ = send(leaver, "quit\n")
    wait(10s)
    close(idler)
    expect send("new", "{rejoin_lines[sayer]}\n")
      .ends_with("{sayer} is back.\n{before}Waiting for {idler}.\n")
    wait(110s)
    (secret, revealed) = receive(swimmer).cut_text("The river ")
    expect secret == """
      {sayer} has had a say.
      {sayer} leaves.
      The computer plays for {sayer}.
      {leaver} leaves.
      The computer plays for {leaver}.
      {leaver} has had a say.
      {idler} is cut off, and has two minutes to come back.
      {sayer} is back.
      {idler} is out of time.
      {idler} has had a say.

      """
    expect revealed is some(text)
      and text.contains("(3 by itself, {sayer} {amount}, {leaver} 0, {idler} 0).")
  })
}

test "four players finish a season, whose totals add up, and can start another" with scenarios {
  with_server(() => {
    players: List<Str> = ["ann", "bob", "cy", "di"]
    seat("creek", players)
    _ = send("ann", "start\n")
    log = play_out(players)
    for player in players {
      catches = log.lines()
        .filter(line => line.starts_with("{player} shares"))
        .filter_map(line => (try line.words().get(6)).to_int())
      expect catches.size == 7
      expect log.contains("{player} caught {catches.sum()} fish.\n")
    }

    expect send("bob", "start\n").contains("== Round 1 of 7")
  })
}

test "a newcomer can read the rules and find a room with a free seat" with scenarios {
  with_server(() => {
    expect send("eve", "rules\n").contains("Catch the most fish")
    for line in ["rules\n", "help\n"] { expect send("eve", line).contains("add NAME") }
    expect send("eve", "rooms\n") == no_free_seat
    _ = start_season()
    seat("full", ["a", "b", "c", "d"])
    seat("lake", ["cy", "di"])
    seat("bay", ["flo"])
    expect send("eve", "rooms\n") == "Room bay: flo\nRoom lake: cy, di\n"
  })
}

test "the same seed grows the same forest, but its cards and shoals can't be foreseen"
    with scenarios {
  with_server(() => {
    openings = List.filled_by(6, i => {
      seat("r{i}", ["a{i}", "b{i}"])
      send("a{i}", "start 7\n")
    })

    floors = openings.map(opening => {
      rows = opening.lines().filter(line => line.ends_with("|"))
      rows.map(row => List.filled_by(12, column => row[3 + 6 * column]))
    })

    expect floors[0].size == 9 and floors.all(floor => floor == floors[0])
    for start in ["Cards:", "The river:"] {
      lines: List<Text> = openings.filter_map(
        opening => copy try opening.lines().first_where(line => line.starts_with(start))
      )
      expect Set.of(lines).size > 1
    }
  })
}

test "says that race a quit are each counted once, and the river moves once" with scenarios {
  with_server(() => {
    seat("creek", ["ann", "bob", "cy", "di"])
    [eager, other, leaver, swimmer] = reach_says() else panic("four are playing")
    _ = simulate(
      only: [],
      () => tasks.all(
        () => send(eager, "river +1\nriver -1\n"),
        () => send(other, "river +1\n"),
        () => send(leaver, "quit\n"),
      ),
    )

    news = receive(swimmer)
    expect news.count("has had a say.") == 3 and news.count("by itself") == 1
    expect news.contains("The river falls to 5 (3 by itself, ")
  })
}

test "says that race a disconnect are each counted once, and the river waits" with scenarios {
  with_server(() => {
    seat("creek", ["ann", "bob", "cy", "di"])
    [eager, other, dropped, swimmer] = reach_says() else panic("four are playing")
    _ = simulate(
      only: [],
      () => tasks.all(
        () => send(eager, "river +1\nriver -1\n"),
        () => send(other, "river +1\n"),
        () => close(dropped),
      ),
    )

    secret = receive(swimmer)
    expect secret.count("has had a say.") == 2 and not secret.contains("by itself")
    wait(2m)
    news = receive(swimmer)
    expect news.count("has had a say.") == 1 and news.count("by itself") == 1
    expect news.contains("The river falls to 5 (3 by itself, ")
  })
}

test "a lone player adds a computer dolphin, never waits for it, and removes it" with scenarios {
  with_server(() => {
    seat("creek", ["ann"])
    seating = "Seated: ann, flip (computer). Type start to begin.\n"
    expect send("ann", "add Flip\n") == "flip joins. {seating}"
    expect send("ann", "rooms\n") == "Room creek: ann, flip (computer)\n"
    for _ in 0..2 {
      log = send("ann", "start\n") + play_out(["ann"])
      expect log.count("flip takes ") == 7 and not log.contains("Waiting for")
      expect log.ends_with(seating) and log.count("computer") == 1
    }

    expect send("ann", "remove flip\n") == "flip leaves.\n"
    expect send("ann", "start\n") == too_few_players
  })
}

test "adding a computer is refused as a join is, and only a computer can be removed"
    with scenarios {
  with_server(() => {
    _ = receive("bob")
    expect send("bob", "add zed\nremove flip\n") == not_seated.repeat(2)
    _ = send("ann", "join creek ann\nadd flip\n")
    expect send("ann", "add ann\n") == name_taken
    expect send("bob", "join creek flip\n") == name_taken
    expect send("ann", "remove ann\nremove zed\n")
      == "! No computer dolphin in this room has that name.\n".repeat(2)

    _ = send("ann", "add flap\nadd flop\n")
    expect send("ann", "add zed\n") == room_full
    expect send("bob", "join creek bob\n") == room_full
    _ = send("ann", "start\n")
    expect send("ann", "add zed\nremove flip\nremove zed\n") == under_way.repeat(3)
  })
}

test "each add counts among a room's 20 joins a minute" with scenarios {
  with_server(() => {
    seat("creek", ["ann"])
    expect send("ann", "add flip\nremove flip\n".repeat(19)).count("flip leaves.") == 19
    refused = "! Too many have come and gone in that room. Try again in a minute.\n"
    expect send("ann", "add flip\n") == refused
    expect send("bob", "join creek bob\n").ends_with(refused)
    wait(1m)
    expect send("ann", "add flip\n").starts_with("flip joins.")
  })
}

test "when adds and a join race, one gets the last seat, and one of two removes works"
    with scenarios {
  with_server(() => {
    seat("creek", ["ann", "bob"])
    _ = send("ann", "add flip\n")
    expect receive("bob") == "flip joins. Seated: ann, bob, flip (computer). Type start to begin.\n"
    lines = [("ann", "add flap\n"), ("bob", "add flop\n"), ("cy", "join creek cy\n")]
    (added, removed) = simulate(
      only: [],
      () => (
        tasks.map(lines, ((who, line)) => send(who, line)),
        tasks.map(["ann", "bob"], who => send(who, "remove flip\n")),
      ),
    )

    expect added.count(reply => reply.contains(room_full)) == 2
    expect removed.all(reply => reply.count("flip leaves.\n") == 1)
    expect removed.count(reply => reply.contains("! No computer dolphin")) == 1
  })
}

test "a computer dolphin waits for a player who is cut off" with scenarios {
  with_server(() => {
    rejoin = rejoin_line(send("ann", "join creek ann\nadd flip\nstart 7\n"))
    board = send("ann", "look\n")
    close("ann")
    wait(1m)
    expect send("ann", "{rejoin}\n").ends_with("ann is back.\n{board}")
  })
}

test "a computer dolphin doesn't keep a room going" with scenarios {
  (lines, away) = each(("start\n", 121s), ("start\nleave\n", 0s), ("leave\n", 0s), ("", 0s))
  with_server(() => {
    rejoin = rejoin_line(send("ann", "join creek ann\nadd flip\n{lines}"))
    close("ann")
    wait(away)
    expect send("ann", "{rejoin}\n").ends_with(no_such_seat)
    expect send("cy", "join creek cy\n").contains("Seated: cy.")
  })
}
