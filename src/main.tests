// These tests run the real main on a simulated network and clock, so a wait takes no time and a
// race can be repeated.
import tasks
import server/scenarios { checkpoint, close, send_sigterm, write_bytes }

fn with_server(scenario: fn()) {
  scenarios.run(main, settings: ["--listen", "127.0.0.1:8090"], scenario)
}

// Sends text on the named connection, which stays open, and returns what arrives within a second.
fn send(connection: Str, text: Str) -> Text {
  write_bytes(connection, text, 1s).bytes().utf8_lossy()
}

fn receive(connection: Str) -> Text { send(connection, "") }

// Connects each player and seats them in the room, and reads all that they've been sent.
fn seat(room: Str, players: [Str]) {
  for player in players {
    expect send(player, "join {room} {player}\n").contains("{player} joins")
  }

  for player in players { _ = receive(player) }
}

test "players see who comes and goes in their own room" with scenarios {
  with_server(() => {
    expect receive("ann").starts_with("Welcome to The Flooded Forest.")
    expect send("ann", "join creek ann\r\n") == "ann joins. Seated: ann.\n"
    seat("lake", ["cy"])
    seat("creek", ["bob"])
    expect receive("ann") == "bob joins. Seated: ann, bob.\n"
    close("bob")
    expect receive("ann") == "bob leaves.\n"
    expect receive("cy") == ""
  })
}

test "a mistake is explained, and the connection stays open" with scenarios {
  with_server(() => {
    seat("creek", ["ann"])
    expect send("ann", "\nfly\n") == "! That isn't a command. Type help for the list.\n"
    expect send("ann", "join lake ann\n") == "! You already have a seat.\n"
    expect send("bob", "join creek ANN\n").ends_with("! Someone in that room has that name.\n")
    expect send("ann", "help\n").contains("join ROOM NAME")
  })
}

test "quitting or sending an endless line closes the connection" with scenarios {
  with_server(() => {
    seat("creek", ["ann", "bob"])
    quit = write_bytes("ann", "quit\n", 1s)
    expect quit.bytes() == "Goodbye.\n" and quit.is_closed()
    expect receive("bob") == "ann leaves.\n"
    flood = write_bytes("bob", "x".repeat(300), 1s)
    expect flood.bytes() == "That line is too long. Goodbye.\n" and flood.is_closed()
  })
}

test "when six players join at once, four get seats" with scenarios {
  with_server(() => {
    replies = simulate(only: [], () => tasks.map_index(6, i => send("p{i}", "join creek p{i}\n")))
    expect replies.count(reply => reply.contains("joins.")) == 4
    expect replies.count(reply => reply.contains("! That room is full.")) == 2
  })
}

test "a shutdown doesn't wait for an idle player" with scenarios {
  with_server(() => {
    seat("creek", ["ann"])
    since = checkpoint()
    send_sigterm()
    expect since.exit_codes() == [0]
    expect checkpoint().at - since.at < 1000
  })
}
