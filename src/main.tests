// A scene runs the real main on a simulated network and clock, so a wait takes no time and a race
// can be repeated. These are about starting and stopping, and scenes/ has the rest by subject.
import server/scenarios { checkpoint, run_command, send_sigterm, write_bytes }
import ./scenes/helpers { seat, send }
import ./scenes/replies { draft_prompt }

pub fn with_server(scenario: fn()) {
  scenarios.run(main, settings: ["--listen", "127.0.0.1:8090"], scenario)
}

test "a shutdown doesn't wait for an idle player" with scenarios {
  with_server(() => {
    seat("creek", ["ann"])
    since = checkpoint()
    send_sigterm()
    expect since.exit_codes() == [0]
    expect checkpoint().at - since.at < 1000
  })
}

test "a shutdown says goodbye to a player whose turn it is" with scenarios {
  with_server(() => {
    expect send("ann", "join creek ann\nadd flip\nstart 7\n").ends_with(draft_prompt)
    since = checkpoint()
    send_sigterm()
    last = write_bytes("ann", "", 1s)
    expect last.bytes() == "The server is shutting down. Goodbye.\n" and last.is_closed()
    expect since.exit_codes() == [0]
  })
}

test "the server exits with 2 for a bad option, and with 1 if its port is in use" with scenarios {
  with_server(() => {
    for options in ["", "--listen nonsense"] { expect run_command(options).exit_code == 2 }
    expect run_command("--listen 127.0.0.1:8090").exit_code == 1
  })
}
