// A scene runs the real main on a simulated network and clock, so a wait takes no time and a race
// can be repeated. These are about starting and stopping, and scenes/ has the rest by subject.
import server/scenarios { checkpoint, send_sigterm }
import ./scenes/helpers { seat }

pub fn with_server(scenario: fn()) {
  scenarios.run(main, settings: ["--listen", "127.0.0.1:8090"], scenario)
}

test "a shutdown doesn't wait for an idle player" with scenarios {
  with_server(() => {
    seat("creek", ["ann"])
    since = checkpoint()
    send_sigterm()
    expect since.exit_codes() == [0]
    expect checkpoint().at - since.at < 1000
  })
}
