// flooded-forest --listen HOST:PORT
//
// Serves The Flooded Forest to players who connect with a line-by-line client.

import cli
import net
import tasks
import server/listener
import ./connection
import ./game { Game }
import ./lobby { Shared }
import ./room { Room }
import ./secrecy

// These are the only ways to make a move, and each one's claims say whom it may move for.
claim never uses Game.play except [
  Room.start,
  Room.play,
  Room.leave,
  Room.end_waits,
  Room.enforce_clock,
]

// Serves The Flooded Forest, a board game for two to four river dolphins.
data Options is cli.Cli {
  listen: net.Address,  // where players connect
}

// The exit code is 2 for a bad option, and 1 for any other failure.
fn main() {
  Options { listen: address } = cli.read<Options>("flooded-forest")
  with Shared = lobby.new() {
    has_listened = listener.serve(
      address.host,
      address.port,
      connection.options,
      port => Console.line("listening on {address.line_with_port(port)}"),
      client => connection.handle(edit client),
      connection.send_goodbye,
      background: lobby.run_clock,
    )
    if not has_listened { tasks.quit(1) }
  }
}
