// Tries the built server on real sockets, with many rooms at once.
import exec
import net
import settings
import unix

const room_count = 100

// Reads from a client until `wanted` has arrived.
fn await_text(client: net.Conn, wanted: Str) {
  var text = ""
  while not text.contains(wanted) {
    text.add((client.next() else panic("the connection closed before {wanted}")).utf8_lossy())
  }
}

fn main() {
  program = Env.get("PROGRAM") else panic("PROGRAM isn't set")
  port = settings.port("PORT") else panic("PORT isn't set")
  command = exec.any_program(program, ["--listen", "127.0.0.1:{port}"])
  :started(server) = exec.start(command, exec.Start { output: :pipe, error: :inherit })
    else panic("the server didn't start")
  if Exec.stream(server, :output)?.next() is none { panic("the server didn't start") }

  var clients = List<net.Conn>()
  for _ in 0..4 * room_count { clients.push(net.connect("127.0.0.1", port)) }
  for i, client in clients { client.add("join room{i / 4} p{i % 4}\n".bytes) }
  for i, client in clients { await_text(client, "p{i % 4} joins") }

  // On Windows, :term is a kill.
  stopped = exec.stop(server, :term, 10s)
  if stopped is not :exited(0) and Process.system() is not :windows {
    panic("the server didn't stop cleanly")
  }
}
