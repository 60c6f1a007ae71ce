// Tries the built server on real sockets, with a whole season in many full rooms at once.
import exec
import net
import settings
import tasks
import unix

const room_count = 100

// The longest names make the longest lines.
fn long_name(prefix: Str, number: Int) -> Text { "{prefix}{number.zero_pad(15)}" }

// Plays a season on one connection, and returns the line that names the winners.
fn play(client: net.Conn, room: Str, name: Str) -> Text {
  client.add("rooms\njoin {room} {name}\n".bytes)
  var unread = "", first_card = ""
  loop {
    unread.add((client.next() else panic("{name} was cut off in {room}")).utf8_lossy())
    (whole_lines, rest) = unread.cut_last('\n')
    partial_line = rest else continue
    for line in whole_lines.lines() {
      match line.words().list() {
        ["!", ..] => panic("{name} was refused in {room}: {line}")
        [who, "joins.", ..] if who == name and line.count(",") == 3 => {
          client.add("start {Int.max_value()}\n".bytes)
        }
        ["Cards:", number, ..] => first_card = number.trim_prefix("[").trim_suffix("]")
        [">", "Draft", ..] => client.add("take {first_card}\n".bytes)
        [">", "You", ..] => client.add("stay\n".bytes)
        [">", "Move", ..] => client.add("river +1\n".bytes)
        else => if line.ends_with("wins!") or line.ends_with("win!") { return line }
      }
    }

    unread = partial_line
  }
}

fn main() {
  program = Env.get("PROGRAM") else panic("PROGRAM isn't set")
  port = settings.port("PORT") else panic("PORT isn't set")
  command = exec.any_program(program, ["--listen", "127.0.0.1:{port}"])
  :started(server) = exec.start(command, exec.Start { output: :pipe, error: :inherit })
    else panic("the server didn't start")
  if Exec.stream(server, :output)?.next() is none { panic("the server didn't start") }

  var clients = List<net.Conn>()
  for _ in 0..4 * room_count { clients.push(net.connect("127.0.0.1", port)) }
  verdicts = tasks.map_index(
    clients.size,
    i => play(clients[i], long_name("r", i / 4), long_name("p", i % 4)),
  )
  for i, verdict in verdicts {
    if verdict != verdicts[i - i % 4] { panic("players in one room were told different winners") }
  }

  // On Windows, :term is a kill.
  stopped = exec.stop(server, :term, 10s)
  if stopped is not :exited(0) and Process.system() is not :windows {
    panic("the server didn't stop cleanly")
  }
}
