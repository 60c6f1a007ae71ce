// Tries the built server on real sockets, with a whole season in many full rooms at once, then in
// as many where one person plays three computers, and then with one room more than it keeps for
// players who are cut off. Last, it floods a player with talk.
import exec
import net
import settings
import tasks
import unix

const room_count = 100

// The longest names make the longest lines.
fn long_name(prefix: Str, number: Int) -> Text { "{prefix}{number.zero_pad(15)}" }

// Plays a season on one connection, and returns the line that names the winners.
fn play(client: net.Conn, room: Str, name: Str, computers: Int = 0) -> Text {
  client.add("rooms\njoin {room} {name}\n".bytes)
  for i in 0..computers { client.add("add {long_name("c", i)}\n".bytes) }
  var unread = "", first_card = ""
  loop {
    unread.add((client.next() else panic("{name} was cut off in {room}")).utf8_lossy())
    (whole_lines, rest) = unread.cut_last('\n')
    partial_line = rest else continue
    for line in whole_lines.lines() {
      match line.words().list() {
        ["!", ..] => panic("{name} was refused in {room}: {line}")
        [who, "joins.", ..] if (who == name or computers > 0) and line.count(",") == 3 => {
          client.add("start {Int.max_value()}\n".bytes)
        }
        ["Waiting", ..] if computers > 0 => panic("{name} waited for a computer in {room}")
        ["Cards:", number, ..] => first_card = number.trim_prefix("[").trim_suffix("]")
        [">", "Draft", ..] => client.add("take {first_card}\n".bytes)
        [">", "You", ..] => client.add("stay\n".bytes)
        [">", "Move", ..] => client.add("river +1\n".bytes)
        else => if line.ends_with("wins!") or line.ends_with("win!") { return line }
      }
    }

    unread = partial_line
  }
}

// Sends a line, and returns what has arrived by the time that `expected` has.
fn ask(client: net.Conn, line: Str, expected: Str) -> Text {
  client.add("{line}\n".bytes)
  var reply = ""
  while not reply.contains(expected) {
    reply.add((client.next() else panic("{line} got only: {reply}")).utf8_lossy())
  }

  reply
}

// Starts a season in a full room, and has every player cut off. Returns the lines for rejoining.
fn abandon_season(port: net.Port, room: Str) -> List<Text> {
  var clients = List<net.Conn>(), rejoin_lines = List<Text>()
  for seat in 0..4 {
    clients.push(net.connect("127.0.0.1", port))
    reply = ask(clients[seat], "join {room} {long_name("p", seat)}", "joins.")
    rejoin_lines.push((reply.cut_text("type: ").1 else panic("no code was given")).cut('\n').0)
  }

  _ = ask(clients[0], "start", "== Round 1")

  // Unlike a close, a long line gets an answer, which shows that the server has dealt with it.
  for client in clients { _ = ask(client, "x".repeat(300), "Goodbye.") }
  rejoin_lines
}

// One player tries to say far more than a socket holds, while the other reads nothing.
fn flood_with_talk(port: net.Port) {
  (quiet, loud) = (net.connect("127.0.0.1", port), net.connect("127.0.0.1", port))
  (name, remark) = (long_name("p", 0), "x".repeat(200))
  _ = ask(quiet, "join flood ann", "joins.")
  _ = ask(loud, "join flood {name}", "joins.")
  heard = "<{name}> {remark[..60]}\n".repeat(3) + "<{name}> {remark[180..]}\n"
  start = Clock.monotonic()
  var passed_on = 0
  for _ in 0..500 {
    reply = ask(loud, "chat {remark}\n".repeat(100) + "look", "Seated: ")
    passed_on += reply.count(heard)
    if reply.count(heard) + reply.count("! You're talking too fast.") != 100 {
      panic("a chat was neither passed on nor refused")
    }
  }

  most = 5 * (1 + (Clock.monotonic() - start).seconds() / 15)
  if not (5 <= passed_on <= most) { panic("{passed_on} chats were passed on") }

  _ = ask(loud, "chat {"x".repeat(10 << 20)}", "! Type chat")
  _ = ask(loud, "{" ".repeat(10 << 20)}chat hello", "! Type chat")
  if ask(quiet, "chat Hush!", "<ann> Hush!\n").count(heard) != passed_on {
    panic("a listener missed some talk")
  }

  _ = ask(quiet, "look", "Seated: ")
  _ = ask(loud, "", "<ann> Hush!\n")
}

fn main() {
  program = Env.get("PROGRAM") else panic("PROGRAM isn't set")
  port = settings.port("PORT") else panic("PORT isn't set")
  command = exec.any_program(program, ["--listen", "127.0.0.1:{port}"])
  :started(server) = exec.start(command, exec.Start { output: :pipe, error: :inherit })
    else panic("the server didn't start")
  if Exec.stream(server, :output)?.next() is none { panic("the server didn't start") }

  var clients = List<net.Conn>()
  for _ in 0..4 * room_count { clients.push(net.connect("127.0.0.1", port)) }
  verdicts = tasks.map_index(
    clients.size,
    i => play(clients[i], long_name("r", i / 4), long_name("p", i % 4)),
  )
  for i, verdict in verdicts {
    if verdict != verdicts[i - i % 4] { panic("players in one room were told different winners") }
  }

  _ = tasks.map_index(
    room_count,
    i => play(net.connect("127.0.0.1", port), long_name("s", i), long_name("p", 0), computers: 3),
  )

  abandoned = List.filled_by(1001, i => abandon_season(port, long_name("a", i)))
  for (room, expected) in [(1000, "! No seat"), (999, "is back."), (0, "is back.")] {
    for line in abandoned[room] { _ = ask(net.connect("127.0.0.1", port), line, expected) }
  }

  flood_with_talk(port)

  // On Windows, :term is a kill.
  stopped = exec.stop(server, :term, 10s)
  if stopped is not :exited(0) and Process.system() is not :windows {
    panic("the server didn't stop cleanly")
  }
}
