// Handles one connection. Everything that a client is sent goes through its outbox, so replies and
// news stay in order, and a slow client delays nobody else.
import net
import shared_state
import tasks
import server/listener
import ./command { Command }
import ./game { Illegal }
import ./line_reader { LineReader }
import ./lobby { Shared }
import ./outbox
import ./room { ClientId, Refusal }

const greeting = "Welcome to The Flooded Forest. Type rules, help, or join ROOM NAME.\n"

pub const options: listener.Options = listener.Options {
  idle_timeout: 30m,  // A player may wait a long time for friends.
  read_timeout: 60s,
  shutdown_timeout: 4s,
  files_per_connection: 0,
  memory_per_connection: 2 * outbox.max_size,
  limits: tasks.Limits { cpu: :per_slice(10s), memory: 4 << 20 },
}

// However the connection ends, even in a panic, its Visit is dropped, and that tells its room.
unique type Visit { id: ClientId } cleanup disconnect(id)

fn disconnect(id: ClientId) {
  shared_state.change(Shared, (state, tx) => state.disconnect(edit tx, id))
}

pub fn handle(edit connection: listener.Connection) {
  visit = Visit { id: shared_state.change(Shared, (state, _) => state.connect()) }
  tell(visit.id, greeting)
  var reader = LineReader()
  loop {
    output = shared_state.change(Shared, (state, _) => state.take_outbox(visit.id))
    output.send(edit connection)
    if output.is_last { return }

    set_timeouts(edit connection, visit.id)
    connection.mark_idle()  // A shutdown doesn't wait for a connection that is between commands.
    input = reader.next(
      edit connection,
      lobby.output_added.derive(visit.id),
      () => shared_state.read(Shared, state => state.has_output(visit.id)),
    )
    if input is :long_chat { refuse(visit.id, command.chat_advice) }
    :line(line) = input else continue
    if line.trim().is_empty() { continue }

    // A typing mistake mustn't cost a player the game, so a bad line leaves the connection open.
    parsed = command.parse(line) catch e {
      refuse(visit.id, e.advice)
      continue
    }

    run(visit.id, parsed) catch e {
      match e {
        Refusal(reason) => refuse(visit.id, reason.advice)
        Illegal(reason) => refuse(visit.id, reason.advice)
      }
    }

    if parsed is :quit { return connection.send("Goodbye.\n") }
  }
}

// In a season only the room's clock may hurry a player, since a closed connection can cost a turn.
// That clock also sees that the season ends. Its start and its end are news, so this runs at both.
fn set_timeouts(edit connection: listener.Connection, id: ClientId) {
  is_playing = shared_state.read(Shared, state => state.is_playing(id))
  connection.idle_timeout = if is_playing { forever } else { options.idle_timeout }
  connection.read_timeout = if is_playing { forever } else { options.read_timeout }
}

fn run(id: ClientId, parsed: Command) {
  shared_state.change(Shared, (state, tx) => match parsed {
    :help => state.tell(edit tx, id, command.help)
    :rules => state.tell(edit tx, id, command.rules)
    :rooms => state.tell(edit tx, id, state.list_rooms())
    :join(room_name, player) => state.join(edit tx, id, room_name, player)
    :rejoin(room_name, code) => state.rejoin(edit tx, id, room_name, code)
    :seated(request) => state.ask_room(edit tx, id, request)
    :chat(remark) => state.chat(edit tx, id, remark)
    :leave => state.leave(edit tx, id)
    :quit => state.quit(edit tx, id)
  })
}

fn tell(id: ClientId, text: Str) {
  shared_state.change(Shared, (state, tx) => state.tell(edit tx, id, text))
}

fn refuse(id: ClientId, advice: Str) {
  shared_state.change(Shared, (state, tx) => state.refuse(edit tx, id, advice))
}

// The listener calls this whenever a connection ends, unless `handle` returned normally.
pub fn send_goodbye(socket: net.Conn, reason: listener.EndReason) {
  match reason {
    :full => _ = Net.write(socket, "The server is full. Try again later.\n")
    :draining => _ = Net.write(socket, "The server is shutting down. Goodbye.\n")
    :idle => _ = Net.write(socket, "You were silent for too long. Goodbye.\n")
    :too_long => _ = Net.write(socket, "That line is too long. Goodbye.\n")
    :stopped(_) | :closed | :aborted => {}
  }
}
