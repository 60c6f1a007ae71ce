// The state that all connections share: the rooms, and what each client has yet to be sent. A
// change runs on a draft, so one that is refused or panics leaves the state as it was.
import codec
import random
import shared_state { SharedState, Table, Tx, Visitor }
import tasks
import ./command { Name, Remark, Request }
import ./outbox { Outbox }
import ./room { ClientId, Message, Refusal, Room, differs_only_in_talk }

// This keeps the list of rooms well within an outbox.
const max_rooms_listed = 100

// The listener's limit on clients limits the rooms where someone is connected, and this the rest.
const max_unattended_rooms = 1000

// Derive this from a client's id to wait for that client's output.
pub const output_added = tasks.Notify.new()

pub shared port Shared = SharedState<Lobby>

data Client { outbox: Outbox = Outbox {}, room: Name? = none }

pub type Lobby {
  clients: Table<ClientId, Client> = Table(),
  rooms: Table<Text, Room> = Table(),
  unattended: Table<Text, ()> = Table(),  // the rooms with nobody connected
  last_id: ClientId = 0,
}

fn Lobby.visit_tables(edit self, edit visitor: Visitor) {
  @clients.visit(edit visitor)
  @rooms.visit(edit visitor)
  @unattended.visit(edit visitor)
}

pub fn new() -> SharedState<Lobby> { shared_state.new(Lobby {}, Lobby.visit_tables) }

pub fn Lobby.connect(edit self) -> ClientId {
  @last_id += 1
  @clients.put(@last_id, Client {})
  @last_id
}

pub fn Lobby.disconnect(edit self, edit tx: Tx, id: ClientId) {
  client = @clients.get(id) else return  // A cleanup runs again if it's interrupted.
  if client.room is some(name) {
    var mail = List<Message>()
    @rooms.at_to_edit(name).disconnect(id, Clock.monotonic(), edit mail)
    @keep_or_end_room(name)
    @deliver(edit tx, mail)
  }

  @clients.remove(id)
}

pub fn Lobby.list_rooms(self) -> Text {
  names = @rooms.keys_where((_, room) => room.has_free_seat()).sorted()
  if names.is_empty() { return "No room has a free seat. Open one: join ROOM NAME\n" }
  var text = ""
  for name in names.first_items(max_rooms_listed) {
    text.add("Room {name}: {@rooms.at(name).roster()}\n")
  }

  if names.size > max_rooms_listed { text.add("And {names.size - max_rooms_listed} more.\n") }
  text
}

pub fn Lobby.join(edit self, edit tx: Tx, id: ClientId, room_name: Name, player: Name) {
  if @clients.at(id).room is not none { fail Refusal.already_seated }
  var mail = List<Message>()
  code = codec.hex(Random.bytes(16))
  @rooms.get_or_insert(room_name, Room()).join(id, player, code, Clock.monotonic(), edit mail)
  @clients.at_to_edit(id).room = room_name
  @tell(edit tx, id, "If you're cut off, reconnect and type: rejoin {room_name} {code}\n")
  @deliver(edit tx, mail)
}

pub fn Lobby.rejoin(edit self, edit tx: Tx, id: ClientId, room_name: Name, code: Str) {
  if @clients.at(id).room is not none { fail Refusal.already_seated }
  var mail = List<Message>()
  edit room = @rooms.get_to_edit(room_name) else fail Refusal.no_such_seat
  if room.ending_missed_by(code) is some(ending) {
    // This refuses without failing, since a failure would take the ending out of the outbox again.
    @tell(edit tx, id, ending)
    return @refuse(edit tx, id, Refusal.no_such_seat.advice)
  }

  if room.rejoin(id, code, Clock.monotonic(), edit mail) is some(displaced) {
    @clients.at_to_edit(displaced).room = none
    @tell(edit tx, displaced, "Another connection has taken your seat, using your code.\n")
  }

  @unattended.remove(room_name)
  @clients.at_to_edit(id).room = room_name
  @deliver(edit tx, mail)
}

pub fn Lobby.leave(edit self, edit tx: Tx, id: ClientId) {
  @unseat(edit tx, id, @room_of(id))
  @tell(edit tx, id, "You leave the room.\n")
}

pub fn Lobby.quit(edit self, edit tx: Tx, id: ClientId) {
  if @clients.at(id).room is some(name) { @unseat(edit tx, id, name) }
}

pub fn Lobby.ask_room(edit self, edit tx: Tx, id: ClientId, request: Request) {
  name = @room_of(id)
  var mail = List<Message>()
  edit room = @rooms.at_to_edit(name)
  match request {
    :add(player) => room.add_computer(player, Clock.monotonic(), edit mail)
    :remove(player) => room.remove_computer(player, edit mail)
    :start(seed) => {
      luck = random.new(Random.bytes(8).load_le64(0))
      room.start(seed else Random.below(1_000_000), luck, Clock.monotonic(), edit mail)
    }
    :look => mail.push(Message { to: id, text: room.look(id) })
    :preview(level) => mail.push(Message { to: id, text: room.preview(level) })
    :play(move) => room.play(id, move, Clock.monotonic(), edit mail)
  }

  @deliver(edit tx, mail)
}

pub fn Lobby.chat(edit self, edit tx: Tx, id: ClientId, remark: Remark) {
  // Talk changes no game, seat or deadline.
  claim every name: Text {
    match ((old @rooms).get(name), @rooms.get(name)) {
      (some(before), some(after)) => differs_only_in_talk(before, after)
      (none, none) => true
      else => false
    }
  }

  var mail = List<Message>()
  @rooms.at_to_edit(@room_of(id)).chat(id, remark, Clock.monotonic(), edit mail)
  for message in mail {
    Message { to, text } = message
    if to == id { @tell(edit tx, to, text) } else { @pass_on_talk(edit tx, to, text) }
  }
}

fn Lobby.enforce_clock(edit self, edit tx: Tx, name: Str) {
  var mail = List<Message>()
  edit room = @rooms.get_to_edit(name) else return  // Its players may have just left.
  now = Clock.monotonic()
  room.end_waits(now, edit mail)
  if not room.is_deserted() { room.enforce_clock(now, edit mail) }
  @keep_or_end_room(name)
  @deliver(edit tx, mail)
}

fn Lobby.room_of(self, id: ClientId) -> Name { @clients.at(id).room else fail Refusal.not_seated }

fn Lobby.unseat(edit self, edit tx: Tx, id: ClientId, name: Name) {
  var mail = List<Message>()
  @rooms.at_to_edit(name).leave(id, Clock.monotonic(), edit mail)
  @keep_or_end_room(name)
  @clients.at_to_edit(id).room = none
  @deliver(edit tx, mail)
}

// Call this whenever a room may have lost a player.
fn Lobby.keep_or_end_room(edit self, name: Str) {
  room = @rooms.at(name)
  if room.is_attended() { return }
  is_one_too_many = not @unattended.has(name) and @unattended.size() >= max_unattended_rooms
  if room.is_deserted() or is_one_too_many {
    @rooms.remove(name)
    @unattended.remove(name)
  } else {
    @unattended.put(name, ())
  }
}

pub fn Lobby.is_playing(self, id: ClientId) -> Bool {
  @clients.at(id).room is some(name) and @rooms.at(name).is_under_way()
}

pub fn Lobby.has_output(self, id: ClientId) -> Bool { not @clients.at(id).outbox.text.is_empty() }

pub fn Lobby.take_outbox(edit self, id: ClientId) -> Outbox {
  replace(edit @clients.at_to_edit(id).outbox, Outbox {})
}

pub fn Lobby.tell(edit self, edit tx: Tx, id: ClientId, text: Str) {
  @clients.at_to_edit(id).outbox.add(text)
  tx.wake_all(output_added.derive(id))
}

pub fn Lobby.refuse(edit self, edit tx: Tx, id: ClientId, advice: Str) {
  @tell(edit tx, id, "! {advice}\n")
}

fn Lobby.pass_on_talk(edit self, edit tx: Tx, id: ClientId, chat: Str) {
  @clients.at_to_edit(id).outbox.add_talk(chat)
  tx.wake_all(output_added.derive(id))
}

fn Lobby.deliver(edit self, edit tx: Tx, mail: [Message]) {
  for message in mail { @tell(edit tx, message.to, message.text) }
}

// Ends overdue turns and waits until it's canceled. A panic in one room doesn't reach the others.
pub fn run_clock() {
  while tasks.sleep(1s) is :woke {
    now = Clock.monotonic()
    overdue = shared_state.read(
      Shared,
      state => state.rooms.keys_where(
        (_, room) => room.is_overdue(now) or room.is_any_wait_over(now)
      ),
    )
    for name in overdue {
      tasks.isolated(
        () => shared_state.change(Shared, (state, tx) => state.enforce_clock(edit tx, name))
      ) catch why {
        Log.line("couldn't end a turn or a wait in room {name}: {why}")
      }
    }
  }
}
