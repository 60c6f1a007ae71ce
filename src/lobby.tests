data Seated { id: ClientId, code: Text }

// Connects each player and seats them in the room, and empties their outboxes.
fn Lobby.seat(edit self, edit tx: Tx, room_name: Name, names: [Name]) -> List<Seated> {
  var players = List<Seated>()
  for name in names {
    id = @connect()
    @join(edit tx, id, room_name, name)
    reply = @take_outbox(id).text
    code = reply.lines()[0].words().last() else panic("no code was given")
    players.push(Seated { id, code })
  }

  for player in players { _ = @take_outbox(player.id) }
  players
}

fn Lobby.start_season(
  edit self,
  edit tx: Tx,
  room_name: Name,
  has_computer: Bool = false,
) -> List<Seated> {
  players = @seat(edit tx, room_name, ["ann", "bob"])
  if has_computer { @ask_room(edit tx, players[0].id, :add("flip")) }
  @ask_room(edit tx, players[0].id, :start(7))
  players
}

test "a long list of rooms is cut short, so that it fits in an outbox" {
  has_computers = each(false, true)
  var state = Lobby {}, tx = Tx.for_test()
  for i in 0..3 * (max_rooms_listed + 5) {
    if has_computers and i % 3 > 0 {
      state.ask_room(edit tx, state.last_id, :add(i.zero_pad(16)))
    } else {
      state.join(edit tx, state.connect(), (i / 3).zero_pad(16), i.zero_pad(16))
    }
  }

  listed = state.list_rooms()
  expect listed.lines().size == max_rooms_listed + 1 and listed.ends_with("And 5 more.\n")
  expect listed.size < outbox.max_size / 2
}

test "a full outbox gets a last line, and nothing after it" {
  var state = Lobby {}, tx = Tx.for_test()
  id = state.connect()
  filler = "x".repeat(outbox.max_size)
  for text in [filler[..], "one too many", "ignored"] { state.tell(edit tx, id, text) }
  expect state.take_outbox(id)
    == Outbox { text: "{filler}You fell too far behind. Goodbye.\n", is_last: true }
}

test "others' talk fills at most half of an outbox, and one player's backlog costs no other" {
  var state = Lobby {}, tx = Tx.for_test()
  [ann, bob, cy] = state.seat(edit tx, "creek", ["ann", "bob", "cy"]) else panic("three are seated")
  remark = "x".repeat(114)
  heard = "<bob> {remark[..60]}\n<bob> {remark[60..]}\n"  // 256 of these make 32 KB.
  for _ in 0..600 {
    state.chat(edit tx, bob.id, remark)
    for reader in [bob, cy] { expect state.take_outbox(reader.id).text == heard }
    _ = tasks.sleep(3s)
  }

  state.chat(edit tx, ann.id, "Hush!")
  state.leave(edit tx, bob.id)
  waiting = state.take_outbox(ann.id)
  expect waiting.text == "{heard.repeat(256)}<ann> Hush!\nbob leaves.\n" and not waiting.is_last
}

test "a chat is missed whole, even if its first line would fit" {
  var state = Lobby {}, tx = Tx.for_test()
  [ann, bob] = state.seat(edit tx, "creek", ["ann", "bob"]) else panic("two are seated")
  news = "x".repeat(outbox.max_talk_backlog - 300)
  state.tell(edit tx, ann.id, news)
  for _ in 0..2 { state.chat(edit tx, bob.id, "y".repeat(180)) }
  waiting = state.take_outbox(ann.id)
  expect waiting.text == news + "<bob> {"y".repeat(60)}\n".repeat(3)
  expect waiting.without_talk() == news
}

test "leaving others' talk out of an outbox keeps the news and the player's own talk" {
  var state = Lobby {}, tx = Tx.for_test()
  [ann, bob] = state.seat(edit tx, "creek", ["ann", "bob"]) else panic("two are seated")
  for speaker in [bob, ann, bob, bob] { state.chat(edit tx, speaker.id, "Hi.") }
  state.leave(edit tx, bob.id)
  expect state.take_outbox(ann.id).without_talk() == "<ann> Hi.\nbob leaves.\n"
}

// Starts a season whose players are all cut off, and returns whether its room is kept.
fn Lobby.keeps_one_more(edit self, edit tx: Tx, room_name: Name) -> Bool {
  for player in @start_season(edit tx, room_name) { @disconnect(edit tx, player.id) }
  @rooms.has(room_name)
}

test "1,000 rooms are kept with nobody connected, and a rejoin or a room's end makes space" {
  set_time_limit(120s)
  var state = Lobby {}, tx = Tx.for_test()
  seasons = List.filled_by(1001, i => state.start_season(edit tx, "r{i}"))
  for players in seasons {
    for player in players { state.disconnect(edit tx, player.id) }
  }

  expect state.rooms.size() == 1000
  for player in seasons[1000] {
    expect state.rejoin(edit tx, state.connect(), "r1000", player.code) fails Refusal.no_such_seat
  }

  // A room is also one too many if its last connected player types leave.
  [dropped, leaver] = state.start_season(edit tx, "creek") else panic("two are playing")
  state.disconnect(edit tx, dropped.id)
  expect state.rooms.has("creek")
  state.leave(edit tx, leaver.id)
  expect not state.rooms.has("creek")

  _ = tasks.sleep(1m)
  for player in seasons[0] { state.rejoin(edit tx, state.connect(), "r0", player.code) }
  expect state.keeps_one_more(edit tx, "lake") and not state.keeps_one_more(edit tx, "bay")

  // A room that's already counted isn't one more.
  state.enforce_clock(edit tx, "lake")
  expect state.rooms.has("lake")

  _ = tasks.sleep(1m)
  for name in state.rooms.keys() { state.enforce_clock(edit tx, name) }
  expect state.rooms.keys().sorted() == ["lake", "r0"] and state.unattended.keys() == ["lake"]
  expect state.keeps_one_more(edit tx, "bay")
}

test "a room ends with its season if only a computer dolphin is left to keep a seat" {
  var state = Lobby {}, tx = Tx.for_test()
  ann = state.connect()
  state.join(edit tx, ann, "creek", "ann")
  state.ask_room(edit tx, ann, :add("flip"))
  state.ask_room(edit tx, ann, :start(7))

  // Ann lets each turn run out. In a copy of the lobby, she is cut off halfway through it.
  while state.is_playing(ann) {
    _ = tasks.sleep(1m)
    var without_ann = copy state
    without_ann.disconnect(edit tx, ann)
    _ = tasks.sleep(1m)
    without_ann.enforce_clock(edit tx, "creek")
    state.enforce_clock(edit tx, "creek")
    expect without_ann.rooms.has("creek") == state.is_playing(ann)
  }
}

// One of the two players in one of two rooms.
type Who = Int where 0 <= it < 4
type Seconds = Int where 0 <= it <= 130
type Act = disconnect | leave | quit | rejoin | wait(Seconds)

fn run_clock_for(time: Duration) { _ = tasks.within(time + 1ms, run_clock) }

fn Lobby.rooms_without_clients(self) -> List<Text> {
  @rooms.keys()
    .filter(name => not @clients.any((_, client) => client.room is some(room) and room == name))
}

test "whoever comes and goes, rooms with nobody connected are counted, and all end" (
  has_computer: Bool,
  acts: List<(Who, Act)>,
) with Shared = new() {
  rooms: List<Name> = ["creek", "lake"]
  var players = List<Seated>()
  for name in rooms {
    players += shared_state.change(
      Shared,
      (state, tx) => state.start_season(edit tx, name, has_computer),
    )
  }

  for (who, act) in acts {
    if act is :wait(seconds) { run_clock_for(Duration.from_seconds(seconds)) }
    Seated { id, code } = players[who]
    shared_state.change(Shared, (state, tx) => match act {
      :disconnect => state.disconnect(edit tx, id)
      :leave => state.leave(edit tx, id)
      :quit => state.quit(edit tx, id)
      :rejoin => state.rejoin(edit tx, id, rooms[who / 2], code)
      :wait(_) => {}
    }) catch _ {}  // A refusal changes nothing.

    if act is :disconnect {
      players[who].id = shared_state.change(Shared, (state, _) => state.connect())
    }

    expect shared_state.read(Shared, state => state.unattended.keys().sorted())
      == shared_state.read(Shared, state => state.rooms_without_clients().sorted())
  }

  for player in players {
    shared_state.change(Shared, (state, tx) => state.disconnect(edit tx, player.id))
  }

  run_clock_for(2m)
  expect shared_state.read(Shared, state => state.rooms.is_empty() and state.unattended.is_empty())
}
