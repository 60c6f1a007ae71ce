import ./helpers { in_forest_7, square_named }

// Each person's id is their seat, and their code is code0, code1 and so on. flip is a computer.
fn seated_room(names: [Name], now: MonotonicTime) -> Room {
  var room = Room(), ignored = List<Message>()
  for seat, name in names {
    if name == "flip" {
      room.add_computer(name, now, edit ignored)
    } else {
      room.join(seat, name, "code{seat}", now, edit ignored)
    }
  }

  room
}

// The names p0, p1 and so on.
fn people(count: Size) -> List<Name> { List.filled_by(count, seat => "p{seat}") }

fn started_room(names: [Name], now: MonotonicTime, seed: Seed = 7, luck: Int = 1) -> Room {
  var room = seated_room(names, now), ignored = List<Message>()
  room.start(seed, random.new(luck), now, edit ignored)
  room
}

// A room that has just reached a position.
fn room_with(names: [Name], take position: Game, edit mail: List<Message>) -> Room {
  now = Clock.monotonic()
  var room = seated_room(names, now)
  room.season = TimedGame { game: position, deadline: now + turn_time }
  room.carry_on(none, now, edit mail)
  room
}

// Plays up to the says of a round, with as many river cards taken as can be.
fn room_at_says(seed: Seed, players: PlayerCount, round: Round, now: MonotonicTime) -> Room {
  var room = started_room(people(players), now, seed, luck: seed), mail = List<Message>()
  while room.running().round < round or room.running().phase is not :say {
    last_card = room.running().offer.find_last_where(card => card is not none) else 0
    move: Move = if room.running().phase is :draft {
      :draft(last_card + 1)
    } else {
      room.running().default_move()
    }

    room.play(room.movers()[0], move, now, edit mail)
  }

  room
}

// Empties the mail, and returns what it held for one client.
fn read_by(client: ClientId, edit mail: List<Message>) -> Text {
  replace(edit mail, [])
    .filter(message => message.to == client)
    .map(message => message.text)
    .join("")
}

test "what players are shown doesn't depend on a say until all the says are in" {
  now = Clock.monotonic()
  var room = started_room(people(3), now), ignored = List<Message>()
  [first, second, third] = room.running().order else panic("three are playing")
  for (client, card) in [(first, 3), (second, 4), (third, 1)] {
    room.play(client, :draft(card), now, edit ignored)
  }

  for client in [first, second, third] { room.play(client, :stay, now, edit ignored) }

  shown = [-1, 0, 1].map(amount => {
    var trial = copy room, mail = List<Message>()
    trial.play(second, :say(amount), now, edit mail)
    expect trial.play(second, :say(0), now, edit mail) fails game.Illegal.not_your_turn
    (mail, [first, second, third].map(client => trial.look(client)), trial.preview(3))
  })

  expect shown[0] == shown[1] and shown[1] == shown[2]
}

test "a room takes 20 joins in any minute, and each seat 20 rejoins of its own" {
  start = Clock.monotonic()
  var room = Room(), mail = List<Message>()
  room.join(0, "ann", "ann's", start, edit mail)
  for _ in 0..18 {
    room.join(1, "bob", "bob's", start, edit mail)
    room.leave(1, start, edit mail)
  }

  expect room.join(1, "ann", "bob's", start, edit mail) fails Refusal.name_taken
  room.join(1, "bob", "bob's", start, edit mail)
  expect room.join(2, "cy", "cy's", start + 59s, edit mail) fails Refusal.too_many_joins

  for client in 10..30 { _ = room.rejoin(client, "bob's", start, edit mail) }
  expect room.rejoin(30, "bob's", start + 59s, edit mail) fails Refusal.too_many_rejoins
  expect room.rejoin(31, "ann's", start + 59s, edit mail) == 0

  room.join(2, "cy", "cy's", start + 1m, edit mail)
  expect room.rejoin(30, "bob's", start + 1m, edit mail) == 29
}

// Returns how many players the chat is sent to.
fn Room.say_hi(edit self, speaker: ClientId, now: MonotonicTime) -> Int {
  var mail = List<Message>()
  @chat(speaker, "Hi.", now, edit mail)
  mail.size
}

// Chats come up to this many seconds apart, so that some are just 15 seconds after others.
type Pause = Int where 0 <= it <= 5

test "a chat is refused exactly when its seat has had five passed on in the last 15 seconds" (
  pauses: List<Pause>,
) {
  var now = Clock.monotonic(), passed_on = List<(ClientId, MonotonicTime)>()
  var room = started_room(people(3), now)
  for i, pause in pauses + pauses + pauses + pauses {
    now += Duration.from_seconds(pause)
    for speaker in [0, i % 3] {
      if passed_on.count(((who, time)) => who == speaker and now - time < 15s) == 5 {
        expect room.say_hi(speaker, now) fails Refusal.too_many_chats
      } else {
        expect room.say_hi(speaker, now) == 3
        passed_on.push((speaker, now))
      }
    }
  }
}

test "new seats share 200 chats in any five minutes, which costs an older seat none" {
  start = Clock.monotonic()
  var room = Room(), mail = List<Message>()
  room.join(0, "ann", "ann's", start - 1m, edit mail)
  for i in 0..40 {
    now = start + 3s * i
    room.join(1, "bob", "bob's", now, edit mail)
    for _ in 0..5 { expect room.say_hi(1, now) == 2 }
    expect room.say_hi(1, now) fails Refusal.too_many_chats
    room.leave(1, now, edit mail)
  }

  room.join(2, "cy", "cy's", start + 2m, edit mail)
  for _ in 0..5 {
    expect room.say_hi(2, start + 134s) fails Refusal.too_many_chats
    expect room.say_hi(0, start + 134s) == 2
  }

  for _ in 0..5 { expect room.say_hi(2, start + 135s) == 2 }

  room.join(3, "di", "di's", start + 299s, edit mail)
  expect room.say_hi(3, start + 299s) fails Refusal.too_many_chats
  expect room.say_hi(3, start + 5m) == 3
}

test "a player who is cut off every three seconds always gets their seat back" {
  var now = Clock.monotonic()
  var room = started_room(people(3), now), mail = List<Message>()
  types_leave = each(false, true)
  for _ in 0..100 {
    if types_leave { room.leave(0, now, edit mail) } else { room.disconnect(0, now, edit mail) }
    now += 3s
    expect room.rejoin(0, "code0", now, edit mail) is none
  }
}

test "nobody can rejoin as a computer dolphin, even with an empty code" {
  now = Clock.monotonic()
  var room = seated_room(["ann", "flip"], now), mail = List<Message>()
  expect room.rejoin(1, each("", "flip"), now, edit mail) fails Refusal.no_such_seat
}

test "a computer dolphin moves as soon as it's its turn" {
  var mail = List<Message>()
  var room = room_with(["flip", "ann"], in_forest_7(), edit mail)
  expect read_by(1, edit mail)
    == "flip takes swim 10.\nCards:  [2] river 1  [3] river 2\n> Draft a card: take NUMBER\n"
  room.play(1, :draft(2), Clock.monotonic(), edit mail)
  expect read_by(1, edit mail).starts_with("ann takes river 1.\nflip swims from f5 to j1.\n")
}

test "a computer dolphin's say and catch read as any player's do" {
  var mail = List<Message>()
  var room = room_with(["ann", "flip"], in_forest_7([:swim(10), :river(2), :river(2)]), edit mail)
  room.play(0, :draft(1), Clock.monotonic(), edit mail)
  expect read_by(0, edit mail).contains("ann takes swim 10.\nflip takes river 2.\n")
  room.play(0, :swim(square_named("h9")), Clock.monotonic(), edit mail)
  expect read_by(0, edit mail).starts_with("""
    ann swims from f5 to h9.
    flip stays at f5.
    flip has had a say.
    The river falls to 1 (3 by itself, flip -2).
    ann is stranded, and catches nothing.
    flip hunts alone, and catches 2.

    """)
}

test "the computer makes several seats' says in seat order, whatever the order of play" {
  var mail = List<Message>()
  var room = room_at_says(7, 4, 1, Clock.monotonic())
  speakers = copy room.running().waiting
  expect not speakers.is_sorted()
  listener = room.running().order[3]
  for seat in speakers { room.disconnect(seat, Clock.monotonic(), edit mail) }
  room.end_waits(Clock.monotonic() + 2m, edit mail)
  expect read_by(listener, edit mail)
    .contains(speakers.sorted().map(seat => "p{seat} has had a say.\n").join(""))
}

test "the computer has a say for a player who leaves, and gives way when he rejoins" {
  (amount, shown) = each((-1, "-1"), (0, "0"), (1, "+1"))
  now = Clock.monotonic()
  var mail = List<Message>()
  var room = room_with(["ann", "bob"], in_forest_7(round: 3, squares: ["h9", "f5"]), edit mail)
  moves: List<Move> = [:draft(2), :draft(3), :stay, :stay, :say(amount)]
  for i, move in moves { room.play(i % 2, move, now, edit mail) }
  mail.clear()
  room.leave(1, now, edit mail)
  news = read_by(0, edit mail)
  expect news.starts_with("bob leaves.\nThe computer plays for bob.\nbob has had a say.\n")
  expect news.contains("(4 by itself, ann {shown}, bob +2).\n")

  _ = room.rejoin(1, "code1", now, edit mail)
  while room.movers() == [0] { room.play(0, room.running().default_move(), now, edit mail) }
  expect room.running().round == 4 and read_by(0, edit mail).ends_with("Waiting for bob.\n")
}

test "a player who runs out of time stays, but the computer swims for one who leaves" {
  now = Clock.monotonic()
  var mail = List<Message>()
  var room = room_with(["bob", "ann"], in_forest_7(), edit mail)
  for seat in 0..2 { room.play(seat, :draft(seat + 1), now, edit mail) }
  mail.clear()
  var stalled = copy room
  stalled.enforce_clock(now + 2m, edit mail)
  expect read_by(1, edit mail).starts_with("bob is out of time.\nbob stays at f5.\n")
  room.leave(0, now, edit mail)
  expect read_by(1, edit mail)
    .starts_with("bob leaves.\nThe computer plays for bob.\nbob swims from f5 to j1.\n")
}

// What can happen while says are being given. A seat's first client has its number as an id.
type Meanwhile =
  | say(seat: SomeSeat, here: Amount, there: Amount)
  | other_move(seat: SomeSeat, move: Move)
  | look(SomeSeat)
  | preview(Level)
  | leave(SomeSeat)
  | disconnect(SomeSeat)
  | rejoin(SomeSeat)
  | wait(is_too_long: Bool)

type SomeSeat = Int where 0 <= it < max_players
type Amount = Int where -1 <= it <= 1  // Every river card allows these.

// Returns all that a step sends. A say is its `here` in the first world, and `there` in the other.
fn Room.take_step(edit self, step: Meanwhile, is_here: Bool, now: MonotonicTime) -> List<Message> {
  var mail = List<Message>()
  clients = @players.map(player => player.client())
  {
    match step {
      :say(seat, here, there) if clients.get(seat) is some(some(id)) =>
        @play(id, :say(if is_here { here } else { there }), now, edit mail)
      :other_move(seat, move) if clients.get(seat) is some(some(id)) =>
        @play(id, move, now, edit mail)
      :look(seat) if clients.get(seat) is some(some(to)) =>
        mail.push(Message { to, text: @look(to) })
      :preview(level) => mail.push(Message { to: 0, text: @preview(level) })
      :leave(seat) if clients.get(seat) is some(some(id)) => @leave(id, now, edit mail)
      :disconnect(seat) if clients.get(seat) is some(some(id)) => @disconnect(id, now, edit mail)
      :rejoin(seat) => {
        (to, code) = (seat + max_players, "code{seat}")
        if @ending_missed_by(code) is some(text) { mail.push(Message { to, text }) }
        _ = @rejoin(to, code, now, edit mail)
      }
      :wait(_) => {
        @end_waits(now, edit mail)
        @enforce_clock(now, edit mail)
      }
      else => {}  // Nobody is in that seat.
    }
  } catch refusal {
    mail.push(Message {
      to: 0,
      text: match refusal {
        Refusal(reason) => reason.advice
        game.Illegal(reason) => reason.advice
      },
    })
  }

  mail
}

// Takes the same steps in two worlds where the first say differs, and so may later ones. Both have
// to send the same, right up to the news that the river has moved, which needs every say to be in.
fn expect_secret_kept(take here: Room, steps: [Meanwhile], start: MonotonicTime) {
  var there = copy here, now = start
  speakers = here.movers()
  round = here.running().round
  var spoken = Set<Text>()
  first: Meanwhile = :say(speakers[0], -1, 1)
  for step in [first] + steps + [Meanwhile.wait(true)] {
    if step is :wait(is_too_long) {
      now += if is_too_long { turn_time } else { 1s }
    }

    (sent_here, sent_there) = (here.take_step(step, true, now), there.take_step(step, false, now))
    reveal_at = sent_here.find_where(message => message.text.starts_with("The river "))
    secret_mail = sent_here[..reveal_at else sent_here.size]
    for message in secret_mail {
      if message.text.strip_suffix(" has had a say.\n") is some(name) { spoken.add(name) }
    }

    if reveal_at is some(at) {
      expect sent_there[..at] == secret_mail
      expect spoken == Set.of(speakers.map(seat => "p{seat}"))
      expect sent_there[at] != sent_here[at]
      return
    }

    expect sent_there == sent_here
    if here.is_deserted() { return }
    if here.is_attended() { continue }

    // Nobody is connected to hear of the says of those who have left or run out of time.
    for seat in speakers {
      if here.players[seat].presence is :left or now >= start + 2m { spoken.add("p{seat}") }
    }

    is_every_say_in = spoken.size == speakers.size
    expect is_every_say_in == (here.running().round > round)
    if is_every_say_in { return }
  }

  panic("the clock didn't end the says")
}

test "nothing that happens before the last say gives an earlier one away" (
  seed: Seed,
  players: PlayerCount,
  round: Round,
  steps: List<Meanwhile>,
) {
  now = Clock.monotonic()
  expect_secret_kept(room_at_says(seed, players, round, now), steps, now)
}

test "a say stays secret through any two of leaving, rejoining, looking and running out of time" {
  now = Clock.monotonic()
  room = room_at_says(7, 4, season.rounds, now)
  expect room.movers().size == 3
  var choices: List<Meanwhile> = [:wait(false), :wait(true)]
  for seat in 0..4 {
    choices += [:leave(seat), :disconnect(seat), :rejoin(seat), :look(seat), :say(seat, 1, 0)]
  }

  for first in choices {
    for second in choices { expect_secret_kept(room, [first, second], now) }
  }
}

test "the last say can come in with nobody connected, and then the river moves unheard" {
  now = Clock.monotonic()
  var room = room_at_says(0, 2, 1, now), mail = List<Message>()
  expect_secret_kept(room, [:disconnect(0), :leave(1), :rejoin(0)], now)

  expect room.movers() == [0, 1]
  room.play(0, :say(1), now, edit mail)
  room.disconnect(0, now, edit mail)
  expect room.movers() == [1]

  mail.clear()
  room.leave(1, now, edit mail)
  expect mail.is_empty() and room.running().round == 2 and room.running().level == 4
}

type Client = Int where 0 <= it < 5

type Step =
  | join(Client)
  | leave(Client)
  | disconnect(Client)
  | rejoin(Client, owner: Client)
  | move(Client)
  | add(Client)
  | remove(Client)
  | start
  | wait(is_whole_turn: Bool)

test "whoever comes and goes, the turn is with someone who is there or may come back" (
  has_computer: Bool,
  is_started: Bool,
  steps: List<Step>,
) {
  var now = Clock.monotonic()
  var names = people(3)
  if has_computer { names.push("flip") }
  var room = if is_started { started_room(names, now) } else { seated_room(names, now) }
  var cut_off_at = Map<Text, MonotonicTime>()
  for step in steps {
    var mail = List<Message>()
    seated = room.players.filter_map(player => player.client())
    {
      match step {
        :join(id) if not seated.has(id) => room.join(id, "p{id}", "code{id}", now, edit mail)
        :rejoin(id, owner) if not seated.has(id) => {
          _ = room.rejoin(id, "code{owner}", now, edit mail)
          _ = cut_off_at.swap_remove("p{owner}")
        }
        :disconnect(id) if seated.has(id) => {
          cut_off_at[room.names()[room.seat_of(id)]] = now
          room.disconnect(id, now, edit mail)
        }
        :leave(id) if seated.has(id) => room.leave(id, now, edit mail)
        :move(id) if seated.has(id) =>
          room.play(id, room.season?.game.default_move() else :stay, now, edit mail)
        :add(id) => room.add_computer("p{id}", now, edit mail)
        :remove(id) => room.remove_computer("p{id}", edit mail)
        :start => room.start(7, random.new(1), now, edit mail)
        else => {}  // The lobby refuses the rest.
      }
    } catch _ {
      expect mail.is_empty()
    }

    if room.is_deserted() { return }
    if step is :wait(is_whole_turn) {
      now += if is_whole_turn { turn_time } else { 1m }
      room.end_waits(now, edit mail)
      if room.is_deserted() { return }
      room.enforce_clock(now, edit mail)
    }

    expect mail.all(message => room.players.any(player => player.client() == message.to))
    if room.season is none {
      expect room.players.all(player => (player.client() is none) == (player.code is none))
      cut_off_at = Map()
      continue
    }

    cut_off_at.retain((_, time) => now - time < 2m)
    expect room.players.all(
      player => (player.presence is :cut_off(_)) == cut_off_at.has(player.name)
    )
    expect room.movers().size > 0
    expect room.movers()
      .all(seat => room.players[seat].client() is not none or cut_off_at.has(room.names()[seat]))
    expect room.is_overdue(now + turn_time) and not room.is_overdue(now)
  }
}
