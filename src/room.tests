// Clients 0 to 2 have just started a season.
fn started_room(now: MonotonicTime) -> Room {
  var room = Room(), mail = List<Message>()
  for client in 0..3 { room.join(client, "p{client}", "code{client}", edit mail) }
  room.start(7, random.new(1), now, edit mail)
  room
}

test "what players are shown doesn't depend on a say until all the says are in" {
  now = Clock.monotonic()
  var room = started_room(now), ignored = List<Message>()
  [first, second, third] = room.running().order else panic("three are playing")
  for (client, card) in [(first, 3), (second, 4), (third, 1)] {
    room.play(client, :draft(card), now, edit ignored)
  }

  for client in [first, second, third] { room.play(client, :stay, now, edit ignored) }

  shown = [-1, 0, 1].map(amount => {
    var trial = copy room, mail = List<Message>()
    trial.play(second, :say(amount), now, edit mail)
    expect trial.play(second, :say(0), now, edit mail) fails game.Illegal.not_your_turn
    (mail, [first, second, third].map(client => trial.look(client)), trial.preview(3))
  })

  expect shown[0] == shown[1] and shown[1] == shown[2]
}

type Client = Int where 0 <= it < 5

type Step =
  | join(Client)
  | leave(Client)
  | rejoin(Client, owner: Client)
  | move(Client)
  | start
  | wait

test "whoever comes and goes, the turn is with someone who is there" (steps: List<Step>) {
  var now = Clock.monotonic()
  var room = started_room(now)
  for step in steps {
    var mail = List<Message>()
    seated = room.players.filter_map(player => player.client)
    {
      match step {
        :join(id) if not seated.has(id) => room.join(id, "p{id}", "code{id}", edit mail)
        :rejoin(id, owner) if not seated.has(id) => _ = room.rejoin(id, "code{owner}", edit mail)
        :leave(id) if seated.has(id) => room.leave(id, now, edit mail)
        :move(id) if seated.has(id) =>
          room.play(id, room.game?.default_move() else :stay, now, edit mail)
        :start => room.start(7, random.new(1), now, edit mail)
        else => {}  // The lobby refuses the rest.
      }
    } catch _ {
      expect mail.is_empty()
    }

    if room.is_deserted() { return }
    if step is :wait {
      now += turn_time
      room.enforce_clock(now, edit mail)
    }

    expect mail.all(message => room.players.any(player => player.client == message.to))
    if room.game is none { continue }
    expect room.movers().size > 0
    expect room.movers().all(seat => room.players[seat].client is not none)
    expect room.is_overdue(now + turn_time) and not room.is_overdue(now)
  }
}
