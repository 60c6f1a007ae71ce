// Who has each of a room's seats, as players join, leave, are cut off and come back.
part of room

const time_to_come_back = 2m

// Everyone in a room hears of each arrival, so an endless stream of them would overflow an outbox.
// A room counts its joins, but each seat counts its own rejoins, so nobody can use up another's.
const arrival_limit = WindowLimit { n: 20, per: 1m }

// The dolphin of a player who has left stays until the season is over.
type Presence = connected(ClientId) | cut_off(until: MonotonicTime) | left | computer

// Whoever knows the secret `code` can take the seat. A computer dolphin has none.
data Player {
  name: Name,
  presence: Presence,
  code: Text?,
  joined_at: MonotonicTime,
  rejoins: Window = Window(),
  chats: Window = Window(),
}

fn Player.client(self) -> ClientId? {
  if @presence is :connected(client) { client } else { none }
}

fn Player.is_played_by_computer(self) -> Bool { @presence is :left | :computer }

fn Player.is_away(self) -> Bool { @presence is :cut_off(_) | :left }

fn Player.has_code(self, code: Str) -> Bool {
  @code is some(own) and sha256.constant_time_eq(own, code)
}

fn Player.label(self) -> Text {
  if @presence is :computer { "{@name} (computer)" } else { @name }
}

fn Player.is_wait_over(self, now: MonotonicTime) -> Bool {
  @presence is :cut_off(until) and now >= until
}

fn Room.seat_of(self, client: ClientId) -> Seat {
  @players.find_where(player => player.client() == client)
    else panic("the lobby only sends a room its own players")
}

pub fn Room.is_deserted(self) -> Bool {
  claim result == every seat in 0..@players.size { computer_plays(@players, seat) }

  @players.all(player => player.is_played_by_computer())
}

pub fn Room.is_attended(self) -> Bool {
  claim result == any seat in 0..@players.size { is_connected(@players, seat) }

  @players.any(player => player.presence is :connected(_))
}

pub fn Room.has_free_seat(self) -> Bool { @season is none and @players.size < max_players }

pub fn Room.join(
  edit self,
  client: ClientId,
  name: Name,
  code: Str,
  now: MonotonicTime,
  edit mail: List<Message>,
) {
  claim keeps_seats(old @players, self, leaver: none)

  @admit(Player { name, presence: :connected(client), code, joined_at: now }, now, edit mail)
}

pub fn Room.add_computer(edit self, name: Name, now: MonotonicTime, edit mail: List<Message>) {
  claim keeps_seats(old @players, self, leaver: none)

  @admit(Player { name, presence: :computer, code: none, joined_at: now }, now, edit mail)
}

fn Room.admit(edit self, take newcomer: Player, now: MonotonicTime, edit mail: List<Message>) {
  name = newcomer.name
  if @season is not none { fail Refusal.under_way }
  if @players.size >= max_players { fail Refusal.room_full }
  if @players.any(player => player.name == name) { fail Refusal.name_taken }
  if @joins.try_take(arrival_limit, now) is :wait(_) { fail Refusal.too_many_joins }
  @players.push(newcomer)
  @announce("{name} joins. {@seating()}", edit mail)
}

pub fn Room.remove_computer(edit self, name: Name, edit mail: List<Message>) {
  // Nobody loses a seat but the computer dolphin that's named, and that only between seasons.
  claim every seat, before in old @players {
    keeps_seat(before, seat, self)
      or (@season is none and before.presence is :computer and before.name == name)
  }

  if @season is not none { fail Refusal.under_way }
  seat = @players.find_where(player => player.presence is :computer and player.name == name)
    else fail Refusal.no_such_computer
  _ = @players.remove(seat)
  @announce("{name} leaves.\n", edit mail)
}

pub fn Room.leave(edit self, client: ClientId, now: MonotonicTime, edit mail: List<Message>) {
  claim before Game.play(position, seat, made) {
    is_best_move(position, seat, made)
      and (computer_plays(old @players, seat) or is_seat_of(old @players, seat, client))
  }

  claim old @season is none or @is_deserted() or is_carried_on(old self, self, now)
  claim keeps_seats(old @players, self, leaver: client)

  seat = @seat_of(client)
  @mark_as_left(seat, edit mail)
  if @season is none {
    _ = @players.remove(seat)
  } else if not @is_deserted() {
    @carry_on(@turn(), now, edit mail)
  }
}

fn Room.mark_as_left(edit self, seat: Seat, edit mail: List<Message>) {
  @players[seat].presence = :left
  @announce("{@players[seat].name} leaves.\n", edit mail)
  if @season is not none {
    @announce("The computer plays for {@players[seat].name}.\n", edit mail)
  }
}

// The client's connection has ended. During a season, the room waits for them to come back.
pub fn Room.disconnect(edit self, client: ClientId, now: MonotonicTime, edit mail: List<Message>) {
  // Being cut off makes no move, and doesn't wind the clock.
  claim identical(self, Room { ..old self, players: @players })
  claim keeps_seats(old @players, self, leaver: client)

  // The client's seat is held for two minutes from now, with the same code.
  claim if @season is not none {
    any seat, before in old @players {
      before.presence == :connected(client)
        and @players
          == (old @players).with_item_at(seat, Player { ..before, presence: :cut_off(now + 2m) })
    }
  }

  if @season is none { return @leave(client, now, edit mail) }
  seat = @seat_of(client)
  @players[seat].presence = :cut_off(now + time_to_come_back)
  @announce("{@players[seat].name} is cut off, and has two minutes to come back.\n", edit mail)
}

// Returns the client that had the seat until now, since a dead connection can go unnoticed a while.
pub fn Room.rejoin(
  edit self,
  client: ClientId,
  code: Str,
  now: MonotonicTime,
  edit mail: List<Message>,
) -> ClientId? {
  // Coming back makes no move, and doesn't wind the clock.
  claim identical(self, Room { ..old self, players: @players })

  // A seat changes hands only for its own code, and then goes to the client who gave it.
  claim @players.size == (old @players).size
  claim every seat, before in old @players {
    @players[seat].code == before.code
      and (@players[seat].presence == before.presence or (before.code == code and succeeds))
  }

  claim if succeeds {
    @players.any(player => player.code == code and player.presence == :connected(client))
  }

  seat = @players.find_where(player => player.has_code(code)) else fail Refusal.no_such_seat
  if @players[seat].rejoins.try_take(arrival_limit, now) is :wait(_) {
    fail Refusal.too_many_rejoins
  }

  displaced = @players[seat].client()
  @players[seat].presence = :connected(client)
  @announce("{@players[seat].name} is back.\n", edit mail)
  mail.push(Message { to: client, text: @look(client) })
  displaced
}

pub fn Room.is_any_wait_over(self, now: MonotonicTime) -> Bool {
  claim result == any seat in 0..@players.size {
    is_gone(@players, seat, now) and not has_left(@players, seat)
  }

  @players.any(player => player.is_wait_over(now))
}

// Gives up on the players who were cut off, and haven't come back in time.
pub fn Room.end_waits(edit self, now: MonotonicTime, edit mail: List<Message>) {
  claim before Game.play(position, seat, made) {
    is_best_move(position, seat, made)
      and (is_computer(old @players, seat) or is_gone(old @players, seat, now))
  }

  // Exactly those whose time is up leave.
  claim every seat, before in old @players {
    if is_gone(old @players, seat, now) {
      @season is none or has_left(@players, seat)
    } else {
      keeps_seat(before, seat, self)
    }
  }

  claim if (old self).is_any_wait_over(now) {
    @is_deserted() or is_carried_on(old self, self, now)
  } else {
    identical(self, old self)
  }

  // A room that nobody has come back to is deserted.
  claim if (every seat in 0..(old @players).size {
    is_computer(old @players, seat) or is_gone(old @players, seat, now)
  }) {
    @is_deserted()
  }

  if not @is_any_wait_over(now) { return }
  for seat in 0..@players.size {
    if @players[seat].is_wait_over(now) { @mark_as_left(seat, edit mail) }
  }

  if not @is_deserted() { @carry_on(@turn(), now, edit mail) }
}
