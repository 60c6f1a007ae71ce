// The terms that a room's claims are written in. None of this runs, and it mustn't share code with
// what it checks, or one slip would change both.
part of room

spec fn has_left(players: [Player], seat: Int) -> Bool {
  players.get(seat) is some(player) and player.presence is :left
}

spec fn is_computer(players: [Player], seat: Int) -> Bool {
  players.get(seat) is some(player) and player.presence is :computer
}

spec fn computer_plays(players: [Player], seat: Int) -> Bool {
  is_computer(players, seat) or has_left(players, seat)
}

spec fn is_seat_of(players: [Player], seat: Int, client: ClientId) -> Bool {
  players.get(seat) is some(player) and player.presence == :connected(client)
}

spec fn is_connected(players: [Player], seat: Int) -> Bool {
  players.get(seat) is some(player) and player.presence is :connected(_)
}

// Whether a seat's player has left, or has been cut off for too long by `now`.
spec fn is_gone(players: [Player], seat: Int, now: MonotonicTime) -> Bool {
  player = players.get(seat) else return false
  player.presence is :left or (player.presence is :cut_off(until) and until <= now)
}

// During a season, a player keeps the same seat, and so the same dolphin, and any wait for them is
// unchanged. After it, only one who is connected or a computer has to keep a seat.
spec fn keeps_seat(player: Player, seat: Int, after: Room) -> Bool {
  after.players.get(seat) == player
    or (after.season is none
      and (player.presence is :left | :cut_off(_) or after.players.has(player)))
}

spec fn keeps_seats(before: [Player], after: Room, leaver: ClientId?) -> Bool {
  every seat, player in before {
    keeps_seat(player, seat, after) or (player.presence is :connected(client) and client == leaver)
  }
}

spec fn is_past_deadline(room: Room, now: MonotonicTime) -> Bool {
  room.season is some(timed) and timed.deadline <= now
}

spec fn moves_left(room: Room) -> Int {
  if room.season is some(timed) { game.most_moves_left(timed.game) } else { 0 }
}

// A season never goes back to an earlier phase, or to a player who has moved in this one.
spec fn is_no_earlier(before: Room, after: Room) -> Bool {
  earlier = before.season?.game else return true
  later = after.season?.game else return true
  if later.round != earlier.round { return later.round > earlier.round }
  if later.phase != earlier.phase { return Int(later.phase) > Int(earlier.phase) }
  later.waiting.all(seat => earlier.waiting.has(seat))
}

// Whether the season is over and only connected players and computers have seats, or else it waits
// for no seat that the computer plays.
spec fn waits_only_for_people(room: Room) -> Bool {
  game = room.season?.game
    else return room.players.all(player => player.presence is :connected(_) | :computer)

  game.phase is not :over and every seat in 0..game.dolphins.size {
    not (game.is_turn_of(seat) and computer_plays(room.players, seat))
  }
}

// Whether the turn's two minutes began `now`, unless it's the same turn as `before`.
spec fn has_due_deadline(before: Room, after: Room, now: MonotonicTime) -> Bool {
  later = after.season else return true
  if before.season is some(earlier) and turn_in(earlier.game) == turn_in(later.game) {
    later.deadline == earlier.deadline
  } else {
    later.deadline == now + 2m
  }
}

spec fn is_carried_on(before: Room, after: Room, now: MonotonicTime) -> Bool {
  waits_only_for_people(after) and has_due_deadline(before, after, now)
}

// Whether the game, the seats and the deadline are the same, and all else but the counts of chats.
pub spec fn differs_only_in_talk(before: Room, after: Room) -> Bool {
  identical(after, Room {
    ..before,
    players: after.players,
    newcomers_chats: after.newcomers_chats,
  })
    and after.players.size == before.players.size
    and every seat, player in after.players {
      player == Player { ..before.players[seat], chats: player.chats }
    }
}

spec fn added_to(before: [Message], after: [Message]) -> [Message] {
  after[min(before.size, after.size)..]
}
