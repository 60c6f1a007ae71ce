// Rules that compare one game with another. Nothing calls these: `stet prove` proves them.
part of game

// A swimmer who trusts the outlook is never caught out, whatever the others say. Cards don't change
// after the draft, so this is the outlook that they were shown.
pub fn keeps_to_outlook(take game: Game, seat: Seat, move: Move) -> Bool fails nothing {
  claim result

  if game.phase is :draft { return true }
  var after = copy game
  _ = after.play(seat, move) catch _ { return true }
  (lowest, highest) = game.outlook()
  if after.round == game.round and after.phase is not :over {
    return after.outlook() == (lowest, highest)
  }

  proof says_fit_cards(says_after(game, seat, move), game.dolphins, game.dolphins.size)
  lowest <= after.level <= highest
}

// The says of the first `seats` seats add up to no more than those seats' cards.
proof fn says_fit_cards(says: [Say], dolphins: [Dolphin], seats: Int) {
  require 0 <= seats <= dolphins.size
  require every say in says { is_within(say.amount, dolphins.get(say.seat)?.card) }
  require every seat in 0..dolphins.size { says.count(say => say.seat == seat) <= 1 }
  claim says.sum(say => if say.seat < seats { say.amount } else { 0 }).abs()
    <= most_said(dolphins[..seats])
  decreases seats

  if seats > 0 {
    says_fit_cards(says, dolphins, seats - 1)
    most = dolphins[seats - 1].card?.say() else 0
    one_seat(says, seats - 1, most)
  }
}

// Counting one more seat changes the total by no more than its card.
proof fn one_seat(says: [Say], seat: Int, most: Int) {
  require most >= 0
  require every say in says { say.seat != seat or -most <= say.amount <= most }
  require says.count(say => say.seat == seat) <= 1
  claim (
    says.sum(say => if say.seat < seat + 1 { say.amount } else { 0 })
      - says.sum(say => if say.seat < seat { say.amount } else { 0 })
  ).abs() <= if says.count(say => say.seat == seat) == 0 { 0 } else { most }

  if says.size > 0 { one_seat(says[..says.size - 1], seat, most) }
}
