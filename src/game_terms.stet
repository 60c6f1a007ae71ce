// The terms that the game's claims are written in. None of this runs, and it mustn't share code
// with the rules that it checks, or one slip would change both.
part of game

// A move has to be made in turn, and be of the kind that the phase is for.
spec fn is_legal(game: Game, seat: Int, move: Move) -> Bool {
  dolphin = game.dolphins.get(seat) else return false
  is_next = game.waiting.first() == seat
  match move {
    :draft(number) =>
      game.phase is :draft and is_next and game.offer.get(number - 1) is some(some(_))
    :swim(end) => game.phase is :swim
      and is_next
      and dolphin.card is some(card)
      and can_swim(game.wet(), dolphin.square, end, card.steps())
    :stay => game.phase is :swim and is_next
    :say(amount) =>
      game.phase is :say and game.waiting.has(seat) and is_within(amount, dolphin.card)
  }
}

spec fn is_within(amount: Int, card: Card?) -> Bool {
  card is some(held) and -held.say() <= amount <= held.say()
}

spec fn ends_round(before: Game, after: Game) -> Bool {
  after.round != before.round or after.phase is :over
}

// Where a round leaves the river, when its says add up to `total`.
spec fn due_level(round: Round, total: Int) -> Int {
  min(max(season.natural_level(round) + total, 1), 7)
}

// The fish that `shoals` bring to one square.
spec fn arrivals(shoals: [Shoal], square: Int) -> Int {
  shoals.sum(shoal => if shoal.square == square { shoal.fish } else { 0 })
}

// Whether `after` holds just the fish that were `left` by a hunt, and any new round's shoals.
spec fn is_restocked(left: Fish, after: Game) -> Bool {
  every square in 0..square_count {
    after.fish[square]
      == left[square] + if after.phase is :over { 0 } else { arrivals(after.shoals, square) }
  }
}
