// The terms that the computer's claims are written in. None of this runs, and it mustn't share code
// with what it checks, or one slip would change both.
part of computer

// Whether a move is this turn's part of the plan that's worth most.
pub spec fn is_best_move(game: Game, seat: Int, move: Move) -> Bool {
  any plan: Plan { is_best_plan(game, seat, plan) and follows(move, plan) }
}

spec fn follows(move: Move, plan: Plan) -> Bool {
  match move {
    :draft(number) => number == plan.number
    :swim(end) => end == plan.square
    :stay => plan.steps == 0
    :say(amount) => amount == plan.say
  }
}

spec fn is_best_plan(game: Game, seat: Int, best: Plan) -> Bool {
  is_plan(game, seat, best) and every other: Plan {
    if is_plan(game, seat, other) {
      due_worth(game, seat, best) > due_worth(game, seat, other)
        or (due_worth(game, seat, best) == due_worth(game, seat, other) and wins_tie(best, other))
    }
  }
}

spec fn wins_tie(a: Plan, b: Plan) -> Bool {
  if a.number != b.number { return a.number < b.number }
  if a.steps != b.steps { return a.steps < b.steps }
  if a.square != b.square { return a.square < b.square }
  if a.say.abs() != b.say.abs() { return a.say.abs() < b.say.abs() }
  a.say <= b.say
}

spec fn is_plan(game: Game, seat: Int, plan: Plan) -> Bool {
  if game.phase is :draft {
    game.offer.get(plan.number - 1) is some(some(card)) and fits_card(game, seat, card, plan)
  } else {
    plan.number == 0
      and game.dolphins.get(seat)?.card is some(card)
      and fits_card(game, seat, card, plan)
  }
}

spec fn fits_card(game: Game, seat: Int, card: Card, plan: Plan) -> Bool {
  dolphin = game.dolphins.get(seat) else return false
  limit = if game.phase is not :say and game.wet()[dolphin.square] { card.steps() } else { 0 }
  -card.say() <= plan.say <= card.say()
    and water.is_fewest(game.wet(), place(game, seat), plan.square, limit, plan.steps)
}

// Where a dolphin is, or will be carried.
spec fn place(game: Game, seat: Int) -> Square {
  square = game.dolphins.get(seat)?.square else 0
  if game.floor.heights[square] < game.level or game.floor.river.is_empty() { return square }
  game.floor.nearest_river(square)
}

spec fn other_seats(game: Game, seat: Int) -> [Int] {
  range_list(0, game.dolphins.size).filter(other => other != seat)
}

spec fn rivals_of(game: Game, seat: Int) -> [Square] {
  other_seats(game, seat).map(other => place(game, other))
}

spec fn sway_of_others(game: Game, seat: Int) -> Int {
  other_seats(game, seat).sum(other => game.dolphins.get(other)?.card?.say() else 0)
}

spec fn due_worth(game: Game, seat: Int, plan: Plan) -> Int {
  most = sway_of_others(game, seat)
  range_list(-most, most + 1)
    .sum(said => lead_at(game, seat, plan.square, due_level(game.round, said + plan.say)))
}

spec fn lead_at(game: Game, seat: Int, square: Square, level: Level) -> Int {
  due_lead(water.flood(game.floor.heights, level), square, rivals_of(game, seat), game.fish)
}

// What a dolphin on `square` would catch, less the most that a rival would, less 3 if it's
// stranded.
spec fn due_lead(wet: Area, square: Square, rivals: [Square], fish: Fish) -> Int {
  everyone = rivals + [square]
  fair_share(wet, square, everyone, fish)
    - most_of(rivals.map(rival => fair_share(wet, rival, everyone, fish)))
    - if wet[square] { 0 } else { 3 }
}

spec fn most_of(catches: [Int]) -> Int {
  claim every caught in catches { caught <= result }
  claim result == 0 or catches.has(result)

  last = catches.last() else return 0
  max(most_of(catches[..catches.size - 1]), last)
}
