// The terms that the game's claims are written in. None of this runs, and it mustn't share code
// with the rules that it checks, or one slip would change both.
part of game

// A move has to be made in turn, and be of the kind that the phase is for.
pub spec fn is_legal(game: Game, seat: Int, move: Move) -> Bool {
  dolphin = game.dolphins.get(seat) else return false
  is_next = game.waiting.first() == seat
  match move {
    :draft(number) =>
      game.phase is :draft and is_next and game.offer.get(number - 1) is some(some(_))
    :swim(end) => game.phase is :swim
      and is_next
      and dolphin.card is some(card)
      and can_swim(game.wet(), dolphin.square, end, card.steps())
    :stay => game.phase is :swim and is_next
    :say(amount) =>
      game.phase is :say and game.waiting.has(seat) and is_within(amount, dolphin.card)
  }
}

// What rules.txt promises a player who runs out of time: to pass over no card, to stay and
// to say 0.
pub spec fn is_default(game: Game, move: Move) -> Bool {
  match move {
    :draft(number) => every i in 0..game.offer.size { i + 1 >= number or game.offer[i] is none }
    :swim(_) => false
    :stay => true
    :say(amount) => amount == 0
  }
}

spec fn is_within(amount: Int, card: Card?) -> Bool {
  card is some(held) and -held.say() <= amount <= held.say()
}

spec fn ends_round(before: Game, after: Game) -> Bool {
  after.round != before.round or after.phase is :over
}

// Where a round leaves the river, when its says add up to `total`.
pub spec fn due_level(round: Round, total: Int) -> Int {
  min(max(season.natural_level(round) + total, 1), 7)
}

// The fish that `shoals` bring to one square.
spec fn arrivals(shoals: [Shoal], square: Int) -> Int {
  shoals.sum(shoal => if shoal.square == square { shoal.fish } else { 0 })
}

// Whether `after` holds just the fish that were `left` by a hunt, and any new round's shoals.
spec fn is_restocked(left: Fish, after: Game) -> Bool {
  every square in 0..square_count {
    after.fish[square]
      == left[square] + if after.phase is :over { 0 } else { arrivals(after.shoals, square) }
  }
}

spec fn says_after(before: Game, seat: Seat, move: Move) -> [Say] {
  if move is :say(amount) { before.says + [Say { seat, amount }] } else { before.says }
}

spec fn offer_after(before: Game, move: Move) -> [Card?] {
  if move is :draft(number) and 1 <= number <= before.offer.size {
    before.offer.with_item_at(number - 1, none)
  } else {
    before.offer
  }
}

// The card that `other` holds once a move has been made.
spec fn card_after(before: Game, seat: Int, move: Move, other: Int) -> Card? {
  if other == seat and move is :draft(number) { return try before.offer.get(number - 1) }
  (try before.dolphins.get(other)).card
}

// Nobody holds a card, there's one on offer for each player and one more, and the smallest catch
// goes first.
spec fn is_round_start(game: Game) -> Bool {
  game.phase is :draft
    and game.waiting == game.order
    and game.dolphins.all(dolphin => dolphin.card is none)
    and game.offer.size == game.dolphins.size + 1
    and game.offer.all(card => card is not none)
    and every j in 0..game.order.size {
      every i in 0..j {
        (game.dolphins.get(game.order[i])?.caught else 0)
          <= (game.dolphins.get(game.order[j])?.caught else 0)
      }
    }
}

// Whether the same round goes on, in `phase`, with these seats yet to move.
spec fn goes_on(before: Game, after: Game, phase: Phase, waiting: [Seat]) -> Bool {
  after.round == before.round
    and after.order == before.order
    and after.phase == phase
    and after.waiting == waiting
}

// Those whose dolphins are in the water, in the order of play.
spec fn swimmers(game: Game) -> [Seat] { marked(game.order, in_water(game)) }

spec fn in_water(game: Game) -> [Bool] {
  game.dolphins.map(dolphin => game.floor.heights[dolphin.square] < game.level)
}

spec fn marked(seats: [Seat], marks: [Bool]) -> [Seat] {
  seats.filter(seat => marks.get(seat) == true)
}

// Those who hold a river card.
spec fn speakers(game: Game) -> [Seat] {
  game.order.filter(seat => game.dolphins.get(seat)?.card is some(card) and card.say() > 0)
}

// The same, once a move has been made.
spec fn speakers_after(before: Game, seat: Int, move: Move) -> [Seat] {
  before.order.filter(
    other => card_after(before, seat, move, other) is some(card) and card.say() > 0
  )
}

// A season ends after its seventh round, and no sooner.
spec fn is_next_round(before: Game, after: Game) -> Bool {
  if before.round < 7 {
    after.round == before.round + 1 and is_round_start(after)
  } else {
    after.round == 7 and after.phase is :over and after.waiting.is_empty()
  }
}

// A round has three phases, and each player moves at most once in each.
pub spec fn most_moves_left(game: Game) -> Int {
  later_phases = match game.phase {
    :draft => 2
    :swim => 1
    :say => 0
    :over => return 0
  }

  game.waiting.size + (later_phases + 3 * (7 - game.round)) * game.dolphins.size
}

// How far the cards in hand could move the river.
spec fn most_said(dolphins: [Dolphin]) -> Int {
  dolphins.sum(dolphin => dolphin.card?.say() else 0)
}

// Whether two games differ in nothing but the says that are in.
pub spec fn differ_in_says(a: Game, b: Game) -> Bool {
  (a.floor, a.dolphins, a.fish, a.fish_arrived) == (b.floor, b.dolphins, b.fish, b.fish_arrived)
    and (a.level, a.round, a.phase) == (b.level, b.round, b.phase)
    and (a.offer, a.order, a.waiting) == (b.offer, b.order, b.waiting)
    and identical(a.luck, b.luck)
}

// Whether two games are the same in all that players are shown. They may differ in the says that
// are in, and in the luck that draws the cards and shoals to come.
pub spec fn look_alike(a: Game, b: Game) -> Bool {
  (a.floor, a.dolphins, a.fish) == (b.floor, b.dolphins, b.fish)
    and (a.level, a.round, a.phase) == (b.level, b.round, b.phase)
    and (a.offer, a.order, a.waiting) == (b.offer, b.order, b.waiting)
}
