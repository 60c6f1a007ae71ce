import ./helpers { model_steps }

// The start of a round, in which seat 0 drafts first. Only this module's tests may fill in a Game,
// so helpers.tests sets up its positions with this too.
pub fn position(
  take floor: Forest,
  squares: [Square],
  fish: Fish,
  offer: [Card],
  round: Round = 1,
  level: Level = 6,
) -> Game {
  seats: List<Seat> = List.filled_by(squares.size, seat => seat)
  Game {
    floor,
    dolphins: squares.map(square => Dolphin { square }),
    fish,
    fish_arrived: fish.sum(),
    level,
    round,
    offer: offer.map(card => some(card)),
    order: seats,
    waiting: seats,
    luck: random.new(0),
  }
}

// The top row is a river (a1, b1), a bank (c1), a hollow (d1, e1) and a shallow (f1). The rest is
// high ground, apart from l9. Shoals arrive at a1 and l9, so the hollow holds only its 11 fish.
fn small_game(squares: [Square], offer: [Card]) -> Game {
  var heights: forest.Heights = [7; square_count]
  for square, height in [0, 0, 4, 1, 2, 3] { heights[square] = height }
  heights[square_count - 1] = 1
  var fish: Fish = [0; square_count]
  fish[3] = 11
  floor = Forest { seed: 0, heights, river: [0], hollows: [square_count - 1] }
  position(floor, squares, fish, offer)
}

// Seat 0 holds a swim of 4, and seat 1 a say of 2. The river is at 6, and will fall to 3 by itself.
fn drafted_game(squares: [Square]) -> Game {
  var game = small_game(squares, [:swim(4), :river(2), :river(1)])
  _ = game.play(0, :draft(1))
  _ = game.play(1, :draft(2))
  game
}

fn Game.play_defaults(edit self, count: Int) -> List<Event> {
  var events = List<Event>()
  for _ in 0..count { events = @play(@waiting[0], @default_move()) }
  events
}

test "cards are drafted in turn, and each only once" {
  var game = small_game([0, 0], [:swim(4), :river(2), :river(1)])
  expect game.play(1, :draft(1)) fails :not_your_turn
  expect game.play(0, :stay) fails :wrong_phase
  expect game.play(0, :draft(2)) == [:drafted(0, :river(2))]
  expect game.play(1, :draft(each(0, 2, 4, Int.min_value()))) fails :no_such_card
  expect game.play(1, :draft(3)) == [:drafted(1, :river(1))]
  expect game.phase == :swim and game.outlook() == (1, 6)
}

test "a swim that's refused says why" {
  var game = drafted_game([0, 0])
  expect game.play(0, :swim(6)) fails :dry_square
  expect game.play(0, :swim(square_count - 1)) fails :no_waterway
  expect game.play(0, :swim(5)) fails :too_far
  expect game.play(0, :swim(4)) == [:swam(0, 0, 4)]
  expect game.play(1, :swim(4)) fails :too_far
  expect game.play(1, :swim(3)) == [:swam(1, 0, 3)]
}

test "a say decides whether a hollow is shared or cut off" {
  (amount, level, catches) = each((1, 4, [0, 11]), (2, 5, [5, 5]))
  var game = drafted_game([0, 3])
  _ = game.play_defaults(2)
  expect game.play(0, :say(0)) fails :not_your_turn
  expect game.play(1, :say(each(3, -3, Int.min_value()))) fails :say_too_large
  events = game.play(1, :say(amount))
  expect events[1] == :river_moved(6, 3, [Say { seat: 1, amount }], level)
  expect game.dolphins.map(dolphin => dolphin.caught) == catches
  expect game.round == 2 and game.phase == :draft
}

test "a stranded dolphin misses the hunt, drafts first, and is carried in place of its swim" {
  var game = drafted_game([3, 5])
  _ = game.play_defaults(3)
  expect game.is_stranded(1) and not game.is_stranded(0)
  expect game.dolphins.map(dolphin => dolphin.caught) == [11, 0]
  expect game.order == [1, 0]
  expect game.play_defaults(2).has(:carried(1, 0))
  expect game.waiting == [0] and not game.is_stranded(1)
}

test "a round's end leaves the remainder in its pool, and a puddle's fish on their square" {
  (amount, level, left) = each((0, 3, 1), (-2, 1, 11))
  var game = drafted_game([3, 4])
  _ = game.play_defaults(2)
  _ = game.play(1, :say(amount))
  expect game.level == level and game.fish[3] == left
  expect grid.all().filter(square => game.fish[square] > 0) == [0, 3, square_count - 1]
}

test "when everyone is stranded, the round goes straight from the draft to the says" {
  var game = drafted_game([5, 5])
  _ = game.play_defaults(5)
  expect game.round == 2 and game.phase == :say
}

test "default moves finish a season, after which nobody has a turn" (
  seed: u32,
  players: PlayerCount,
) {
  var game = Game(forest.grow(seed), players, random.new(seed)), events = List<Event>()
  while game.phase is not :over { events += game.play_defaults(1) }
  expect events.count(event => event is :hunted(_)) == season.rounds
  expect events.last() == :season_ended
  expect game.leaders().size == players  // They all stayed in the river together.
  for seat in 0..players { expect game.play(seat, :stay) fails :not_your_turn }
}

// Tries random moves of the right kind until one is accepted, and checks each answer to a swim.
fn Game.play_at_random(edit self, edit rng: random.Rng, edit said: Int) -> List<Event> {
  loop {
    seat = rng.choice(@waiting) else panic("somebody is always to move")
    move: Move = match @phase {
      :draft => :draft(rng.between(0, 6))
      :swim => :swim(rng.below(square_count))
      :say | :over => :say(rng.between(-3, 3))
    }

    var is_allowed: Bool? = none
    if move is :swim(end) {
      limit = if @card_of(seat) is :swim(steps) { steps } else { 3 }
      needed = model_steps(@floor, @level, @dolphins[seat].square).get(end)
      is_allowed = seat == @waiting[0] and needed is some(steps) and steps <= limit
    }

    events = @play(seat, move) catch _ {
      expect is_allowed != true
      continue
    }

    expect is_allowed != false
    if move is :say(amount) { said += amount }
    return events
  }
}

test "random seasons agree with a plain model" (seed: u32, players: PlayerCount) {
  floor = forest.grow(seed)
  var game = Game(floor, players, random.new(seed)), rng = random.stream(seed, 1)
  for natural in [3, 6, 4, 7, 3, 6, 2] {
    start = copy game
    expect start.order.map(seat => start.dolphins[seat].caught).is_sorted()
    var said = 0, outlook = game.outlook()
    while game.round == start.round and game.phase is not :over {
      expect game.level == start.level and game.fish == start.fish
      outlook = game.outlook()
      _ = game.play_at_random(edit rng, edit said)
    }

    expect game.level == (natural + said).clamp(1, 7)
    expect outlook.0 <= game.level <= outlook.1
    for seat, dolphin in game.dolphins {
      pool = model_steps(floor, game.level, dolphin.square)
      hunters = game.dolphins.count(other => pool.has(other.square))
      share = if pool.is_empty() {
        0
      } else {
        pool.keys().sum(square => start.fish[square]) / hunters
      }

      expect dolphin.caught == start.dolphins[seat].caught + share
      expect game.is_stranded(seat) == pool.is_empty()
    }
  }

  expect game.phase == :over
  for seat, dolphin in game.dolphins {
    expect game.leaders().has(seat) == game.dolphins.all(other => other.caught <= dolphin.caught)
  }
}

// The proofs are about the game itself, and players learn of it from these events.
test "the events of a random season add up to what really happened" (
  seed: u32,
  players: PlayerCount,
) {
  var game = Game(forest.grow(seed), players, random.new(seed)), rng = random.stream(seed, 1)
  var told = copy game.dolphins, level = game.level, round = 1, said = 0
  var speakers = List<Seat>(), is_over = false
  expect told.all(
    dolphin => dolphin.square == told[0].square and game.floor.river.has(dolphin.square)
  )
  while not is_over {
    fish = copy game.fish
    for event in game.play_at_random(edit rng, edit said) {
      match event {
        :drafted(seat, card) => told[seat].card = card
        :carried(seat, square) => told[seat].square = square
        :swam(seat, start, end) => expect replace(edit told[seat].square, end) == start
        :had_say(seat) => speakers.push(seat)
        :river_moved(before, natural, says, after) => {
          expect before == level and natural == [3, 6, 4, 7, 3, 6, 2][round - 1]
          expect says.map(say => say.seat) == speakers and says.sum(say => say.amount) == said
          (level, speakers, said) = (after, [], 0)
        }
        :hunted(hauls) => for seat, haul in hauls {
          pool = model_steps(game.floor, level, told[seat].square)
          expect haul.found == pool.keys().sum(square => fish[square])
          expect haul.hunters == told.count(dolphin => pool.has(dolphin.square))
          told[seat].caught += haul.caught
        }
        :round_began => {
          round += 1
          for edit dolphin in told { dolphin.card = none }
        }
        :season_ended => is_over = true
      }
    }

    expect (told, level, round, is_over)
      == (game.dolphins, game.level, game.round, game.phase is :over)
  }
}

test "luck, and not the seat, decides who goes first among equal catches" {
  firsts = List.filled_by(40, luck => Game(forest.grow(7), 4, random.new(luck)).order[0])
  expect Set.of(firsts).size == 4
}
