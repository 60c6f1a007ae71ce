import random
import ./forest
import ./game { Move, PlayerCount, Say }
import ./helpers { opening }

const players: List<Text> = ["ann", "bob"]

fn told(happened: Event) -> Text { event(happened, opening(), players) }

expect told(:swam(1, 0, 13)) == "bob swims from a1 to b2.\n"
expect told(:swam(1, 13, 13)) == "bob stays at b2.\n"

test "the river's move shows every say" {
  says: List<Say> = [Say { seat: 1, amount: 2 }, Say { seat: 0, amount: -1 }]
  expect told(:river_moved(6, 3, says, 4))
    == "The river falls to 4 (3 by itself, bob +2, ann -1).\n"
}

test "a hunt shows how each catch was worked out" {
  shared = Haul { found: 11, hunters: 2, caught: 5 }
  stranded = Haul { found: 0, hunters: 0, caught: 0 }
  expect told(:hunted([shared, stranded])) == """
    ann shares a pool, and catches 5 (11 fish among 2, 1 left).
    bob is stranded, and catches nothing.

    """
}

test "cards keep their numbers, and a swimmer is told which heights are safe" {
  var game = opening()
  [first, second] = game.order else panic("two are playing")
  _ = game.play(first, :draft(2))
  expect prompt(game, second, players)
    == "Cards:  [1] swim 14  [3] river 1\n> Draft a card: take NUMBER\n"
  expect prompt(game, first, players).ends_with("Waiting for {players[second]}.\n")
  _ = game.play(second, :draft(1))
  expect prompt(game, first, players)
    .contains("The river will end at 2 to 4, so only heights below 2 are safe.\n")
}

expect told(:carried(0, 13)) == "Fishers carry ann to the river at b2.\n"

expect told(:river_moved(6, 6, [Say { seat: 0, amount: 0 }], 6))
  == "The river stays at 6 (6 by itself, ann 0).\n"

expect told(:river_moved(3, 6, [Say { seat: 0, amount: 2 }], 7))
  == "The river rises to 7 (6 by itself, ann +2).\n"

test "the scores name the largest catch as the winner, and a tie is shared" {
  expect told(:season_ended).ends_with("ann and bob share the win!\n")

  // Whoever drafts first takes the long swim, and has the 9 fish at h3 while the other has 2.
  var game = opening()
  [first, second] = game.order else panic("two are playing")
  h3 = grid.at(7, 2)
  moves: List<(Seat, Move)> = [
    (first, :draft(1)),
    (second, :draft(2)),
    (first, :swim(h3)),
    (second, :stay),
    (second, :say(0)),
  ]
  for (seat, move) in moves { _ = game.play(seat, move) }

  for names in [players, players.reversed()] {
    expect event(:season_ended, game, names).ends_with("""
      {names[first]} caught 9 fish.
      {names[second]} caught 2 fish.
      {names[first]} wins!

      """)
  }
}

// Reads the board as a player would, and compares it with the game.
fn expect_true_board(game: Game, names: [Text]) {
  shown = board(game, names)
  rows = shown.lines().filter(line => line.ends_with("|"))
  for square in grid.all() {
    cell = rows[square / 12][3 + 6 * (square % 12)..][..6]
    height = game.floor.heights[square]
    fill = if height < game.level { "~" } else { " " }
    here = game.seats().filter(seat => game.dolphins[seat].square == square)
    mark = match here {
      [] => fill
      [seat] => "ABCD"[seat..seat + 1]
      else => "&"
    }

    fish = if game.fish[square] > 0 { "*{game.fish[square]}" } else { "" }
    expect cell == "{height}{mark}{fish}{fill.repeat(4 - fish.size)}"
  }

  pools = shown.lines().filter(line => line.starts_with("Pool ") or line.starts_with("The river:"))
  for seat, dolphin in game.dolphins {
    letter = "ABCD"[seat..seat + 1]
    expect shown.contains(
      "{letter} is {names[seat]}, at {grid.name(dolphin.square)} with {dolphin.caught} fish"
    )
    listed = pools.filter(line => line.contains(", {letter}"))
    expect listed.size == if game.is_stranded(seat) { 0 } else { 1 }
    pool = water.pool_at(game.wet(), dolphin.square)
    expect listed.all(line => line.contains(": {hunt.count_fish(pool, game.fish)} fish"))
  }
}

// Returns a move that the prompt offers, which is as far as the card goes for a say.
fn offered_move(game: Game, seat: Seat, asked: Str, edit rng: random.Rng) -> Move {
  if game.phase is :draft {
    numbers =
      asked.words().filter_map(word => (try word.strip_prefix("[")).trim_suffix("]").to_int())
    expect numbers.size == game.waiting.size + 1
    return :draft(rng.choice(numbers) else panic("a card is spare"))
  }

  card = game.card_of(seat)
  if game.phase is :say {
    expect asked.ends_with("from -{card.say()} to +{card.say()}\n")
    return :say(if rng.below(2) == 0 { -card.say() } else { card.say() })
  }

  expect asked.contains("at {grid.name(game.dolphins[seat].square)}, with {card.steps()} steps")
  reach = game.reach(seat)
  :swim(rng.choice(grid.all().filter(square => reach[square])) else panic("a swimmer is in water"))
}

test "all season, the board is true and only those whose turn it is are asked to move" (
  seed: u32,
  count: PlayerCount,
) {
  names: List<Text> = List.filled_by(count, seat => "p{seat}")
  var game = Game(forest.grow(seed), count, random.new(seed)), rng = random.stream(seed, 1)
  while game.waiting.first() is some(mover) {
    if game.phase is :draft and game.waiting.size == count { expect_true_board(game, names) }
    prompts = game.seats().map(seat => prompt(game, seat, names))
    for seat, asked in prompts { expect asked.contains("> ") == game.is_turn_of(seat) }
    _ = game.play(mover, offered_move(game, mover, prompts[mover], edit rng))
  }

  expect_true_board(game, names)
}
