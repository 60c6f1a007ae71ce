import random
import ./forest
import ./game { PlayerCount }
import ./helpers { in_forest_7, model_steps, square_named }

// Makes each move for whoever is next.
fn after(take game: Game, moves: [Move]) -> Game {
  for move in moves { _ = game.play(game.waiting[0], move) }
  game
}

// The square, the say and the worth of the plan that the computer prefers.
fn preferred(game: Game, seat: Seat) -> (Text, Int, Int) {
  plan = best_plan(game, seat)
  (grid.name(plan.square), plan.say, Forecast(game, seat).worth(plan))
}

fn worth_at(game: Game, seat: Seat, name: Str, say: Int) -> Int {
  Forecast(game, seat).worth(Plan { number: 0, square: square_named(name), steps: 0, say })
}

test "the computer takes a long swim, and goes to the best hollow that it reaches" {
  expect choose_move(in_forest_7(), 0) == :draft(1)
  expect preferred(in_forest_7(), 0) == ("j1", 0, 10)
  drafted = after(in_forest_7(), [:draft(1), :draft(2)])
  expect choose_move(drafted, 0) == :swim(square_named("j1"))
  expect worth_at(drafted, 0, "j1", 0) == 30 and worth_at(drafted, 0, "h3", 0) == 21

  shorter = in_forest_7([:swim(9), :river(1), :river(2)])
  expect choose_move(shorter, 0) == :draft(1)
  expect choose_move(after(shorter, [:draft(1), :draft(2)]), 0) == :swim(square_named("h3"))
}

test "among plans of equal worth, the computer takes the first card, stays and says 0" {
  var game = after(in_forest_7(), [:draft(1)])
  expect choose_move(game, 1) == :draft(2) and preferred(game, 1) == ("f5", 0, 0)
  game = after(game, [:draft(2), :swim(square_named("h9"))])
  expect choose_move(game, 1) == :stay
  game = after(game, [:stay])
  expect choose_move(game, 1) == :say(0)
  expect worth_at(game, 1, "f5", each(-1, 0, 1)) == -4
}

test "the computer lowers the river to strand a rival" {
  var game = after(in_forest_7([:swim(10), :river(2), :river(2)]), [:draft(1)])
  expect choose_move(game, 1) == :draft(2)
  game = after(game, [:draft(2), :swim(square_named("h9"))])
  expect choose_move(game, 1) == :stay
  game = after(game, [:stay])
  expect choose_move(game, 1) == :say(-2) and preferred(game, 1) == ("f5", -2, 2)
}

test "a stranded computer plans from where it will be carried" {
  stock: List<(Str, Size)> = [("j1", 12), ("h9", 6), ("b5", 2)]
  var game = in_forest_7(round: 2, level: 3, squares: ["h7", "h3"], stock: stock)
  expect choose_move(game, 0) == :draft(3) and preferred(game, 0) == ("h6", -2, 2)
  game = after(game, [:draft(3)])
  expect game.play(1, :draft(1)).has(:carried(0, square_named("h6")))
  expect game.phase == :swim and game.waiting == [1]
}

// A plain model of how the computer chooses, written from the rules. It calls none of its code.
data ModelPlan { worth: Int, number: Int, steps: Int, square: Square, say: Int }

fn model_lead(game: Game, seat: Int, squares: [Int], level: Int) -> Int {
  var catches: List<Int> = squares.map(start => {
    pool = model_steps(game.floor, level, start)
    hunters = squares.count(square => pool.has(square))
    if hunters == 0 { 0 } else { pool.keys().sum(square => game.fish[square]) / hunters }
  })

  own = catches.remove(seat)
  is_dry = game.floor.heights[squares[seat]] >= level
  own - catches.sorted()[catches.size - 1] - if is_dry { 3 } else { 0 }
}

fn model_square(game: Game, square: Int) -> Int {
  if game.floor.heights[square] < game.level { return square }
  game.floor.river.sorted_by(to => (to % 12 - square % 12).abs() + (to / 12 - square / 12).abs())[0]
}

fn model_plans(game: Game, seat: Int) -> List<ModelPlan> {
  var squares: List<Int> = game.dolphins.map(dolphin => model_square(game, dolphin.square))
  start = squares[seat]
  has_swim = game.phase is not :say and start == game.dolphins[seat].square
  var most = 0
  for other, dolphin in game.dolphins {
    if other != seat and dolphin.card is some(:river(size)) { most += size }
  }

  choices: List<Card?> = if game.phase is :draft { game.offer } else { [game.dolphins[seat].card] }
  var found = List<ModelPlan>(), leads = Map<(Int, Int), Int>()
  for i, choice in choices {
    card = choice else continue
    (limit, size): (Int, Int) = match card {
      :swim(steps) => (steps, 0)
      :river(say) => (3, say)
    }

    for square, steps in model_steps(game.floor, game.level, start) {
      if steps > limit or (steps > 0 and not has_swim) { continue }
      squares[seat] = square
      for say in -size..=size {
        var worth = 0
        for total in -most..=most {
          level = ([3, 6, 4, 7, 3, 6, 2][game.round - 1] + total + say).clamp(1, 7)
          worth += leads.get_or_insert_by(
            (square, level),
            () => model_lead(game, seat, squares, level),
          )
        }

        found.push(ModelPlan { worth, number: i + 1, steps, square, say })
      }
    }
  }

  found
}

// The move that each plan calls for, with the best plan's first.
fn model_moves(game: Game, seat: Int) -> List<Move> {
  // Sorts are stable, so the last one here counts most.
  ranked = model_plans(game, seat)
    .sorted_by(plan => plan.say)
    .sorted_by(plan => plan.say.abs())
    .sorted_by(plan => plan.square)
    .sorted_by(plan => plan.steps)
    .sorted_by(plan => plan.number)
    .sorted_by(plan => -plan.worth)
  ranked.map(plan => match game.phase {
    :draft => Move.draft(plan.number)
    :say => Move.say(plan.say)
    else => if plan.square == game.dolphins[seat].square {
      Move.stay
    } else {
      Move.swim(plan.square)
    }
  })
}

// Half of the moves are random, so that the computer also meets positions that it would avoid.
test "all season, the computer chooses as a plain model does" (seed: u32, players: PlayerCount) {
  set_time_limit(120s)
  var game = Game(forest.grow(seed), players, random.new(seed)), rng = random.stream(seed, 1)
  while rng.choice(game.seats().filter(seat => game.is_turn_of(seat))) is some(mover) {
    move = choose_move(game, mover)
    ranked = model_moves(game, mover)
    expect move == ranked[0]
    _ = game.play(mover, if rng.below(2) == 0 { move } else { ranked[rng.below(ranked.size)] })
  }

  expect game.phase == :over
}
