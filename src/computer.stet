// How the computer chooses a move. It weighs every plan for the rest of the round, going only by
// what every player can see.
part computer_terms, computer_proofs

import ./cards { Card }
import ./game { Game, Move, Seat, due_level, is_legal }
import ./grid { Square, square_count }
import ./hunt { Fish, fair_share }
import ./season
import ./water { Area, Level }

const stranding_cost = 3

// `number` is that of the card to draft, or 0 once the draft is over.
data Plan { number: Int, square: Square, steps: Size, say: Int }

// The lead that the dolphin would have on each square, at one level of the river.
type Leads = [Int; square_count]

// What the computer expects of this round. `leads` has an item for each level, from the lowest, and
// the others' says could move the river by as much as `sway`.
data Forecast { round: season.Round, sway: Int, leads: List<Leads> }

pub fn choose_move(game: Game, seat: Seat) -> Move {
  require game.is_turn_of(seat)
  claim is_legal(game, seat, result)
  claim is_best_move(game, seat, result)

  plan = best_plan(game, seat)
  match game.phase {
    :draft => :draft(plan.number)
    :swim => if plan.steps == 0 { :stay } else { :swim(plan.square) }
    :say => :say(plan.say)
    :over => panic("nobody has a turn once the season is over")
  }
}

fn best_plan(game: Game, seat: Seat) -> Plan {
  claim is_best_plan(game, seat, result)

  forecast = Forecast(game, seat)
  all_plans = plans(game, seat)
  prove every plan: Plan {
    range_list(-forecast.sway, forecast.sway + 1).sum(said => forecast_lead(forecast, plan, said))
      == due_worth(game, seat, plan)
  } by {
    forecast_gives_worth(game, seat, forecast, plan)
  }

  all_plans.min_by(
    plan => (-forecast.worth(plan), plan.number, plan.steps, plan.square, plan.say.abs(), plan.say)
  ) else panic("a dolphin can always stay where it is")
}

fn plans(game: Game, seat: Seat) -> List<Plan> {
  claim every plan: Plan { result.has(plan) == is_plan(game, seat, plan) }

  if game.phase is not :draft { return plans_with(game, seat, game.card_of(seat), 0) }
  var found = List<Plan>()
  for i, slot in game.offer {
    invariant every plan: Plan {
      found.has(plan) == (plan.number <= i and is_plan(game, seat, plan))
    }

    if slot is some(card) { found += plans_with(game, seat, card, i + 1) }
  }

  found
}

fn plans_with(game: Game, seat: Seat, card: Card, number: Int) -> List<Plan> {
  claim every plan: Plan {
    result.has(plan) == (plan.number == number and fits_card(game, seat, card, plan))
  }

  most_steps = if game.phase is :say or game.is_stranded(seat) { 0 } else { card.steps() }
  (wet, start) = (game.wet(), supposed_square(game, seat))
  fewest = water.fewest_steps(wet, start, most_steps)
  prove every plan: Plan {
    water.is_fewest(wet, start, plan.square, most_steps, plan.steps)
      == (fewest[plan.square] == plan.steps)
  } by {
    water.fewest_is_unique(wet, start, plan.square, most_steps, plan.steps, fewest[plan.square])
  }

  var found = List<Plan>()
  for square in 0..square_count {
    invariant every plan: Plan {
      found.has(plan)
        == (plan.number == number
          and plan.square < square
          and fewest[plan.square] == plan.steps
          and -card.say() <= plan.say <= card.say())
    }

    steps = fewest[square] else continue
    spec earlier = found
    for say in -card.say()..card.say() + 1 {
      invariant every plan: Plan {
        found.has(plan)
          == (earlier.has(plan)
            or (plan.number == number
              and plan.square == square
              and plan.steps == steps
              and -card.say() <= plan.say < say))
      }

      found.push(Plan { number, square, steps, say })
    }
  }

  found
}

// A stranded dolphin counts as being where it will be carried.
fn supposed_square(game: Game, seat: Seat) -> Square {
  claim result == place(game, seat)

  square = game.dolphins[seat].square
  if game.is_stranded(seat) { game.floor.nearest_river(square) } else { square }
}

fn Forecast.new(game: Game, seat: Seat) -> Forecast {
  claim is_forecast(game, seat, result)

  others = game.seats().filter(other => other != seat)
  rivals: List<Square> = others.map(other => supposed_square(game, other))
  prove others == other_seats(game, seat)
  prove rivals == rivals_of(game, seat)
  Forecast {
    round: game.round,
    sway: others.sum(other => game.dolphins[other].card?.say() else 0),
    leads: List.filled_by(
      water.highest_level,
      i => leads_in(water.flood(game.floor.heights, water.lowest_level + i), rivals, game.fish),
    ),
  }
}

fn Forecast.worth(self, plan: Plan) -> Int {
  claim result == range_list(-@sway, @sway + 1).sum(said => forecast_lead(self, plan, said))

  var total = 0
  for said in -@sway..@sway + 1 {
    invariant total == range_list(-@sway, said).sum(earlier => forecast_lead(self, plan, earlier))

    level = season.level_after(@round, said + plan.say)
    total += @leads[level - water.lowest_level][plan.square]
  }

  total
}

// The lead is the same all over a pool, so each pool is weighed just once.
fn leads_in(wet: Area, rivals: [Square], fish: Fish) -> Leads {
  claim every square in 0..square_count { result[square] == due_lead(wet, square, rivals, fish) }

  hauls = rivals.map(square => hunt.haul_at(wet, square, rivals, fish).caught)
  var leads: Leads = [-largest(hauls) - stranding_cost; square_count]
  prove every square in 0..square_count {
    if not wet[square] { leads[square] == due_lead(wet, square, rivals, fish) }
  } by {
    stranded_lead(wet, square, rivals, hauls, fish)
  }

  var unweighed = wet
  for start in 0..square_count {
    invariant every square in 0..square_count {
      if unweighed[square] {
        wet[square] and square >= start
      } else {
        leads[square] == due_lead(wet, square, rivals, fish)
      }
    }

    if not unweighed[start] { continue }
    pool = water.pool_at(wet, start)
    lead = lead_in(pool, rivals, hauls, fish)
    prove every square in 0..square_count {
      if pool[square] { lead == due_lead(wet, square, rivals, fish) }
    } by {
      lead_all_over_pool(wet, start, pool, square, rivals, hauls, fish)
    }

    proof water.dry_squares_have_no_pool(wet, start)
    for square in 0..square_count {
      if pool[square] {
        leads[square] = lead
        unweighed[square] = false
      }
    }
  }

  leads
}

// The lead of a dolphin that joins a pool. `hauls` has what each rival would catch without it.
fn lead_in(pool: Area, rivals: [Square], hauls: [Size], fish: Fish) -> Int {
  claim result == joined_lead(pool, rivals, hauls, fish)

  share: Size = hunt.count_fish(pool, fish) / (1 + rivals.count(square => pool[square]))
  share - largest(List.filled_by(rivals.size, i => if pool[rivals[i]] { share } else { hauls[i] }))
}

fn largest(hauls: [Size]) -> Size {
  claim result == most_of(hauls)

  hauls.max() else panic("a season has at least two players")
}
