// How the computer chooses a move. It weighs every plan for the rest of the round, going only by
// what every player can see.
import ./cards { Card }
import ./game { Game, Move, Seat }
import ./grid { Square, square_count }
import ./hunt { Fish }
import ./season
import ./water { Area, Level }

const stranding_cost = 3

// `number` is that of the card to draft, or 0 once the draft is over.
data Plan { number: Int, square: Square, steps: Size, say: Int }

// The lead that the dolphin would have on each square, at one level of the river.
type Leads = [Int; square_count]

// What the computer expects of this round. `leads` has an item for each level, from the lowest, and
// the others' says could move the river by as much as `sway`.
data Forecast { round: season.Round, sway: Int, leads: List<Leads> }

pub fn choose_move(game: Game, seat: Seat) -> Move {
  require game.is_turn_of(seat)

  plan = best_plan(game, seat)
  match game.phase {
    :draft => :draft(plan.number)
    :swim => if plan.steps == 0 { :stay } else { :swim(plan.square) }
    :say => :say(plan.say)
    :over => panic("nobody has a turn once the season is over")
  }
}

fn best_plan(game: Game, seat: Seat) -> Plan {
  forecast = Forecast(game, seat)
  all_plans = plans(game, seat)
  all_plans.min_by(
    plan => (-forecast.worth(plan), plan.number, plan.steps, plan.square, plan.say.abs(), plan.say)
  ) else panic("a dolphin can always stay where it is")
}

fn plans(game: Game, seat: Seat) -> List<Plan> {
  if game.phase is not :draft { return plans_with(game, seat, game.card_of(seat), 0) }
  var found = List<Plan>()
  for i, slot in game.offer {
    if slot is some(card) { found += plans_with(game, seat, card, i + 1) }
  }

  found
}

fn plans_with(game: Game, seat: Seat, card: Card, number: Int) -> List<Plan> {
  most_steps = if game.phase is :say or game.is_stranded(seat) { 0 } else { card.steps() }
  fewest = water.fewest_steps(game.wet(), supposed_square(game, seat), most_steps)
  var found = List<Plan>()
  for square in 0..square_count {
    steps = fewest[square] else continue
    for say in -card.say()..=card.say() { found.push(Plan { number, square, steps, say }) }
  }

  found
}

// A stranded dolphin counts as being where it will be carried.
fn supposed_square(game: Game, seat: Seat) -> Square {
  square = game.dolphins[seat].square
  if game.is_stranded(seat) { game.floor.nearest_river(square) } else { square }
}

fn Forecast.new(game: Game, seat: Seat) -> Forecast {
  others = game.seats().filter(other => other != seat)
  rivals: List<Square> = others.map(other => supposed_square(game, other))
  Forecast {
    round: game.round,
    sway: others.sum(other => game.dolphins[other].card?.say() else 0),
    leads: List.filled_by(
      water.highest_level,
      i => leads_in(water.flood(game.floor.heights, water.lowest_level + i), rivals, game.fish),
    ),
  }
}

fn Forecast.worth(self, plan: Plan) -> Int {
  var total = 0
  for said in -@sway..=@sway {
    level = season.level_after(@round, said + plan.say)
    total += @leads[level - water.lowest_level][plan.square]
  }

  total
}

// The lead is the same all over a pool, so each pool is weighed just once.
fn leads_in(wet: Area, rivals: [Square], fish: Fish) -> Leads {
  hauls = rivals.map(square => hunt.haul_at(wet, square, rivals, fish).caught)
  var leads: Leads = [-largest(hauls) - stranding_cost; square_count]
  var unweighed = wet
  for start in 0..square_count {
    if not unweighed[start] { continue }
    pool = water.pool_at(wet, start)
    lead = lead_in(pool, rivals, hauls, fish)
    for square in 0..square_count {
      if pool[square] {
        leads[square] = lead
        unweighed[square] = false
      }
    }
  }

  leads
}

// The lead of a dolphin that joins a pool. `hauls` has what each rival would catch without it.
fn lead_in(pool: Area, rivals: [Square], hauls: [Size], fish: Fish) -> Int {
  share: Size = hunt.count_fish(pool, fish) / (1 + rivals.count(square => pool[square]))
  share - largest(List.filled_by(rivals.size, i => if pool[rivals[i]] { share } else { hauls[i] }))
}

fn largest(hauls: [Size]) -> Size { hauls.max() else panic("a season has at least two players") }
