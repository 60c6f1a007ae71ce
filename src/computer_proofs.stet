// Why the computer's table of leads, which weighs each pool once, gives each plan its true worth.
part of computer

spec fn is_forecast(game: Game, seat: Int, forecast: Forecast) -> Bool {
  forecast.round == game.round
    and forecast.sway == sway_of_others(game, seat)
    and forecast.leads.size == 7
    and every i in 0..7 {
      every square in 0..square_count {
        forecast.leads[i][square] == lead_at(game, seat, square, i + 1)
      }
    }
}

spec fn forecast_lead(forecast: Forecast, plan: Plan, said: Int) -> Int {
  leads = forecast.leads.get(due_level(forecast.round, said + plan.say) - 1) else return 0
  leads[plan.square]
}

proof fn forecast_gives_worth(game: Game, seat: Int, forecast: Forecast, plan: Plan) {
  require is_forecast(game, seat, forecast)
  claim range_list(-forecast.sway, forecast.sway + 1)
      .sum(said => forecast_lead(forecast, plan, said))
    == due_worth(game, seat, plan)
}

// Whether `hauls` has what each rival would catch if the computer's dolphin weren't there.
spec fn are_hauls(wet: Area, rivals: [Square], hauls: [Size], fish: Fish) -> Bool {
  hauls.size == rivals.size
    and every i, rival in rivals { hauls[i] == fair_share(wet, rival, rivals, fish) }
}

spec fn joined_share(pool: Area, rivals: [Square], fish: Fish) -> Int {
  hunt.fish_before(pool, fish, square_count) / (1 + rivals.count(square => pool[square]))
}

spec fn joined_hauls(pool: Area, rivals: [Square], hauls: [Size], share: Int) -> [Int] {
  range_list(0, rivals.size)
    .map(i => if pool[rivals.get(i) else 0] { share } else { hauls.get(i) else 0 })
}

spec fn joined_lead(pool: Area, rivals: [Square], hauls: [Size], fish: Fish) -> Int {
  share = joined_share(pool, rivals, fish)
  share - most_of(joined_hauls(pool, rivals, hauls, share))
}

// A stranded dolphin takes nothing from the others.
proof fn stranded_lead(wet: Area, square: Square, rivals: [Square], hauls: [Size], fish: Fish) {
  require not wet[square] and are_hauls(wet, rivals, hauls, fish)
  claim due_lead(wet, square, rivals, fish) == -most_of(hauls) - 3

  water.dry_squares_have_no_pool(wet, square)
  everyone = rivals + [square]
  prove every i, rival in rivals { fair_share(wet, rival, everyone, fish) == hauls[i] }
}

proof fn lead_all_over_pool(
  wet: Area,
  start: Square,
  pool: Area,
  square: Square,
  rivals: [Square],
  hauls: [Size],
  fish: Fish,
) {
  require every end in 0..square_count { pool[end] == water.is_connected(wet, start, end) }
  require pool[square] and are_hauls(wet, rivals, hauls, fish)
  claim due_lead(wet, square, rivals, fish) == joined_lead(pool, rivals, hauls, fish)

  everyone = rivals + [square]
  share = joined_share(pool, rivals, fish)
  prove fair_share(wet, start, everyone, fish) == share
  hunt.shares_agree(wet, start, square, everyone, fish)
  prove every i, rival in rivals {
    fair_share(wet, rival, everyone, fish) == if pool[rival] { share } else { hauls[i] }
  } by {
    if pool[rival] {
      hunt.shares_agree(wet, start, rival, everyone, fish)
    } else {
      pools_are_apart(wet, start, square, rival)
    }
  }

  prove rivals.map(rival => fair_share(wet, rival, everyone, fish))
    == joined_hauls(pool, rivals, hauls, share)
}

proof fn pools_are_apart(wet: Area, start: Square, inside: Square, outside: Square) {
  require water.is_connected(wet, start, inside) and not water.is_connected(wet, start, outside)
  claim not water.is_connected(wet, outside, inside)

  water.pools_agree(wet, start, inside, outside)
}
