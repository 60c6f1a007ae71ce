// Puts the game into words. `names` has the player's name for each seat.
import ./cards { Card }
import ./chart
import ./game { Event, Game, Seat }
import ./grid
import ./hunt { Haul }
import ./season
import ./water { Level }

// Tells of an event, given the game as it stands after the move that caused it.
pub fn event(happened: Event, game: Game, names: [Text]) -> Text {
  match happened {
    :round_began => board(game, names)
    :drafted(seat, card) => "{names[seat]} takes {card_name(card)}.\n"
    :carried(seat, square) => "Fishers carry {names[seat]} to the river at {grid.name(square)}.\n"
    :swam(seat, start, end) if start == end => "{names[seat]} stays at {grid.name(end)}.\n"
    :swam(seat, start, end) => "{names[seat]} swims from {grid.name(start)} to {grid.name(end)}.\n"
    :had_say(seat) => "{names[seat]} has had a say.\n"
    :river_moved(before, natural, says, after) => {
      told = says.map(say => "{names[say.seat]} {signed(say.amount)}").join(", ")
      "The river {movement(before, after)} ({natural} by itself, {told}).\n"
    }
    :hunted(hauls) => game.seats().map(seat => haul_line(names[seat], hauls[seat])).join("")
    :season_ended => final_scores(game, names)
  }
}

// Everything that's public about the game.
pub fn board(game: Game, names: [Text]) -> Text {
  var text = "\n== Round {game.round} of {season.rounds}, forest {game.floor.seed} ==\n"
  text.add("The river is at level {game.level}. ")
  text.add("With no says it {movement(game.level, season.natural_level(game.round))}.\n")
  text.add(chart.at_level(game, game.level))
  for seat in game.order { text.add(dolphin_line(game, seat, names[seat])) }
  text
}

// Asks a player to move, or says whose turn it is.
pub fn prompt(game: Game, seat: Seat, names: [Text]) -> Text {
  if not game.is_turn_of(seat) {
    movers = game.seats().filter(other => game.is_turn_of(other)).map(other => names[other])
    return "{offer(game)}Waiting for {movers.join(", ")}.\n"
  }

  match game.phase {
    :draft => "{offer(game)}> Draft a card: take NUMBER\n"
    :swim => {
      place = "{chart.letter(seat)} at {grid.name(game.dolphins[seat].square)}"
      ask = "> You are {place}, with {game.card_of(seat).steps()} steps: swim SQUARE, or stay\n"
      "{chart.for_swimmer(game, seat)}{outlook(game)}{ask}"
    }
    :say => {
      most = game.card_of(seat).say()
      natural = season.natural_level(game.round)
      "> Move the river from level {natural}, in secret: river N, from -{most} to +{most}\n"
    }
    :over => panic("nobody has a turn once the season is over")
  }
}

fn offer(game: Game) -> Text {
  if game.phase is not :draft { return "" }
  var text = "Cards:"
  for i, slot in game.offer {
    if slot is some(card) { text.add("  [{i + 1}] {card_name(card)}") }
  }

  "{text}\n"
}

fn outlook(game: Game) -> Text {
  (lowest, highest) = game.outlook()
  "The river will end at {lowest} to {highest}, so only heights below {lowest} are safe.\n"
}

fn card_name(card: Card) -> Text {
  match card {
    :swim(steps) => "swim {steps}"
    :river(say) => "river {say}"
  }
}

fn signed(amount: Int) -> Text {
  if amount > 0 { "+{amount}" } else { "{amount}" }
}

fn movement(before: Level, after: Level) -> Text {
  verb = if after > before { "rises to" } else if after < before { "falls to" } else { "stays at" }
  "{verb} {after}"
}

fn dolphin_line(game: Game, seat: Seat, name: Str) -> Text {
  dolphin = game.dolphins[seat]
  var text = "{chart.letter(seat)} is {name}, at {grid.name(dolphin.square)}"
  text.add(" with {dolphin.caught} fish")
  if dolphin.card is some(card) { text.add(", holding {card_name(card)}") }
  if game.is_stranded(seat) { text.add(", stranded") }
  "{text}\n"
}

fn haul_line(name: Str, haul: Haul) -> Text {
  match haul.hunters {
    0 => "{name} is stranded, and catches nothing.\n"
    1 => "{name} hunts alone, and catches {haul.caught}.\n"
    else => {
      sharing = "{haul.found} fish among {haul.hunters}, {haul.found % haul.hunters} left"
      "{name} shares a pool, and catches {haul.caught} ({sharing}).\n"
    }
  }
}

fn final_scores(game: Game, names: [Text]) -> Text {
  var text = "\n== The season is over ==\n{chart.at_level(game, game.level)}"
  for seat in game.seats().sorted_by(seat => -game.dolphins[seat].caught) {
    text.add("{names[seat]} caught {game.dolphins[seat].caught} fish.\n")
  }

  match game.leaders().map(seat => names[seat]) {
    [winner] => "{text}{winner} wins!\n"
    winners => "{text}{winners.join(" and ")} share the win!\n"
  }
}
