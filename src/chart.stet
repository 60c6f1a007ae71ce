// Draws the board as plain text that fits in 80 columns.
import ./game { Game, Seat }
import ./grid { Square, square_count }
import ./hunt
import ./water { Area, Level }

const cell_width = 6
const everywhere: Area = [true; square_count]

pub fn letter(seat: Seat) -> Char { Char("ABCD"[seat]) }

// The map and the pools, as they are or would be with the river at `level`.
pub fn at_level(game: Game, level: Level) -> Text {
  wet = water.flood(game.floor.heights, level)
  draw(game, wet, everywhere) + list_pools(game, wet)
}

// The map for a player who is about to swim. Water that's out of reach is drawn with dots.
pub fn for_swimmer(game: Game, seat: Seat) -> Text { draw(game, game.wet(), game.reach(seat)) }

fn draw(game: Game, wet: Area, in_reach: Area) -> Text {
  var header = "   "
  for column in 0..grid.columns { header.add("{grid.column_name(column)}".pad_end(cell_width)) }

  var text = "{header.trim_end()}\n"
  for row in 0..grid.rows {
    text.add("{row + 1} |")
    for column in 0..grid.columns {
      square = grid.at(column, row)
      fill: u8 = if not wet[square] { ' ' } else if in_reach[square] { '~' } else { '.' }
      text.add(draw_square(game, square, fill))
    }

    text.add("|\n")
  }

  text
}

// A square shows its height, any dolphin and any fish, as in 1A*12.
fn draw_square(game: Game, square: Square, fill: u8) -> Text {
  dolphin: Char = match game.seats().filter(seat => game.dolphins[seat].square == square) {
    [] => Char(fill)
    [seat] => letter(seat)
    else => '&'
  }

  fish = if game.fish[square] > 0 { "*{game.fish[square]}" } else { "" }
  "{game.floor.heights[square]}{dolphin}{fish}".pad_end(cell_width, fill)
}

// Lists the pools that hold fish or dolphins, each by its deepest square.
fn list_pools(game: Game, wet: Area) -> Text {
  var unlisted = wet, text = ""
  for deepest in grid.all().sorted_by(square => game.floor.heights[square]) {
    if not unlisted[deepest] { continue }
    pool = water.pool_at(wet, deepest)
    for square in grid.all() {
      if pool[square] { unlisted[square] = false }
    }

    fish = hunt.count_fish(pool, game.fish)
    hunters = game.seats().filter(seat => pool[game.dolphins[seat].square])
    if fish == 0 and hunters.is_empty() { continue }
    name = if game.floor.river.has(deepest) { "The river" } else { "Pool {grid.name(deepest)}" }
    text.add("{name}: {fish} fish")
    for seat in hunters { text.add(", {letter(seat)}") }
    text.add("\n")
  }

  text
}
