// Grows a forest floor from a seed: a river from west to east, high ground on both banks, and
// hollows behind it that a creek joins to the river at high water.
import random
import ./grid { Square, square_count }

pub type Seed = Int where it >= 0
pub type Height = Int where 0 <= it <= 7
pub type Heights = [Height; square_count]

const middle_row = 4
const hollow_to_river = 3  // This leaves high ground between a hollow's rim and the river.
const hollow_to_hollow = 4

pub data Forest {
  seed: Seed,
  heights: Heights,
  river: List<Square>,    // from west to east
  hollows: List<Square>,  // the lowest square of each
}

pub fn grow(seed: Seed) -> Forest {
  // So the river is under water at every level, and a dolphin that's carried there can swim.
  claim every square in result.river { result.heights[square] == 0 }

  var rng = random.new(seed)
  river = wind_river(edit rng)
  hollows = place_hollows(river, edit rng)

  var heights: Heights = [0; square_count]
  for edit height in heights { height = rng.between(4, 7) }
  for square in river { heights[square] = 0 }
  for hollow in hollows {
    invariant every square in river { heights[square] == 0 }

    dig_creek(edit heights, hollow, edit rng)
    for rim in grid.neighbors(hollow) { heights[rim] = rng.between(1, 3) }
    heights[hollow] = 1
  }

  Forest { seed, heights, river, hollows }
}

// Of two river squares that are equally near, this is the first from the west.
pub fn Forest.nearest_river(self, square: Square) -> Square {
  claim @river.has(result)
  claim every other in @river {
    grid.distance(square, result) <= grid.distance(square, other)
  }

  @river.min_by(other => grid.distance(square, other)) else panic("a forest has a river")
}

// The river bends only in every second column, so that it's never two squares wide.
fn wind_river(edit rng: random.Rng) -> List<Square> {
  var river = List<Square>(), row: grid.Row = middle_row
  for column in 0..grid.columns {
    river.push(grid.at(column, row))
    if column % 2 == 0 { continue }
    next_row = row + rng.between(-1, 1)
    if next_row != row and (next_row - middle_row).abs() <= 1 {
      row = next_row
      river.push(grid.at(column, row))
    }
  }

  river
}

fn place_hollows(river: [Square], edit rng: random.Rng) -> List<Square> {
  claim every hollow in result {
    every square in river { grid.distance(hollow, square) >= hollow_to_river }
  }

  var candidates = grid.all(), hollows = List<Square>()
  rng.shuffle(edit candidates)
  for square in candidates {
    if is_clear_of(square, river, hollow_to_river)
        and is_clear_of(square, hollows, hollow_to_hollow) {
      hollows.push(square)
    }
  }

  hollows
}

fn is_clear_of(square: Square, others: [Square], gap: Int) -> Bool {
  others.all(other => grid.distance(square, other) >= gap)
}

// Lowers the ground straight north or south of a hollow, as far as the river.
fn dig_creek(edit heights: Heights, hollow: Square, edit rng: random.Rng) {
  claim every square in 0..square_count { heights[square] <= (old heights)[square] }

  step = if grid.row_of(hollow) < middle_row { grid.columns } else { -grid.columns }
  depth = rng.between(4, 5)
  var square = hollow
  while heights[square] > 0 {
    heights[square] = min(heights[square], depth)
    square += step
  }
}
