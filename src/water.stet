// What is under water at one level of the river, how far a dolphin can swim in it, and its pools.
// No pool is ever stored: each is worked out from the level whenever it's needed.
import ./forest { Heights }
import ./grid { Square, square_count, touches }

// The river's own bed is always under water, and the highest ground never is.
pub const lowest_level = 1
pub const highest_level = 7
pub type Level = Int where lowest_level <= it <= highest_level

// A set of squares.
pub type Area = [Bool; square_count]

pub fn flood(heights: Heights, level: Level) -> Area {
  claim every square in 0..square_count { result[square] == (heights[square] < level) }

  var wet: Area = [false; square_count]
  for square in 0..square_count { wet[square] = heights[square] < level }
  wet
}

// Whether at most `steps` steps lead from `start` to `end`, each to a square that shares a side
// with the one before, and with every square on the way under water, including both ends.
pub spec fn can_swim(wet: Area, start: Int, end: Int, steps: Int) -> Bool {
  decreases steps

  if steps < 0 or not 0 <= end < square_count or not wet[end] { return false }
  start == end
    or any via in 0..square_count { touches(via, end) and can_swim(wet, start, via, steps - 1) }
}

// A number of steps that, unlike an Int, has no limit.
pub spec data Steps { count: Int }

pub spec fn is_connected(wet: Area, start: Int, end: Int) -> Bool {
  any steps: Steps { can_swim(wet, start, end, steps.count) }
}

// The squares that a swim of at most `steps` can end on. There are none if `start` is dry.
pub fn reach(wet: Area, start: Square, steps: Size) -> Area {
  claim every end in 0..square_count { result[end] == can_swim(wet, start, end, steps) }

  var area: Area = [false; square_count]
  area[start] = wet[start]
  for taken in 0..steps {
    invariant every end in 0..square_count { area[end] == can_swim(wet, start, end, taken) }

    area = spread(wet, start, area)
  }

  area
}

// Whether `fewest` is the length of the shortest swim to `end`, or none if that's over `limit`.
pub spec fn is_fewest(wet: Area, start: Int, end: Int, limit: Int, fewest: Size?) -> Bool {
  steps = fewest else return not can_swim(wet, start, end, limit)
  can_swim(wet, start, end, limit)
    and can_swim(wet, start, end, steps)
    and not can_swim(wet, start, end, steps - 1)
}

// The fewest steps that lead to each square, for the squares that a swim of at most `steps`
// reaches.
pub fn fewest_steps(wet: Area, start: Square, steps: Size) -> [Size?; square_count] {
  claim every end in 0..square_count { is_fewest(wet, start, end, steps, result[end]) }

  var fewest: [Size?; square_count] = [none; square_count]
  var area: Area = [false; square_count]
  for taken in 0..steps + 1 {
    invariant every end in 0..square_count { area[end] == can_swim(wet, start, end, taken - 1) }

    prove every end in 0..square_count {
      if area[end] { can_swim(wet, start, end, taken) }
    }

    area = spread(wet, start, area)
    for end in 0..square_count {
      if area[end] and fewest[end] is none { fewest[end] = taken }
    }
  }

  fewest
}

// The pool that `start` is in. It's empty if `start` is dry.
pub fn pool_at(wet: Area, start: Square) -> Area {
  claim every end in 0..square_count { result[end] == is_connected(wet, start, end) }
  claim terminates

  var area = reach(wet, start, 0)
  spec var steps = Steps { count: 0 }
  loop {
    invariant every end in 0..square_count { area[end] == can_swim(wet, start, end, steps.count) }
    decreases area.count(is_inside => not is_inside)

    wider = spread(wet, start, area)
    if wider == area {
      prove every end in 0..square_count, more: Steps {
        if can_swim(wet, start, end, more.count) { area[end] }
      } by {
        stays_inside(wet, start, area, end, more.count)
      }

      return area
    }

    // The area only grows, which is why the loop ends.
    prove every end in 0..square_count { wider[end] or not area[end] } by {
      steps_may_be_spare(wet, start, end, steps.count, steps.count + 1)
    }

    area = wider
    spec steps = Steps { count: steps.count + 1 }
  }
}

// Given where some number of steps can take a dolphin, returns where one more can.
fn spread(wet: Area, start: Square, area: Area) -> Area {
  claim every end in 0..square_count { result[end] == is_next(wet, start, area, end) }

  var wider: Area = [false; square_count]
  for end in 0..square_count {
    wider[end] = wet[end] and (end == start or borders(area, end))
  }

  wider
}

// This is most of the computer's work, so it doesn't build a list as `grid.neighbors` does.
fn borders(area: Area, square: Square) -> Bool {
  claim result == any via in 0..square_count { touches(via, square) and area[via] }

  (column, row) = (grid.column_of(square), grid.row_of(square))
  (row > 0 and area[square - grid.columns])
    or (column > 0 and area[square - 1])
    or (column < grid.columns - 1 and area[square + 1])
    or (row < grid.rows - 1 and area[square + grid.columns])
}

spec fn is_next(wet: Area, start: Int, area: Area, end: Square) -> Bool {
  wet[end] and (end == start or any via in 0..square_count { touches(via, end) and area[via] })
}

// No swim, however long, leaves an area that one more step can't widen.
proof fn stays_inside(wet: Area, start: Int, area: Area, end: Square, steps: Int) {
  require every square in 0..square_count { area[square] == is_next(wet, start, area, square) }
  claim if can_swim(wet, start, end, steps) { area[end] }
  decreases steps

  if steps >= 0 {
    prove every via in 0..square_count {
      if can_swim(wet, start, via, steps - 1) { area[via] }
    } by {
      stays_inside(wet, start, area, via, steps - 1)
    }
  }
}

// Pools never overlap: a pool is the same from whichever of its squares it's worked out.
pub proof fn pools_agree(wet: Area, a: Square, b: Square, end: Square) {
  require is_connected(wet, a, b)
  claim is_connected(wet, a, end) == is_connected(wet, b, end)

  prove every there: Steps, on: Steps {
    if can_swim(wet, a, b, there.count) and can_swim(wet, b, end, on.count) {
      is_connected(wet, a, end)
    }
  } by {
    swims_join(wet, a, b, end, there.count, on.count)
  }

  prove every there: Steps, on: Steps {
    if can_swim(wet, a, b, there.count) and can_swim(wet, a, end, on.count) {
      is_connected(wet, b, end)
    }
  } by {
    swims_reverse(wet, a, b, there.count)
    swims_join(wet, b, a, end, there.count, on.count)
  }
}

proof fn swims_join(wet: Area, a: Int, b: Int, c: Int, first: Int, second: Int) {
  claim if can_swim(wet, a, b, first) and can_swim(wet, b, c, second) {
    can_swim(wet, a, c, first + second)
  }

  decreases second

  if second >= 0 {
    steps_may_be_spare(wet, a, b, first, first + second)
    prove every via in 0..square_count {
      if can_swim(wet, a, b, first) and can_swim(wet, b, via, second - 1) {
        can_swim(wet, a, via, first + second - 1)
      }
    } by {
      swims_join(wet, a, b, via, first, second - 1)
    }
  }
}

proof fn steps_may_be_spare(wet: Area, start: Int, end: Int, steps: Int, more: Int) {
  claim if steps <= more and can_swim(wet, start, end, steps) { can_swim(wet, start, end, more) }
  decreases steps

  if steps >= 0 {
    prove every via in 0..square_count {
      if steps <= more and can_swim(wet, start, via, steps - 1) {
        can_swim(wet, start, via, more - 1)
      }
    } by {
      steps_may_be_spare(wet, start, via, steps - 1, more - 1)
    }
  }
}

pub proof fn fewest_is_unique(wet: Area, start: Int, end: Int, limit: Int, a: Size?, b: Size?) {
  claim if is_fewest(wet, start, end, limit, a) and is_fewest(wet, start, end, limit, b) { a == b }

  if a is some(first) and b is some(second) {
    steps_may_be_spare(wet, start, end, min(first, second), max(first, second) - 1)
  }
}

proof fn swims_reverse(wet: Area, start: Int, end: Int, steps: Int) {
  claim if can_swim(wet, start, end, steps) { can_swim(wet, end, start, steps) }
  decreases steps

  if steps >= 0 and can_swim(wet, start, end, steps) {
    prove every via in 0..square_count {
      if touches(via, end) and can_swim(wet, start, via, steps - 1) {
        can_swim(wet, end, start, steps)
      }
    } by {
      swims_reverse(wet, start, via, steps - 1)
      swims_join(wet, end, via, start, 1, steps - 1)
    }
  }
}

// A flooded square is in its own pool, and a dry one is connected to nothing.
pub proof fn dry_squares_have_no_pool(wet: Area, start: Square) {
  claim is_connected(wet, start, start) == wet[start]
  claim every end in 0..square_count { wet[start] or not is_connected(wet, start, end) }

  prove every end in 0..square_count, steps: Steps {
    if can_swim(wet, start, end, steps.count) { wet[start] }
  } by {
    swims_reverse(wet, start, end, steps.count)
  }
}
