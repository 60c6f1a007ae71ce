import ./helpers { area }

test "a swim goes around dry ground, and counts every step" {
  wet = area(["~.~", "~~~"])
  expect reach(wet, 0, 0) == area(["~"])
  expect reach(wet, 0, 3) == area(["~..", "~~~"])
  expect reach(wet, 0, 4) == wet
}

test "the fewest steps to a square are counted through water, as far as a swim goes" {
  wet = area(["~.~~", "~~~"])
  expect fewest_steps(wet, 0, 4)[..4] == [0, none, 4, none]
  expect fewest_steps(wet, 0, 9)[..4] == [0, none, 4, 5]
  expect fewest_steps(wet, 1, 9).all(steps => steps is none)
}

test "a dolphin on dry ground has no swim and no pool, even beside water" {
  expect reach(area([".~"]), 0, 9) == area([])
  expect pool_at(area([".~"]), 0) == area([])
}

test "pools don't join at a corner or around the edge of the board" {
  wet = area(["..~........~", "~~"])
  expect pool_at(wet, grid.at(0, 1)) == area(["", "~~"])
  expect pool_at(wet, grid.at(11, 0)) == area(["...........~"])
}

test "every hollow is cut off from the river at level 4, and joined to it at 6" (seed: u32) {
  floor = forest.grow(seed)
  low = pool_at(flood(floor.heights, 4), floor.river[0])
  high = pool_at(flood(floor.heights, 6), floor.river[0])
  for hollow in floor.hollows { expect high[hollow] and not low[hollow] }
}
