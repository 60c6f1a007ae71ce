test "a seed always grows the same forest, and the next seed another" (seed: u32) {
  expect grow(seed) == grow(seed)
  expect grow(seed).heights != grow(Int(seed) + 1).heights
}

test "the river is the lowest ground, and runs unbroken from edge to edge" (seed: Seed) {
  Forest { heights, river, .. } = grow(seed)
  expect grid.all().filter(square => heights[square] == 0) == river.sorted()
  expect grid.column_of(river[0]) == 0
  expect grid.column_of(river[river.size - 1]) == grid.columns - 1
  for i in 1..river.size { expect grid.distance(river[i - 1], river[i]) == 1 }
}

test "each bank has at least two hollows" (seed: Seed) {
  hollows = grow(seed).hollows
  expect hollows.count(square => grid.row_of(square) < middle_row) >= 2
  expect hollows.count(square => grid.row_of(square) > middle_row) >= 2
}

test "of two river squares that are equally near, the nearest is the first from the west" {
  floor = grow(7)
  (b5, c5, f5) = (grid.at(1, 4), grid.at(2, 4), grid.at(5, 4))
  expect floor.nearest_river(c5) == b5  // c6 and d5 are one step away too.
  expect floor.nearest_river(f5) == f5
}
