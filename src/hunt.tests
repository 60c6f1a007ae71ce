import ./helpers { area }

// Puts fish on the first squares of the top row.
fn stock(counts: [Size]) -> Fish {
  var fish: Fish = [0; square_count]
  for square, count in counts { fish[square] = count }
  fish
}

test "each pool is shared by itself, and keeps its remainder" {
  var fish = stock([5, 6, 9, 4, 0, 7])
  hauls = hunt(area(["~~.~.~"]), [0, 3, 1, 1], edit fish)
  expect hauls.map(haul => haul.caught) == [3, 4, 3, 3]
  expect hauls[0] == Haul { found: 11, hunters: 3, caught: 3 }
  expect fish == stock([0, 2, 9, 0, 0, 7])
}

test "fewer fish than dolphins are left alone" {
  var fish = stock([2])
  expect hunt(area(["~"]), [0, 0, 0], edit fish).all(haul => haul.caught == 0)
  expect fish == stock([2])
}

test "a stranded dolphin catches nothing, and takes no share from the pool beside it" {
  var fish = stock([8, 5])
  expect hunt(area(["~."]), [0, 1], edit fish).map(haul => haul.caught) == [8, 0]
  expect fish == stock([0, 5])
}
