// What the tests of several modules share. The scenes have their own helpers, in scenes/.
import random
import ./cards { Card }
import ./forest { Forest }
import ./game { Game, position }
import ./grid { Square, square_count }
import ./hunt { Fish }
import ./season { Round }
import ./water { Area, Level }

// Makes an area from the top left corner of a map, in which ~ marks its squares.
pub fn area(lines: [Str]) -> Area {
  var marked: Area = [false; square_count]
  for row, line in lines {
    for column, mark in line.bytes { marked[grid.at(column, row)] = mark == '~' }
  }

  marked
}

pub fn square_named(name: Str) -> Square { grid.parse(name) else panic("{name} isn't a square") }

// A new season for two in forest 7, whose luck is always the same.
pub fn opening() -> Game { Game(forest.grow(7), 2, random.new(1)) }

// The start of a round in forest 7, in which seat 0 drafts first.
pub fn in_forest_7(
  offer: [Card] = [:swim(10), :river(1), :river(2)],
  round: Round = 1,
  level: Level = 6,
  squares: [Str] = ["f5", "f5"],
  stock: [(Str, Size)] = [("j1", 12), ("h3", 9), ("h9", 6), ("b5", 2)],
) -> Game {
  var fish: Fish = [0; square_count]
  for (name, count) in stock { fish[square_named(name)] = count }
  position(forest.grow(7), squares.map(name => square_named(name)), fish, offer, round, level)
}

// A plain model of the water, written from the spec. It calls none of the game's code, and returns
// the number of steps to each square that's connected to `start`.
pub fn model_steps(floor: Forest, level: Int, start: Int) -> Map<Int, Int> {
  var steps = Map<Int, Int>(), queue = Deque<(Int, Int, Int)>()
  queue.push_back((start % 12, start / 12, 0))
  while queue.pop_front() is some((x, y, taken)) {
    square = y * 12 + x
    if x < 0 or x >= 12 or y < 0 or y >= 9 { continue }
    if floor.heights[square] >= level or steps.has(square) { continue }
    steps[square] = taken
    for (dx, dy) in [(1, 0), (-1, 0), (0, 1), (0, -1)] {
      queue.push_back((x + dx, y + dy, taken + 1))
    }
  }

  steps
}
