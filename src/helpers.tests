import ./grid { Square, square_count }
import ./water { Area }

// Makes an area from the top left corner of a map, in which ~ marks its squares.
pub fn area(lines: [Str]) -> Area {
  var marked: Area = [false; square_count]
  for row, line in lines {
    for column, mark in line.bytes { marked[grid.at(column, row)] = mark == '~' }
  }

  marked
}

pub fn square_named(name: Str) -> Square { grid.parse(name) else panic("{name} isn't a square") }
