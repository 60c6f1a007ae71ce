// The squares of the board, which are numbered row by row and named from a1 to l9.

pub const columns = 12
pub const rows = 9
pub const square_count = columns * rows

pub type Square = Int where 0 <= it < square_count
pub type Column = Int where 0 <= it < columns
pub type Row = Int where 0 <= it < rows

const letters = "abcdefghijkl"

pub fn at(column: Column, row: Row) -> Square { row * columns + column }

pub fn column_of(square: Square) -> Column { square % columns }

pub fn row_of(square: Square) -> Row { square / columns }

pub fn all() -> List<Square> { List.filled_by(square_count, square => square) }

pub fn column_name(column: Column) -> Char { Char(letters[column]) }

pub fn name(square: Square) -> Text { "{column_name(column_of(square))}{row_of(square) + 1}" }

pub fn parse(word: Str) -> Square? {
  [letter, digit] = word.bytes else return none
  at(try Column.of(Int(letter) - 'a'), try Row.of(Int(digit) - '1'))
}

// The number of steps between two squares, with no diagonals and whatever lies in the way.
pub fn distance(a: Square, b: Square) -> Int {
  claim result == (a % columns - b % columns).abs() + (a / columns - b / columns).abs()

  (column_of(a) - column_of(b)).abs() + (row_of(a) - row_of(b)).abs()
}

// Whether two squares share a side. Corners don't count, and the board doesn't wrap around.
pub spec fn touches(a: Int, b: Int) -> Bool {
  (a / columns == b / columns and (a == b + 1 or b == a + 1))
    or a == b + columns
    or b == a + columns
}

pub fn neighbors(square: Square) -> List<Square> {
  claim every other in 0..square_count { result.has(other) == touches(other, square) }

  var found = List<Square>()
  if row_of(square) > 0 { found.push(square - columns) }
  if column_of(square) > 0 { found.push(square - 1) }
  if column_of(square) < columns - 1 { found.push(square + 1) }
  if row_of(square) < rows - 1 { found.push(square + columns) }
  found
}

expect name(0) == "a1" and name(square_count - 1) == "l9"
expect parse(each("", "a", "a0", "a10", "m1", "11", "é")) is none

test "a square's name reads back, and its neighbors are the squares one step away" {
  for square in all() {
    expect parse(name(square)) == square
    expect neighbors(square) == all().filter(other => distance(square, other) == 1)
  }
}
