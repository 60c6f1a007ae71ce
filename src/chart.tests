import ./helpers { opening }

// This also pins seed 7's forest, which players may have noted and want to play again.
test "low water splits the forest into pools" {
  expect at_level(opening(), 3) == """
       a     b     c     d     e     f     g     h     i     j     k     l
    1 |1~~~~~1~~~~~5     3     1~~~~~3     4     6     3     1~*12~1~~~~~4     |
    2 |1~~~~~4     2~~~~~6     1~~~~~6     7     2~~~~~4     3     5     1~~~~~|
    3 |4     3     1~~~~~3     5     4     2~~~~~1~*9~~2~~~~~5     2~~~~~1~~~~~|
    4 |4     6     1~~~~~7     5     6     6     3     6     5     7     2~~~~~|
    5 |0~~~~~0~*2~~5     0~~~~~0~~~~~0&~~~~7     4     5     5     5     5     |
    6 |4     0~~~~~0~~~~~0~~~~~5     0~~~~~0~~~~~0~~~~~0~~~~~0~~~~~0~~~~~0~~~~~|
    7 |4     7     4     5     3     6     7     4     7     6     6     4     |
    8 |2~~~~~6     6     2~~~~~1~~~~~2~~~~~4     3     4     6     4     3     |
    9 |1~~~~~3     4     5     1~~~~~5     2~~~~~1~*6~~1~~~~~5     3     1~~~~~|
    The river: 2 fish, A, B
    Pool j1: 12 fish
    Pool h3: 9 fish
    Pool h9: 6 fish
    
    """
}

test "high water joins them" {
  expect at_level(opening(), 6).ends_with("|\nThe river: 29 fish, A, B\n")
}

test "a swimmer's map shows which water is in reach" {
  var game = opening()
  seat = game.order[0]
  _ = game.play(seat, :draft(2))  // This is a river card, which allows three steps.
  _ = game.play(game.order[1], :draft(1))
  expect for_swimmer(game, seat).lines()[5]
    == "5 |0.....0.*2..5~~~~~0~~~~~0~~~~~0&~~~~7     4.....5.....5.....5.....5.....|"
}
