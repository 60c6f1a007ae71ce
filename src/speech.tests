test "two words stay on one line if it holds them, and otherwise the gap between them goes" {
  for first in 1..=60 {
    for gap in [1, 2, 3, 59, 60, 61] {
      for second in [1, 2, 60] {
        (a, b) = ("a".repeat(first), "b".repeat(second))
        remark = "{a}{" ".repeat(gap)}{b}"
        expect wrap(remark) == if remark.size <= 60 { [remark] } else { [a, b] }
      }
    }
  }
}

test "the longest name and a full line make 79 columns" {
  expect quote("thelongestname16", "x".repeat(120)).lines().map(line => line.size) == [79, 79]
}
