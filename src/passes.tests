fn widths(key_bits: Size, memory: Memory) -> List<Int> {
  plan(key_bits, memory).map(digit => digit.width)
}

test "more memory means fewer passes" {
  expect widths(40, 4 << 8) == [8, 8, 8, 8, 8]
  expect widths(40, 4 << 16) == [14, 13, 13]
  expect widths(40, (4 << 20) - 1) == [14, 13, 13]
  expect widths(40, 4 << 20) == [20, 20]
}

test "the extremes" {
  expect widths(0, 1 << 20) == []
  expect widths(3, 8) == [1, 1, 1]
  expect widths(32, Int.max_value()) == [32] and widths(33, Int.max_value()) == [17, 16]
}
