import sim

type Number = u64 where it < 10_000_000_000_000_000

fn written(numbers: [u64]) -> Text {
  var out = List<u8>()
  add_rows(edit out, numbers.size, number_room, (row, edit buffer, at) => {
    end = put_number(edit buffer, at, numbers[row])
    put_byte(edit buffer, end, ' ')
  })

  out.utf8_lossy()
}

test "numbers are written as text has them" (numbers: List<Number>) {
  expect written(numbers.map(number => u64(number))) == numbers.map(number => "{number} ").join("")
}

test "numbers of every length, in more rows than the buffer holds" {
  numbers = List.filled_by(3000, i => u64(10.pow(i / 3 % 16) + i % 3 - 1))
  expect written(numbers) == numbers.map(number => "{number} ").join("")
}

test "snippets of any length are written whole" {
  cells = List.filled_by(40, size => "abcdefg".repeat(6)[..size].utf8_lossy())
    + ["a\"b", "x".repeat(9000)]
  snippets = Snippets.of("<", cells, ">")
  var out = List<u8>()
  add_rows(
    edit out,
    cells.size,
    snippets.room,
    (row, edit buffer, at) => snippets.put(edit buffer, at, row),
  )
  expect out.utf8_lossy() == "<{cells.join("><")}>".replace("a\"b", "\"a\"\"b\"")
}

test "ranks are written as text has them, in any order" (ranks: List<u32>) {
  all = ranks
    + [0, 9999, 10_000, 10_001, 19_999, 20_000, 5, 99_999_999, 100_000_000, u32.max_value()]
  var out = List<u8>(), writer = RankWriter.new()
  add_rows(edit out, all.size, number_room, (row, edit buffer, at) => {
    end = writer.put(edit buffer, at, all[row])
    put_byte(edit buffer, end, ' ')
  })

  expect out.utf8_lossy() == all.map(rank => "{rank} ").join("")
}

test "one huge row doesn't make it set aside as much for each of the rest" {
  snippets = Snippets.of("", ["x".repeat(100_000), "y"], "")
  var out = List<u8>()
  allocated = sim.bytes_allocated(() => {
    add_rows(
      edit out,
      1000,
      snippets.room,
      (row, edit buffer, at) => snippets.put(edit buffer, at, min(row, 1)),
    )
  })

  expect out.size == 100_999 and allocated < 1_000_000
}
