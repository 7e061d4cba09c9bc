import ./passes { plan }
import ./records { block_candidates }
import ./rule { Rule }
import ./samples { SampleRule, keys_of, plain_keys, sample_keys }
import ./scores { ScoreColumn, Score }

type Count = Int where 0 <= it <= 60
type SmallMemory = Int where 8 <= it <= 4096
type PageSize = Int where 1 <= it <= 20

fn expect_plain_order(rules: [SampleRule], count: Size, memory: Int, page_size: Size) {
  (keys, records) = sample_keys(rules, count)
  plain = plain_keys(rules, count)
  var expected = List.filled_by(count, candidate => u32(candidate))
  expected.sort_with((a, b) => plain[a] < plain[b])

  sort = Sort.new(records, plan(keys.bits, memory), memory, page_size)
  pages = sort.fold(
    records,
    List<Sorted>(),
    (_, take page) => page,
    (edit all, take page) => all.push(page),
  )
  expect pages.flat_map(page => page.candidates) == expected
  for page in pages { expect page.rows == records.select(page.candidates) }
}

test "it agrees with a stable comparison sort, whatever the memory and the pages" (
  rules: List<SampleRule>,
  count: Count,
  memory: SmallMemory,
  page_size: PageSize,
) {
  expect_plain_order(rules, count, memory, page_size)
}

const wide = SampleRule {
  is_larger_better: true,
  missing: :last,
  low_bits: 40,
  high_bits: 3,
  seed: 0,
}

test "more candidates than one block, in bands that fit a page and bands that don't" {
  rules = [wide, SampleRule { ..wide, seed: 1 }]
  expect_plain_order(rules, block_candidates + 5, 1 << 18, each(1000, 20_000))
}

test "digits too wide for pages" {
  expect_plain_order([SampleRule { ..wide, low_bits: 20 }], 50, 1 << 23, 7)
}

test "cores share the two tables that fit, in any order" {
  simulate(() => expect_plain_order([SampleRule { ..wide, low_bits: 7 }], 12, 1024, 3))
}

test "no more tables are lent than fit" {
  digits = plan(20, 4096)
  var pool = TablePool { memory: 4096 }
  (first, second) = (pool.borrow(digits), pool.borrow(digits))
  expect first is not none and pool.borrow(digits) is none
  pool.give_back(second else panic("two tables fit"))
  expect pool.borrow(digits) is not none
}

test "bands are as small as asked, unless the cores couldn't all count that many" {
  var column = ScoreColumn.new()
  for units in 0..60 { column.push(Score { units }) }
  (keys, records) = keys_of([(Rule { name: "x", order: :lowest }, column)], 60)
  expect deal(records, keys.bits, 10, 1 << 20, 4).sizes() == [10, 10, 10, 10, 10, 10]
  expect deal(records, keys.bits, 10, 4 * 4 * 5, 4).sizes() == [30, 30]
  expect deal(records, keys.bits, 10, 8, 64).sizes() == [60]
}

test "a page as large as two-byte counters allow, with nearly everyone in one counter" {
  var column = ScoreColumn.new()
  for row in 0..max_few {
    column.push(Score { units: if row == 7 { each(0, 9) } else { 4 } })
  }

  (keys, records) = keys_of([(Rule { name: "x", order: :lowest }, column)], max_few)
  digits = plan(keys.bits, 1024)
  var table = Table.new(digits)
  everyone = List.filled_by(max_few, row => u32(row))
  order = counting.sort_few(records.select(everyone), digits, edit table)
  expect order.map(row => u32(row)) == everyone.sorted_by(row => column.units[row])
}
