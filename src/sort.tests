import ./passes
import ./samples { SampleRule, plain_keys, sample_keys }

type Count = Int where 0 <= it <= 60
type Memory = Int where 8 <= it <= 4096

fn expect_plain_order(rules: [SampleRule], count: Size, memory: Int) {
  (keys, records) = sample_keys(rules, count)
  plain = plain_keys(rules, count)
  var expected = List.filled_by(count, candidate => u32(candidate))
  expected.sort_with((a, b) => plain[a] < plain[b])
  expect merit_order(records, passes.plan(keys.bits, memory)) == expected
}

test "it agrees with a stable comparison sort, whatever the memory" (
  rules: List<SampleRule>,
  count: Count,
  memory: Memory,
) {
  expect_plain_order(rules, count, memory)
}

test "more candidates than one block" {
  rule = SampleRule { is_larger_better: true, missing: :last, low_bits: 40, high_bits: 3, seed: 0 }
  expect_plain_order([rule, SampleRule { ..rule, seed: 1 }], block_candidates + 5, 1 << 18)
}
