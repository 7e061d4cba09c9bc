type Widths = List<Width> where it.size <= 6

fn number_for(candidate: Int, slot: Slot) -> u64 {
  (u64(candidate + slot.low_bit + 1) *% 0x9e37_79b9_7f4a_7c15) & slot.mask()
}

fn slots_of(widths: [Width]) -> List<Slot> {
  List.filled_by(widths.size, i => Slot {
    low_bit: widths[..i].sum(width => Int(width)),
    width: widths[i],
  })
}

// A batch is just the number of its first candidate.
fn sample_records(slots: [Slot], sizes: [Size]) -> Records {
  firsts = List.filled_by(sizes.size, batch => sizes[..batch].sum(size => Int(size)))
  Records.pack(firsts, sizes, slots.last()?.end() else 0, (first, from, edit rows) => {
    for slot in slots {
      rows.put(slot, List.filled_by(rows.count, row => number_for(first + from + row, slot)))
    }
  })
}

test "a slot gives back what was put in it, wherever it lies" (widths: Widths) {
  slots = slots_of(widths)
  candidates: List<Candidate> = [4, 0, 5, 4, 2]
  records = sample_records(slots, [2, 0, 4])
  rows = records.select(candidates)
  for slot in slots {
    expected = candidates.map(candidate => number_for(candidate, slot))
    expect rows.numbers(slot) == expected
    expect records.map_block(0, slot, number => number)
      == List.filled_by(6, i => number_for(i, slot))
    if slot.width <= 32 {
      expect rows.small_numbers(slot) == expected.map(number => u32(number))
    }
  }
}

test "batches can end anywhere in a block" {
  slots = slots_of([40, 40])
  records = sample_records(slots, [block_candidates - 1, 0, 2, block_candidates + 7, 0])
  candidates = List.filled_by(records.count, candidate => u32(candidate))
  expect records.count == 2 * block_candidates + 8
  expect records.select(candidates).numbers(slots[1])
    == candidates.map(candidate => number_for(candidate, slots[1]))
}
