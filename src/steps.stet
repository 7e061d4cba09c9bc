// A page's members in a byte or two each. A member's *step* has the rows since the member before,
// and below that the rule that tells the two apart. A list's first member in the page has no use
// for one.
import cpu/simd512
import ./keys { Keys, is_decider }
import ./members { Members, Row }
import ./narrow { Narrow }
import ./records { Rows }

pub type Steps { pub readonly reason_bits: ReasonBits, blocks: List<Narrow> }

pub type ReasonBits = Int where 0 <= it <= 32

// Steps are narrowed this many at a time. A large list's take one byte each, and a small one's two.
const block_steps = 4096

pub inline fn gap_in(step: u64, reason_bits: ReasonBits) -> u64 { step >> reason_bits }

pub inline fn reason_in(step: u64, reason_bits: ReasonBits) -> u64 {
  step & ((u64(1) << reason_bits) - 1)
}

pub spec fn Steps.at(self, position: Int) -> u64 {
  block = @blocks.get(position / block_steps) else return 0
  block.at(position % block_steps)
}

// Each step leads from a member's row to the next member's in the same list.
pub spec fn Steps.lead_through(self, members: Members) -> Bool {
  every at in 1..members.rows.size {
    if has_member_above(members, at) {
      members.rows[at - 1] + gap_in(@at(at), @reason_bits) == members.rows[at]
    }
  }
}

spec fn has_member_above(members: Members, at: Int) -> Bool {
  0 < at < members.owners.size and members.owners[at - 1] == members.owners[at]
}

spec fn is_step(
  step: u64,
  reason_bits: ReasonBits,
  keys: Keys,
  members: Members,
  rows: Rows,
  at: Int,
) -> Bool {
  if not has_member_above(members, at) { return true }
  (above, own) = (members.rows[at - 1], members.rows[at])
  above + gap_in(step, reason_bits) == own
    and is_decider(
      reason_in(step, reason_bits),
      keys.codes_at(rows, above),
      keys.codes_at(rows, own),
    )
}

// `rows` has the page's records.
pub simd fn Steps.of(keys: Keys, members: Members, rows: Rows) -> Steps {
  claim result.lead_through(members)

  // A step's rule is the first that tells a member from the one just above, in that list.
  claim every at in 0..members.rows.size {
    is_step(result.at(at), result.reason_bits, keys, members, rows, at)
  }

  simd512.enable()
  reason_bits: ReasonBits = (keys.tie() + 1).bit_width()
  var blocks = List<Narrow>(), list = 0
  for block in 0..members.rows.size.ceil_div(block_steps) {
    invariant blocks.size == block and 0 <= list <= members.lists.size
    invariant every at in 0..min(block * block_steps, members.rows.size) {
      is_step(blocks[at / block_steps].at(at % block_steps), reason_bits, keys, members, rows, at)
    }

    first = block * block_steps
    var steps = steps_from(first, reason_bits, keys, members, rows)

    // These span two lists, and might be large enough to widen all the others.
    while members.bounds[list] < first + steps.size {
      invariant every i, step in steps {
        is_step(step, reason_bits, keys, members, rows, first + i)
      }

      steps[members.bounds[list] - first] = 0
      list += 1
    }

    blocks.push(Narrow.of(steps))
  }

  Steps { reason_bits, blocks }
}

// Returns a block of steps, from the member at position `first` on.
inline fn steps_from(
  first: Size,
  reason_bits: ReasonBits,
  keys: Keys,
  members: Members,
  rows: Rows,
) -> List<u64> {
  proved require first < members.rows.size, keys.slots.size < 1 << reason_bits
  claim result.size == min(block_steps, members.rows.size - first)
  claim every i, step in result { is_step(step, reason_bits, keys, members, rows, first + i) }

  var with_above: List<Row> = [members.rows[max(first - 1, 0)]]
  with_above.extend(members.rows[first..].first_items(block_steps))
  selected = rows.select(with_above)
  prove every i, row in with_above { keys.codes_at(selected, i) == keys.codes_at(rows, row) }
  deciders = keys.deciders(selected)[..with_above.size]
  List.filled_by(with_above.size - 1, i => {
    step_of(max(with_above[i + 1], with_above[i]) - with_above[i], deciders[i + 1], reason_bits)
  })
}

inline fn step_of(gap: Row, reason: u32, reason_bits: ReasonBits) -> u64 {
  claim if reason < 1 << reason_bits {
    gap_in(result, reason_bits) == gap and reason_in(result, reason_bits) == reason
  } by bits

  (u64(gap) << reason_bits) | u64(reason)
}

// Fills `steps` with those from position `from` on.
pub fn Steps.read(self, from: Size, edit steps: [u64]) {
  claim every i, step in steps { step == @at(from + i) }

  var done = 0
  while done < steps.size {
    at = from + done
    count = min(steps.size - done, block_steps - at % block_steps)
    @blocks[at / block_steps].widen(at % block_steps, edit steps[done..done + count])
    done += count
  }
}
