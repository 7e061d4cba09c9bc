// Makes every candidate's record. It has the key in its lowest bits, then a cell number for each
// category column, then the id.
import ./categories { Categories, is_cell_number }
import ./ids { Ids }
import ./keys { Keys }
import ./records { Records, Rows }
import ./roster { JoinedPart }

pub fn pack(keys: Keys, categories: Categories, ids: Ids, take parts: List<JoinedPart>) -> Records {
  proved require are_apart(keys, categories, ids)
  spec sizes = (old parts).map(part => part.count)
  claim result.count == sizes.sum()

  // Each candidate's record has the codes of their own scores, and the numbers of their own cells.
  claim every number, part in old parts {
    every i in 0..part.count {
      is_record_of(result.record(sizes[..number].sum() + i), keys, categories, part, i)
    }
  }

  part_sizes = parts.map(part => part.count)
  bits = categories.end(keys.bits) + ids.width()
  Records.pack(
    parts,
    part_sizes,
    bits,
    (part, from, edit rows) => pack_part(keys, categories, ids, part, from, edit rows),
    (part, i, record) => is_right(record, keys, categories, ids, part, i),
  )
}

pub spec fn are_apart(keys: Keys, categories: Categories, ids: Ids) -> Bool {
  categories.start_at(keys.bits)
    and if ids is :numbered(slot, _, _) {
      slot.low_bit >= keys.bits and every column in categories.columns {
        column.slot.low_bit + column.slot.width <= slot.low_bit
      }
    }
}

// The record has what a part has at position `i`.
pub spec fn is_record_of(
  record: [u64],
  keys: Keys,
  categories: Categories,
  part: JoinedPart,
  i: Int,
) -> Bool {
  part.scores.size == keys.fields.size
    and keys.places.size >= keys.fields.size
    and (every rule, field in keys.fields {
      field.has_code(
        part.scores[rule].score_with(keys.places[rule], i),
        keys.slots[rule].number_in(record),
      )
    })
    and every number, column in categories.columns {
      is_cell_number(column.slot.number_in(record), part.cell_numbers, part.renumbered, number, i)
    }
}

fn is_right(
  record: ProofOnly<List<u64>>,
  keys: Keys,
  categories: Categories,
  ids: Ids,
  part: JoinedPart,
  i: Size,
) -> ProofOnly<Bool> {
  proof_only(
    not are_apart(keys, categories, ids) or is_record_of(record, keys, categories, part, i)
  )
}

fn pack_part(
  keys: Keys,
  categories: Categories,
  ids: Ids,
  part: JoinedPart,
  from: Size,
  edit rows: Rows,
) {
  claim rows.count == old rows.count and part.scores.size == keys.fields.size
  claim if are_apart(keys, categories, ids) and (old rows).are_blank_from(0) {
    keys.are_packed(part.scores, from, rows, part.scores.size)
      and categories.are_packed(
        part.cell_numbers, part.renumbered, from, rows, categories.columns.size,
      )
  }

  keys.pack(part.scores, from, edit rows)
  categories.pack(part.cell_numbers, part.renumbered, from, edit rows)
  if part.ids is some(numbers) { ids.pack(numbers, from, edit rows) }
}
