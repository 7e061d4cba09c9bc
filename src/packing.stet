// Makes every candidate's record. It has the key in its lowest bits, then a cell number for each
// category column, then the id.
import ./categories { Categories, is_cell_number }
import ./field { is_ahead, packed_codes_follow_the_rule }
import ./ids { Ids }
import ./keys { Keys, is_decider }
import ./page { decider_gives_the_order }
import ./records { Records, Rows }
import ./roster { JoinedPart }
import ./rule { Rule }

pub fn pack(keys: Keys, categories: Categories, ids: Ids, take parts: List<JoinedPart>) -> Records {
  proved require are_apart(keys, categories, ids)
  spec sizes = (old parts).map(part => part.count)
  claim result.count == sizes.sum()

  // Each candidate's record has the codes of their own scores, and the numbers of their own cells.
  claim every number, part in old parts {
    every i in 0..part.count {
      is_record_of(result.record(sizes[..number].sum() + i), keys, categories, part, i)
    }
  }

  part_sizes = parts.map(part => part.count)
  bits = categories.end(keys.bits) + ids.width()
  Records.pack(
    parts,
    part_sizes,
    bits,
    (part, from, edit rows) => pack_part(keys, categories, ids, part, from, edit rows),
    (part, i, record) => is_right(record, keys, categories, ids, part, i),
  )
}

pub spec fn are_apart(keys: Keys, categories: Categories, ids: Ids) -> Bool {
  categories.start_at(keys.bits)
    and if ids is :numbered(slot, _, _) {
      slot.low_bit >= keys.bits and every column in categories.columns {
        column.slot.low_bit + column.slot.width <= slot.low_bit
      }
    }
}

// The record has what a part has at position `i`.
pub spec fn is_record_of(
  record: [u64],
  keys: Keys,
  categories: Categories,
  part: JoinedPart,
  i: Int,
) -> Bool {
  part.scores.size >= keys.fields.size
    and keys.places.size >= keys.fields.size
    and (every rule, field in keys.fields {
      field.has_code(
        part.scores[rule].score_with(keys.places[rule], i),
        keys.slots[rule].number_in(record),
      )
    })
    and every number, column in categories.columns {
      is_cell_number(column.slot.number_in(record), part.cell_numbers, part.renumbered, number, i)
    }
}

fn is_right(
  record: ProofOnly<List<u64>>,
  keys: Keys,
  categories: Categories,
  ids: Ids,
  part: JoinedPart,
  i: Size,
) -> ProofOnly<Bool> {
  proof_only(
    not are_apart(keys, categories, ids) or is_record_of(record, keys, categories, part, i)
  )
}

fn pack_part(
  keys: Keys,
  categories: Categories,
  ids: Ids,
  part: JoinedPart,
  from: Size,
  edit rows: Rows,
) {
  claim rows.count == old rows.count and part.scores.size >= keys.fields.size
  claim if are_apart(keys, categories, ids) and (old rows).are_blank_from(0) {
    keys.are_packed(part.scores, from, rows, keys.fields.size)
      and categories.are_packed(
        part.cell_numbers, part.renumbered, from, rows, categories.columns.size,
      )
  }

  keys.pack(part.scores, from, edit rows)
  categories.pack(part.cell_numbers, part.renumbered, from, edit rows)
  if part.ids is some(numbers) { ids.pack(numbers, from, edit rows) }
}

// Makes records of just the scores in the columns that have marks.
pub fn pack_marked_scores(keys: Keys, parts: [JoinedPart]) -> Records {
  spec sizes = parts.map(part => part.count)
  claim every number, part in parts {
    every i in 0..part.count {
      has_marked_scores_of(result.record(sizes[..number].sum() + i), keys, part, i)
    }
  }

  Records.pack(
    List.filled_by(parts.size, number => Size(number)),
    parts.map(part => part.count),
    keys.bits,
    (number, from, edit rows) => keys.pack(parts[number].marked_scores, from, edit rows),
    (number, i, record) => has_right_scores(record, keys, parts[number], i),
  )
}

fn has_right_scores(
  record: ProofOnly<List<u64>>,
  keys: Keys,
  part: JoinedPart,
  i: Size,
) -> ProofOnly<Bool> {
  proof_only(has_marked_scores_of(record, keys, part, i))
}

// The record has the codes of the marked scores that a part has at position `i`.
pub spec fn has_marked_scores_of(record: [u64], keys: Keys, part: JoinedPart, i: Int) -> Bool {
  part.marked_scores.size == keys.fields.size
    and keys.places.size >= keys.fields.size
    and every column, field in keys.fields {
      field.has_code(
        part.marked_scores[column].score_with(keys.places[column], i),
        keys.slots[column].number_in(record),
      )
    }
}

// Some candidate's score under each rule.
pub spec fn scores_at(keys: Keys, part: JoinedPart, i: Int) -> [Int?] {
  range_list(0, min(keys.fields.size, part.scores.size))
    .map(rule => part.scores[rule].score_with(keys.places.get(rule) else 0, i))
}

// This joins the sheet's scores to the codes that the sweep ranks by. The first rule under which
// two candidates' codes differ is the first under which their scores do, the codes that are less
// belong to the one whom that rule puts ahead, and the codes are equal only if all the scores are.
pub proof fn codes_compare_as_the_rules_do(
  rules: [Rule],
  keys: Keys,
  categories: Categories,
  records: Records,
  a: Int,
  a_part: JoinedPart,
  a_position: Int,
  b: Int,
  b_part: JoinedPart,
  b_position: Int,
  decider: Int,
) {
  spec (a_scores, b_scores) =
    (scores_at(keys, a_part, a_position), scores_at(keys, b_part, b_position))
  spec (a_codes, b_codes) = (keys.codes_of(records, a), keys.codes_of(records, b))

  require rules.size == keys.fields.size, every i, field in keys.fields { field.follows(rules[i]) }
  require is_record_of(records.record(a), keys, categories, a_part, a_position)
  require is_record_of(records.record(b), keys, categories, b_part, b_position)
  require 0 <= decider <= rules.size, every rule in 0..decider { a_scores[rule] == b_scores[rule] }
  require decider == rules.size or a_scores[decider] != b_scores[decider]

  claim is_decider(decider, a_codes, b_codes)
  claim (a_codes < b_codes)
    == (decider < rules.size and is_ahead(rules[decider], a_scores[decider], b_scores[decider]))
  claim (a_codes == b_codes) == (decider == rules.size)

  prove every i, field in keys.fields {
    (a_codes[i] < b_codes[i]) == is_ahead(rules[i], a_scores[i], b_scores[i])
      and (a_codes[i] == b_codes[i]) == (a_scores[i] == b_scores[i])
  } by {
    packed_codes_follow_the_rule(rules[i], field, a_scores[i], a_codes[i], b_scores[i], b_codes[i])
  }

  // What holds rule by rule decides the whole comparison.
  decider_gives_the_order(decider, a_codes, b_codes)
}
