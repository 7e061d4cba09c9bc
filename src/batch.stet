// What either reader makes of one piece of the sheet.
import ./dictionary { Dictionary }
import ./excluded { Group }
import ./ids { BatchIds }
import ./narrow { Narrow }
import ./scores { Stored }
import ./slips { Confirmed }

// Some candidates in a row. `scores` has a column for each rule, `marked_scores` one for each
// column that has marks, and `cell_numbers` one for each category column.
pub data Part {
  count: Size,
  ids: BatchIds,
  scores: List<Stored>,
  marked_scores: List<Stored>,
  cell_numbers: List<Narrow>,
}

// The candidates of one piece, with a dictionary of its own for each category column. Those who
// are excluded are in no part.
pub data Batch {
  parts: List<Part>,
  excluded: Group?,
  confirmed: Confirmed,
  dictionaries: List<Dictionary>,
}
