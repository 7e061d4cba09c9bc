// Which marks each list has, and which of them a candidate fails.
import ./categories { Categories, ListNumber, overall }
import ./keys { Keys }
import ./mark { Mark }
import ./members { Members, Row, row_limit }
import ./problem { Problem }
import ./records { Candidate, Records }
import ./request { Request }
import ./scores { Score }

// A mark, with its column's position among those that have marks, and its list if it isn't general.
pub data Bar { mark: Mark, column: Size, list: ListNumber? }

// A list has its own marks, and the general ones that none of those replaces.
spec fn is_mark_of(list: Int, bar: Bar, bars: [Bar]) -> Bool {
  bar.list == list
    or (bar.list is none and every other in bars {
      if other.list == list {
        other.column != bar.column or other.mark.bound != bar.mark.bound
      }
    })
}

fn marks_of(list: ListNumber, bars: [Bar]) -> List<Bar> {
  claim result == bars.filter(bar => is_mark_of(list, bar, bars))

  bars.filter(bar => {
    if bar.list is some(own) { return own == list }
    not bars.any(
      other => other.list == list
        and other.column == bar.column
        and other.mark.bound == bar.mark.bound
    )
  })
}

// `bars` is in the order given. The scores in their columns have records of their own, which `keys`
// describes, so that they take no part in the sort.
//
// There may be a million lists, so `by_list` has only those with marks of their own.
pub type Marks {
  pub readonly bars: List<Bar>,
  pub readonly keys: Keys,
  pub readonly records: Records,
  general: List<Bar>,
  by_list: Map<ListNumber, List<Bar>>,
}
  claim @general == @bars.filter(bar => bar.list is none)
  claim every list, own in @by_list { own == @bars.filter(bar => is_mark_of(list, bar, @bars)) }
  claim every bar in @bars {
    if bar.list is some(list) { @by_list.has(list) }
  }

// A candidate meets all of a list's marks.
pub spec fn Marks.qualifies(self, candidate: Int, list: Int) -> Bool {
  every bar in @bars {
    if is_mark_of(list, bar, @bars) { @meets(candidate, bar) }
  }
}

spec fn Marks.meets(self, candidate: Int, bar: Bar) -> Bool {
  @keys.slots.get(bar.column) is some(slot) and @code_meets(@records.number(slot, candidate), bar)
}

// It's the code of a score that the mark allows, and so not of a blank.
spec fn Marks.code_meets(self, code: u64, bar: Bar) -> Bool {
  @keys.fields.get(bar.column) is some(field)
    and @keys.places.get(bar.column) is some(places)
    and code < field.code_count()
    and field.score(code) is some(units)
    and bar.mark.allows(units, places)
}

pub fn Marks.new(
  request: Request,
  categories: Categories,
  take keys: Keys,
  take records: Records,
) -> Marks fails Problem {
  claim if succeeds {
    result.are_those_of(request, categories)
      and result.keys == old keys
      and result.records == old records
  }

  columns = request.marked_columns()
  bars = request.marks.map(mark => Bar {
    mark,
    column: columns.find_where(column => column.name == mark.column) else panic("it was read"),
    list: list_of(mark, categories),
  })

  var by_list = Map<ListNumber, List<Bar>>()
  for bar in bars {
    if bar.list is some(list) { by_list[list] = marks_of(list, bars) }
  }

  general = bars.filter(bar => bar.list is none)
  Marks { bars, keys, records, general, by_list }
}

fn list_of(mark: Mark, categories: Categories) -> ListNumber? fails Problem {
  claim if succeeds { is_list_of(result, mark, categories) }

  name = mark.list else return none
  wanted = name.among(categories.columns.map(column => column.name))
    else panic("a mark's list is in a category column")
  categories.find(wanted.column, wanted.label) else fail :no_such_label(wanted.column, wanted.label)
}

// It's the list that the mark names, or none for a general mark.
spec fn is_list_of(list: ListNumber?, mark: Mark, categories: Categories) -> Bool {
  name = mark.list else return list is none
  list is some(number) and number != overall and any reading in name.readings {
    categories.list_names.get(number) == "{reading.column}={reading.label}"
  }
}

// No mark is left out or out of order, and each has its own column and its own list.
pub spec fn Marks.are_those_of(self, request: Request, categories: Categories) -> Bool {
  @bars.size == request.marks.size and every i, bar in @bars {
    bar.mark == request.marks[i]
      and request.marked_columns().get(bar.column)?.name == bar.mark.column
      and is_list_of(bar.list, bar.mark, categories)
      and every other in @bars {
        (other.column == bar.column) == (other.mark.column == bar.mark.column)
      }
  }
}

pub fn Marks.is_empty(self) -> Bool { @bars.is_empty() }

fn Marks.of_list(self, list: ListNumber) -> [Bar] {
  claim result == @bars.filter(bar => is_mark_of(list, bar, @bars))

  if @by_list.get(list) is some(own) { own } else { @general }
}

// Returns these candidates' codes, by column.
fn Marks.codes(self, candidates: [Candidate]) -> List<List<u64>> {
  claim @are_codes_of(result, candidates)

  rows = @records.select(candidates)
  @keys.slots.map(slot => rows.numbers(slot))
}

spec fn Marks.are_codes_of(self, codes: [List<u64>], candidates: [Candidate]) -> Bool {
  codes.size == @keys.slots.size and every column, slot in @keys.slots {
    codes[column].size == candidates.size and every row, candidate in candidates {
      codes[column][row] == @records.number(slot, candidate)
    }
  }
}

inline fn Marks.score(self, column: Size, code: u64) -> Score? {
  Score { units: try @keys.fields[column].score(code), places: @keys.places[column] }
}

// Returns those of a page's members who meet all of their list's marks, and the same for the
// overall list, which all of its `candidates` belong to.
pub fn Marks.qualified(self, candidates: [Candidate], members: Members) -> Members {
  proved require every list in members.lists { list > overall }
  claim @are_qualified(result, candidates, members, members.lists.size)
  claim every list: Int {
    every row in 0..row_limit {
      belongs = if list == overall { row < candidates.size } else { members.has(list, row) }
      result.has(list, row) == (belongs and @row_qualifies(candidates, row, list))
    }
  }

  codes = @codes(candidates)
  var qualified = Members.new()
  everyone = List.filled_by(candidates.size, row => Row(row))
  @add_qualified(edit qualified, overall, everyone, codes, proof_only(candidates))
  for i, list in members.lists {
    invariant @are_qualified(qualified, candidates, members, i)

    rows = members.rows[members.bounds[i]..members.bounds[i + 1]]
    @add_qualified(edit qualified, list, rows, codes, proof_only(candidates))
  }

  qualified
}

pub spec fn Marks.row_qualifies(self, candidates: [Candidate], row: Int, list: Int) -> Bool {
  candidate = candidates.get(row) else return true
  @qualifies(candidate, list)
}

// It has just the qualified of the overall list, and of the first `count` lists of `members`.
spec fn Marks.are_qualified(
  self,
  qualified: Members,
  candidates: [Candidate],
  members: Members,
  count: Int,
) -> Bool {
  every list: Int {
    every row in 0..row_limit {
      belongs = if list == overall {
        row < candidates.size
      } else {
        members.has(list, row) and list <= (members.lists.get(count - 1) else overall)
      }

      qualified.has(list, row) == (belongs and @row_qualifies(candidates, row, list))
    }
  }
}

fn Marks.add_qualified(
  self,
  edit qualified: Members,
  list: ListNumber,
  rows: [Row],
  codes: [List<u64>],
  candidates: ProofOnly<List<Candidate>>,
) {
  proved require @are_codes_of(codes, candidates), every owner in qualified.owners { owner < list }
  claim every owner in qualified.owners { owner <= list }
  claim every other: Int {
    every row in 0..row_limit {
      qualified.has(other, row)
        == if other == list {
          (any own in rows { own == row }) and @row_qualifies(candidates, row, list)
        } else {
          (old qualified).has(other, row)
        }
    }
  }

  qualified.add_list(list, @qualified_rows(list, rows, codes, candidates))
}

fn Marks.qualified_rows(
  self,
  list: ListNumber,
  rows: [Row],
  codes: [List<u64>],
  candidates: ProofOnly<List<Candidate>>,
) -> List<Row> {
  proved require @are_codes_of(codes, candidates)
  claim every row: Row {
    result.has(row) == (rows.has(row) and @row_qualifies(candidates, row, list))
  }

  bars = @of_list(list)
  rows.filter(row => @meets_all(bars, codes, row))
}

inline fn Marks.meets_all(self, bars: [Bar], codes: [List<u64>], row: Row) -> Bool {
  claim result == every bar in bars {
    codes.get(bar.column)?.get(row) is some(code) and @code_meets(code, bar)
  }

  claim if bars.first() is some(bar) { codes.get(bar.column)?.get(row) is not none }

  bars.all(bar => bar.mark.is_met_by(@score(bar.column, codes[bar.column][row])))
}

// A mark that a candidate doesn't meet, and their score in its column.
pub data Failure { mark: Mark, score: Score? }

// Returns the first of a list's marks that a candidate fails.
pub fn Marks.first_failure(self, candidate: Candidate, list: ListNumber) -> Failure? {
  claim (result is none) == @qualifies(candidate, list)
  claim result?.mark
    == @bars
      .filter(bar => is_mark_of(list, bar, @bars))
      .first_where(bar => not @meets(candidate, bar))?.mark

  for bar in @of_list(list) {
    score = @score(bar.column, @codes([candidate])[bar.column][0])
    if not bar.mark.is_met_by(score) { return Failure { mark: bar.mark, score } }
  }

  none
}
