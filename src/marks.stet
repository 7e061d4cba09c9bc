// Which marks each list has, and which of them a candidate fails.
import ./categories { Categories, ListNumber, overall }
import ./keys { Keys }
import ./mark { Mark }
import ./members { Members, Row }
import ./problem { Problem }
import ./records { Candidate, Records }
import ./roster { Request }
import ./scores { Score }

// A mark, with its column's position among those that have marks, and its list if it isn't general.
pub data Bar { mark: Mark, column: Size, list: ListNumber? }

// A list has its own marks, and the general ones that none of those replaces.
fn is_for(bar: Bar, list: ListNumber, bars: [Bar]) -> Bool {
  if bar.list is some(own) { return own == list }
  not bars.any(
    other => other.list == list
      and other.column == bar.column
      and other.mark.bound == bar.mark.bound
  )
}

// `bars` is in the order given. The scores in their columns have records of their own, which `keys`
// describes, so that they take no part in the sort.
pub type Marks { pub readonly bars: List<Bar>, keys: Keys, records: Records }

pub fn Marks.new(
  request: Request,
  categories: Categories,
  take keys: Keys,
  take records: Records,
) -> Marks fails Problem {
  columns = request.marked_columns()
  bars = request.marks.map(mark => Bar {
    mark,
    column: columns.find_where(rule => rule.column == mark.column) else panic("it was read"),
    list: list_of(mark, categories),
  })

  Marks { bars, keys, records }
}

fn list_of(mark: Mark, categories: Categories) -> ListNumber? fails Problem {
  name = mark.list else return none
  wanted = name.among(categories.columns.map(column => column.name))
    else panic("a mark's list is in a category column")
  categories.find(wanted.column, wanted.label) else fail :no_such_label(wanted.column, wanted.label)
}

pub fn Marks.is_empty(self) -> Bool { @bars.is_empty() }

// Returns the positions in `bars` of a list's marks, in order.
fn Marks.of_list(self, list: ListNumber) -> List<Size> {
  var own = List<Size>()
  for i, bar in @bars {
    if is_for(bar, list, @bars) { own.push(i) }
  }

  own
}

// Returns these candidates' codes, by column.
fn Marks.codes(self, candidates: [Candidate]) -> List<List<u64>> {
  rows = @records.select(candidates)
  @keys.slots.map(slot => rows.numbers(slot))
}

inline fn Marks.score(self, column: Size, code: u64) -> Score? {
  Score { units: try @keys.fields[column].score(code), places: @keys.places[column] }
}

// Returns those of a page's members who meet all of their list's marks, and the same for the
// overall list, which all of its `candidates` belong to.
pub fn Marks.qualified(self, candidates: [Candidate], members: Members) -> Members {
  codes = @codes(candidates)
  var qualified = Members.new()
  @add_qualified(codes, overall, List.filled_by(candidates.size, row => Row(row)), edit qualified)
  for i, list in members.lists {
    @add_qualified(
      codes,
      list,
      members.rows[members.bounds[i]..members.bounds[i + 1]],
      edit qualified,
    )
  }

  qualified
}

fn Marks.add_qualified(
  self,
  codes: [List<u64>],
  list: ListNumber,
  rows: [Row],
  edit qualified: Members,
) {
  var left = rows.list()
  for i in @of_list(list) {
    bar = @bars[i]
    left.retain(row => bar.mark.is_met_by(@score(bar.column, codes[bar.column][row])))
  }

  if not left.is_empty() { qualified.add_list(list, left) }
}

// A mark that a candidate doesn't meet, and their score in its column.
pub data Failure { mark: Mark, score: Score? }

// Returns the first of a list's marks that a candidate fails.
pub fn Marks.first_failure(self, candidate: Candidate, list: ListNumber) -> Failure? {
  for i in @of_list(list) {
    bar = @bars[i]
    score = @score(bar.column, @codes([candidate])[bar.column][0])
    if not bar.mark.is_met_by(score) { return Failure { mark: bar.mark, score } }
  }

  none
}
