// Numbers a category column's cells, so that a candidate only has to store a number.
//
// Usually millions of candidates share a few different cells, and each of those is kept *whole*,
// once. But labels that overlap freely make nearly every cell different. Then the cells
// are *split*: each label is kept once, and a cell is only its labels' numbers.
import ./cell_labels { has_label, labels_of }
import ./jagged { Jagged }

// Different texts, numbered in the order that they were first seen.
pub type Numbering { numbers: Map<Text, u32> = Map() }
  claim every i, entry in @numbers.entry_list() { entry.value == i }

pub spec fn Numbering.texts(self) -> [Text] { @numbers.entry_list().map(entry => entry.key) }

inline fn Numbering.number_of(edit self, text: Str) -> u32 {
  claim (old self).texts().is_prefix_of(@texts()) and @texts().get(result) == text

  unused = u32(@numbers.size)
  @numbers.get_or_insert(text, unused)
}

// Replaces `numbers` with those of a cell's labels.
inline fn Numbering.number_labels(edit self, cell: Str, edit numbers: List<u64>) {
  claim (old self).texts().is_prefix_of(@texts()) and are_labels_of(cell, numbers, @texts())

  numbers.clear()
  for label in labels_of(cell) {
    invariant every own: Text {
      has_label(cell, own)
        == (_rest.has_left(own) or any number in numbers { @texts().get(number) == own })
    }

    numbers.push(@number_of(label))
  }
}

// Takes in another's texts, and returns the number here for each of its numbers.
fn Numbering.merge(edit self, other: Numbering) -> List<u32> {
  claim (old self).texts().is_prefix_of(@texts()) and result.size == other.texts().size
  claim every i, number in result { @texts().get(number) == other.texts()[i] }

  other.numbers.map((text, _) => @number_of(text))
}

// Returns `f` of each text, by number.
pub inline fn Numbering.map<T>(self, f: fn(Text) -> T) -> List<T> {
  @numbers.map((text, _) => f(text))
}

pub type Dictionary = whole(WholeCells) | split(SplitCells)

// `room` is what's left for cells with several labels. Only they can outnumber the labels.
pub type WholeCells { pub readonly cells: Numbering = Numbering {}, room: Int }

// Such a cell takes this much room, and one more for each `;`.
const room_per_cell = 4

// At about 40,000 different cells of two labels, or 15,000 of ten, splitting them gets to be
// quicker.
pub const default_room = 200_000

// A cell that comes again may get another number, and may have a label twice.
pub type SplitCells {
  pub readonly labels: Numbering = Numbering {},
  pub readonly label_numbers: Jagged = Jagged.new(),
  scratch: List<u64> = [],
  pub readonly cells: ProofOnly<List<Text>> = proof_only([]),
}
  claim @label_numbers.lists.size == @cells.size and every i, cell in @cells {
    are_labels_of(cell, @label_numbers.lists[i], @labels.texts())
  }

// They're the numbers of all of a cell's labels, and of no others.
pub spec fn are_labels_of(cell: Str, numbers: [u64], labels: [Text]) -> Bool {
  (every number in numbers { number < labels.size and has_label(cell, labels[number]) })
    and every label: Text {
      if has_label(cell, label) {
        any number in numbers { labels.get(number) == label }
      }
    }
}

// The cells, by number.
pub spec fn Dictionary.cells(self) -> [Text] {
  match self {
    :whole(whole) => whole.cells.texts()
    :split(split) => split.cells
  }
}

pub fn Dictionary.new(room: Size = default_room) -> Dictionary { :whole(WholeCells { room }) }

pub fn Dictionary.number_of(edit self, cell: Str) -> u32 {
  claim (old self).cells().is_prefix_of(@cells()) and @cells().get(result) == cell

  if self is :whole(whole) and whole.room < 0 { self = :split(whole.split()) }
  match edit self {
    :whole(whole) => whole.number_of(cell)
    :split(split) => split.push(cell)
  }
}

// Takes in a batch's cells, and returns the number here for each of its numbers.
pub fn Dictionary.merge(edit self, batch: Dictionary) -> List<u32> {
  claim (old self).cells().is_prefix_of(@cells()) and result.size == batch.cells().size
  claim every i, number in result { @cells().get(number) == batch.cells()[i] }

  match batch {
    :whole(later) => later.cells.map(cell => @number_of(cell))
    :split(later) => {
      if self is :whole(whole) { self = :split(whole.split()) }
      :split(split) = edit self else panic("it was just split")
      split.append(later)
    }
  }
}

inline fn WholeCells.number_of(edit self, cell: Str) -> u32 {
  unused = @cells.numbers.size
  number = @cells.number_of(cell)
  if number == unused and cell.has(';') {
    @room -= room_per_cell + cell.bytes.count(byte => byte == ';')
  }

  number
}

fn WholeCells.split(self) -> SplitCells {
  claim result.cells == @cells.texts()

  var split = SplitCells {}
  for done in 0..@cells.numbers.size { _ = split.push(@cells.numbers.key_at(done)) }

  split
}

// Returns the cell's number.
fn SplitCells.push(edit self, cell: Str) -> u32 {
  claim @cells == old @cells + [cell] and result == old @cells.size

  @labels.number_labels(cell, edit @scratch)
  @label_numbers.push(@scratch)
  @cells = proof_only(@cells + [cell])
  u32(@label_numbers.count() - 1)
}

// Returns the cells' numbers.
fn SplitCells.append(edit self, later: SplitCells) -> List<u32> {
  claim @cells == old @cells + later.cells
  claim result.size == later.cells.size
    and every i, number in result { number == old @cells.size + i }

  first = @label_numbers.count()
  renumbered = @labels.merge(later.labels)
  @label_numbers.append(later.label_numbers, renumbered)
  @cells = proof_only(@cells + later.cells)
  List.filled_by(later.label_numbers.count(), i => u32(first + i))
}
