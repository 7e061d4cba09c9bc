// The candidates' ids.
//
// Most sheets have roll numbers, which take a few bytes of each record as numbers. Such an id's
// *number* is its digits with a 1 in front, so that 007 and 7 stay apart. If any id is of another
// kind, they're all kept as text.
import xxh
import cpu/simd512
import ./field { Width }
import ./hashes { Extent, Place }
import ./narrow { Narrow }
import ./output { Snippets }
import ./records { Candidate, Records, Rows, Slot }
import ./texts { Texts }

// With the 1 in front, these fill two words of text.
pub const max_id_digits = 15

pub fn number_of(id: [u8]) -> u64? {
  if id.size > max_id_digits { return none }
  u64(10.pow(id.size) + (try id.parse_digits(10)))
}

fn id_of(number: u64) -> List<u8> { "{number}".bytes[1..].list() }

// The ids of a batch of candidates.
pub type BatchIds = numbered(Numbers) | written(Texts)

// `is_rising` is true if each number is larger than the one before.
pub data Numbers { lowest: u64, highest: u64, is_rising: Bool, offsets: Narrow }

pub simd fn BatchIds.of_numbers(numbers: [u64]) -> BatchIds {
  require numbers.size > 0

  simd512.enable()
  var lowest = numbers[0], highest = numbers[0], falls = 0
  for i in 1..numbers.size {
    lowest = min(lowest, numbers[i])
    highest = max(highest, numbers[i])
    falls += Int(numbers[i] <= numbers[i - 1])
  }

  offsets = Narrow.map(numbers, highest - lowest, number => number - lowest)
  :numbered(Numbers { lowest, highest, is_rising: falls == 0, offsets })
}

pub fn BatchIds.of_texts(take texts: Texts) -> BatchIds {
  var numbers = List<u64>()
  for i in 0..texts.count() {
    numbers.push(number_of(texts.at(i)) else return :written(texts))
  }

  if numbers.is_empty() { :written(texts) } else { BatchIds.of_numbers(numbers) }
}

fn BatchIds.count(self) -> Size {
  match self {
    :written(texts) => texts.count()
    :numbered(numbers) => numbers.offsets.count
  }
}

fn BatchIds.at(self, position: Size) -> List<u8> {
  match self {
    :written(texts) => texts.at(position).list()
    :numbered(numbers) => {
      var offset = [u64(0)]
      numbers.offsets.widen(position, edit offset)
      id_of(numbers.lowest + offset[0])
    }
  }
}

pub fn BatchIds.into_texts(take self) -> Texts {
  match take self {
    :written(texts) => texts
    :numbered(numbers) => {
      var texts = Texts.new()
      for offset in numbers.offsets.list() { texts.push(id_of(numbers.lowest + offset)) }
      texts
    }
  }
}

// A numbered id is `lowest` plus what its record has in `slot`.
pub type Ids = numbered(slot: Slot, lowest: u64, is_rising: Bool) | written(Texts)

// Joins batches that are all numbered, for a slot that starts at `low_bit`.
pub fn Ids.of_numbers(batches: [read Numbers], low_bit: Size) -> Ids {
  lowest = batches.map(batch => batch.lowest).min() else 0
  highest = batches.map(batch => batch.highest).max() else 0
  var is_rising = batches.all(batch => batch.is_rising)
  for i in 1..batches.size {
    is_rising = is_rising and batches[i - 1].highest < batches[i].lowest
  }

  :numbered(Slot { low_bit, width: (highest - lowest).bit_width() }, lowest, is_rising)
}

// The bits that an id takes in a record.
pub fn Ids.width(self) -> Size {
  if self is :numbered(slot, _, _) { slot.width } else { 0 }
}

// Gives `rows` the ids of a batch's candidates, from position `from` on.
pub simd fn Ids.pack(self, batch: Numbers, from: Size, edit rows: Rows) {
  claim self is :numbered(slot, _, _) and rows.keep_below(old rows, slot.low_bit)

  simd512.enable()
  :numbered(slot, lowest, _) = self else panic("only numbered ids go in the records")
  var numbers = List.filled(rows.count, u64(0))
  batch.offsets.widen(from, edit numbers)
  rise = batch.lowest - lowest
  for edit number in numbers { number += rise }
  rows.put(slot, numbers)
}

// Some ids, ready to be written as CSV.
pub type IdCells = numbers(List<u64>) | snippets(Snippets)

// Returns a *tag* for each of `candidates`, whose records are `rows`. It's a number of `tag_bytes`
// bytes, from which their id can be written without the record.
pub fn Ids.tags(self, candidates: [Candidate], rows: Rows) -> List<u64> {
  if self is :numbered(slot, _, _) {
    rows.numbers(slot)
  } else {
    candidates.map(candidate => u64(candidate))
  }
}

pub fn Ids.tag_bytes(self) -> Size {
  if self is :numbered(slot, _, _) { slot.width.ceil_div(8) } else { 4 }
}

pub simd fn Ids.cells(self, take tags: List<u64>) -> IdCells {
  match self {
    :numbered(_, lowest, _) => {
      for edit tag in tags { tag += lowest }
      :numbers(tags)
    }
    :written(texts) => {
      var snippets = Snippets.new()
      texts.each_of(tags.map(tag => Candidate(tag)), id => snippets.push_cell(id))
      :snippets(snippets)
    }
  }
}

pub fn BatchIds.cells(self) -> IdCells {
  match self {
    :numbered(numbers) => :numbers(numbers.offsets.list().map(offset => numbers.lowest + offset))
    :written(texts) => {
      var snippets = Snippets.new()
      for i in 0..texts.count() { snippets.push_cell(texts.at(i)) }
      :snippets(snippets)
    }
  }
}

pub fn IdCells.room(self) -> Size {
  if self is :snippets(snippets) { 1 + snippets.room } else { output.number_room }
}

// Writes a comma and an id.
pub inline fn IdCells.put(self, edit buffer: [u8], at: Size, row: Size) -> Size {
  end = match self {
    :numbers(numbers) => output.put_number(edit buffer, at, numbers[row])
    :snippets(snippets) => snippets.put(edit buffer, at + 1, row)
  }

  buffer[at] = ','  // It takes the place of a number's leading 1.
  end
}

pub fn Ids.of(self, records: Records, candidate: Candidate) -> List<u8> {
  match self {
    :numbered(slot, lowest, _) => id_of(lowest + records.select([candidate]).numbers(slot)[0])
    :written(texts) => texts.at(candidate).list()
  }
}

// Returns the candidate who has each id, if anyone does.
pub fn Ids.find(self, records: Records, wanted: [Text]) -> List<Candidate?> {
  var found = Map<List<u8>, Candidate>()
  wanted_hashes = wanted.filter_map(id => @hash_of(id))
  extent = Extent { id_count: records.count, block_count: records.block_count() }
  for place in hashes.places_with(extent, wanted_hashes, block => @hashes(records, block)) {
    candidate = candidate_at(records, place)
    found[@of(records, candidate)] = candidate
  }

  wanted.map(id => found.get(id))
}

fn candidate_at(records: Records, place: Place) -> Candidate {
  Candidate(records.block_range(place.block).0 + place.position)
}

// Returns a hash of each id in one of the records' blocks. Equal ids have equal hashes.
fn Ids.hashes(self, records: Records, block: Size) -> List<u64> {
  match self {
    :numbered(slot, _, _) => records.map_block(block, slot, offset => scrambled(offset, slot))
    :written(texts) => {
      (first, end) = records.block_range(block)
      List.filled_by(end - first, i => xxh.xxh64(texts.at(first + i)))
    }
  }
}

// Returns none for an id that can't be one of these.
fn Ids.hash_of(self, id: [u8]) -> u64? {
  :numbered(slot, lowest, _) = self else return xxh.xxh64(id)
  offset = try (try number_of(id)).checked_sub(lowest)
  if offset.bit_width() > slot.width { none } else { scrambled(offset, slot) }
}

// Only the top `slot.width` bits are used, and no two numbers in the slot get the same ones.
inline fn scrambled(offset: u64, slot: Slot) -> u64 {
  offset *% ((0x9e37_79b9_7f4a_7c15 | (u64(1) << ((64 - slot.width) % 64))) & top_bits(slot.width))
}

inline fn top_bits(count: Width) -> u64 { ~(u64.max_value() >> count) }

// Returns the first id that's also an earlier candidate's. The `excluded` count as coming last.
//
// A set of all the ids would take several times the memory and the time of searching their hashes.
// So only ids that share a hash go in the set, and usually there are none.
pub fn Ids.first_repeat(self, records: Records, excluded: [read BatchIds] = []) -> List<u8>? {
  if excluded.is_empty() and self is :numbered(_, _, true) { return none }
  @first_repeat_by(records, excluded, block => {
    batch = excluded.get(block - records.block_count()) else return @hashes(records, block)
    texts = (copy batch).into_texts()
    List.filled_by(texts.count(), i => @hash_of(texts.at(i)) else xxh.xxh64(texts.at(i)))
  })
}

// Each of `excluded` is one more block, after those of the records.
inline fn Ids.first_repeat_by(
  self,
  records: Records,
  excluded: [read BatchIds],
  hashes_in: pure fn(Size) -> List<u64>,
) -> List<u8>? {
  extent = Extent {
    id_count: records.count + excluded.sum(batch => batch.count()),
    block_count: records.block_count() + excluded.size,
  }

  var seen = Set<List<u8>>()
  for place in hashes.places_with(extent, hashes.repeated(extent, hashes_in), hashes_in) {
    id = if excluded.get(place.block - records.block_count()) is some(batch) {
      batch.at(place.position)
    } else {
      @of(records, candidate_at(records, place))
    }

    if seen.has(id) { return id }
    seen.add(id)
  }

  none
}
