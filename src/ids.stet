// The candidates' ids, end to end in one buffer.
import parallel
import xxh
import sorted/numbers
import ./records { Candidate, prefetch_distance }

// A candidate's id is the bytes from their bound up to the next.
pub type Ids { bytes: List<u8> = [], bounds: List<Size> = [0] } where bounds.size > 0

pub fn Ids.new() -> Ids { Ids {} }

pub fn Ids.count(self) -> Size { @bounds.size - 1 }

pub inline fn Ids.of(self, candidate: Int) -> [u8] {
  @bytes[@bounds[candidate]..@bounds[candidate + 1]]
}

pub fn Ids.push(edit self, id: [u8]) {
  @bytes.extend(id)
  @bounds.push(@bytes.size)
}

pub fn Ids.append(edit self, later: Ids) {
  for end in later.bounds[1..] { @bounds.push(@bytes.size + end) }
  @bytes.extend(later.bytes)
}

// Returns these candidates' ids, in this order. Each of the two lookups has a loop of its own, so
// that its cache misses overlap.
pub fn Ids.select(self, candidates: [Candidate]) -> Ids {
  ranges = candidates.map(candidate => (@bounds[candidate], @bounds[Int(candidate) + 1]))
  var selected = Ids.new()
  for i, (start, end) in ranges {
    if ranges.get(i + prefetch_distance) is some((later, _)) { @bytes.prefetch(later) }
    selected.push(@bytes[start..end])
  }

  selected
}

pub fn Ids.find(self, id: [u8]) -> Size? {
  for candidate in 0..@count() {
    if @of(candidate) == id { return candidate }
  }

  none
}

// Returns the first candidate whose id is also an earlier one's.
pub fn Ids.first_repeat(self) -> Size? { @first_repeat_by(id => xxh.xxh64(id)) }

// A set of all the ids would take several times the memory and the time of sorting their hashes. So
// only ids that share a hash go in the set, and usually there are none.
inline fn Ids.first_repeat_by(self, hash: pure fn([u8]) -> u64) -> Size? {
  var hashes = parallel.filled_by(@count(), candidate => hash(@of(candidate)))
  numbers.sort_u64s(edit hashes)
  var shared_hashes = Set<u64>()
  for i in 1..hashes.size {
    if hashes[i - 1] == hashes[i] { shared_hashes.add(hashes[i]) }
  }

  if shared_hashes.is_empty() { return none }
  var seen = Set<List<u8>>()
  for candidate in 0..@count() {
    id = @of(candidate)
    if not shared_hashes.has(hash(id)) { continue }
    if seen.has(id) { return candidate }
    seen.add(id.list())
  }

  none
}
