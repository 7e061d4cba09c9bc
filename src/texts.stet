// Many short texts, end to end in one buffer.
import ./records { Candidate, prefetch_distance }

// A text is the bytes from its bound up to the next.
pub type Texts { pub readonly bytes: List<u8> = [], pub readonly bounds: List<Size> = [0] }
  where bounds.size > 0

pub fn Texts.new() -> Texts { Texts {} }

pub fn Texts.count(self) -> Size { @bounds.size - 1 }

pub inline fn Texts.at(self, i: Int) -> [u8] { @bytes[@bounds[i]..@bounds[i + 1]] }

pub inline fn Texts.push(edit self, text: [u8]) {
  @bytes.extend(text)
  @bounds.push(@bytes.size)
}

pub fn Texts.append(edit self, later: Texts) {
  for end in later.bounds[1..] { @bounds.push(@bytes.size + end) }
  @bytes.extend(later.bytes)
}

// Calls `visit` with these candidates' texts, in this order. Each of the two lookups has a loop of
// its own, so that its cache misses overlap.
pub inline fn Texts.each_of(self, candidates: [Candidate], visit: fn([u8])) {
  ranges = candidates.map(candidate => (@bounds[candidate], @bounds[Int(candidate) + 1]))
  for i, (start, end) in ranges {
    if ranges.get(i + prefetch_distance) is some((later, _)) { @bytes.prefetch(later) }
    visit(@bytes[start..end])
  }
}
