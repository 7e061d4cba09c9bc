// Searches a hash of every candidate's id, without ever holding all the hashes whole.
//
// `hashes_in` gives the hashes for one block of the ids. Only a hash's top bits are compared,
// so each search may also return a few that don't match, which the caller has to weed out.
import parallel
import sorted/numbers
import ./piles

pub data Extent { id_count: Size, block_count: Size }

pub data Place { block: Size, position: Size }

const max_pile_bits = 12

type PileBits = Int where 0 <= it <= max_pile_bits

// The top bits of a hash pick its pile, and the next 32 are its *fingerprint*. A pile has about
// 40,000 hashes, up to where there would be too many piles to deal into quickly.
fn pile_bits(extent: Extent) -> PileBits {
  min(u64(extent.id_count / 40_000).bit_width(), max_pile_bits)
}

// Returns, in order, the places of the ids that have one of the `wanted` hashes.
pub inline fn places_with(
  extent: Extent,
  wanted: [u64],
  hashes_in: pure fn(Size) -> List<u64>,
) -> List<Place> {
  if wanted.is_empty() { return [] }
  ignored_bits = 32 - pile_bits(extent)
  tops = Set.of(wanted.map(hash => hash >> ignored_bits))

  // Nearly every hash is ruled out by its first 16 bits, before the slower Set is asked.
  var may_be_wanted = List.filled(1 << 16, false)
  for hash in wanted { may_be_wanted[Int(hash >> 48)] = true }
  parallel
    .filled_by(extent.block_count, block => {
      var found = List<Place>()
      for position, hash in hashes_in(block) {
        if may_be_wanted[Int(hash >> 48)] and tops.has(hash >> ignored_bits) {
          found.push(Place { block, position })
        }
      }

      found
    })
    .flatten()
}

// Returns the hashes that more than one candidate has.
pub inline fn repeated(extent: Extent, hashes_in: pure fn(Size) -> List<u64>) -> List<u64> {
  bits = pile_bits(extent)
  blocks =
    parallel.filled_by(extent.block_count, block => deal_fingerprints(hashes_in(block), bits))
  parallel
    .filled_by(1 << bits, pile => {
      fingerprints =
        repeated_fingerprints(piles.collect(blocks, pile, (_, fingerprint) => fingerprint))
      fingerprints.map(fingerprint => ((u64(pile) << 32) | u64(fingerprint)) << (32 - bits))
    })
    .flatten()
}

simd fn deal_fingerprints(hashes: [u64], bits: PileBits) -> piles.Dealt<u32> {
  piles.deal(
    hashes.size,
    1 << bits,
    i => Int((hashes[i] >> 32) >> (32 - bits)),
    i => u32.wrap(hashes[i] >> (32 - bits)),
  )
}

// Each fingerprint flags a bit. Only the few whose bit was flagged twice need to be sorted.
simd fn repeated_fingerprints(take fingerprints: List<u32>) -> List<u32> {
  word_bits = u64(fingerprints.size / 2).bit_width().clamp(1, 27)
  shift = 32 - word_bits

  // The low half of a word has the first flags, and the high half the second.
  var flags = List.filled(1 << word_bits, u64(0))
  for fingerprint in fingerprints {
    bit = u64(1) << ((fingerprint >> (shift - 5)) & 31)
    edit word = flags[fingerprint >> shift]
    word |= bit | ((word & bit) <<% 32)
  }

  var kept = 0
  for i in 0..fingerprints.size {
    fingerprint = fingerprints[i]
    fingerprints[kept] = fingerprint
    kept += Int((flags[fingerprint >> shift] >> (32 + ((fingerprint >> (shift - 5)) & 31))) & 1)
  }

  edit suspects = fingerprints[..kept]
  numbers.sort_u32s(edit suspects)
  var found = List<u32>()
  for i in 1..kept {
    if suspects[i - 1] == suspects[i] and found.last() != suspects[i] { found.push(suspects[i]) }
  }

  found
}
