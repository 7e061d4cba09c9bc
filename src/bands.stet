// Deals candidate numbers into *bands*, by the top bits of their keys. Everyone in a band is ahead
// of everyone in the next, so each can be sorted by itself, with its keys in one core's cache.
import parallel
import sorted/numbers
import ./piles { Dealt }
import ./records { Candidate, Records, Slot, block_candidates }

const max_prefix_bits = 16

// The bands are sized from a sample, which has about this many candidates for each.
const samples_per_band = 200

// A block has its candidates' positions in that block of the records.
pub type Bands { pub readonly count: Size, blocks: List<Dealt<u16>> }

// Aims for bands of up to `size` candidates. One is larger if that many keys start alike.
pub fn Bands.deal(records: Records, key_bits: Size, size: Size) -> Bands {
  require size > 0

  // Any two bands in a row have more than `size` candidates between them, to go by the sample.
  claim result.count >= 1 and result.count / 2 * (size + 1) <= records.count

  width = if records.count > size { min(key_bits, max_prefix_bits) } else { 0 }
  prefix = Slot { low_bit: key_bits - width, width }
  band_of = band_of_each_prefix(records, prefix, size)
  count = Int(band_of[band_of.size - 1]) + 1
  blocks = parallel.filled_by(records.block_count(), block => {
    (first, end) = records.block_range(block)
    if count == 1 {
      return piles.single(List.filled_by(end - first, i => u16(i)))
    }

    bands = records.map_block(block, prefix, top => band_of[Int(top)])
    piles.deal(bands.size, count, i => bands[i], i => u16(i))
  })

  Bands { count, blocks }
}

fn band_of_each_prefix(records: Records, prefix: Slot, size: Size) -> List<u16> {
  require size > 0
  claim every band in result { (band + 1) / 2 * (size + 1) <= records.count }

  step = size.ceil_div(samples_per_band)
  sampled = List.filled_by(records.count / step, i => Candidate(i * step))
  var sample = records.select(sampled).small_numbers(prefix)
  numbers.sort_u32s(edit sample)

  var band_of = List<u16>(), band = u16(0), filled = 0
  runs = sample.chunks_by(top => top)
  for done, alike in runs {
    invariant every earlier in band_of { earlier <= band }
    invariant filled >= 0
      and (band + 1) / 2 * (size + 1) + (if band % 2 == 0 { filled } else { 0 })
        <= runs[..done].sum(run => run.size) * step

    band_of.grow_to(alike[0], band)
    if filled > 0 and filled + alike.size * step > size { (band, filled) = (band + 1, 0) }
    filled += alike.size * step
  }

  band_of.grow_to(1 << prefix.width, band)
  band_of
}

pub fn Bands.sizes(self) -> List<Size> { piles.sizes(@blocks, @count) }

// Returns a band's candidates, in the order of the input.
pub fn Bands.members(self, band: Size) -> List<Candidate> {
  piles.collect(@blocks, band, (block, position) => Candidate(block * block_candidates + position))
}
