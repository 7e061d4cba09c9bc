// Puts the candidates in merit order a *page* at a time, so that every core can sort, and each page
// can be used while it's still in the cache.
//
// The candidates are dealt into bands, and each band goes through the planned passes. Most bands
// are a page, and are sorted when it's asked for. A larger one is sorted at the start, and cut into
// pages.
import cores
import tasks
import ./bands { Bands }
import ./counting { Table, max_few }
import ./keys { Digit }
import ./passes { Memory, counter_bytes, table_bytes }
import ./records { Candidate, Records, Rows }

// About as many as keep a page's work in a core's own cache.
pub const default_page_size = 28_000

// Clearing a wider digit's counters for every page would take longer than sorting it.
const max_paged_digit_bits = 20

pub type Sort { passes: List<Digit>, memory: Memory, bands: Bands, pages: List<Source> }
  // At least one table fits, so the pool has one to lend.
  claim Table.bytes_for(@passes) <= @memory

type Source = unsorted(band: Size) | sorted(List<Candidate>)

// `passes` has to cover the keys, as a plan's digits do.
pub fn Sort.new(records: Records, passes: [Digit], memory: Memory, page_size: Size) -> Sort {
  require 0 < page_size <= max_few
  proved require every pass in passes { table_bytes(pass.width) <= memory }
  claim before counting.sort_many(_, _, used) {
    every pass in used { table_bytes(pass.width) <= memory }
  }

  can_page = passes.all(pass => pass.width <= max_paged_digit_bits)
  wanted = if can_page { page_size } else { max(records.count, 1) }
  key_bits = passes.sum(pass => Int(pass.width))
  bands = deal(records, key_bits, wanted, memory, cores.count())

  var pages = List<Source>()
  for band, size in bands.sizes() {
    if size == 0 { continue }
    if can_page and size <= min(2 * page_size, max_few) {
      pages.push(:unsorted(band))
      continue
    }

    order = counting.sort_many(records, bands.members(band), passes)
    for first in 0..order.size by page_size {
      pages.push(:sorted(order[first..].first_items(page_size).list()))
    }
  }

  Sort { passes: passes.list(), memory, bands, pages }
}

// Aims for bands of `size` candidates, or larger ones if there would be too many to count.
fn deal(records: Records, key_bits: Size, size: Size, memory: Memory, core_count: Size) -> Bands {
  require size > 0, core_count > 0

  // Each core has a counter for each band and one more, unless there's just one band. They all fit.
  claim result.count == 1 or (result.count + 1) * counter_bytes * core_count <= memory

  max_pairs = (memory / (counter_bytes * core_count) - 1) / 2
  smallest = if max_pairs > 0 { records.count.ceil_div(max_pairs) } else { records.count }
  Bands.deal(records, key_bits, max(size, smallest))
}

pub fn Sort.page_count(self) -> Size { @pages.size }

// Some candidates from best to worst, and their records.
pub data Sorted { candidates: List<Candidate>, rows: Rows }

// Calls `f` on all cores with each page and its number, and passes the results to `add` in order.
pub inline fn Sort.fold<State: Owned, R: Copy + Owned, E: Copy>(
  self,
  records: Records,
  take initial: State,
  f: concurrent fn(Size, take Sorted) -> R fails E,
  add: concurrent fn(edit State, take R) fails E,
) -> State fails E {
  // The pool has the only counters that a page is sorted with.
  claim never uses Table.new except [TablePool.borrow, f, add]
  claim never uses counting.sort_many except [f, add]

  with Tables = TablePool { memory: @memory } {
    numbers = List.filled_by(@pages.size, page => Size(page))
    cores.fold(numbers, :in_order, initial, page => f(page, @page(records, page)), add)
  }
}

fn Sort.page(self, records: Records, page: Size) -> Sorted {
  claim result.rows.are_of(records, result.candidates)

  match @pages[page] {
    :sorted(candidates) => Sorted { candidates, rows: records.select(candidates) }
    :unsorted(band) => {
      members = @bands.members(band)
      rows = records.select(members)
      var table = wait_for_table(@passes)
      order = counting.sort_few(rows, @passes, edit table)
      Tables.give_back(table)
      Sorted { candidates: order.map(row => members[row]), rows: rows.select(order) }
    }
  }
}

// The cores share as many tables of counters as fit in the memory allowed.
locked port Tables = TablePool { borrow, give_back }

// A page that has been started is finished, even if the output fails meanwhile.
fn wait_for_table(passes: [Digit]) -> Table {
  match take tasks.uncanceled(
    forever,
    () => table_returned.wait_for_item(() => Tables.borrow(passes)),
  ) {
    :ok(table) => table
    else => panic("only a cancel ends this wait")
  }
}

const table_returned = tasks.Notify.new()

// `made_bytes` is the size of all the tables that it has made, whether they're lent or free.
type TablePool { memory: Memory, made_bytes: Size = 0, free: List<Table> = [] }
  claim @made_bytes <= @memory
  claim every method except [borrow] { @made_bytes == old @made_bytes }
  claim every method { @memory == old @memory }

fn TablePool.borrow(edit self, passes: [Digit]) -> Table? {
  claim Table.new.calls.size <= 1
  claim @made_bytes == old @made_bytes + Table.new.calls.size * Table.bytes_for(passes)
  claim (result is none)
    == (old @free.is_empty() and old @made_bytes + Table.bytes_for(passes) > @memory)

  if not @free.is_empty() { return @free.pop() }
  bytes = Table.bytes_for(passes)
  if bytes > @memory - @made_bytes { return none }
  @made_bytes += bytes
  Table.new(passes)
}

fn TablePool.give_back(edit self, take table: Table) {
  @free.push(table)
  table_returned.wake_all()
}
