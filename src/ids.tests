fn ids_of(written: [Text]) -> (Ids, Records) {
  var texts = Texts.new()
  for id in written { texts.push(id) }
  batch = BatchIds.of_texts(texts)
  ids: Ids = if batch is :numbered(numbers) {
    Ids.of_numbers([numbers], 60)
  } else {
    :written(texts)
  }

  batches: List<BatchIds> = [batch]
  records = Records.pack(
    batches,
    [written.size],
    60 + ids.width(),
    (each_batch, from, edit rows) => {
      if each_batch is :numbered(numbers) { ids.pack(numbers, from, edit rows) }
    },
  )

  (ids, records)
}

test "ids are selected and found, as numbers or as text" {
  start = each("", "A")
  (ids, records) = ids_of(["{start}01", "{start}22", "{start}3", "{start}1"])
  cells = ids.cells(ids.tags([3, 0], records.select([3, 0])))
  var out = List<u8>()
  output.add_rows(
    edit out,
    2,
    cells.room(),
    (row, edit buffer, at) => cells.put(edit buffer, at, row),
  )
  expect out == ",{start}1,{start}01".bytes
  expect ids.find(records, ["{start}1", "{start}2", "{start}01", "", "0", "+1", "99999999"])
    == [3, none, 0, none, none, none, none]
}

test "the first repeat is found, even if different ids share a hash" (
  rolls: List<u8>,
  is_text: Bool,
) {
  written = rolls.map(roll => if is_text { "R{roll}" } else { "{roll}" })
  first = List.filled_by(rolls.size, i => rolls[..i].has(rolls[i])).find(true)
  (ids, records) = ids_of(written)
  expected = first.map(i => written[i].bytes.list())
  expect ids.first_repeat(records) == expected
  expect ids.first_repeat_by(records, [], _ => written.map(id => u64(id.size) << 60)) == expected
}

fn batch_of(written: [Text]) -> BatchIds {
  var texts = Texts.new()
  for id in written { texts.push(id) }
  BatchIds.of_texts(texts)
}

// Each of the three runs may be kept as numbers or as text, whatever the others are.
test "an excluded id can't repeat any other, excluded or not" (
  rolls: [List<u8>; 3],
  has_text: [Bool; 3],
) {
  runs = List.filled_by(3, run => {
    written = rolls[run].first_items(8).map(roll => "{roll % 64}")
    if has_text[run] { written + ["R{rolls[run].size % 4}"] } else { written }
  })

  all = runs.flatten()
  first = List.filled_by(all.size, i => all[..i].has(all[i])).find(true)
  (ids, records) = ids_of(runs[0])
  batches = runs[1..].filter(run => not run.is_empty()).map(run => batch_of(run))
  expect ids.first_repeat(records, batches.map(batch => batch))
    == first.map(i => all[i].bytes.list())
}

test "a repeat is found among more ids than one pile or block holds" {
  var written = List.filled_by(70_000, i => "{i * 7919 % 100_003}")
  (ids, records) = ids_of(written)
  expect ids.first_repeat(records) is none

  written[69_000] = written[123]
  (with_repeat, its_records) = ids_of(written)
  expect with_repeat.first_repeat(its_records) == written[123].bytes.list()
}
