fn ids_of(written: [Text]) -> Ids {
  var ids = Ids.new()
  for id in written { ids.push(id) }
  ids
}

test "ids are kept in order across a join" {
  var ids = ids_of(["A1", "B22"])
  ids.append(ids_of(["C", "A"]))
  expect ids == ids_of(["A1", "B22", "C", "A"])
  expect ids.count() == 4 and ids.of(2) == "C".bytes
  expect ids.select([3, 1]) == ids_of(["A", "B22"])
  expect ids.find("A") == 3 and ids.find("B2") is none
}

test "the first repeat is found, even if different ids share a hash" (rolls: List<u8>) {
  ids = ids_of(rolls.map(roll => "{roll}"))
  expected = List.filled_by(rolls.size, i => rolls[..i].has(rolls[i])).find(true)
  expect ids.first_repeat() == expected
  expect ids.first_repeat_by(id => u64(id.size)) == expected
}
