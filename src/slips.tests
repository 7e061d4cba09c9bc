test "a row confirms every doubtful option that it matches, and a repeated one counts once" {
  var exclusions = Exclusions.new(), confirmed: Confirmed = Set()
  for (at, label) in [(1, "x,"), (0, "z,"), (1, "y,"), (0, "y,"), (1, "x,")] {
    exclusions.add(at, Reading { column: "c{at}", label })
  }

  slips = Slips.new(exclusions, [])
  expect slips.doubtful == exclusions.options[..4]

  rows: List<List<Str>> = [
    ["", ""],
    ["x,", "z,;X,;x,y"],
    ["y,", ""],
    ["y,; z,", "y,"],
    ["z,", "y,;\u{a0}x,"],
  ]
  expect rows.map(row => {
    slips.check_row(true, edit confirmed, (at, visit) => visit(row[at]))
    confirmed.keys().sorted()
  }) == [[], [], [3], [1, 2, 3], [0, 1, 2, 3]]
}
