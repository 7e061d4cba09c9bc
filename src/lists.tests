import ./categories { overall }
import ./roster { Request }
import ./rule { Rule }
import ./samples { PageSize, SampleRule, plain_keys, results_of, sample_sheet }

table Quota | cell: Str {
  neither   | ""
  ncc       | "ncc"
  sports    | "sports"
  both      | "sports;ncc"
}

fn Lists.entries_of(self, list: ListNumber, candidate_count: Size) -> List<Entry> {
  if list == overall {
    return List.filled_by(candidate_count, place => Entry {
      place: u32(place),
      rank: @overall_rank(u32(place)),
    })
  }

  @stretches.filter(stretch => stretch.list == list).flat_map(stretch => stretch.entries())
}

test "members come back as they were added, however far apart" {
  places: List<Place> = [0, 63, 127, 8319, 8320, 1_056_896, 4_294_967_294]
  ranks: List<Rank> = [1, 1, 3, 4, 4, 4, 7]
  entries = List.filled_by(7, i => Entry { place: places[i], rank: ranks[i] })
  stretch_bytes = each(5..=20)
  var list = OpenList { stretch: Stretch { list: 1 } }
  for entry in entries { list.add(entry, stretch_bytes) }
  expect (list.full + [list.stretch]).flat_map(stretch => stretch.entries()) == entries
}

test "an overall rank is found far into a long tie" {
  sheet = "id,x\n" + List.filled_by(300, id => "{id},{id / 140}\n").join("")
  request = Request { rules: [Rule { column: "x", order: :lowest }] }
  swept = Lists.sweep(results_of(sheet, request, 1024, each(7, 100)).merit)
  for place in 0..300 {
    expect swept.overall_rank(u32(place)) == place / 140 * 140 + 1
  }
}

test "a rank is one more than the number of the list's members who are ahead" (
  rules: List<SampleRule>,
  quotas: List<Quota>,
  page_size: PageSize,
) {
  (sheet, request) = sample_sheet(rules, quotas.map(quota => quota.cell))
  merit = results_of(sheet, request, 1024, page_size).merit

  plain = plain_keys(rules, quotas.size)
  everyone = List.filled_by(quotas.size, candidate => candidate)
  swept = Lists.sweep(merit, 8)
  for list in 0..merit.categories.list_names.size {
    entries = swept.entries_of(list, quotas.size)
    label = merit.categories.list_names[list].cut('=').1 else ""
    members = everyone.filter(candidate => quotas[candidate].cell.contains(label))
    expected =
      members.map(member => (1 + members.count(other => plain[other] < plain[member]), member))
    expect entries.map(entry => (Int(entry.rank), Int(swept.candidate_at(entry.place))))
      == expected.sorted()
  }
}
