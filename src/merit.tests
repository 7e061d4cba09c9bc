import ./samples { PageSize, SampleRule, plain_keys, results_of, sample_sheet }

table Quota | cell: Str {
  neither   | ""
  ncc       | "ncc"
  sports    | "sports"
  both      | "sports;ncc"
}

test "a rank is one more than the number of the list's members who are ahead" (
  rules: List<SampleRule>,
  quotas: List<Quota>,
  page_size: PageSize,
) {
  (sheet, request) = sample_sheet(rules, quotas.map(quota => quota.cell))
  merit = results_of(sheet, request, 1024, page_size).merit

  plain = plain_keys(rules, quotas.size)
  everyone = List.filled_by(quotas.size, candidate => candidate)
  (order, lists) = merit.lists()
  for list, entries in lists {
    label = merit.categories.list_names[list].cut('=').1 else ""
    members = everyone.filter(candidate => quotas[candidate].cell.contains(label))
    expected =
      members.map(member => (1 + members.count(other => plain[other] < plain[member]), member))
    expect entries.map(entry => (Int(entry.rank), Int(order[entry.place]))) == expected.sorted()
  }
}
