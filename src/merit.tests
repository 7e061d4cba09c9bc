import ./samples { SampleRule, plain_keys, results_of, sample_sheet }

table Quota | cell: Str {
  neither   | ""
  ncc       | "ncc"
  sports    | "sports"
  both      | "sports;ncc"
}

test "a rank is one more than the number of the list's members who are ahead" (
  rules: List<SampleRule>,
  quotas: List<Quota>,
) {
  (sheet, request) = sample_sheet(rules, quotas.map(quota => quota.cell))
  merit = results_of(sheet, request, 64).merit

  plain = plain_keys(rules, quotas.size)
  everyone = List.filled_by(quotas.size, candidate => candidate)
  for list, entries in merit.lists() {
    label = merit.categories.list_names[list].cut('=').1 else ""
    members = everyone.filter(candidate => quotas[candidate].cell.contains(label))
    expected =
      members.map(member => (1 + members.count(other => plain[other] < plain[member]), member))
    expect entries.map(entry => (Int(entry.rank), Int(merit.order[entry.place])))
      == expected.sorted()
  }
}
