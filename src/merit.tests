import ./categories { Cells }
import ./passes
import ./samples { SampleRule, plain_keys, sample_keys }

table Quota | cell: Str {
  neither   | ""
  ncc       | "ncc"
  sports    | "sports"
  both      | "sports;ncc"
}

test "a rank is one more than the number of the list's members who are ahead" (
  rules: List<SampleRule>,
  quotas: List<Quota>,
) {
  var cells = Cells.new(), categories = Categories.new()
  for quota in quotas { cells.push(quota.cell) }
  categories.add_column("quota", cells)
  (keys, records) = sample_keys(rules, quotas.size)
  merit = Merit.sort(keys, records, passes.plan(keys.bits, 64), categories)

  plain = plain_keys(rules, quotas.size)
  everyone = List.filled_by(quotas.size, candidate => candidate)
  for list, entries in merit.lists() {
    label = categories.list_names[list].cut('=').1 else ""
    members = everyone.filter(candidate => quotas[candidate].cell.contains(label))
    expected =
      members.map(member => (1 + members.count(other => plain[other] < plain[member]), member))
    expect entries.map(entry => (Int(entry.rank), Int(merit.order[entry.place])))
      == expected.sorted()
  }
}
