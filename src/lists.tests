import ./categories { ListNumber }
import ./request { Request }
import ./rule { Rule }
import ./samples { PageSize, SampleRule, plain_keys, results_of, sample_sheet }
import ./sweep { max_run }

table Quota | cell: Str {
  neither   | ""
  ncc       | "ncc"
  sports    | "sports"
  both      | "sports;ncc"
}

// Returns each member's rank, id and overall rank. The ids are numbers, from 0.
fn members_of(results: Results, swept: Lists, list: ListNumber) -> List<(Int, Int, Int)> {
  (entries, tags) = swept.entries(
    results,
    swept.stretches.filter(at => swept.pages[at.page].stretches[at.index].list == list),
  )
  :numbers(numbers) = results.ids.cells(tags) else panic("the ids are numbers")
  List.filled_by(entries.size, i => {
    (Int(entries[i].rank), "{numbers[i]}".bytes[1..].to_int() else -1, Int(entries[i].overall_rank))
  })
}

test "a rank is one more than the number of the list's members who are ahead" (
  rules: List<SampleRule>,
  quotas: List<Quota>,
  page_size: PageSize,
) {
  (sheet, request) = sample_sheet(rules, quotas.map(quota => quota.cell))
  results = results_of(sheet, request, 1024, page_size)
  swept = Lists.sweep(results)

  plain = plain_keys(rules, quotas.size)
  everyone = List.filled_by(quotas.size, candidate => candidate)
  for list, name in results.merit.categories.list_names {
    label = name.cut('=').1 else continue
    members = everyone.filter(candidate => quotas[candidate].cell.contains(label))
    expected = members.map(
      member => (
        1 + members.count(other => plain[other] < plain[member]),
        member,
        1 + everyone.count(other => plain[other] < plain[member]),
      )
    )

    expect members_of(results, swept, list) == expected.sorted()
  }
}

test "long ties, a list of several runs, and one whose members are far apart" {
  count = max_run + 500
  rows =
    List.filled_by(count, id => "{id},{id / 140},all{if id % 1000 == 0 { ";few" } else { "" }}\n")
  request = Request { rules: [Rule { name: "x", order: :lowest }], category_columns: ["q"] }
  results = results_of("id,x,q\n{rows.join("")}", request, 1 << 16, each(100, 10_000))
  swept = Lists.sweep(results)
  expect members_of(results, swept, 1)
    == List.filled_by(count, id => (id / 140 * 140 + 1, id, id / 140 * 140 + 1))
  expect members_of(results, swept, 2)
    == List.filled_by(5, i => (i + 1, 1000 * i, 1000 * i / 140 * 140 + 1))
}
