import ./model { Exam }
import ./samples { PageSize, exam_results }

test "each entry has the rank and the member above that a slow model's lists have" (
  exam: Exam,
  page_size: PageSize,
) {
  expect_models_entries(exam, page_size)
}

test "a plain exam's entries match a slow model" (exam: Exam, page_size: PageSize) {
  expect_models_entries(exam.plain(), page_size)
}

fn expect_models_entries(exam: Exam, page_size: Size) {
  results = exam_results(exam, page_size)
  ids = List.filled_by(exam.people.size, id => id).filter(id => not exam.is_excluded(id))
  wanted = List.filled_by(ids.size, id => Candidate(id)).filter(id => id % 3 != 1)
  watch = sweep_for(results.merit, wanted)

  // The model's rows are LIST,RANK,ID and so on, and a candidate's number is their place in `ids`.
  overall_rows = exam.merit_list().lines()[1..].map(row => "overall,{row}")
  var expected = Map<Candidate, List<Placing>>(), above: Candidate? = none, last_list = overall
  for id in wanted { expected[id] = [] }
  for row in overall_rows + exam.category_lists().lines()[1..].map(row => "{row}") {
    cells = row.split(',').list()
    if cells[1] == "-" { continue }
    list = results.merit.categories.list_names.find_where(name => name == cells[0])
      else panic("it's a list")
    rank = u32(cells[1].to_int() else 0)
    id = u32(ids.find(cells[2].to_int() else 0) else panic("they aren't excluded"))
    if list != last_list { above = none }
    if id % 3 != 1 {
      expected.get_or_insert(id, []).push(Placing { list, rank, above })
    }

    (above, last_list) = (id, list)
  }

  expect watch.placings == expected
}
