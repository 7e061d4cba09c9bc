import ./model { Exam }
import ./request { Request }
import ./rule { Rule }
import ./samples { PageSize, exam_results, mark_of, printed_ranks, results_of }

fn expect_models_list(exam: Exam, page_size: Size) {
  expect printed_ranks(exam_results(exam, page_size)) == exam.merit_list()
}

test "it matches a slow model, with pages of any size" (exam: Exam, page_size: PageSize) {
  expect_models_list(exam, page_size)
}

test "a plain exam's list matches a slow model" (exam: Exam, page_size: PageSize) {
  expect_models_list(exam.plain(), page_size)
}

test "pages are swept in order, however the cores take turns" {
  simulate(() => expect_models_list(samples.tied_exam(), 2))
}

// Each row has an id, a score `x` and some labels.
fn ranks_of(rows: [Text], marks: [Str] = []) -> Text {
  request = Request {
    rules: [Rule { name: "x", order: :lowest }],
    category_columns: ["q"],
    marks: marks.map(mark_of),
  }

  printed_ranks(results_of("id,x,q\n{rows.join("")}", request, 1 << 16, 5000))
}

test "more lists than are looked up by position" {
  count = max_first_lists + 10
  rows = List.filled_by(count, id => "{id},{id},{id.zero_pad(5)};all\n")
  expect ranks_of(rows).lines()[2..].map(line => "{line}")
    == List.filled_by(count, id => "{id + 1},{id},x,{id.zero_pad(5)};all,1;{id + 1}")[1..]
}

test "a list that's too late to be looked up by position may have nobody ranked" {
  count = max_first_lists + 2
  rows = List.filled_by(count, id => "{id},{id},{id.zero_pad(5)}\n")
  expect ranks_of(rows, ["x:max:{count - 2}"])
    .ends_with("\n8193,8192,x,08192,1\n-,8193,(unqualified),08193,-\n")
}

type Closed {}

test "no core is left waiting for its turn when the output fails" {
  results = exam_results(samples.tied_exam(), 2)
  simulate(() => {
    expect write(results, bytes => if not bytes.starts_with("rank") {
      fail Closed {}
    }) fails Closed {}
  })
}
