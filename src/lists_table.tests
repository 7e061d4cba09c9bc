import ./model { Exam }
import ./samples { PageSize, Paper, Printed, exam_results }

type StretchBytes = Int where 5 <= it <= 12

test "pages have every stretch, in order" {
  expect pages([1, 99, 100, 98, 3, 2], 100) == [(0, 2), (2, 3), (3, 4), (4, 6)]
}

test "it matches a slow model, with pages and stretches of any size" (
  exam: Exam,
  page_size: PageSize,
  stretch_bytes: StretchBytes,
) {
  with Printed = Paper {} {
    write(exam_results(exam, page_size), bytes => Printed.add(bytes), stretch_bytes)
    expect Printed.text() == exam.category_lists()
  }
}
