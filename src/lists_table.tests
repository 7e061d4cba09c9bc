import ./model { Exam }
import ./samples { PageSize, exam_results, printed_lists }

test "pieces have every stretch, in order" {
  expect pieces([1, 99, 100, 98, 3, 2], 100) == [(0, 2), (2, 3), (3, 4), (4, 6)]
}

test "it matches a slow model, with pages of any size" (exam: Exam, page_size: PageSize) {
  expect_models_lists(exam, page_size)
}

test "a plain exam's lists match a slow model" (exam: Exam, page_size: PageSize) {
  expect_models_lists(exam.plain(), page_size)
}

fn expect_models_lists(exam: Exam, page_size: Size) {
  expect printed_lists(exam_results(exam, page_size)) == exam.category_lists()
}
