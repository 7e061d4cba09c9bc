import ./model { Exam }
import ./samples { PageSize, Printed, exam_results }

fn expect_models_list(exam: Exam, page_size: Size) {
  with Printed = samples.Paper {} {
    write(exam_results(exam, page_size), bytes => Printed.add(bytes))
    expect Printed.text() == exam.merit_list()
  }
}

test "it matches a slow model, with pages of any size" (exam: Exam, page_size: PageSize) {
  expect_models_list(exam, page_size)
}

test "pages are swept in order, however the cores take turns" {
  simulate(() => expect_models_list(samples.tied_exam(), 2))
}
