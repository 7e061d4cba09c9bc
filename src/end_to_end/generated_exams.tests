// Both tables for generated exams, against the slow model's.
import server/scenarios { CommandResult, run_command }
import ../main { with_tool }
import ../model { Exam }

type SmallMemory = Int where 8 <= it <= 4096

test "both tables match a slow model" (exam: Exam, memory: SmallMemory) with scenarios {
  expect_models_tables(exam, memory)
}

test "a plain exam's tables match a slow model" (exam: Exam, memory: SmallMemory) with scenarios {
  expect_models_tables(exam.plain(), memory)
}

fn expect_models_tables(exam: Exam, memory: SmallMemory) {
  options = "{exam.options()} --counter-memory {memory}"
  with_tool(() => {
    expect run_command("rank - {options}", input: exam.sheet())
      == CommandResult { stdout: exam.merit_list() }
    expect run_command("lists - {options}", input: exam.sheet())
      == CommandResult { stdout: exam.category_lists() }
  })
}
