test "a rule names its column, its order and perhaps a place for missing scores" {
  expect Rule.read("total:highest") == Rule { name: "total", order: :highest }
  expect Rule.read("born:earliest:missing-last")
    == Rule { name: "born", order: :earliest, missing: :last }
  expect Rule.read("paper:1:lowest:missing-first")
    == Rule { name: "paper:1", order: :lowest, missing: :first }
}

test "nothing in a rule is guessed" {
  text = each(
    "",
    "total",
    "highest",
    ":highest",
    "total:",
    "total:high",
    "total:missing-last",
    "total:highest:",
    "total:highest:zero",
    "total:highest:missing-last:missing-first",
  )
  expect Rule.read(text) is none
}

test "a rule reads back as it's printed" (rule: Rule) {
  if not rule.name.is_empty() { expect Rule.read("{rule}") == rule }
}
