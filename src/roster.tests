import ./plain
import ./request { Request }
import ./rule { Rule }
import ./samples { first_piece }

test "a sheet can have 4,294,967,295 candidates, and no more" {
  piece = first_piece("roll,total\nA,1\nB,2\n")
  layout = Layout.new(Request { rules: [Rule { name: "total", order: :highest }] }, piece)
  var roster = Roster { ..Roster.new(layout), count: 4_294_967_293 }
  roster.add(layout, plain.read(layout, piece))
  expect roster.count == u32.max_value()

  roster.count = 4_294_967_294
  expect roster.add(layout, plain.read(layout, piece)) fails :too_many_candidates
  expect Problem.too_many_candidates.message() == "there are more than 4,294,967,295 candidates"
}
