// A sheet that's written to while it's being read.
import io
import sim
import server/scenarios { run_command, write_file }
import ../main { refused, with_tool }
import ../request { Request }
import ../rule { Rule }
import ../samples { written_scores }
import ../sheet

test "a sheet that's still being written isn't ranked as if it were whole" with scenarios {
  with_tool(() => {
    write_file("in.csv", "roll,total\nA,280\nB,29")
    (result, _) = sim.pause_at_file_operation(
      5,  // By now it has the size of the file.
      1m,
      () => run_command("rank in.csv --by total:highest"),
      _ => write_file("in.csv", "roll,total\nA,280\nB,291\nC,300\n"),
    )
    expect result == refused(2, `"in.csv": it has changed since it was read`)
  })
}

// The rows are long, so that even reading in order takes several reads.
fn sheet_of(total: Int, count: Size) -> Text {
  rows = List.filled_by(count, roll => "{roll},{total},{"x".repeat(2000)}\n")
  "roll,total,note\n{rows.join("")}"
}

// Stands in for main, so that a small sheet can be cut into pieces.
fn print_totals() -> u8 {
  request = Request { rules: [Rule { name: "total", order: :highest }] }
  piece_bytes = Env.args()[0].to_int() else panic("it's a number")
  roster = sheet.read("sheet.csv", request, piece_bytes) catch e {
    return if e is io.Error(error) and error.reason is :changed { 2 } else { 1 }
  }

  Console.print(roster.parts.flat_map(part => written_scores(part.scores[0])).join(""))
  0
}

test "whenever a sheet changes, it's read as one whole version, or refused for changing"
    with scenarios {
  piece_bytes = each(1000, 1 << 20)  // It's read side by side, and then in order.
  new_count = each(6, 2, 9)
  operation = each(1..=25)
  scenarios.run(print_totals, autostart: false, files: [("sheet.csv", sheet_of(1, 6))], () => {
    (result, change) = sim.pause_at_file_operation(
      operation,
      1m,
      () => run_command("{piece_bytes}"),
      _ => write_file("sheet.csv", sheet_of(2, new_count)),
    )

    if operation == 25 { expect change is none }  // So no operation was left out.
    if change is none {
      expect result.stdout == "111111\n"
    } else if result.exit_code != 2 {
      expect result.exit_code == 0 and ["111111", "2".repeat(new_count)].has(result.stdout.trim())
    }
  })
}
