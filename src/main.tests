// Runs the real main on a simulated machine, and tests how a run ends. The tests in end_to_end/ use
// the same helpers, and have a file for each subject.
import server/scenarios { CommandResult, run_command, start_command }

const candidates = """
  roll,total,maths,born,category,quota
  A1,280,95,2008-05-01,GEN,
  A2,291.5,99,2008-11-12,OBC,sports
  A3,280,,2007-12-30,SC,pwd;sports
  A4,280,95,2008-05-01,OBC,
  A5,280,95,2008-02-14,GEN,pwd
  A6,280,0,2008-07-07,SC,
  A7,-4,-2,2009-01-20,OBC,sports
  """

pub const rules = "--by total:highest --by maths:highest:missing-last --by born:earliest"
pub const categories = "--category category --category quota"

pub fn with_tool(scene: fn()) {
  scenarios.run(main, autostart: false, files: [("in.csv", candidates)], scene)
}

pub fn printed(lines: Str) -> CommandResult { CommandResult { stdout: "{lines}\n" } }

pub fn refused(exit_code: u8, message: Str) -> CommandResult {
  CommandResult { exit_code, stderr: "merit: {message}\n" }
}

test "a sheet that's refused prints no ranks" with scenarios {
  with_tool(() => {
    expect run_command("rank in.csv --by maths:highest") == refused(
      1,
      "line 4: maths is missing. Say where it goes, with maths:highest:missing-last or :missing-first",
    )
    expect run_command("rank in.csv {rules} --id category")
      == refused(1, "more than one candidate has the id 'OBC'")
    expect run_command("rank none.csv {rules}") == refused(2, `"none.csv": no such file or folder`)
  })
}

test "a wrong command line exits with 2" with scenarios {
  options = each(
    "",
    "--by total",
    "{rules} --counter-memory 7",
    "{rules} -c quota -c quota",
    "{rules} --exclude quota",
  )
  with_tool(() => {
    result = run_command("rank in.csv {options}")
    expect result.exit_code == 2 and result.stdout == ""
  })
}

test "a reader that goes away ends the tool with 141" with scenarios {
  with_tool(() => {
    process = start_command("rank in.csv {rules}")
    process.close_output()
    expect process.wait_for_exit(1m) == 141
  })
}
