import ./results { Results }
import ./rule { Rule }
import ./samples { mark_of, results_of }

const sheet = """
  id,total,born,c
  0,100,2008-01-01,easy;hard
  1,50.5,2008-01-01,easy
  2,50,,hard
  3,200,2009-01-01,plain
  """

fn results_with(marks: [Str], rows: Str = sheet) -> Results {
  request = Request {
    rules: [Rule { name: "total", order: :highest }],
    category_columns: ["c"],
    marks: marks.map(mark_of),
  }

  results_of(rows, request, 64, 100)
}

// Returns the first mark that each candidate fails in a list, whether they belong to it or not.
fn failures(marks: [Str], name: Str) -> List<Text> {
  merit = results_with(marks).merit
  list =
    merit.categories.list_names.find_where(each_name => each_name == name) else panic("it's a list")
  List.filled_by(4, id => merit.marks.first_failure(u32(id), list)?.mark.written else "")
}

test "a list's own mark replaces the general one, whether it's easier or harder" {
  marks: List<Str> = ["total:min:50.5:c=easy", "total:min:100", "total:min:150:c=hard"]
  expect failures(marks, each("overall", "c=plain")) == ["", marks[1], marks[1], ""]
  expect failures(marks, "c=easy") == ["", "", marks[0], ""]
  expect failures(marks, "c=hard") == [marks[2], marks[2], marks[2], ""]
}

test "the other general marks still apply, and the first that's failed is found" {
  marks: List<Str> = ["born:max:2008-12-31", "total:max:99", "total:min:60:c=easy"]
  expect failures(marks, "c=easy") == [marks[1], marks[2], marks[0], marks[0]]
}

test "a mark's list has to be somebody's" {
  expect results_with(["total:min:1:c=Easy"]) fails Problem.other_capitals("c", "easy", "Easy")
  expect results_with(["total:min:1:c=easier"]) fails Problem.no_such_label("c", "easier")
}

test "a mark's column is read as scores of its kind, and a rule still has to place a blank" {
  expect results_with(["age:min:1"]) fails Problem.no_such_column("age")
  expect results_with(["born:min:1"]) fails Problem.in_row(
    2,
    :unreadable("born", "2008-01-01", :not_a_number),
  )
  expect results_with(["total:min:1"], "id,total,c\n0,,\n") fails Problem.in_row(
    2,
    :unplaced_missing_score(_, _),
  )
}

test "a column that only has marks takes no part in the key" {
  expect results_with(["born:min:2008-06-01"]).merit.keys == results_with([]).merit.keys
}
