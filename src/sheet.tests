import system { FakeDisk, FakeStdin }
import ./counts
import ./dictionary { default_room }
import ./explain
import ./model { Exam }
import ./results { Results }
import ./rule { Rule }
import ./samples {
  PageSize, exam_request, exclusion_of, printed_lists, printed_ranks, whole_cells, written_scores,
}
import ./texts { Texts }

with Fs, Disk, FileInfo, FileControl = FakeDisk.new()

const by_total = Request {
  rules: [Rule { name: "total", order: :highest, missing: :last }],
  category_columns: ["quota"],
}

// Syncing would only use up the generated tests' budget.
fn save(path: Path, sheet: Str) { io.save(path, sheet, durable: false) }

fn read_in_pieces(sheet: Str, piece_bytes: Size) -> Roster {
  save("sheet.csv", sheet)
  read("sheet.csv", by_total, piece_bytes)
}

// It has a line break in a cell, a byte-order mark in an id, and scores with different places.
const awkward = "roll,total,quota\r\nA,7,x\r\n\"B\n\"\"2\",,\"y,z\"\n\n\u{feff}C,-0.25,x\nD,1.5,w"

// Returns all that a roster says, however it was cut into batches.
fn Roster.contents(self) -> (Texts?, List<Text>, List<List<Text>>, List<u32>) {
  scores = @parts.flat_map(part => written_scores(part.scores[0]))
  cell_numbers = @parts.flat_map(part => {
    part.cell_numbers[0].list().map(number => part.renumbered[0][Int(number)])
  })

  (@id_texts, scores, whole_cells(@dictionaries), cell_numbers)
}

test "a sheet reads the same in pieces of any size" {
  whole = read_in_pieces(awkward, 1 << 20)
  expect whole.contents().1 == ["7", "", "-0.25", "1.5"]
  cut = read_in_pieces(awkward, each(1..=70))
  expect cut.contents() == whole.contents() and cut.extremes[0].places == 2
}

test "the first bad row is reported, with its line in the whole sheet" {
  expect read_in_pieces(awkward + "\nE,1\nF,2\n", each(1..=80)) fails Problem.in_row(
    8,
    :wrong_cell_count(2, 3),
  )
}

test "a stray quote is reported without reading the rest of the sheet"
    with Stdin = FakeStdin.new([]) {
  Stdin.input = concat(["roll,total,quota\nA,1,O\"BC\n", "B,2,OBC\n".repeat(50_000)])
  expect read(none, by_total, 64) fails Problem.in_row(2, :bad_csv(:bare_quote))
  expect Stdin.input.size > 300_000
}

table Token | text: Str {
  cells     | "A,1,"
  heading   | "roll,total,quota,"
  accent    | "é"
  quote     | "\""
  quoted    | "\"x\"\"\ny\""
  cr        | "\r"
  lf        | "\n"
  crlf      | "\r\n"
}

// Returns the number of candidates, or else what's wrong.
fn verdict(path: Path?, piece_bytes: Size) -> Text {
  roster = read(path, by_total, piece_bytes) catch Problem(problem) { return problem.message() }
  "{roster.count}"
}

// The pipe stays open after a mistake, so a reader that needs its end gives no verdict.
test "pieces never change a verdict, and only an open quote needs the end of the input" (
  tokens: List<Token>,
  piece_bytes: PieceBytes,
) with Stdin = FakeStdin.new([]) {
  start = each("\u{feff}\"roll\",total,quota", "roll,total,quota\nA,1,")
  sheet = start + tokens.map(token => token.text).join("") + "\nB,2,x".repeat(30 + 9 * tokens.size)
  save("sheet.csv", sheet)
  whole = verdict("sheet.csv", 1 << 20)

  Stdin.input = sheet.bytes.list()
  Stdin.stays_open = whole.starts_with("line") and not whole.ends_with("a quote isn't closed")
  expect verdict(none, piece_bytes) == whole
}

table Remark | text: Str {
  blank      | ""
  plain      | "late"
  quoted     | "\"late, ill\""
  ditto      | "\""
  opening    | "\"late"
  closing    | "5'6\""
}

// Stray quotes that don't pair up are bad CSV, so the sheet is tried after each row.
test "if each line is a whole row, everyone is read or the sheet is refused" (
  heading: Remark,
  remarks: [Remark; 4],
  piece_bytes: PieceBytes,
) {
  (after, ending) = (each("", ",x"), each("\n", "\r\n"))
  var sheet = "roll,total,quota,{heading.text}{after}"
  for id, remark in remarks {
    sheet.add("{ending}{id},1,,{remark.text}{after}")
    roster = read_in_pieces(sheet, piece_bytes) catch Problem(_) { continue }
    expect roster.count == id + 1
  }
}

type Commas = Int where 0 <= it <= 5

// The sheet has five columns, and `lines` has the number of commas on each line of one quoted cell.
test "a row or a header is refused just when two of its lines have commas enough for a row" (
  lines: List<Commas>,
  padding: u8,
  is_header: Bool,
  piece_bytes: PieceBytes,
) {
  commas = lines.first_items(each(2, 4))
  cell = "\"{commas.map(count => "x".repeat(padding % 70) + ",".repeat(count)).join("\n")}\""
  (heading, note) = if is_header { (cell[..], "") } else { ("note", cell[..]) }
  honest = "A,1,,\"x\ny\",\n"
  save("sheet.csv", "roll,total,quota,{heading},z\n{honest}B,2,,{note},\n{honest}")

  // Three commas come before the cell, and one after it.
  full_lines = List
    .filled_by(commas.size, i => commas[i] + 3 * Int(i == 0) + Int(i == commas.size - 1))
    .count(count => count >= 4)
  found = verdict("sheet.csv", each(piece_bytes, 1 << 20))
  if full_lines < 2 {
    expect found == "3"
  } else {
    expect found.starts_with("line {if is_header { 1 } else { 4 }}:")
    expect found.ends_with("a quote may be stray")
  }
}

test "a label with a comma may be excluded if any piece has it" {
  save("sheet.csv", "roll,total,quota\nA,1,x\nB,2,\"x;y,z\"\nC,3,x\nD,4,\n")
  wanted = Request { ..by_total, exclusions: ["quota=x", "quota=y,z"].map(exclusion_of) }
  expect Results.new(wanted, read("sheet.csv", wanted, each(1..=50)), 64).merit.records.count == 1
}

test "an id can't be repeated, even in another piece" {
  roster = read_in_pieces(awkward + "\n A ,1,", each(8, 1000))
  expect Results.new(by_total, roster, 64) fails Problem.repeated_id("A")
}

test "ids are kept in order across pieces, as numbers or as text" {
  ids: List<Text> = ["12", "007", each("7", "x", "1234567890123456"), "0", "999999999999999"]
  sheet = "roll,total,quota\n{ids.map(id => "{id},1,\n").join("")}"
  results = Results.new(by_total, read_in_pieces(sheet, each(8, 30, 1000)), 64)
  expect (results.ids is :numbered(_, _, _)) == (ids[2] == "7")
  expect List.filled_by(5, i => results.ids.of(results.merit.records, u32(i)).utf8_lossy()) == ids
}

test "ids that rise within each piece can still be repeated" {
  roster = read_in_pieces("roll,total,quota\n1,1,\n2,1,\n2,1,\n3,1,\n", each(1..=40))
  expect Results.new(by_total, roster, 64) fails Problem.repeated_id("2")
}

test "scores aren't rounded to join two pieces" {
  expect read_in_pieces(
    awkward + "\nE,100000000000000000,",
    each(8, 1000),
  ) fails Problem.column_too_wide("total")
}

test "a summed column may be too wide by itself, wherever the sheet is cut" {
  save("sum.csv", "roll,a,b\nA,999999999999999999,-1\nB,0.25,0.75\nC,1,2\n")
  summing = Request { rules: [Rule { name: "a+b", order: :highest }] }
  roster = read("sum.csv", summing, each(1..=60))
  expect roster.parts.flat_map(part => written_scores(part.scores[0]))
    == ["999999999999999998", "1", "3"]
}

test "a good file is read side by side, and one with misleading quotes is still read" {
  piece_bytes = each(1..=40)
  save("good.csv", awkward)
  expect read_side_by_side(io.open("good.csv"), awkward.size, by_total, piece_bytes)?.count == 4

  // Each of these quotes looks as if it could do the opposite of what it does.
  misleading =
    "roll,total,quota\n" + List.filled_by(5, i => "\",{i}\nX,1,\",{i},\",\nY2,\"\n").join("")
  expect read_in_pieces(misleading, piece_bytes).contents()
    == read_in_pieces(misleading, 1000).contents()
  expect read_in_pieces(misleading.replace("Y2", "Y,2"), piece_bytes) fails Problem.in_row(
    2,
    :swallows_rows,
  )
}

type PieceBytes = Int where 1 <= it <= 40

// Each piece has its own decimal places, extremes and cell numbers, which the roster has to join.
test "the tables match a slow model, however the sheet was cut into pieces" (
  exam: Exam,
  piece_bytes: PieceBytes,
  page_size: PageSize,
) {
  results = expect_models_tables(exam, piece_bytes, page_size)
  expect counts.table_of(results) == exam.counts().bytes
}

// With no room, a piece's cells are split after its first with a `;`, and so are the roster's.
test "the tables match a slow model when the cells are split" (
  exam: Exam,
  piece_bytes: PieceBytes,
  page_size: PageSize,
) {
  results = expect_models_tables(exam, piece_bytes, page_size, 0)
  expect counts.table_of(results) == exam.counts().bytes
}

const odd_labels: List<Str> = [
  "",
  "a",
  " b ",
  "x,y",
  "5'6\"\"",
  "two\nlines",
  "longer than a snippet's head",
]

test "every command prints split cells as it does whole ones" (
  cells: List<List<u8>>,
  piece_bytes: PieceBytes,
) {
  var sheet = "roll,total,status,quota\n0,0,,a;b\n"
  for i, picks in cells {
    labels = picks.first_items(3).map(pick => odd_labels[pick % 7])
    sheet.add("{i + 1},{i % 3},{i % 4},\"{labels.join(";")}\"\n")
  }

  save("sheet.csv", sheet)
  whole = Request { ..by_total, exclusions: [exclusion_of("status=2")] }
  expect all_reports(Request { ..whole, dictionary_room: 0 }, cells.size + 1, piece_bytes)
    == all_reports(whole, cells.size + 1, 1 << 20)
}

fn all_reports(wanted: Request, count: Size, piece_bytes: Size) -> Text {
  results = Results.new(wanted, read("sheet.csv", wanted, piece_bytes), 1024)
  printed_ranks(results)
    + printed_lists(results)
    + counts.table_of(results).utf8_lossy()
    + explain.entries(results, List.filled_by(count, id => "{id}"))
}

// One test's budget would give plain exams too few runs, so two share the sizes.
type FewBytes = PieceBytes where it <= 20
type MoreBytes = PieceBytes where it > 20

test "a plain exam's tables match a slow model, in pieces of about a row" (
  exam: Exam,
  piece_bytes: FewBytes,
  page_size: PageSize,
) {
  _ = expect_models_tables(exam.plain(), piece_bytes, page_size)
}

test "a plain exam's tables match a slow model, in larger pieces" (
  exam: Exam,
  piece_bytes: MoreBytes,
  page_size: PageSize,
) {
  _ = expect_models_tables(exam.plain(), piece_bytes, page_size)
}

fn expect_models_tables(
  exam: Exam,
  piece_bytes: PieceBytes,
  page_size: PageSize,
  dictionary_room: Size = default_room,
) -> Results {
  save("exam.csv", exam.sheet())
  wanted = Request { ..exam_request(exam), dictionary_room }
  results = Results.new(wanted, read("exam.csv", wanted, piece_bytes), 1024, page_size)
  expect printed_ranks(results) == exam.merit_list()
  expect printed_lists(results) == exam.category_lists()
  results
}
