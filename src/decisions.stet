// Reads the reviewers' decisions from a spreadsheet's CSV. Whether one fits the scans is checked
// later.
//
//     record,sheet,question,decision,reviewer
//     1,7,3,C,R1
//     2,,,drop,R2
//     3,7,,serial 9,R1
import csv
import unicode
import ./scan { Answer }

pub type Ruling = answer(question: Int, Answer) | drop | serial(u32)

// The tables join names with `;`, and a spreadsheet would run one that starts like a formula.
pub type Reviewer = Text
  where it.size > 0 and not it.has(';') and it[0] is not '=' | '+' | '-' | '@'

// Where a decision was written. A file's decisions all share one copy of its name.
pub data Origin { file: Frozen<Text>, line: Size }

// Records and questions count from 1, as in the tables. `serial` is as scanned. Damage has none.
pub data Decision { record: Int, serial: Int?, ruling: Ruling, reviewer: Reviewer, origin: Origin }

pub fn Decision.answer_to(self, question: Int) -> Answer? {
  if @ruling is :answer(asked, answer) and asked == question { answer } else { none }
}

pub table Problem | message: LogLine {
  bad_csv         | "a quote or a CR is out of place, or a quote isn't closed"
  bad_header      | "the header must name record, sheet, question, decision and reviewer once each"
  second_header   | "that's a second header, so give each file separately"
  too_many_cells  | "there are more cells than the header has"
  bad_decision    | "a decision is a letter on the record's form, blank, multiple, drop or serial N"
  bad_serial      | "serial takes one space, and then plain digits from 0 to 4294967295"
  no_reviewer     | "a decision needs a reviewer"
  unsafe_name     | "a reviewer's name can't contain ; or start with =, +, - or @"
  not_utf8        | "the reviewer's name isn't UTF-8"
  no_such_record  | "the scans have no such record"
  wrong_sheet     | "the sheet must be the record's serial, or empty for damage"
  not_in_review   | "that isn't a question that was sent to review"
  cannot_drop     | "only damage, or a record whose serial is repeated, can be dropped"
  cannot_correct  | "only a record whose scanned serial is repeated can be given another"
}

pub data InvalidDecision { origin: Origin, problem: Problem }

pub InvalidDecision is Shown {
  fn text(self) -> LogLine { "{@origin.file}: line {@origin.line}: {@problem.message}" }
}

// Where each cell is in a row, and how many the header has.
data Columns {
  record: Size,
  sheet: Size,
  question: Size,
  decision: Size,
  reviewer: Size,
  count: Size,
}

pub fn parse(name: Str, contents: [u8]) -> List<Decision> {
  file = Frozen.of("{name}")
  parse_rows(file, contents) catch csv.ParseError(e) {
    fail InvalidDecision { origin: Origin { file, line: e.line }, problem: :bad_csv }
  }
}

fn parse_rows(file: Frozen<Text>, contents: [u8]) -> List<Decision> {
  // A note in another encoding does no harm, but two names in one could come out the same.
  is_utf8 = contents.utf8() is not none
  text = csv.repair(contents.utf8_lossy(), ',', csv.Leniency { trim_around_quotes: true })
  var rows = csv.reader(text, ',')
  header = if rows.next() { find_columns(rows.row) } else { none }
  columns = header
    else fail InvalidDecision { origin: Origin { file, line: rows.line }, problem: :bad_header }

  var found = List<Decision>()
  while rows.next() {
    origin = Origin { file, line: rows.line }
    check_layout(rows.row, columns) catch problem { fail InvalidDecision { origin, problem } }
    if cell(rows.row, columns.decision) == "" { continue }

    decision = parse_row(rows.row, columns, origin) catch problem {
      fail InvalidDecision { origin, problem }
    }

    if not is_utf8 and decision.reviewer.contains("\u{fffd}") {
      fail InvalidDecision { origin, problem: :not_utf8 }
    }

    found.push(decision)
  }

  found
}

fn find_columns(header: [Text]) -> Columns? {
  Columns {
    record: try find_column(header, "record"),
    sheet: try find_column(header, "sheet"),
    question: try find_column(header, "question"),
    decision: try find_column(header, "decision"),
    reviewer: try find_column(header, "reviewer"),
    count: header.size,
  }
}

// Returns none unless exactly one column has that name.
fn find_column(header: [Text], name: Str) -> Size? {
  if header.count(heading => unicode.trim(heading) == name) != 1 { return none }
  header.find_where(heading => unicode.trim(heading) == name)
}

// Even a row that seems to have no decision is checked, since an appended file or an unquoted comma
// can put one in another column.
fn check_layout(row: [Text], columns: Columns) {
  if is_header(row) { fail Problem.second_header }
  for column in columns.count..row.size {
    if cell(row, column) != "" { fail Problem.too_many_cells }
  }
}

// Only the byte order mark at the very start has been skipped, and an appended file keeps its own.
fn is_header(row: [Text]) -> Bool {
  ["record", "sheet", "question", "decision", "reviewer"].all(name => {
    row.any(text => text.contains(name) and unicode.trim(text.replace("\u{feff}", "")) == name)
  })
}

// Some spreadsheets leave off the empty cells at the end of a row.
fn cell(row: [Text], column: Size) -> Str {
  if column < row.size { unicode.trim(row[column]) } else { "" }
}

fn parse_row(row: [Text], columns: Columns, origin: Origin) -> Decision {
  record = number(cell(row, columns.record), :no_such_record)
  sheet = cell(row, columns.sheet)
  serial: Int? = if sheet == "" { none } else { number(sheet, :wrong_sheet) }
  ruling = parse_ruling(cell(row, columns.decision).lower_ascii(), cell(row, columns.question))
  name = cell(row, columns.reviewer)
  if name == "" { fail Problem.no_reviewer }
  reviewer = Reviewer.of(name) else fail Problem.unsafe_name
  Decision { record, serial, ruling, reviewer, origin }
}

fn parse_ruling(word: Str, question: Str) -> Ruling {
  if word.strip_prefix("serial ") is some(digits) {
    return :serial(u32.of(number(digits, :bad_serial)) else fail Problem.bad_serial)
  }

  answer: Answer = match word {
    "drop" => return :drop
    "blank" => :blank
    "multiple" => :multiple
    _ if word.size == 1 and word[0] is 'a'..='h' => :single(Int(word[0] - 'a'))
    else => fail Problem.bad_decision
  }

  :answer(number(question, :not_in_review), answer)
}

fn number(digits: Str, problem: Problem) -> Int {
  Int.of(digits.parse_digits(10) else fail problem) else fail problem
}
