// Reads the reviewers' decisions from a spreadsheet's CSV. Whether one fits the scans is checked
// later.
//
//     record,sheet,question,decision,reviewer
//     1,7,3,C,R1
//     2,,,drop,R2
//     3,7,,serial 9,R1
import csv
import unicode
import ./scan { Answer }

pub type Ruling = answer(question: Int, Answer) | drop | serial(u32)

// The tables join names with `;`, and a spreadsheet would run one that starts like a formula.
pub type Reviewer = Text
  where it.size > 0 and not it.has(';') and it[0] is not '=' | '+' | '-' | '@'

// Where a decision was written. A file's decisions all share one copy of its name.
pub data Origin { file: Frozen<Text>, line: Size }

// Records and questions count from 1, as in the tables. `serial` is as scanned. Damage has none.
pub data Decision { record: Int, serial: Int?, ruling: Ruling, reviewer: Reviewer, origin: Origin }

pub fn Decision.answer_to(self, question: Int) -> Answer? {
  if @ruling is :answer(asked, answer) and asked == question { answer } else { none }
}

pub table Problem | message: LogLine {
  bad_csv         | "a quote or a CR is out of place, or a quote isn't closed"
  bad_header      | "the header must name record, sheet, question, decision and reviewer once each"
  second_header   | "that's a second header, so give each file separately"
  too_many_cells  | "there are more cells than the header has"
  bad_decision    | "a decision is a letter on the record's form, blank, multiple, drop or serial N"
  bad_serial      | "serial takes one space, and then plain digits from 0 to 4294967295"
  no_reviewer     | "a decision needs a reviewer"
  unsafe_name     | "a reviewer's name can't contain ; or start with =, +, - or @"
  not_utf8        | "the reviewer's name isn't UTF-8"
  no_such_record  | "the scans have no such record"
  wrong_sheet     | "the sheet must be the record's serial, or empty for damage"
  not_in_review   | "that isn't a question that was sent to review"
  cannot_drop     | "only damage, or a record whose serial is repeated, can be dropped"
  cannot_correct  | "only a record whose scanned serial is repeated can be given another"
}

pub data InvalidDecision { origin: Origin, problem: Problem }

pub InvalidDecision is Shown {
  fn text(self) -> LogLine { "{@origin.file}: line {@origin.line}: {@problem.message}" }
}

// The columns that a header has to name.
type Column = record | sheet | question | decision | reviewer

fn Column.is_named_by(self, heading: Str) -> Bool { unicode.trim(heading) == @name }

// Where each Column is in a row, and how many cells the header has.
data Layout { places: List<Size>, width: Size }

fn Layout.cell(self, row: [Text], column: Column) -> Str { cell_at(row, @places[Int(column)]) }

pub fn parse(name: Str, contents: [u8]) -> List<Decision> {
  file = Frozen.of("{name}")
  parse_rows(file, contents) catch csv.ParseError(e) {
    fail InvalidDecision { origin: Origin { file, line: e.line }, problem: :bad_csv }
  }
}

fn parse_rows(file: Frozen<Text>, contents: [u8]) -> List<Decision> {
  // A note in another encoding does no harm, but two names in one could come out the same.
  is_utf8 = contents.utf8() is not none
  text = csv.repair(contents.utf8_lossy(), ',', csv.Leniency { trim_around_quotes: true })
  var rows = csv.reader(text, ',')
  header = if rows.next() { find_layout(rows.row) } else { none }
  layout = header
    else fail InvalidDecision { origin: Origin { file, line: rows.line }, problem: :bad_header }

  var found = List<Decision>()
  while rows.next() {
    origin = Origin { file, line: rows.line }
    check_layout(rows.row, layout) catch problem { fail InvalidDecision { origin, problem } }
    if layout.cell(rows.row, :decision) == "" { continue }

    decision = parse_row(rows.row, layout, origin) catch problem {
      fail InvalidDecision { origin, problem }
    }

    if not is_utf8 and decision.reviewer.contains("\u{fffd}") {
      fail InvalidDecision { origin, problem: :not_utf8 }
    }

    found.push(decision)
  }

  found
}

// Returns none unless the header names each column exactly once.
fn find_layout(header: [Text]) -> Layout? {
  var places = List<Size>()
  for column in Column.all {
    if header.count(heading => column.is_named_by(heading)) != 1 { return none }
    places.push(try header.find_where(heading => column.is_named_by(heading)))
  }

  Layout { places, width: header.size }
}

// Even a row that seems to have no decision is checked, since an appended file or an unquoted comma
// can put one in another column.
fn check_layout(row: [Text], layout: Layout) {
  if is_header(row) { fail Problem.second_header }
  for place in layout.width..row.size {
    if cell_at(row, place) != "" { fail Problem.too_many_cells }
  }
}

// Only the byte order mark at the very start has been skipped, and an appended file keeps its own.
// Taking marks out copies the cell, and this runs on every row, so `contains` rules out most cells
// first. It also keeps a cell with a mark in the middle of a name from counting.
fn is_header(row: [Text]) -> Bool {
  Column.all.all(column => {
    row.any(text => text.contains(column.name) and column.is_named_by(text.replace("\u{feff}", "")))
  })
}

// Some spreadsheets leave off the empty cells at the end of a row.
fn cell_at(row: [Text], place: Size) -> Str {
  if place < row.size { unicode.trim(row[place]) } else { "" }
}

fn parse_row(row: [Text], layout: Layout, origin: Origin) -> Decision {
  record = number(layout.cell(row, :record), :no_such_record)
  sheet = layout.cell(row, :sheet)
  serial: Int? = if sheet == "" { none } else { number(sheet, :wrong_sheet) }
  ruling = parse_ruling(layout.cell(row, :decision).lower_ascii(), layout.cell(row, :question))
  name = layout.cell(row, :reviewer)
  if name == "" { fail Problem.no_reviewer }
  reviewer = Reviewer.of(name) else fail Problem.unsafe_name
  Decision { record, serial, ruling, reviewer, origin }
}

fn parse_ruling(word: Str, question: Str) -> Ruling {
  if word.strip_prefix("serial ") is some(digits) {
    return :serial(u32.of(number(digits, :bad_serial)) else fail Problem.bad_serial)
  }

  answer: Answer = match word {
    "drop" => return :drop
    "blank" => :blank
    "multiple" => :multiple
    _ if word.size == 1 and word[0] is 'a'..='h' => :single(Int(word[0] - 'a'))
    else => fail Problem.bad_decision
  }

  :answer(number(question, :not_in_review), answer)
}

fn number(digits: Str, problem: Problem) -> Int {
  Int.of(digits.parse_digits(10) else fail problem) else fail problem
}
