import ./samples { AnyScan }

fn parse(text: Str) -> List<Scan> {
  var scans = List<Scan>()
  each_scan(text, sheet => scans.push(sheet))
  scans
}

const header = "sheet 1001 questions 2 choices 2 length 340\n"

test "comments, blank lines and either line ending are allowed" {
  expect parse("# a batch\n\n{header}200 3 45  # B\r\n  240\t44 3")
    == [samples.upright([[3, 45], [44, 3]])]
  expect parse("") == []
}

test "any scans can be listed" (batch: List<AnyScan>) {
  scans = batch.map(sample => sample.scan())
  expect parse(samples.listing(scans)) == scans
}

table Ending | bytes: Str {
  lf         | "\n"
  cr_lf      | "\r\n"
  cr         | "\r"
}

// What follows the words of a line: maybe a comment, its ending, and lines that say nothing.
data Layout { has_comment: Bool, ending: Ending, fillers: List<(Bool, Ending)> }

fn Layout.line(self, words: Str) -> Text {
  var text = "{words}{if @has_comment { "# firm" } else { "" }}{@ending.bytes}"
  for (is_comment, ending) in @fillers {
    text += "{if is_comment { "# room 4" } else { " " }}{ending.bytes}"
  }

  text
}

test "no mix of endings and comments loses a line, or miscounts one" (
  batch: List<AnyScan>,
  layouts: [Layout; 5],
) {
  scans = batch.map(sample => sample.scan())
  var text = "", lines = 0
  for at, words in samples.listing(scans).lines() {
    layout = layouts[at % layouts.size]
    text += layout.line(words)
    lines += 1 + layout.fillers.size
  }

  expect parse(text) == scans
  expect parse("{text}sheet") fails InvalidLine { number: lines + 1, problem: :bad_sheet }
}

test "empty lines are counted, and only a CR and then an LF make one ending" {
  first = each(Ending.all)
  second = each(Ending.all)
  line = if first == :cr and second == :lf { 2 } else { 3 }
  expect parse("{first.bytes}{second.bytes}sheet") fails InvalidLine {
    number: line,
    problem: :bad_sheet,
  }
}

test "a value that doesn't fit its field is refused, with its line" {
  cases: List<(Text, Problem)> = [
    ("sheet 1", :bad_sheet),
    ("sheet 4294967296 questions 2 choices 2 length 340", :bad_serial),
    ("sheet 1 questions 0 choices 2 length 340", :bad_questions),
    ("sheet 1 questions 201 choices 2 length 340", :bad_questions),
    ("sheet 1 questions 2 choices 1 length 340", :bad_choices),
    ("sheet 1 questions 2 choices 9 length 340", :bad_choices),
    ("sheet 1 questions 2 choices 2 length 65536", :bad_length),
    ("16384 0 0", :bad_position),
    ("200 0 64", :bad_darkness),
    ("200 0 -1", :bad_darkness),
    ("200 0 dark", :bad_darkness),
    ("200 0", :wrong_bubble_count),
    ("200 0 0 0", :wrong_bubble_count),
  ]

  (line, problem) = cases[each(0..cases.size)]
  expect parse(header + line) fails InvalidLine { number: 2, problem }
}

expect parse("200 0 0") fails InvalidLine { number: 1, problem: :bad_sheet }

test "a sheet holds 255 rows and no more" {
  expect parse(samples.listing([samples.largest()])) == [samples.largest()]
  expect parse(header + "200 0 0\n".repeat(256)) fails InvalidLine {
    number: 257,
    problem: :too_many_rows,
  }
}
