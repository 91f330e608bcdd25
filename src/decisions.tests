import random

const heading = "record,sheet,question,decision,reviewer"

fn at_line(line: Size) -> Origin { Origin { file: Frozen.of("one.csv"), line } }

fn expect_refusal(contents: [u8], line: Size, expected: Problem) {
  _ = parse("one.csv", contents) catch e {
    expect e == InvalidDecision { origin: at_line(line), problem: expected }
    return
  }

  panic("it wasn't refused")
}

fn third_is_c(reviewer: Reviewer, line: Size) -> Decision {
  Decision { record: 1, serial: 7, ruling: :answer(3, :single(2)), reviewer, origin: at_line(line) }
}

test parse_ruling {
  "a", "1"                             => :answer(1, :single(0))
  "h", "200"                           => :answer(200, :single(7))
  "blank", "03"                        => :answer(3, :blank)
  "multiple", "3"                      => :answer(3, :multiple)
  "drop", ""                           => :drop
  "drop", "any one"                    => :drop
  "serial 0", ""                       => :serial(0)
  "serial 4294967295", "any one"       => :serial(4294967295)
  "serial 0000000000000000000009", "1" => :serial(9)
}

test "a serial is one space and then plain digits that fit a record" {
  digits =
    each(" 9", "+9", "-0", "9.0", "1_0", "0x9", "9 9", "٩", "4294967296", "18446744073709551625")
  expect_refusal("{heading}\n1,7,,serial {digits},R1\n", 2, :bad_serial)
  for word in ["serial ", "serial9", "serial\t9", "serial\u{a0}9"] {
    expect_refusal("{heading}\n1,7,,{word},R1\n", 2, :bad_decision)
  }
}

test "a spreadsheet's quotes, line endings and byte order mark are allowed" {
  ending = each("\n", "\r\n")
  lines = [
    `"reviewer", note ,note, decision,question,sheet,record`,
    ` "Room 4, ""Zoë""" ,"two`,
    `lines",," c ",3, 007 ,1`,
    "",
    "R2,,,DrOp,,,2,,",
  ]

  text = each("", "\u{feff}") + lines.join(ending) + each("", ending)
  expect parse("one.csv", text) == [
    third_is_c(`Room 4, "Zoë"`, 2),
    Decision { record: 2, serial: none, ruling: :drop, reviewer: "R2", origin: at_line(5) },
  ]
}

test "a line with no decision is ignored, unless it has text beyond the last column" {
  line = each("", " ", ",,,,", "1,7,3", "x,y,z, ,R1", `1,7,3,"",R1, ,""`)
  expect parse("one.csv", "{heading}\n{line}\n") == []
  expect_refusal("{heading}\n1,7,3,\"\",R1,more\n", 2, :too_many_cells)
}

test "the header has to name each column once" {
  names = heading.split(',').list()
  name = names[each(0..5)]
  expect_refusal("{heading}, {name}\n", 1, :bad_header)
  expect_refusal(heading.replace(name, "other"), 1, :bad_header)
  expect_refusal(each("", "\u{feff}", "1,7,3,C,R1"), 1, :bad_header)
}

test "a later line is a header only if each of the five names is a whole cell" {
  name = heading.split(',').list()[each(0..5)]
  wide = "a,b,c,d,e,f,{heading}"
  expect_refusal("{wide}\n{name},{heading}\n", 2, :second_header)
  expect parse("one.csv", "{wide}\n{heading.replace(name, each("", "my {name}"))}\n") == []
}

test "a byte order mark may be beside a second header's name, but not in it or in the first" {
  wide = "a,b,c,d,e,f,{heading}"
  beside = heading.replace("sheet", each("\u{feff}sheet", " \u{feff} sheet\u{feff}"))
  expect_refusal("{wide}\n{beside}\n", 2, :second_header)
  expect_refusal("{beside}\n", 1, :bad_header)
  expect parse("one.csv", "{wide}\n{heading.replace("sheet", "sh\u{feff}eet")}\n") == []
}

test "a mistake is refused with its own line" {
  mistakes: List<(Text, Problem)> = [
    ("1,7,3,I,R1", :bad_decision),
    ("1,7,3,AB,R1", :bad_decision),
    ("1,7,3,review,R1", :bad_decision),
    ("1,7,3,C", :no_reviewer),
    ("1,7,,drop, \t\u{a0}", :no_reviewer),
    (",7,3,C,R1", :no_such_record),
    ("9223372036854775808,7,3,C,R1", :no_such_record),
    ("1,7.0,3,C,R1", :wrong_sheet),
    ("1,7,,C,R1", :not_in_review),
    ("1,7,-3,C,R1", :not_in_review),
    ("1,7,3,C,Room 4, desk 2", :too_many_cells),
    (`1,7,3,C,"R1`, :bad_csv),
    (`1,7,3,"C"D,R1`, :bad_csv),
    ("1,7,2,,\r1,7,3,C,R1", :bad_csv),
  ]

  for (line, problem) in mistakes {
    expect_refusal("{heading}\n1,7,3,C,\"R\n1\"\n\n{line}\n1,7,3,C,R1\n", 5, problem)
  }
}

test "another encoding is ignored in a note, and refused in a name" {
  latin1: List<u8> = ['Z', 'o', 0xeb]
  expect parse("one.csv", concat(["{heading},note\n1,7,3,C,Zoë,", latin1]))
    == [third_is_c("Zoë", 2)]
  expect_refusal(concat(["{heading}\n1,7,3,C,", latin1]), 2, :not_utf8)
}

test "a name can't look like a formula or like two names, even behind spaces or quotes" {
  name = each("=R1", "+R1", "-", "@R1", " \t\u{a0}=R1", "\"\r\n=R1\"", "R1;R2", ";", `"R1;"`)
  expect_refusal("{heading}\n1,7,3,{each("C", "drop")},{name}\n", 2, :unsafe_name)
  expect parse("one.csv", "{heading}\n1,7,3,,{name}\n") == []
}

test "a formula's sign is allowed later in a name" {
  name = each("R=1", "R+", "Mary-Ann", "ann@board")
  expect parse("one.csv", "{heading}\n1,7,3,C,{name}\n") == [third_is_c(name, 2)]
}

test "any name without a semicolon is read back, beside any note" (name: Text, note: Text) {
  var writer = csv.Writer.for_programs(',')
  writer.write_row([note, "1", "7", "3", "C", "<{name}>"])
  text = "note,{heading}\n{writer.take_text()}"
  if name.contains(";") {
    expect_refusal(text, 2, :unsafe_name)
  } else {
    expect parse("one.csv", text) == [third_is_c("<{name}>", 2)]
  }
}

type NoteCount = Int where 0 <= it <= 6

// How a reviewer's spreadsheet lays out and saves a file.
data Style { order: u64, notes: NoteCount, has_mark: Bool, is_quoted: Bool, is_padded: Bool }

// `cells` are in the order of `heading`.
fn Style.line(self, cells: Str) -> Text {
  var all = cells.split(',').map(text => "{text}"), rng = random.new(@order)
  all.grow_by(@notes, "note")
  rng.shuffle(edit all)
  quote = if @is_quoted { `"` } else { "" }
  space = if @is_padded { " " } else { "" }
  all.map(text => "{space}{quote}{text}{quote}{space}").join(",")
}

fn Style.file(self, line: Str) -> Text {
  mark = if @has_mark { "\u{feff}" } else { "" }
  "{mark}{@line(heading)}\n{line}\n"
}

test "any two files that are read alone are refused where they're joined" (styles: [Style; 2]) {
  files = styles.map(style => style.file(style.line("1,7,3,C,R1")))
  for text in files { expect parse("one.csv", text) == [third_is_c("R1", 2)] }

  expect parse("one.csv", files.join("")) fails InvalidDecision {
    origin: Origin { line: 3, .. },
    ..,
  }
}

test "stray commas anywhere in a full line are refused, and at its end change nothing" (
  style: Style,
) {
  line = Style { ..style, is_quoted: false, is_padded: false }.line("1,7,3,C,R1")
  for commas in [",", ",,", ",".repeat(12)] {
    for at in 0..line.size {
      expect_refusal(style.file("{line[..at]}{commas}{line[at..]}"), 2, :too_many_cells)
    }

    expect parse("one.csv", style.file("{line}{commas}")) == [third_is_c("R1", 2)]
  }
}
