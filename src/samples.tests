// Sheets and decisions for the tests of every module. The form's measurements are written out again
// here, from legacy/omr.h, so that a slip in the reader's copy of them fails a test.
import ./decisions { Decision, Origin, Reviewer, Ruling }
import ./legacy { Legacy, OldReading }
import ./review { Comparison }
import ./scan { ChoiceCount, Darkness, Position, QuestionCount, Row, Scan }

// A sheet that was fed perfectly, with these bubbles for each question.
pub fn upright(questions: [List<Darkness>]) -> Scan {
  var rows = List<Row>()
  for at, bubbles in questions { rows.push(Row { position: 200 + 40 * at, bubbles }) }
  Scan {
    serial: 1001,
    questions: questions.size,
    choices: questions[0].size,
    length: u16(260 + 40 * questions.size),
    rows,
  }
}

// The same sheet, fed bottom edge first.
pub fn reversed(sheet: Scan) -> Scan {
  rows = sheet.rows.reversed()
    .map(row => Row { position: Int(sheet.length) - row.position, bubbles: row.bubbles.reversed() })

  Scan { ..sheet, rows }
}

// The same sheet, with its form printed this much further from the edge that went in first.
pub fn moved(sheet: Scan, distance: Int) -> Scan {
  Scan { ..sheet, rows: sheet.rows.map(row => Row { ..row, position: row.position + distance }) }
}

pub fn without_row(sheet: Scan, at: Int) -> Scan {
  Scan { ..sheet, rows: sheet.rows[..at] + sheet.rows[at + 1..] }
}

// A sheet of three choices, with a firm mark on each of these letters. A dash is left blank.
pub fn answered(serial: u32, letters: Str) -> Scan {
  rows = letters.bytes.map(letter => {
    List.filled_by(3, choice => Darkness(if letter == 'A' + choice { 55 } else { 5 }))
  })

  Scan { ..upright(rows), serial }
}

// Each of these is named for its answers. In the first, question 1's C was erased.
pub fn abc(serial: u32 = 1001) -> Scan {
  Scan { ..upright([[45, 2, 14], [2, 45, 3], [3, 2, 45]]), serial }
}

pub fn abbc(darkness: Darkness = 45) -> Scan {
  upright([[darkness, 2, 3], [2, darkness, 3], [3, darkness, 2], [2, 3, darkness]])
}

pub fn abcd() -> Scan {
  upright([[45, 2, 3, 2], [2, 45, 3, 2], [14, 2, 45, 2], [2, 2, 3, 45]])
}

// Three questions of three choices, with the small errors that a scanner makes.
pub fn scanned(serial: u32, length: u16, rows: [(Position, List<Darkness>)]) -> Scan {
  Scan {
    serial,
    questions: 3,
    choices: 3,
    length,
    rows: rows.map(((position, bubbles)) => Row { position, bubbles }),
  }
}

// Each of these is named for its serial and its answers.
pub fn seven_abc() -> Scan {
  scanned(7, 382, [(193, [54, 9, 4]), (242, [8, 52, 8]), (286, [5, 9, 53])])
}

pub fn seven_aba() -> Scan {
  scanned(7, 373, [(207, [55, 4, 4]), (241, [9, 57, 8]), (273, [54, 9, 4])])
}

pub fn seven_cba() -> Scan {
  scanned(7, 382, [(200, [4, 8, 58]), (242, [9, 52, 8]), (284, [55, 4, 8])])
}

pub fn eight_abc() -> Scan {
  scanned(8, 382, [(193, [54, 8, 4]), (244, [9, 52, 6]), (287, [4, 8, 55])])
}

pub fn eight_cab() -> Scan {
  scanned(8, 375, [(193, [7, 8, 54]), (246, [58, 5, 8]), (281, [7, 52, 6])])
}

pub fn nine_bbc() -> Scan {
  scanned(9, 382, [(204, [7, 56, 8]), (244, [9, 57, 9]), (286, [5, 4, 55])])
}

// Its third mark is unclear. The new reader makes it blank, and the old one C.
pub fn seven_unclear() -> Scan {
  scanned(7, 382, [(204, [54, 8, 7]), (242, [9, 52, 8]), (284, [7, 4, 34])])
}

// Its third mark is unclear too.
pub fn eight_unclear() -> Scan {
  scanned(8, 377, [(205, [55, 5, 6]), (245, [9, 57, 8]), (273, [6, 4, 30])])
}

// It has seven questions, was fed reversed, and has a faint streak down choice A.
pub fn seven_streaked() -> Scan {
  sheet = scanned(7, 545, [
    (94, [53, 4, 15]),
    (137, [6, 8, 53]),
    (185, [8, 54, 15]),
    (213, [7, 53, 16]),
    (268, [7, 52, 18]),
    (308, [58, 5, 26]),
    (334, [7, 4, 54]),
  ])

  Scan { ..sheet, questions: 7 }
}

// Generated values that make any scan at all. A Scan's own `where` is too hard to meet by chance.
pub data AnyScan {
  serial: u32,
  questions: QuestionCount,
  choices: ChoiceCount,
  length: u16,
  rows: List<(Position, [Darkness; 8])>,
}

pub fn AnyScan.scan(self) -> Scan {
  rows = @rows.first_items(255)
    .map(((position, bubbles)) => Row { position, bubbles: copy bubbles[..@choices] })

  Scan { serial: @serial, questions: @questions, choices: @choices, length: @length, rows }
}

// The largest record, with every bit of its rows set.
pub fn largest() -> Scan {
  row = Row { position: 16_383, bubbles: [63, 63, 63, 63, 63, 63, 63, 63] }
  Scan {
    serial: 0xffff_ffff,
    questions: 200,
    choices: 8,
    length: 0xffff,
    rows: List.filled(255, row),
  }
}

// What the old reader makes of the sheet, once the old packer has packed it.
pub fn old_reading(sheet: Scan) -> OldReading {
  Legacy.read(Legacy.pack(sheet)) else panic("it was just packed")
}

// Both readers' readings of the sheet, and the verdict on each of its questions.
pub fn compared(sheet: Scan, is_repeated: Bool = false) -> Comparison {
  review.compare(sheet, old_reading(sheet), is_repeated)
}

// The text that `pack` takes.
pub fn listing(scans: [Scan]) -> Text {
  var text = ""
  for sheet in scans {
    text += "sheet {sheet.serial} questions {sheet.questions} choices {sheet.choices} "
    text += "length {sheet.length}\n"
    for row in sheet.rows {
      text += "{row.position} {row.bubbles.map(darkness => "{darkness}").join(" ")}\n"
    }
  }

  text
}

pub fn decision(record: Int, serial: Int?, ruling: Ruling, reviewer: Reviewer = "R1") -> Decision {
  Decision {
    record,
    serial,
    ruling,
    reviewer,
    origin: Origin { file: Frozen.of("one.csv"), line: 2 },
  }
}
