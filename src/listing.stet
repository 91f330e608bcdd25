// Reads scans that are written as text, for the packer. A sheet's line is followed by its rows,
// each a timing mark's position and then its bubbles' darkness. `#` begins a comment. A line ends
// with LF, CR LF or a lone CR.
//
//     sheet 1001 questions 2 choices 4 length 340
//     200  3 45  2  4
//     240 44  3 14  2
import ./scan { ChoiceCount, Darkness, Position, QuestionCount, Row, Scan, max_rows }

pub table Problem    | message: LogLine {
  bad_sheet          | "expected: sheet SERIAL questions N choices N length N"
  bad_serial         | "a serial number is from 0 to 4294967295"
  bad_questions      | "a form has from 1 to 200 questions"
  bad_choices        | "a question has from 2 to 8 choices"
  bad_length         | "a length is from 0 to 65535"
  bad_position       | "a position is from 0 to 16383"
  bad_darkness       | "a darkness is from 0 to 63"
  wrong_bubble_count | "a row needs one darkness for each choice"
  too_many_rows      | "a sheet has at most 255 rows"
}

pub data InvalidLine { number: Int, problem: Problem }

// Calls `handle` with each sheet, in order.
pub fn each_scan<E>(text: Str, handle: fn(Scan) fails E) {
  var current: Scan? = none, line_number = 0

  // `lines` knows only LF and CR LF.
  for part in text.lines() {
    for line in part.split('\r') {
      line_number += 1
      words = line.cut('#').0.words().list()
      if words.is_empty() { continue }

      if words[0] != "sheet" and edit current is some(sheet) {
        add_row(edit sheet, words) catch problem {
          fail InvalidLine { number: line_number, problem }
        }
      } else {
        if current is some(finished) { handle(finished) }
        current = parse_sheet(words) catch problem {
          fail InvalidLine { number: line_number, problem }
        }
      }
    }
  }

  if current is some(finished) { handle(finished) }
}

fn parse_sheet(words: [Str]) -> Scan {
  ["sheet", serial, "questions", questions, "choices", choices, "length", length] =
    words else fail Problem.bad_sheet

  Scan {
    serial: u32.of(number(serial, :bad_serial)) else fail Problem.bad_serial,
    questions: QuestionCount.of(number(questions, :bad_questions)) else fail Problem.bad_questions,
    choices: ChoiceCount.of(number(choices, :bad_choices)) else fail Problem.bad_choices,
    length: u16.of(number(length, :bad_length)) else fail Problem.bad_length,
    rows: [],
  }
}

fn add_row(edit sheet: Scan, words: [Str]) {
  if words.size != 1 + sheet.choices { fail Problem.wrong_bubble_count }
  if sheet.rows.size == max_rows { fail Problem.too_many_rows }

  position = Position.of(number(words[0], :bad_position)) else fail Problem.bad_position
  bubbles = words[1..].map(word => {
    Darkness.of(number(word, :bad_darkness)) else fail Problem.bad_darkness
  })

  sheet.rows.push(Row { position, bubbles })
}

fn number(word: Str, problem: Problem) -> Int { word.to_int() else fail problem }
