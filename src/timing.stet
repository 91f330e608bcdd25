// Works out which way up a sheet was fed, and which question each row belongs to. A row is placed
// by where its own timing mark is, and never by counting the rows before it.
import ./scan { Darkness, Position, QuestionCount, Row, Scan }

// The form, in tenths of a millimetre. The margins differ by an odd number of half rows, so the
// marks of a reversed sheet fall halfway between those of an upright one.
const top_margin = 200
const bottom_margin = 100
const row_pitch = 40

// How far a mark or the sheet's length may be off. It has to be under a quarter of the pitch, or
// one position could fit both feeds.
const tolerance = 8

pub type Feed = upright | reversed

// For each question, its bubbles from A on, or none if its row is missing.
pub data Layout { feed: Feed, questions: List<List<Darkness>?> }

// With any of these, the sheet may have slipped or been printed out of place by a whole row. So
// none of its rows are trusted, not even those that seem to fit.
pub type Fault = wrong_length | no_timing_marks | stray_timing_mark

pub type Placement = placed(Layout) | refused(Fault)

// Whether the row's timing mark is within 0.8 mm of where that question's is printed.
pub spec fn is_beside(row: Row, question: Int, feed: Feed, questions: Int) -> Bool {
  printed = match feed {
    :upright => 200 + 40 * question
    :reversed => 100 + 40 * (questions - 1 - question)
  }

  0 <= question < questions and printed - 8 <= row.position <= printed + 8
}

// Whether the row's bubbles are these, from A on.
pub spec fn shows(row: Row, bubbles: [Darkness], feed: Feed) -> Bool {
  bubbles == if feed == :upright { row.bubbles } else { row.bubbles.reversed() }
}

// Whether the scan could be of a form that was fed this way and printed `drop` too low, on which
// the rows that were seen belong to these questions.
pub spec fn could_be_from(sheet: Scan, feed: Feed, drop: Int, questions: [Int]) -> Bool {
  questions.size == sheet.rows.size and every at, row in sheet.rows {
    from_top = match feed {
      :upright => row.position
      :reversed => 260 + 40 * sheet.questions - row.position
    }

    0 <= questions[at] < sheet.questions and -8 <= from_top - (200 + 40 * questions[at] + drop) <= 8
  }
}

// Whether each question has the bubbles of the row beside it, and none if there's no such row.
pub spec fn is_layout_of(layout: Layout, sheet: Scan) -> Bool {
  layout.questions.size == sheet.questions and every question, found in layout.questions {
    (found is not none)
        == (any row in sheet.rows { is_beside(row, question, layout.feed, sheet.questions) })
      and every row in sheet.rows {
        if is_beside(row, question, layout.feed, sheet.questions) {
          found is some(bubbles) and shows(row, bubbles, layout.feed)
        }
      }
  }
}

spec fn is_right_length(sheet: Scan) -> Bool {
  -8 <= Int(sheet.length) - (260 + 40 * sheet.questions) <= 8
}

// Whether the sheet is the right length, and its timing marks are each beside a different question.
pub spec fn fits(sheet: Scan, feed: Feed) -> Bool {
  is_right_length(sheet) and sheet.rows.size > 0 and every at, row in sheet.rows {
    any question in 0..sheet.questions {
      is_beside(row, question, feed, sheet.questions) and every earlier in 0..at {
        not is_beside(sheet.rows[earlier], question, feed, sheet.questions)
      }
    }
  }
}

// Whether this is the first thing that's wrong with the sheet.
pub spec fn has_fault(sheet: Scan, fault: Fault) -> Bool {
  match fault {
    :wrong_length => not is_right_length(sheet)
    :no_timing_marks => is_right_length(sheet) and sheet.rows.size == 0
    :stray_timing_mark => is_right_length(sheet)
      and sheet.rows.size > 0
      and not fits(sheet, :upright)
      and not fits(sheet, :reversed)
  }
}

pub fn place(sheet: Scan) -> Placement {
  claim if result is :placed(layout) { fits(sheet, layout.feed) and is_layout_of(layout, sheet) }
  claim if result is :placed(layout) {
    layout.questions.count(found => found is not none) == sheet.rows.size
  }

  claim if result is :refused(_) { not fits(sheet, :upright) and not fits(sheet, :reversed) }
  claim if result is :refused(fault) { has_fault(sheet, fault) }

  form_length = top_margin + row_pitch * (sheet.questions - 1) + bottom_margin
  if (Int(sheet.length) - form_length).abs() > tolerance { return :refused(:wrong_length) }

  first = sheet.rows.first() else return :refused(:no_timing_marks)
  is_upright = question_at(first.position, :upright, sheet.questions) is not none
  feed: Feed = if is_upright { :upright } else { :reversed }

  var questions = List<List<Darkness>?>.filled(sheet.questions, none)
  for done, row in sheet.rows {
    // What's claimed of the whole sheet is true of its rows so far.
    spec so_far = Scan { ..sheet, rows: sheet.rows[..done] }

    invariant done == 0 or fits(so_far, feed)
    invariant is_layout_of(Layout { feed, questions }, so_far)
    invariant questions.count(found => found is not none) == done

    question =
      question_at(row.position, feed, sheet.questions) else return :refused(:stray_timing_mark)
    if questions[question] is not none { return :refused(:stray_timing_mark) }
    questions[question] = if is_upright { row.bubbles } else { row.bubbles.reversed() }
  }

  :placed(Layout { feed, questions })
}

// Returns the question, counted from 0, whose timing mark belongs at this position.
fn question_at(position: Position, feed: Feed, questions: QuestionCount) -> Int? {
  margin = if feed == :upright { top_margin } else { bottom_margin }
  nearest = (position - margin + row_pitch / 2).floor_div(row_pitch)
  error = position - (margin + row_pitch * nearest)
  if error.abs() > tolerance or not 0 <= nearest < questions { return none }

  if feed == :upright { nearest } else { questions - 1 - nearest }
}

// **A missing row shifts nothing.** Take any row but the only one from a sheet that can be placed.
// It's still placed, the same way up, and only that row's question is any different.
pub proof fn missing_row_shifts_nothing(whole: Scan, torn: Scan, lost: Int) {
  require 0 <= lost < whole.rows.size and whole.rows.size > 1
  require torn.questions == whole.questions and torn.length == whole.length
  require torn.rows == whole.rows[..lost] + whole.rows[lost + 1..]

  claim if place(whole) is :placed(before) {
    place(torn) is :placed(after)
      and after.feed == before.feed
      and every question in 0..whole.questions {
        if is_beside(whole.rows[lost], question, before.feed, whole.questions) {
          after.questions[question] is none
        } else {
          after.questions[question] == before.questions[question]
        }
      }
  }
}

// If there are rows beside the first and last questions, the form has no room to be out by a row.
pub proof fn end_rows_fix_the_form(sheet: Scan, feed: Feed, drop: Int, truth: [Int], found: Feed) {
  require could_be_from(sheet, feed, drop, truth) and not -116 <= drop <= -84
  require any row in sheet.rows { is_beside(row, 0, found, sheet.questions) }
  require any row in sheet.rows { is_beside(row, sheet.questions - 1, found, sheet.questions) }

  claim found == feed
  claim every at, row in sheet.rows {
    every question in 0..sheet.questions {
      if is_beside(row, question, found, sheet.questions) { truth[at] == question }
    }
  }

  // Two tolerances here and two at any other row add up to less than the pitch.
  prove found == feed and -16 <= drop <= 16
}

// An upright form that's a centimetre too high, and has lost a row, has a gap either way up.
pub proof fn high_form_shows_a_gap(sheet: Scan, drop: Int, truth: [Int]) {
  require could_be_from(sheet, :upright, drop, truth) and -116 <= drop <= -84

  claim every row in sheet.rows {
    not is_beside(row, sheet.questions - 1, :upright, sheet.questions)
  }

  claim every lost in 0..sheet.questions {
    truth.has(lost) or every row in sheet.rows {
      not is_beside(row, sheet.questions - 1 - lost, :reversed, sheet.questions)
    }
  }
}
