// The new reader. It's given one sheet's scan and can reach nothing else, so neither an answer key,
// another sheet nor the old reader can influence how a mark is read.
import ./marks { Judgment, Pencil }
import ./scan { Choice, Darkness, Scan }
import ./timing { Fault, Feed }

// One question's bubbles from A on, and what was made of them.
pub data Response { bubbles: List<Darkness>, judgment: Judgment }

// There's an item in `responses` for each question, which is none if its row is missing.
pub data Sheet { feed: Feed, pencil: Pencil, streaks: List<Choice>, responses: List<Response?> }

// Only the first and last rows show that a form was printed in place. One that has lost its last
// row gives the same scan as one that's printed a row too high and has lost its first. And what's
// read as reversed may be an upright form that's a centimetre too high, so it can't spare any row.
pub fn Sheet.may_be_shifted(self) -> Bool {
  match @feed {
    :upright => @responses.first() is some(none) or @responses.last() is some(none)
    :reversed => @responses.any(response => response is none)
  }
}

// Whether five or more rows were read, and that choice's bubble is 6 or more above the paper in
// all.
pub spec fn is_always_visible(choice: Int, scan: Scan, feed: Feed, paper: Int) -> Bool {
  column = if feed == :upright { choice } else { scan.choices - 1 - choice }
  scan.rows.size >= 5 and every row in scan.rows {
    0 <= column < row.bubbles.size and row.bubbles[column] >= paper + 6
  }
}

pub type Reading = judged(Sheet) | refused(Fault)

pub fn read_sheet(scan: Scan) -> Reading uses nothing {
  claim match result {
    :judged(sheet) => timing.fits(scan, sheet.feed) and sheet.responses.size == scan.questions
    :refused(_) => not timing.fits(scan, :upright) and not timing.fits(scan, :reversed)
  }

  claim if result is :refused(fault) { timing.has_fault(scan, fault) }

  // A question is answered from the row beside it and no other, and is missing only if there's
  // none.
  claim if result is :judged(sheet) {
    every question, found in sheet.responses {
      if found is some(response) {
        any row in scan.rows {
          timing.is_beside(row, question, sheet.feed, scan.questions)
            and timing.shows(row, response.bubbles, sheet.feed)
        }
      } else {
        every row in scan.rows {
          not timing.is_beside(row, question, sheet.feed, scan.questions)
        }
      }
    }
  }

  // Every row is judged by the paper, the pencil and the streaks of this sheet's own rows.
  claim if result is :judged(sheet) { marks.is_pencil_of(sheet.pencil, scan.rows) }
  claim if result is :judged(sheet) {
    every choice: Choice {
      sheet.streaks.has(choice) == is_always_visible(choice, scan, sheet.feed, sheet.pencil.paper)
    }
  }

  claim if result is :judged(sheet) {
    every found in sheet.responses {
      if found is some(response) {
        response.judgment == sheet.pencil.judge(response.bubbles, sheet.streaks)
          and marks.is_judgment_of(response.judgment, response.bubbles, sheet.pencil, sheet.streaks)
          and if marks.is_clear_alone(response.judgment) {
            marks.is_plain(response.judgment.answer, response.bubbles, sheet.pencil.paper)
          }
      }
    }
  }

  // **What may be an erasure is always in doubt,** even if erasures outnumber the sheet's marks.
  claim if result is :judged(sheet) {
    every found in sheet.responses {
      if found is some(Response { bubbles, judgment }) and marks.is_clear_alone(judgment) {
        marks.cannot_be_erasure(judgment.answer, bubbles, scan.rows, sheet.pencil.paper)
      }
    }
  }

  layout = match timing.place(scan) {
    :placed(placed) => placed
    :refused(fault) => return :refused(fault)
  }

  pencil = Pencil.measure(scan.rows)
  streaks = pencil.find_streaks(layout.questions, scan.choices)
  responses = layout.questions.map(found => {
    found.map(bubbles => Response { bubbles, judgment: pencil.judge(bubbles, streaks) })
  })

  :judged(Sheet { feed: layout.feed, pencil, streaks, responses })
}

// Returns none if the question's row is missing, or the whole sheet was refused.
pub fn Reading.response(self, question: Size) -> read Response? {
  claim match self {
    :judged(sheet) => result == sheet.responses[question]
    :refused(_) => result is none
  }

  :judged(sheet) = self else return none
  sheet.responses[question]
}
