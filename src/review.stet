// Compares the new reader with the old one, and decides which answers need a person.
import ./legacy { OldReading }
import ./marks { Doubt }
import ./reader { Reading, Sheet }
import ./scan { Answer, Scan }
import ./timing { Fault, Feed }

pub type Reason =
  | raw_values_differ
  | refused(Fault)
  | missing_row
  | may_be_shifted
  | doubtful(Doubt)
  | changed
  | repeated_serial

// An answer is none if that reader has none that can be used.
pub type Verdict {
  pub readonly new_answer: Answer?,
  pub readonly old_answer: Answer?,
  pub readonly reasons: List<Reason>,
}
  // **Every changed answer goes to review,** and so does every question with no answer.
  claim if @reasons.is_empty() { @new_answer is not none and @new_answer == @old_answer }
  // It's called changed exactly when both readers have an answer, and they differ.
  claim @reasons.has(:changed)
    == (@new_answer is some(ours) and @old_answer is some(theirs) and ours != theirs)

// Returns the answer that stands, or none if the question goes to review.
pub fn Verdict.accepted(self) -> Answer? {
  claim (result is none) == (not @reasons.is_empty())

  if @reasons.is_empty() { @new_answer } else { none }
}

// There's a verdict for each question.
pub data Comparison {
  reading: Reading,
  raw_values_match: Bool,
  is_repeated: Bool,
  verdicts: List<Verdict>,
}

// Every sheet needs its first and last rows, and one that's read as reversed needs them all.
spec fn lacks_a_needed_row(sheet: Sheet) -> Bool {
  any question, found in sheet.responses {
    found is none
      and (question == 0 or question == sheet.responses.size - 1 or sheet.feed == :reversed)
  }
}

// Whether the reason is true of this question. `old_answer` is none if the raw values differ.
spec fn applies(
  reason: Reason,
  reading: Reading,
  question: Size,
  old_answer: Answer?,
  is_repeated: Bool,
) -> Bool {
  judgment = reading.response(question)?.judgment
  match reason {
    :raw_values_differ => old_answer is none
    :refused(fault) => reading is :refused(found) and found == fault
    :missing_row => reading is :judged(_) and judgment is none
    :may_be_shifted =>
      judgment is not none and reading is :judged(sheet) and lacks_a_needed_row(sheet)
    :doubtful(doubt) => judgment is some(ours) and ours.doubt == doubt
    :changed => judgment is some(ours) and old_answer is some(theirs) and ours.answer != theirs
    :repeated_serial => is_repeated
  }
}

// `previous` is none if the old reader refused the record. `is_repeated` is whether another record
// in the file has its serial.
pub fn compare(scan: Scan, previous: OldReading?, is_repeated: Bool) -> Comparison uses nothing {
  // However odd a sheet is, it can't stop the rest of the batch from being read.
  claim never panics
  claim terminates

  claim result.verdicts.size == scan.questions
  claim result.reading == reader.read_sheet(scan)
  claim result.raw_values_match == (previous is some(theirs) and theirs.scan == scan)
  claim result.is_repeated == is_repeated

  // A verdict shows each reader's own answer to that question.
  claim every question, verdict in result.verdicts {
    verdict.new_answer == result.reading.response(question)?.judgment.answer
      and if previous is some(theirs) and theirs.scan == scan {
        verdict.old_answer == theirs.answers[question]
      } else {
        verdict.old_answer is none
      }
  }

  // It gives every reason that's true, once, and no other.
  claim every question, verdict in result.verdicts {
    every reason: Reason {
      verdict.reasons.count_of(reason)
        == Int(applies(reason, result.reading, question, verdict.old_answer, is_repeated))
    }
  }

  // An answer stands exactly when the readers agree on it and on every raw value, the new one has
  // no doubt, and the sheet has the rows that it needs and a serial of its own.
  claim every question, verdict in result.verdicts {
    (verdict.accepted() is not none)
      == (previous is some(theirs)
        and theirs.scan == scan
        and not is_repeated
        and result.reading is :judged(sheet)
        and not lacks_a_needed_row(sheet)
        and result.reading.response(question) is some(response)
        and response.judgment.doubt is none
        and response.judgment.answer == theirs.answers[question])
  }

  // **No answer is accepted from a sheet that's read as reversed and has a row missing.**
  claim if result.reading is :judged(sheet)
      and sheet.feed == :reversed
      and any lost in 0..scan.questions {
        every row in scan.rows { not timing.is_beside(row, lost, :reversed, scan.questions) }
      } {
    every verdict in result.verdicts { verdict.accepted() is none }
  }

  // **No choice that's visible in every row read, of five or more, is accepted.**
  claim every verdict in result.verdicts {
    if verdict.accepted() is some(:single(choice)) {
      result.reading is :judged(sheet)
        and not reader.is_always_visible(choice, scan, sheet.feed, sheet.pencil.paper)
    }
  }

  // An answer that stands is the old reader's, and is plain to see in that question's own row.
  claim every question, verdict in result.verdicts {
    if verdict.accepted() is some(answer) {
      previous is some(theirs)
        and theirs.answers[question] == answer
        and result.reading is :judged(sheet)
        and sheet.responses[question] is some(response)
        and marks.is_plain(answer, response.bubbles, sheet.pencil.paper)
        and any row in scan.rows {
          timing.is_beside(row, question, sheet.feed, scan.questions)
            and timing.shows(row, response.bubbles, sheet.feed)
        }
    }
  }

  reading = reader.read_sheet(scan)

  // Answers that came from other raw values may not even be for the same questions.
  comparable = if previous?.scan == scan { previous } else { none }
  verdicts = List.filled_by(scan.questions, question => {
    decide(reading, question, comparable.map(theirs => theirs.answers[question]), is_repeated)
  })

  Comparison { reading, raw_values_match: comparable is not none, is_repeated, verdicts }
}

// `old_answer` is none if the raw values differ.
fn decide(reading: Reading, question: Size, old_answer: Answer?, is_repeated: Bool) -> Verdict {
  var reasons = List<Reason>(), new_answer: Answer? = none
  if old_answer is none { reasons.push(:raw_values_differ) }

  match reading {
    :refused(fault) => reasons.push(:refused(fault))
    :judged(sheet) => if sheet.responses[question]?.judgment is some(judgment) {
      new_answer = judgment.answer
      if sheet.may_be_shifted() { reasons.push(:may_be_shifted) }
      if judgment.doubt is some(doubt) { reasons.push(:doubtful(doubt)) }
      if old_answer is some(answer) and answer != judgment.answer { reasons.push(:changed) }
    } else {
      reasons.push(:missing_row)
    }
  }

  if is_repeated { reasons.push(:repeated_serial) }

  Verdict { new_answer, old_answer, reasons }
}

// **Another sheet never changes how marks are read.** It only adds a reason, after any others.
pub proof fn a_repeat_only_adds_its_reason(scan: Scan, previous: OldReading?) {
  claim if compare(scan, previous, false) returns alone
      and compare(scan, previous, true) returns repeat {
    repeat.reading == alone.reading
      and repeat.raw_values_match == alone.raw_values_match
      and every question, verdict in alone.verdicts {
        repeat.verdicts[question].new_answer == verdict.new_answer
          and repeat.verdicts[question].old_answer == verdict.old_answer
          and repeat.verdicts[question].reasons == verdict.reasons + [:repeated_serial]
      }
  }
}

// **No accepted answer is another question's,** whichever rows were lost and wherever the form was
// printed. `truth` has the question that each of the scan's rows really belongs to.
pub proof fn no_shifted_answer_is_accepted(
  scan: Scan,
  previous: OldReading?,
  is_repeated: Bool,
  feed: Feed,
  drop: Int,
  truth: [Int],
) {
  require timing.could_be_from(scan, feed, drop, truth)

  // A form that's a centimetre too high has the very timing marks of a good one, fed the other way.
  // Fed reversed, or with every row, it can't be told from a sheet whose answers stand.
  require if -116 <= drop <= -84 {
    feed == :upright and any lost in 0..scan.questions { not truth.has(lost) }
  }

  claim if compare(scan, previous, is_repeated) returns comparison {
    every question, verdict in comparison.verdicts {
      if verdict.accepted() is not none {
        comparison.reading.response(question) is some(response) and any at, row in scan.rows {
          truth[at] == question and timing.shows(row, response.bubbles, feed)
        }
      }
    }
  }

  if compare(scan, previous, is_repeated) returns comparison
      and comparison.reading is :judged(sheet)
      and not sheet.may_be_shifted() {
    if -116 <= drop <= -84 {
      timing.high_form_shows_a_gap(scan, drop, truth)
    } else {
      timing.end_rows_fix_the_form(scan, feed, drop, truth, sheet.feed)
    }
  }
}
