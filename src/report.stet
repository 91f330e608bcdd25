// Writes a batch's results as three CSV tables, which README.md describes.
part report_spec

import ./output { Line, Table }
import ./reader { Reading }
import ./review { Comparison, Verdict }
import ./review_queue
import ./scan { Answer, Scan }

const answer_columns: List<Text> = [
  "record", "sheet", "question", "answer", "new_reader", "old_reader", "darkness", "erased",
]

const sheet_columns: List<Text> = [
  "record", "sheet", "offset", "bytes", "state", "raw_values", "missing_rows", "paper", "pencil",
  "changed", "to_review",
]

pub data Totals {
  sheets: Size = 0,
  accepted: Size = 0,
  to_review: Size = 0,
  changed: Size = 0,
  raw_mismatches: Size = 0,
  damaged: Size = 0,   // runs of damage, each of which may have swallowed several records
  repeated: Size = 0,  // records whose serial is on another record too
}

fn Totals.add(edit self, more: Totals) {
  @sheets += more.sheets
  @accepted += more.accepted
  @to_review += more.to_review
  @changed += more.changed
  @raw_mismatches += more.raw_mismatches
  @damaged += more.damaged
  @repeated += more.repeated
}

// No cell holds text from the input, so none can be taken for a spreadsheet's formula.
pub type Report {
  pub readonly answers: Table,
  pub readonly queue: Table,
  pub readonly sheets: Table,
  pub readonly totals: Totals = Totals {},
}
  // **No line gives an answer that isn't both readers'.**
  claim every line in @answers.lines { is_in_review(line) or is_agreed(line) }
  // **The queue's questions are just those in review,** in the same order.
  claim is_queue_of(@queue.lines, @answers.lines)
  // The totals count the lines.
  claim @answers.lines.size == @totals.accepted + @totals.to_review
  claim @answers.lines.count(line => is_in_review(line)) == @totals.to_review
  claim @queue.lines.size == @totals.to_review + @totals.damaged
  claim @sheets.lines.size == @totals.sheets + @totals.damaged

pub fn Report.new() -> Report {
  Report {
    answers: Table.new(answer_columns),
    queue: Table.new(review_queue.columns),
    sheets: Table.new(sheet_columns),
  }
}

// Each of these returns the text that its table has gained since the last call.
pub fn Report.take_answers(edit self) -> Text { @answers.take_text() }
pub fn Report.take_queue(edit self) -> Text { @queue.take_text() }
pub fn Report.take_sheets(edit self) -> Text { @sheets.take_text() }

// Serial numbers can repeat, as when a sheet is scanned again, so records are numbered too.
fn Report.next_record(self) -> Text { "{@totals.sheets + @totals.damaged + 1}" }

pub fn Report.add_damage(edit self, offset: Size, size: Size) {
  spec number = signed_decimal(old @sheets.lines.size + 1)
  claim @answers.lines == old @answers.lines
  claim @queue.lines.last() is some(line)
    and @queue.lines == old @queue.lines + [line]
    and line.size == 8
    and line[0] == number
    and line[3] == "damaged_record"
  claim @sheets.lines.last() is some(line)
    and @sheets.lines == old @sheets.lines + [line]
    and line.size == 11
    and line[0] == number
    and line[2] == "{offset}"
    and line[3] == "{size}"
    and line[4] == "damaged_record"
  claim @totals.damaged == old @totals.damaged + 1
  claim @totals == Totals { ..old @totals, damaged: @totals.damaged }

  record = @next_record()
  @queue.add(review_queue.damage_line(record))
  @sheets.add([record, "", "{offset}", "{size}", "damaged_record", "", "", "", "", "", ""])
  @totals.damaged += 1
}

pub fn Report.add_sheet(edit self, offset: Size, size: Size, scan: Scan, comparison: Comparison) {
  spec number = signed_decimal(old @sheets.lines.size + 1)

  // **Each question gets one line,** in order, after the lines that were there.
  claim adds_answers(
    @answers.lines,
    old @answers.lines,
    number,
    "{scan.serial}",
    comparison.verdicts,
  )

  // A serial gains an accepted answer only from a verdict of its own.
  claim every other: Int {
    if accepts_any(@answers.lines, other) and not accepts_any(old @answers.lines, other) {
      other == scan.serial and any verdict in comparison.verdicts { verdict.reasons.size == 0 }
    }
  }

  // Each that has any reasons gets a line in the queue, which gives them.
  claim adds_reasons(@queue.lines, old @queue.lines, comparison.verdicts)

  claim @sheets.lines.last() is some(line)
    and @sheets.lines == old @sheets.lines + [line]
    and line.size == 11
    and line[0] == number
    and line[1] == "{scan.serial}"
    and line[2] == "{offset}"
    and line[3] == "{size}"
    and line[9] == signed_decimal(@totals.changed - old @totals.changed)
    and line[10] == signed_decimal(queued(comparison.verdicts).size)

  claim @totals.sheets == old @totals.sheets + 1 and @totals.damaged == old @totals.damaged
  claim @totals.changed
    == old @totals.changed + comparison.verdicts.count(verdict => verdict.reasons.has(:changed))
  claim @totals.raw_mismatches == old @totals.raw_mismatches + Int(not comparison.raw_values_match)
  claim @totals.repeated == old @totals.repeated + Int(comparison.is_repeated)

  record = @next_record()
  serial = "{scan.serial}"
  counts = count_sheet(comparison)
  add_question_lines(edit @answers, edit @queue, record, serial, comparison)
  @sheets.add(sheet_line(record, serial, offset, size, comparison, counts))
  @totals.add(counts)
}

// Returns the totals of a batch that has just this sheet.
fn count_sheet(comparison: Comparison) -> Totals {
  to_review = comparison.verdicts.count(verdict => verdict.accepted() is none)
  Totals {
    sheets: 1,
    accepted: comparison.verdicts.size - to_review,
    to_review,
    changed: comparison.verdicts.count(verdict => verdict.reasons.has(:changed)),
    raw_mismatches: Int(not comparison.raw_values_match),
    repeated: Int(comparison.is_repeated),
  }
}

fn add_question_lines(
  edit answers: Table,
  edit queue: Table,
  record: Str,
  serial: Str,
  comparison: Comparison,
) {
  proved require is_sound(answers.lines, queue.lines)

  claim is_sound(answers.lines, queue.lines)
  claim adds_answers(answers.lines, old answers.lines, record, serial, comparison.verdicts)
  claim adds_reasons(queue.lines, old queue.lines, comparison.verdicts)
  claim answers.lines.count(line => is_in_review(line))
    == (old answers.lines).count(line => is_in_review(line))
      + comparison.verdicts.count(verdict => verdict.accepted() is none)

  for question, verdict in comparison.verdicts {
    spec done = comparison.verdicts[..question]

    invariant is_sound(answers.lines, queue.lines)
    invariant adds_answers(answers.lines, old answers.lines, record, serial, done)
    invariant adds_reasons(queue.lines, old queue.lines, done)
    invariant answers.lines.count(line => is_in_review(line))
      == (old answers.lines).count(line => is_in_review(line))
        + done.count(earlier => earlier.accepted() is none)

    line = answer_line(record, serial, comparison.reading, question, verdict)
    answers.add(line)
    if verdict.accepted() is none { queue.add(review_queue.question_line(line, verdict.reasons)) }
  }
}

fn sheet_line(
  record: Str,
  serial: Str,
  offset: Size,
  size: Size,
  comparison: Comparison,
  counts: Totals,
) -> [Text; 11] {
  (state, missing, paper, pencil) = match comparison.reading {
    :judged(sheet) => (
      sheet.feed.name,
      "{sheet.responses.count(response => response is none)}",
      "{sheet.pencil.paper}",
      "{sheet.pencil.strength}",
    )
    :refused(fault) => (fault.name, "", "", "")
  }

  [
    record,
    serial,
    "{offset}",
    "{size}",
    state,
    if comparison.raw_values_match { "same" } else { "different" },
    missing,
    paper,
    pencil,
    "{counts.changed}",
    "{counts.to_review}",
  ]
}

pub fn answer_line(
  record: Str,
  serial: Str,
  reading: Reading,
  question: Size,
  verdict: Verdict,
) -> [Text; 8] {
  claim is_answer_line(result, record, serial, question, verdict)
  claim is_for_question(result) and is_in_review(result) == (verdict.accepted() is none)
  claim is_in_review(result) or is_agreed(result)

  (darkness, erased) = bubble_cells(reading, question)
  [
    record,
    serial,
    "{question + 1}",
    if verdict.accepted() is some(answer) { answer_text(answer) } else { "review" },
    answer_text(verdict.new_answer),
    answer_text(verdict.old_answer),
    darkness,
    erased,
  ]
}

// The columns `darkness` and `erased`.
fn bubble_cells(reading: Reading, question: Size) -> (Text, Text) {
  var darkness = "", erased = ""
  if reading is :judged(sheet) and sheet.responses[question] is some(response) {
    for choice, bubble in response.bubbles {
      if choice > 0 { darkness.push(' ') }
      darkness.add_int(Int(bubble))
      if sheet.pencil.shade(bubble) == :erasure { erased.add(letter(choice)) }
    }
  }

  (darkness, erased)
}

fn letter(choice: Size) -> Str { "ABCDEFGH"[choice..choice + 1] }

pub fn answer_text(answer: Answer?) -> Str {
  match answer {
    some(:single(choice)) => letter(choice)
    some(:blank) => "blank"
    some(:multiple) => "multiple"
    none => ""
  }
}
