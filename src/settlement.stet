// Writes the results of `settle` as four CSV tables, which README.md describes. A sheet is final
// only if settle.stet leaves none of its questions open.
part settlement_spec

import ./decisions { Decision }
import ./ledger
import ./output { Line, Table }
import ./reader { Reading }
import ./report
import ./review { Comparison, Verdict }
import ./review_queue
import ./scan { Answer }
import ./settle { Outcome }

const final_columns: List<Text> = [
  "record", "sheet", "question", "answer", "old_reader", "decided_by",
]

const dropped_columns: List<Text> = ["record", "sheet", "decided_by"]
const correction_columns: List<Text> = ["record", "sheet", "new_serial", "decided_by"]

pub data Totals {
  final_sheets: Size = 0,
  open_sheets: Size = 0,
  dropped: Size = 0,
  decided: Size = 0,  // final answers that a person gave
  lines_left: Size = 0,
  disputed: Size = 0,
}

// The queue is opened in spreadsheets, so none of its cells holds text from a reviewer.
pub type Settlement {
  pub readonly finals: Table,
  pub readonly queue: Table,
  pub readonly dropped: Table,
  pub readonly corrections: Table,
  pub readonly record_count: Size = 0,
  pub readonly totals: Totals = Totals {},
}
  // **Each record is in exactly one table,** apart from the corrections.
  claim every record: Int {
    Int(has_record(@finals.lines, record))
        + Int(has_record(@queue.lines, record))
        + Int(has_record(@dropped.lines, record))
      == Int(1 <= record <= @record_count)
  }

  // **No serial is final in two records.**
  claim every one in @finals.lines {
    every other in @finals.lines {
      one.size > 2 and other.size > 2 and if one[1] == other[1] { one[0] == other[0] }
    }
  }

  // The totals count the lines.
  claim @totals.final_sheets
    == range_list(1, @record_count + 1).count(record => has_record(@finals.lines, record))
  claim @queue.lines.size == @totals.lines_left and @dropped.lines.size == @totals.dropped

pub fn Settlement.new() -> Settlement {
  Settlement {
    finals: Table.new(final_columns),
    queue: Table.new(review_queue.columns),
    dropped: Table.new(dropped_columns),
    corrections: Table.new(correction_columns),
  }
}

// Each of these returns the text that its table has gained since the last call.
pub fn Settlement.take_finals(edit self) -> Text { @finals.take_text() }
pub fn Settlement.take_queue(edit self) -> Text { @queue.take_text() }
pub fn Settlement.take_dropped(edit self) -> Text { @dropped.take_text() }
pub fn Settlement.take_corrections(edit self) -> Text { @corrections.take_text() }

pub fn Settlement.add_dropped(edit self, serial: u32?, given: [Decision]) {
  claim @record_count == old @record_count + 1 and has_record(@dropped.lines, @record_count)
  claim @finals.lines == old @finals.lines and @corrections.lines == old @corrections.lines

  @record_count += 1
  sheet = serial.map(number => "{number}") else ""
  @dropped.add(["{@record_count}", sheet, settle.dropped_by(given).join(";")])
  @totals.dropped += 1
}

pub fn Settlement.add_damage(edit self) {
  claim @record_count == old @record_count + 1 and has_record(@queue.lines, @record_count)
  claim @finals.lines == old @finals.lines and @corrections.lines == old @corrections.lines

  @record_count += 1
  @queue.add(review_queue.damage_line("{@record_count}"))
  @totals.lines_left += 1
}

// `serial` is the ledger's current one. Only the final answers go under it, since decisions name
// the scanned one.
pub fn Settlement.add_sheet(
  edit self,
  scanned: u32,
  serial: u32,
  comparison: Comparison,
  given: [Decision],
) {
  proved require serial == (ledger.correction_in(given) else scanned)
  proved require comparison.verdicts.size > 0
  proved require if has_serial(@finals.lines, serial) {
    comparison.verdicts[0].reasons.has(:repeated_serial)
  }

  spec is_final = every at, verdict in comparison.verdicts {
    not settle.is_open(verdict, at + 1, given)
  }

  claim @record_count == old @record_count + 1

  // **Half a sheet is never final.**
  claim if is_final {
    adds(@finals.lines, old @finals.lines, comparison.verdicts.size, "{@record_count}", "{serial}")
  } else {
    @finals.lines == old @finals.lines and has_record(@queue.lines, @record_count)
  }

  claim if is_final {
    every at, verdict in comparison.verdicts {
      is_final_line(@finals.lines[old @finals.lines.size + at], at, verdict, given)
    }
  }

  claim every other: Int {
    if has_serial(@finals.lines, other) { other == serial or has_serial(old @finals.lines, other) }
  }

  // **A sheet is final only under its scanned serial, or one that a reviewer gave it.**
  claim every line in @finals.lines[old @finals.lines.size..] {
    line[1] == "{scanned}"
      or any decision in given { decision.ruling is :serial(said) and line[1] == "{said}" }
  }

  // A corrected sheet has one line of corrections, whether it's final or open.
  claim if any decision in given { decision.ruling is :serial(_) } {
    adds(@corrections.lines, old @corrections.lines, 1, "{@record_count}", "{scanned}")
      and @corrections.lines[old @corrections.lines.size][2] == "{serial}"
  } else {
    @corrections.lines == old @corrections.lines
  }

  @record_count += 1
  record = "{@record_count}"
  add_any_correction(edit @corrections, record, scanned, serial, given)

  verdicts = comparison.verdicts
  outcomes = List.filled_by(verdicts.size, at => settle.outcome(verdicts[at], at + 1, given))
  lines_left = outcomes.count(outcome => outcome.answer() is none)
  if lines_left == 0 {
    add_final_lines(edit @finals, record, "{serial}", verdicts, outcomes, given)
    @totals.final_sheets += 1
    @totals.decided += outcomes.count(outcome => outcome is :decided(_))
  } else {
    add_open_lines(edit @queue, record, "{scanned}", comparison, outcomes)
    prove @queue.lines[old @queue.lines.size][0] == record
    @totals.open_sheets += 1
    @totals.lines_left += lines_left
    @totals.disputed += outcomes.count(outcome => outcome is :disputed)
  }
}

// A record that's corrected to its own scanned serial gets a line too.
fn add_any_correction(
  edit corrections: Table,
  record: Str,
  scanned: u32,
  serial: u32,
  given: [Decision],
) {
  claim if any decision in given { decision.ruling is :serial(_) } {
    adds(corrections.lines, old corrections.lines, 1, record, "{scanned}")
      and corrections.lines[old corrections.lines.size][2] == "{serial}"
  } else {
    corrections.lines == old corrections.lines
  }

  names = settle.corrected_by(given)
  prove every decision in given {
    if decision.ruling is :serial(_) { names.has(decision.reviewer) }
  }

  if not names.is_empty() {
    corrections.add([record, "{scanned}", "{serial}", names.join(";")])
  }
}

fn add_final_lines(
  edit finals: Table,
  record: Str,
  serial: Str,
  verdicts: [Verdict],
  outcomes: [Outcome],
  given: [Decision],
) {
  proved require outcomes.size == verdicts.size
  proved require every at, outcome in outcomes {
    outcome.answer() is some(answer) and settle.may_be_final(answer, verdicts[at], at + 1, given)
  }

  claim adds(finals.lines, old finals.lines, verdicts.size, record, serial)
  claim every at, verdict in verdicts {
    is_final_line(finals.lines[old finals.lines.size + at], at, verdict, given)
  }

  for at, outcome in outcomes {
    finals.add(final_line(record, serial, at, verdicts[at], outcome, given))
  }
}

fn final_line(
  record: Str,
  serial: Str,
  at: Size,
  verdict: Verdict,
  outcome: Outcome,
  given: [Decision],
) -> [Text; 6] {
  claim result[0] == record and result[1] == serial
  claim if outcome.answer() is some(answer)
      and settle.may_be_final(answer, verdict, at + 1, given) {
    is_final_line(result, at, verdict, given)
  }

  [
    record,
    serial,
    "{at + 1}",
    report.answer_text(outcome.answer()),
    report.answer_text(verdict.old_answer),
    settle.answered_by(given, at + 1).join(";"),
  ]
}

fn add_open_lines(
  edit queue: Table,
  record: Str,
  serial: Str,
  comparison: Comparison,
  outcomes: [Outcome],
) {
  claim adds(
    queue.lines,
    old queue.lines,
    outcomes.count(outcome => outcome.answer() is none),
    record,
    serial,
  )

  for at, outcome in outcomes {
    if outcome.answer() is none {
      queue.add(open_line(record, serial, comparison.reading, at, comparison.verdicts[at], outcome))
    }
  }
}

fn open_line(
  record: Str,
  serial: Str,
  reading: Reading,
  at: Size,
  verdict: Verdict,
  outcome: Outcome,
) -> [Text; 8] {
  claim result[0] == record and result[1] == serial and is_open_line(result, at, verdict, outcome)

  line = report.answer_line(record, serial, reading, at, verdict)
  review_queue.question_line(line, verdict.reasons, is_disputed: outcome is :disputed)
}
