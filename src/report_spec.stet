// What the tables' lines have to say, in the terms that report.stet's claims use. None of it calls
// the code that writes a cell.
part of report

spec fn is_in_review(line: [Text]) -> Bool { line.size == 8 and line[3] == "review" }

// Whether there's an answer, and it's both readers'.
spec fn is_agreed(line: [Text]) -> Bool {
  line.size == 8 and line[3] != "" and line[3] == line[4] and line[3] == line[5]
}

// Whether any of these lines of the answers accepts one for that serial.
pub spec fn accepts_any(answers: [Line], serial: Int) -> Bool {
  any line in answers {
    line.size == 8 and line[1] == signed_decimal(serial) and line[3] != "review"
  }
}

// Damage has no question's number.
spec fn is_for_question(line: [Text]) -> Bool { line.size == 8 and line[2] != "" }

// The cells that a question has both in the answers and in the queue.
spec fn shared_cells(line: [Text]) -> [Text] {
  if line.size == 8 { line.without(3) } else { line }
}

spec fn is_queue_of(queue: [Line], answers: [Line]) -> Bool {
  queue.filter(line => is_for_question(line)).map(line => shared_cells(line))
    == answers.filter(line => is_in_review(line)).map(line => shared_cells(line))
}

// What a Report claims of these two tables together.
spec fn is_sound(answers: [Line], queue: [Line]) -> Bool {
  is_queue_of(queue, answers) and every line in answers { is_in_review(line) or is_agreed(line) }
}

pub spec fn spells_answer(cell: Str, answer: Answer?) -> Bool {
  match answer {
    some(:single(choice)) => cell.size == 1 and cell[0] == 'A' + choice
    some(:blank) => cell == "blank"
    some(:multiple) => cell == "multiple"
    none => cell == ""
  }
}

// Whether this line of the answers gives that verdict on that question, which counts from 0. The
// cells `darkness` and `erased` are only tested.
spec fn is_answer_line(
  line: [Text],
  record: [u8],
  serial: [u8],
  question: Int,
  verdict: Verdict,
) -> Bool {
  line.size == 8
    and line[0] == record
    and line[1] == serial
    and line[2] == signed_decimal(question + 1)
    and (if verdict.reasons.size == 0 {
      spells_answer(line[3], verdict.new_answer)
    } else {
      line[3] == "review"
    })
    and spells_answer(line[4], verdict.new_answer)
    and spells_answer(line[5], verdict.old_answer)
}

// Whether this line of the queue gives the verdict's reasons.
spec fn gives_reasons(line: [Text], verdict: Verdict) -> Bool {
  line.size == 8
    and line[3] == verdict.reasons.map(reason => review_queue.reason_word(reason)).join(" ")
}

// Whether `lines` is `earlier`, and then a line of the answers for each verdict.
spec fn adds_answers(
  lines: [Line],
  earlier: [Line],
  record: [u8],
  serial: [u8],
  verdicts: [Verdict],
) -> Bool {
  earlier.is_prefix_of(lines)
    and lines.size == earlier.size + verdicts.size
    and every question, verdict in verdicts {
      is_answer_line(lines[earlier.size + question], record, serial, question, verdict)
    }
}

spec fn queued(verdicts: [Verdict]) -> [Verdict] {
  verdicts.filter(verdict => verdict.reasons.size > 0)
}

// Whether `lines` is `earlier`, and then a line of the queue for each verdict that has any reasons.
spec fn adds_reasons(lines: [Line], earlier: [Line], verdicts: [Verdict]) -> Bool {
  earlier.is_prefix_of(lines)
    and lines.size == earlier.size + queued(verdicts).size
    and every at, verdict in queued(verdicts) { gives_reasons(lines[earlier.size + at], verdict) }
}
