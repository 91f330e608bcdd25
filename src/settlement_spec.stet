// What the tables' lines have to say, in the terms that settlement.stet's claims use. `at` is a
// question's place, which counts from 0.
part of settlement

// Whether any line's cell in that column is the number.
spec fn mentions(lines: [Line], column: Size, number: Int) -> Bool {
  any line in lines {
    column < line.size and line[column] == signed_decimal(number)
  }
}

spec fn has_record(lines: [Line], record: Int) -> Bool { mentions(lines, 0, record) }
pub spec fn has_serial(lines: [Line], serial: Int) -> Bool { mentions(lines, 1, serial) }

// Whether `lines` is `earlier`, and then `count` more that are all for that record and serial.
spec fn adds(lines: [Line], earlier: [Line], count: Int, record: [u8], serial: [u8]) -> Bool {
  earlier.is_prefix_of(lines)
    and lines.size == earlier.size + count
    and every line in lines[earlier.size..] {
      line.size > 2 and line[0] == record and line[1] == serial
    }
}

// Whether the line gives that question an answer that may be final, beside the old reader's.
spec fn is_final_line(line: [Text], at: Int, verdict: Verdict, given: [Decision]) -> Bool {
  line.size == 6
    and line[2] == signed_decimal(at + 1)
    and report.spells_answer(line[4], verdict.old_answer)
    and any answer: Answer {
      report.spells_answer(line[3], answer) and settle.may_be_final(answer, verdict, at + 1, given)
    }
}

spec fn is_open_line(line: [Text], at: Int, verdict: Verdict, outcome: Outcome) -> Bool {
  words = verdict.reasons.map(reason => review_queue.reason_word(reason))
  line.size == 8
    and line[2] == signed_decimal(at + 1)
    and line[3] == (if outcome is :disputed { words + ["disputed"] } else { words }).join(" ")
}
