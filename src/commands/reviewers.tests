// Turns generated values into a file of scans, and the decisions that reviewers try on it.
import server/scenarios { run_command, write_file }
import ../legacy { Legacy }
import ../model
import ../settle_model { Line, Tables }
import ./tool { table_cells }

pub data Vote { question: model.Index, word: model.Index, reviewer: model.Index }

// A sheet, and what the reviewers try to decide about it and any damage before it.
pub data Reviewed {
  form: model.Form,
  is_clear: Bool,
  is_dropped_if_rescanned: Bool,
  serial_if_rescanned: model.Index?,
  follows_damage: Bool,
  is_worked_through: Bool,
  votes: [Vote?; 3],
}

pub fn Vote.line(self, record: Size, sheet: Str) -> Line {
  Line {
    record: "{record}",
    sheet,
    question: "{@question + 1}",
    decision: ["A", "B", "blank", "multiple", "C", "H", "drop", "drop"][@word],
    reviewer: ["R2", "R10", "ann"][@reviewer % 3],
  }
}

// Half of these serials are among the four that are scanned.
pub fn Vote.correction(self, record: Size, sheet: Str) -> Line {
  Line { ..@line(record, sheet), decision: "serial {@word}" }
}

// Saves and reads the scans, which share four serials, and returns the decisions to try on them.
pub fn read_reviewed(sheets: [Reviewed]) -> (Tables, List<Line>) {
  var file = List<u8>(), lines = List<Line>(), letters = Map<Text, Text>(), record = 0
  for at, sheet in sheets {
    votes = sheet.votes.filter_map(vote => vote)
    if sheet.follows_damage {
      record += 1
      file.push('?')
      lines.append(votes.map(vote => vote.line(record, "")))
    }

    record += 1
    var form = model.Form { ..sheet.form, serial: sheet.form.serial % 4 }
    if sheet.is_clear {
      marked = model.Question { paper: 2, mark: (0, 0), stray: none }
      form = model.Form {
        ..form,
        pencil: 50,
        fate: :upright,
        lost_rows: [],
        questions: [marked; 8],
      }
    }

    is_rescanned = sheets[at + 1..].any(later => later.form.serial % 4 == form.serial)
    if is_rescanned and sheet.is_dropped_if_rescanned {
      lines.push(Line {
        record: "{record}",
        sheet: "{form.serial}",
        question: "",
        decision: "drop",
        reviewer: "R3",
      })
    }

    file.append(Legacy.pack(form.scan()))
    letters["{record}"] = "ABCDEFGH"[..form.choices]
    lines.append(votes.map(vote => vote.line(record, "{form.serial}")))
    if is_rescanned and sheet.serial_if_rescanned is some(word) {
      lines.append(votes.map(vote => Vote { ..vote, word }.correction(record, "{form.serial}")))
    }

    if sheet.is_worked_through {
      for question in 0..8 {
        vote = Vote { question, word: (record + question) % 4, reviewer: question }
        lines.push(vote.line(record, "{form.serial}"))
      }
    }
  }

  write_file("scans", file)
  (read_tables(letters), lines)
}

pub fn read_tables(take letters: Map<Text, Text>) -> Tables {
  _ = run_command("read scans first")
  Tables {
    answers: table_cells("first/answers.csv"),
    queue: table_cells("first/review.csv"),
    sheets: table_cells("first/sheets.csv"),
    letters,
  }
}
