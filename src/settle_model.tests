// A plain model of `settle`, which follows the rules in README.md and NOTES.md. It merges decisions
// into the tables that `read` saved, as a person would, and shares no code with the program.

pub data Line { record: Text, sheet: Text, question: Text, decision: Text, reviewer: Text }

pub fn Line.text(self) -> Text { "{@record},{@sheet},{@question},{@decision},{@reviewer}" }

fn Line.new_serial(self) -> Text? { "{try @decision.strip_prefix("serial ")}" }

// The cells of `read`'s tables, and the letters on each record's form.
pub data Tables {
  answers: List<List<Text>>,
  queue: List<List<Text>>,
  sheets: List<List<Text>>,
  letters: Map<Text, Text>,
}

fn Tables.reasons(self, record: Str, question: Str) -> List<Text> {
  row = @queue.first_where(cells => cells[0] == record and cells[2] == question) else return []
  row[3].words().map(word => "{word}")
}

pub fn Tables.allows(self, line: Line) -> Bool {
  if not @sheets.any(row => row[0] == line.record and row[1] == line.sheet) { return false }
  if line.decision == "drop" {
    return line.sheet == "" or @sheets.count(row => row[1] == line.sheet) > 1
  }

  if line.new_serial() is not none { return @reasons(line.record, "1").has("repeated_serial") }

  letters = @letters.get(line.record) else return false
  not @reasons(line.record, line.question).is_empty()
    and (line.decision is "blank" | "multiple" or letters.contains(line.decision))
}

fn drops(lines: [Line], record: Str) -> List<Line> {
  lines.filter(line => line.record == record and line.decision == "drop")
}

fn corrections(lines: [Line], record: Str) -> List<Line> {
  lines.filter(line => line.record == record and line.new_serial() is not none)
}

fn right_serial(lines: [Line], record: Str, scanned: Str) -> Text {
  corrections(lines, record).last()?.new_serial() else "{scanned}"
}

// The lines of `read`'s sheets for the undropped records that now have that serial.
fn Tables.holders(self, lines: [Line], serial: Str) -> List<List<Text>> {
  @sheets.filter(
    row => drops(lines, row[0]).is_empty() and right_serial(lines, row[0], row[1]) == serial
  )
}

fn names(lines: [Line]) -> Text {
  Set.of(lines.map(line => line.reviewer)).keys().sorted().join(";")
}

// Each table's lines, without its header.
pub data Results {
  finals: List<Text> = [],
  queue: List<Text> = [],
  dropped: List<Text> = [],
  serials: List<Text> = [],
  final_sheets: Size = 0,
  open_sheets: Size = 0,
}

// Returns none if the decisions are refused.
pub fn Tables.settle(self, lines: [Line]) -> Results? {
  if not lines.all(line => @allows(line)) { return none }
  for row in @sheets {
    if Set.of(corrections(lines, row[0]).map(line => line.decision)).size > 1 { return none }
    if row[1] != "" and not @holders(lines, row[1]).any(holder => holder[1] == row[1]) {
      return none
    }

    serial = right_serial(lines, row[0], row[1])
    if drops(lines, row[0]).is_empty()
        and serial != row[1]
        and @sheets.any(other => other[1] == serial) {
      return none
    }
  }

  var results = Results {}
  for row in @sheets {
    if not drops(lines, row[0]).is_empty() {
      results.dropped.push("{row[0]},{row[1]},{names(drops(lines, row[0]))}")
    } else if row[1] == "" {
      results.queue.push("{row[0]},,,damaged_record,,,,")
    } else {
      results.add_sheet(self, lines, row[0], row[1])
    }
  }

  results
}

fn Results.add_sheet(edit self, tables: Tables, lines: [Line], record: Str, sheet: Str) {
  serial = right_serial(lines, record, sheet)
  corrected = corrections(lines, record)
  if not corrected.is_empty() {
    @serials.push("{record},{sheet},{serial},{names(corrected)}")
  }

  var finals = List<Text>(), open = List<Text>()
  answers = lines.filter(line => line.record == record and line.new_serial() is none)
  is_shared = tables.holders(lines, serial).size > 1
  for row in tables.answers.filter(cells => cells[0] == record) {
    own = answers.filter(line => line.question == row[2])
    decided = Set.of(own.map(line => line.decision)).keys()
    var reasons = tables.reasons(record, row[2]).filter(word => word != "repeated_serial")
    if is_shared { reasons.push("repeated_serial") }
    if decided.size > 1 { reasons.push("disputed") }

    if is_shared or (decided.size != 1 and not reasons.is_empty()) {
      open.push("{record},{sheet},{row[2]},{reasons.join(" ")},{row[4..].join(",")}")
    } else {
      finals.push("{record},{serial},{row[2]},{decided.first() else row[4]},{row[5]},{names(own)}")
    }
  }

  if open.is_empty() {
    @finals.append(finals)
    @final_sheets += 1
  } else {
    @queue.append(open)
    @open_sheets += 1
  }
}

pub fn Results.totals(self) -> Text {
  disputed = @queue.count(line => line.contains("disputed"))
  """
    sheets final: {@final_sheets}
    sheets open: {@open_sheets}
    records dropped: {@dropped.size}
    final answers decided by a person: {@finals.count(line => not line.ends_with(","))}
    lines left to review: {@queue.size}, of which disputed: {disputed}

    """
}
