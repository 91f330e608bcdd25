// A plain model of `read`, written from README.md and NOTES.md. It starts from what was on each
// sheet and what happened to it, and shares no code with either reader.
import ./samples
import ./scan { ChoiceCount, Darkness, Scan }

pub type Index = Int where 0 <= it < 8
pub type Faint = Int where 0 <= it <= 9
pub type Fate = upright | reversed | slipped

// A mark is a little lighter than its sheet's pencil, and a stray one can be any darkness.
pub data Question { paper: Faint, mark: (Index, Faint)?, stray: (Index, Darkness)? }

pub data Form {
  serial: u32,
  choices: ChoiceCount,
  pencil: Darkness,
  fate: Fate,
  lost_rows: List<Index>,
  streaks: [(Index, Darkness)?; 2],  // each darkens one column, all the way down
  questions: [Question; 8],
}

fn Form.bubbles(self, question: Question) -> List<Darkness> {
  var bubbles = List.filled(@choices, Darkness(question.paper))
  if question.stray is some((column, darkness)) { bubbles[column % @choices] = darkness }
  if question.mark is some((column, lighter)) {
    bubbles[column % @choices] = Darkness(max(Int(@pencil) - lighter, 0))
  }

  for (column, darkness) in @streaks.filter_map(streak => streak) {
    bubbles[column % @choices] = max(bubbles[column % @choices], darkness)
  }

  bubbles
}

pub fn Form.scan(self) -> Scan {
  var sheet = Scan {
    ..samples.upright(@questions.map(question => @bubbles(question))),
    serial: @serial,
  }

  for at in reverse 0..@questions.size {
    if @lost_rows.has(at) { sheet = samples.without_row(sheet, at) }
  }

  match @fate {
    :upright => sheet
    :reversed => samples.reversed(sheet)
    :slipped => Scan { ..sheet, length: sheet.length + 40 }
  }
}

fn letters_where(bubbles: [Darkness], is_wanted: fn(Int) -> Bool) -> Text {
  var letters = ""
  for at, darkness in bubbles {
    if is_wanted(darkness) { letters.push_char(Char(u8(65 + at))) }
  }

  letters
}

fn answer_of(marked: Str) -> Text {
  match marked.size {
    0 => "blank"
    1 => marked
    else => "multiple"
  }
}

data Levels { paper: Int, strength: Int, heaviest: Int, marked_rows: Int }

fn levels_of(sheet: Scan) -> Levels {
  all = sheet.rows.flat_map(row => row.bubbles).sorted()
  paper = Int(all[(all.size - 1) / 4])
  inks = sheet.rows
    .map(row => Int(row.bubbles.sorted()[sheet.choices - 1]) - paper)
    .filter(ink => ink >= 6)
    .sorted()
  strength = if inks.is_empty() { 0 } else { inks[(inks.size - 1) * 3 / 4] }
  Levels { paper, strength, heaviest: inks.last() else 0, marked_rows: inks.size }
}

// The visible bubbles that have at least `low` percent of the pencil's strength, and under `high`.
fn Levels.between(self, bubbles: [Darkness], low: Int, high: Int?) -> Text {
  letters_where(bubbles, darkness => {
    if darkness - @paper < 6 { return false }
    percent = 100 * (darkness - @paper) / @strength
    percent >= low and not (high is some(limit) and percent >= limit)
  })
}

// The letters that are visible in every row that was read, if five or more were.
fn Levels.streaked(self, form: Form) -> List<Text> {
  var visible = List<Text>()
  for at, question in form.questions {
    if not form.lost_rows.has(at) { visible.push(@between(form.bubbles(question), 0, none)) }
  }

  if visible.size < 5 { return [] }
  visible[0].chars
    .map(letter => "{letter}")
    .filter(letter => visible.all(row => row.contains(letter)))
}

data Finding { reasons: List<Text>, answer: Text = "", darkness: Text = "", erased: Text = "" }

fn Levels.find(self, bubbles: [Darkness], old_answer: Str, streaked: [Text]) -> Finding {
  marked = @between(bubbles, 65, none)
  erased = @between(bubbles, 0, 40)
  var reasons = List<Text>()
  if @strength < 15 or @marked_rows < 3 { reasons.push("unknown_pencil") }
  if 100 * @strength < 65 * @heaviest { reasons.push("unknown_pencil") }
  if marked.size > 1 { reasons.push("multiple_marks") }
  if @between(bubbles, 40, 65) != "" { reasons.push("unclear_mark") }
  if marked == "" and erased != "" { reasons.push("lone_erasure") }
  if bubbles.any(bubble => @paper - bubble >= 6) { reasons.push("uneven_paper") }
  if streaked.has(answer_of(marked)) { reasons.push("may_be_streak") }
  reasons.truncate(1)
  if answer_of(marked) != old_answer { reasons.push("changed") }

  darkness = bubbles.map(bubble => "{bubble}").join(" ")
  Finding { reasons, answer: answer_of(marked), darkness, erased }
}

// Each table's lines, without its header, and how many sheets share a serial.
pub data Results {
  answers: List<Text> = [],
  queue: List<Text> = [],
  sheets: List<Text> = [],
  repeated: Size = 0,
}

pub fn Results.add(edit self, form: Form, batch: [Form], offset: Size, size: Size) {
  is_repeated = batch.count(other => other.serial == form.serial) >= 2
  if is_repeated { @repeated += 1 }

  sheet = form.scan()
  record = "{@sheets.size + 1},{form.serial}"
  (state, levels): (Text, Levels?) = match form.fate {
    :slipped => ("wrong_length", none)
    _ if sheet.rows.is_empty() => ("no_timing_marks", none)
    else => (form.fate.name, levels_of(sheet))
  }

  lost_an_end = form.lost_rows.has(0) or form.lost_rows.has(form.questions.size - 1)
  may_be_shifted = lost_an_end or (form.fate == :reversed and not form.lost_rows.is_empty())
  var queued = List<Text>()
  for at, question in form.questions {
    old_answer = if sheet.rows.get(at) is some(row) {
      answer_of(letters_where(row.bubbles, darkness => darkness >= 28))
    } else {
      "blank"
    }

    var found = match levels {
      none => Finding { reasons: [state] }
      some(_) if form.lost_rows.has(at) => Finding { reasons: ["missing_row"] }
      some(known) => known.find(form.bubbles(question), old_answer, known.streaked(form))
    }

    if found.answer != "" and may_be_shifted { found.reasons.insert(0, "may_be_shifted") }
    if is_repeated { found.reasons.push("repeated_serial") }

    evidence = "{found.answer},{old_answer},{found.darkness},{found.erased}"
    if found.reasons.is_empty() {
      @answers.push("{record},{at + 1},{found.answer},{evidence}")
    } else {
      @answers.push("{record},{at + 1},review,{evidence}")
      queued.push("{record},{at + 1},{found.reasons.join(" ")},{evidence}")
    }
  }

  missing = sheet.questions - sheet.rows.size
  measures = levels.map(known => "{missing},{known.paper},{known.strength}") else ",,"
  @sheets.push("{record},{offset},{size},{state},same,{measures},{changes(queued)},{queued.size}")
  @queue.append(queued)
}

fn changes(queue: [Text]) -> Int { queue.count(line => line.contains("changed")) }

pub fn Results.totals(self) -> Text {
  """
    sheets read: {@sheets.size}
    answers accepted: {@answers.size - @queue.size}
    answers to review: {@queue.size}, of which changed: {changes(@queue)}
    sheets whose raw values differ: 0
    runs of damaged bytes: 0
    sheets with a repeated serial: {@repeated}

    """
}
