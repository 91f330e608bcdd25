// Tells marks from erasures, by how dark they are beside the same sheet's paper and pencil.
part proofs/marks

import ./scan { Answer, Choice, ChoiceCount, Darkness, Row }

// A bubble that's less than this much darker than the paper is empty.
const min_visible = 6

// How much of the pencil's strength makes a mark, and how much is too much for an erasure.
const mark_percent = 65
const unclear_percent = 40

// Below this strength, an unclear mark could be too faint to see at all.
const min_strength = 15

// With fewer marks than this, one blot or erasure would set the strength.
const min_marked_rows = 3

// With fewer rows than this, a column that's dark in them all isn't suspected of being a streak.
const min_streak_rows = 5

pub data Pencil {
  paper: Darkness,     // of an empty bubble
  strength: Darkness,  // how much darker than that a usual mark is, or 0 if there are none
  darkest: Darkness,   // of any bubble
  marked_rows: Size,
}

// Whether `value` would be at index `at`, if the values were put in order.
spec fn has_rank(values: [Darkness], value: Int, at: Int) -> Bool {
  values.count(other => other < value) <= at < values.count(other => other <= value)
}

spec fn reaches(row: Row, level: Int) -> Bool { row.bubbles.any(darkness => darkness >= level) }

spec fn is_darkest(level: Int, rows: [Row]) -> Bool {
  opaque

  rows.any(row => reaches(row, level)) and not rows.any(row => reaches(row, level + 1))
}

// Whether the paper is the lower quartile of these rows' bubbles, and a usual mark is the upper
// quartile of their darkest bubbles, leaving out the rows with nothing visible. It only counts, so
// the order of the rows and of their bubbles can't matter.
pub spec fn is_pencil_of(pencil: Pencil, rows: [Row]) -> Bool {
  all = rows.flat_map(row => row.bubbles)
  marked = rows.count(row => reaches(row, pencil.paper + 6))
  usual = pencil.paper + pencil.strength
  lighter = marked - rows.count(row => reaches(row, usual))
  no_darker = marked - rows.count(row => reaches(row, usual + 1))

  has_rank(all, pencil.paper, (all.size - 1) / 4)
    and is_darkest(pencil.darkest, rows)
    and pencil.marked_rows == marked
    and if marked == 0 {
      pencil.strength == 0
    } else {
      pencil.strength >= 6 and lighter <= (marked - 1) * 3 / 4 < no_darker
    }
}

pub fn Pencil.measure(rows: [Row]) -> Pencil {
  require not rows.is_empty() and every row in rows { not row.bubbles.is_empty() }

  claim is_pencil_of(result, rows)

  // One blot can't make the other marks look like erasures: a second row has to be as dark.
  claim if result.marked_rows >= 2 {
    rows.count(row => reaches(row, result.paper + result.strength)) >= 2
  }

  // Even with two choices, half of the bubbles are usually empty, so the lower quartile is paper.
  all = rows.flat_map(row => row.bubbles).sorted()
  paper = all[(all.size - 1) / 4]
  proof sorted_has_rank(all, (all.size - 1) / 4)
  prove has_rank(rows.flat_map(row => row.bubbles), paper, (all.size - 1) / 4)

  // The upper quartile is a real mark unless erasures far outnumber the marks, and a few blots
  // don't move it.
  marks = rows
    .filter_map(row => row.bubbles.max())
    .filter(darkest => darkest >= paper + min_visible)
    .sorted()
  strength = if marks.is_empty() { 0 } else { marks[(marks.size - 1) * 3 / 4] - paper }

  proof marks_count_rows(rows, paper + 6, paper + 6)
  prove marks.size == rows.count(row => reaches(row, paper + 6))
  proof marks_count_rows(rows, paper + 6, paper + strength)
  proof marks_count_rows(rows, paper + 6, paper + strength + 1)
  prove if marks.size > 0 {
    strength >= 6 and has_rank(marks, paper + strength, (marks.size - 1) * 3 / 4)
  } by {
    sorted_has_rank(marks, (marks.size - 1) * 3 / 4)
  }

  Pencil { paper, strength, darkest: darkest_in(rows), marked_rows: marks.size }
}

fn darkest_in(rows: [Row]) -> Darkness {
  claim is_darkest(result, rows)

  rows.filter_map(row => row.bubbles.max()).max() else panic("a placed sheet has bubbles")
}

fn Pencil.is_reliable(self) -> Bool {
  // A far darker bubble may be a blot, or else the real pencil on a sheet that's mostly erasures.
  has_far_darker = 100 * Int(@strength) < mark_percent * (Int(@darkest) - @paper)
  @strength >= min_strength and @marked_rows >= min_marked_rows and not has_far_darker
}

pub type Shade = empty | erasure | unclear | mark

// The limits that NOTES.md gives. They're written out again, so that a slip in a constant above
// fails a proof.
pub spec fn has_shade(darkness: Int, shade: Shade, pencil: Pencil) -> Bool {
  ink = darkness - pencil.paper
  match shade {
    :empty => ink < 6
    :erasure => ink >= 6 and 100 * ink < 40 * pencil.strength
    :unclear => ink >= 6 and 40 * pencil.strength <= 100 * ink < 65 * pencil.strength
    :mark => ink >= 6 and 65 * pencil.strength <= 100 * ink
  }
}

pub fn Pencil.shade(self, darkness: Darkness) -> Shade {
  claim every shade: Shade { (result == shade) == has_shade(darkness, shade, self) }

  ink = Int(darkness) - @paper
  if ink < min_visible { return :empty }
  if 100 * ink >= mark_percent * Int(@strength) { return :mark }
  if 100 * ink >= unclear_percent * Int(@strength) { :unclear } else { :erasure }
}

// Whether five or more rows were read, and that choice's bubble is 6 or more above the paper in
// all.
pub spec fn is_streak(choice: Int, questions: [List<Darkness>?], paper: Int) -> Bool {
  questions.count(found => found is not none) >= 5 and every found in questions {
    if found is some(bubbles) { 0 <= choice < bubbles.size and bubbles[choice] >= paper + 6 }
  }
}

// A scan can't tell a scanner's streak from pencil, so any choice that's never empty may be one.
// Each question has its bubbles from A on, or none if its row is missing.
pub fn Pencil.find_streaks(
  self,
  questions: [List<Darkness>?],
  choices: ChoiceCount,
) -> List<Choice> {
  proved require every found in questions {
    if found is some(bubbles) { bubbles.size == choices }
  }

  claim every choice: Choice { result.has(choice) == is_streak(choice, questions, @paper) }

  var streaks = List<Choice>()
  if questions.count(found => found is not none) < min_streak_rows { return streaks }

  for choice in 0..choices {
    is_ever_empty =
      questions.any(found => found is some(bubbles) and @shade(bubbles[choice]) == :empty)
    if not is_ever_empty { streaks.push(choice) }
  }

  streaks
}

// A row gets only the first of these that applies.
pub type Doubt =
  | unknown_pencil
  | multiple_marks
  | unclear_mark
  | lone_erasure
  | uneven_paper
  | may_be_streak

pub data Judgment { answer: Answer, doubt: Doubt? }

// Whether there's no doubt, apart from a possible streak.
pub spec fn is_clear_alone(judgment: Judgment) -> Bool {
  judgment.doubt is none | some(:may_be_streak)
}

// Whether someone looking at these bubbles would have no reason to dispute the answer: a choice is
// visible, and over one and a half times as dark against the paper as any other, and a blank has
// nothing to see.
pub spec fn is_plain(answer: Answer, bubbles: [Darkness], paper: Int) -> Bool {
  match answer {
    :single(choice) => choice < bubbles.size
      and bubbles[choice] >= paper + 10
      and every other, darkness in bubbles {
        other == choice or 2 * (bubbles[choice] - paper) > 3 * (darkness - paper)
      }
    :blank => every darkness in bubbles { darkness < paper + 6 }
    :multiple => false
  }
}

// Whether the answer looks right from its row alone, whichever other bubble is taken for the paper:
// a choice is over a third darker than the rest, and in a blank nothing stands out by over 10.
pub spec fn is_plain_in_row(answer: Answer, bubbles: [Darkness]) -> Bool {
  every at, paper in bubbles {
    every other, darkness in bubbles {
      match answer {
        :single(choice) => choice < bubbles.size
          and (at == choice
            or other == choice
            or 3 * (bubbles[choice] - paper) > 4 * (darkness - paper))
        :blank => darkness - paper <= 10
        :multiple => false
      }
    }
  }
}

// Whether a chosen bubble is too dark for an erasure, whichever bubble on the sheet is a real mark.
pub spec fn cannot_be_erasure(
  answer: Answer,
  bubbles: [Darkness],
  rows: [Row],
  paper: Int,
) -> Bool {
  if answer is :single(choice) {
    choice < bubbles.size and every row in rows {
      every darkness in row.bubbles { 100 * (bubbles[choice] - paper) >= 40 * (darkness - paper) }
    }
  } else {
    true
  }
}

// Whether there are enough marks to judge by, and a usual one is a mark even beside the darkest.
spec fn is_known_pencil(pencil: Pencil) -> Bool {
  pencil.strength >= 15
    and pencil.marked_rows >= 3
    and 100 * pencil.strength >= 65 * (pencil.darkest - pencil.paper)
}

// Whether no bubble is visibly lighter than the paper.
spec fn is_on_paper(bubbles: [Darkness], paper: Int) -> Bool {
  every darkness in bubbles { darkness > paper - 6 }
}

// Whether the answer is what's marked, and the doubt is the first that applies.
pub spec fn is_judgment_of(
  judgment: Judgment,
  bubbles: [Darkness],
  pencil: Pencil,
  streaks: [Choice],
) -> Bool {
  is_known = is_known_pencil(pencil)
  marked = bubbles.count(darkness => has_shade(darkness, :mark, pencil))
  is_unclear = bubbles.any(darkness => has_shade(darkness, :unclear, pencil))
  is_erased = bubbles.any(darkness => has_shade(darkness, :erasure, pencil))
  is_clear = is_known and not is_unclear and (marked == 1 or (marked == 0 and not is_erased))
  is_streaked = judgment.answer is :single(choice) and streaks.has(choice)

  is_right_answer = match judgment.answer {
    :blank => marked == 0
    :single(choice) =>
      marked == 1 and choice < bubbles.size and has_shade(bubbles[choice], :mark, pencil)
    :multiple => marked > 1
  }

  is_right_answer and match judgment.doubt {
    some(:unknown_pencil) => not is_known
    some(:multiple_marks) => is_known and marked > 1
    some(:unclear_mark) => is_known and marked <= 1 and is_unclear
    some(:lone_erasure) => is_known and marked == 0 and not is_unclear and is_erased
    some(:uneven_paper) => is_clear and not is_on_paper(bubbles, pencil.paper)
    some(:may_be_streak) => is_clear and is_on_paper(bubbles, pencil.paper) and is_streaked
    none => is_clear and is_on_paper(bubbles, pencil.paper) and not is_streaked
  }
}

// `streaks` is what `find_streaks` found on the row's sheet.
pub fn Pencil.judge(self, bubbles: [Darkness], streaks: [Choice]) -> Judgment {
  require bubbles.size <= 8

  claim is_judgment_of(result, bubbles, self, streaks)
  claim if is_clear_alone(result) { is_plain(result.answer, bubbles, @paper) }

  // **A mark that stands out isn't overlooked,** even if its row's paper isn't like the sheet's.
  claim if is_clear_alone(result) { is_plain_in_row(result.answer, bubbles) }

  // **An erasure is never taken over a darker mark,** even in an answer that's only proposed.
  claim if result.answer is :single(choice) {
    every other, darkness in bubbles { other == choice or darkness < bubbles[choice] }
  }

  // One mark, with nothing but erasures beside it, doesn't trouble a person unless it may be a
  // streak.
  claim if is_known_pencil(self) and is_on_paper(bubbles, @paper) {
    every choice, chosen in bubbles {
      if 100 * (chosen - @paper) >= 65 * @strength and every other, darkness in bubbles {
        other == choice or 100 * (darkness - @paper) < 40 * @strength
      } {
        result.answer is :single(found)
          and found == choice
          and is_clear_alone(result)
          and (result.doubt is none) == (not streaks.has(choice))
      }
    }
  }

  first_mark = bubbles.find_where(darkness => @shade(darkness) == :mark)
  last_mark = bubbles.find_last_where(darkness => @shade(darkness) == :mark)
  answer: Answer = match first_mark {
    none => :blank
    some(choice) => if first_mark == last_mark { :single(choice) } else { :multiple }
  }

  Judgment { answer, doubt: @doubt(answer, bubbles, streaks) }
}

fn Pencil.doubt(self, answer: Answer, bubbles: [Darkness], streaks: [Choice]) -> Doubt? {
  if not @is_reliable() { return :unknown_pencil }
  if answer == :multiple { return :multiple_marks }
  if bubbles.any(darkness => @shade(darkness) == :unclear) { return :unclear_mark }

  // With no mark to replace it, what looks like an erasure may be a very light answer.
  if answer == :blank and bubbles.any(darkness => @shade(darkness) == :erasure) {
    return :lone_erasure
  }

  // On the clean part of a sheet that's mostly grey, a mark may be no darker than the grey.
  if bubbles.any(darkness => darkness + min_visible <= @paper) { return :uneven_paper }

  if answer is :single(choice) and streaks.has(choice) { :may_be_streak } else { none }
}
