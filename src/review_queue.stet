// The lines of review.csv, which both `read` and `settle` write.
import ./review { Reason }

pub const columns: List<Text> = [
  "record", "sheet", "question", "reasons", "new_reader", "old_reader", "darkness", "erased",
]

// In answers.csv this column is the answer, and all the others are the same.
const reasons_column = 3

// The words that README.md explains.
pub spec fn reason_word(reason: Reason) -> Text {
  match reason {
    :changed => "changed"
    :doubtful(:unclear_mark) => "unclear_mark"
    :doubtful(:multiple_marks) => "multiple_marks"
    :doubtful(:lone_erasure) => "lone_erasure"
    :doubtful(:uneven_paper) => "uneven_paper"
    :doubtful(:unknown_pencil) => "unknown_pencil"
    :doubtful(:may_be_streak) => "may_be_streak"
    :missing_row => "missing_row"
    :may_be_shifted => "may_be_shifted"
    :refused(:wrong_length) => "wrong_length"
    :refused(:no_timing_marks) => "no_timing_marks"
    :refused(:stray_timing_mark) => "stray_timing_mark"
    :raw_values_differ => "raw_values_differ"
    :repeated_serial => "repeated_serial"
  }
}

// A question in review has no answer, so its line of answers.csv is used again with the reasons in
// that place. The two tables then can't disagree, and the other cells are only worked out once.
pub fn question_line(
  take answer_line: [Text; 8],
  reasons: [Reason],
  is_disputed: Bool = false,
) -> [Text; 8] {
  var words = reasons.map(reason_name)
  if is_disputed { words.push("disputed") }

  answer_line[reasons_column] = words.join(" ")
  answer_line
}

pub fn damage_line(record: Str) -> [Text; 8] { [record, "", "", "damaged_record", "", "", "", ""] }

fn reason_name(reason: Reason) -> Text {
  claim result == reason_word(reason)

  match reason {
    :raw_values_differ => "raw_values_differ"
    :refused(fault) => fault.name
    :missing_row => "missing_row"
    :may_be_shifted => "may_be_shifted"
    :doubtful(doubt) => doubt.name
    :changed => "changed"
    :repeated_serial => "repeated_serial"
  }
}
