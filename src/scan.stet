// What the scanner stores about a sheet, and what a reader makes of a question. The ranges are
// those of the record's fields, which legacy/omr.h describes.

pub const max_rows = 255

pub type QuestionCount = Int where 1 <= it <= 200
pub type ChoiceCount = Int where 2 <= it <= 8

// From 0 for white to 63 for black.
pub type Darkness = u8 where it <= 63

// Tenths of a millimetre from the edge that went into the scanner first.
pub type Position = Int where 0 <= it < 16_384

// A timing mark, and the bubbles beside it from the scanner's left to its right.
pub data Row { position: Position, bubbles: List<Darkness> }

pub data Scan {
  serial: u32,
  questions: QuestionCount,
  choices: ChoiceCount,
  length: u16,  // as measured while it was fed, in tenths of a millimetre
  rows: List<Row>,
} where rows.size <= max_rows and every row in rows { row.bubbles.size == choices }

// 0 is choice A.
pub type Choice = Int where 0 <= it < 8

pub type Answer = blank | single(Choice) | multiple
