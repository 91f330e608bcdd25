// Unpacks the scanner's records, whose layout is in legacy/omr.h. It shares no code with the old
// reader, so comparing the two says something.
import crc
import cursor/bits
import ./scan { ChoiceCount, Darkness, Position, QuestionCount, Row, Scan }

const magic = "OMR1"
const header_bytes = 13
const crc_bytes = 4
const position_bits = 14
const darkness_bits = 6

// A run of bytes: one record, or with no scan, damage that lasts until the next record.
pub data Piece { size: Size, scan: Scan? }

pub fn first_piece(bytes: [u8]) -> Piece {
  require not bytes.is_empty()

  // A piece is taken for damage only if no record starts anywhere in it.
  claim 0 < result.size <= bytes.size
  claim if result.scan is none {
    every at in 0..result.size { unpack(bytes[at..]) is none }
  }

  if unpack(bytes) is some(record) { return record }

  // A damaged header can't be trusted to say where its record ends.
  var size = 1
  while size < bytes.size and unpack(bytes[size..]) is none { size += 1 }
  Piece { size, scan: none }
}

// Returns the record at the start of the bytes, or none if there isn't an undamaged one.
fn unpack(bytes: [u8]) -> Piece? {
  claim if result is some(piece) { 0 < piece.size <= bytes.size and piece.scan is not none }

  if not bytes.starts_with(magic) { return none }
  serial = try bytes.be32(4)
  questions = try QuestionCount.of(try bytes.get(8))
  choices = try ChoiceCount.of(try bytes.get(9))
  length = try bytes.be16(10)
  row_count = Int(try bytes.get(12))

  row_bits = position_bits + darkness_bits * choices
  crc_at = header_bytes + (row_count * row_bits).ceil_div(8)
  stored_crc = try bytes.be32(crc_at)
  if stored_crc != crc.crc32(0, bytes[..crc_at]) { return none }

  rows = unpack_rows(bytes[header_bytes..crc_at], row_count, choices) catch _ {
    panic("the record's size was worked out from its rows")
  }

  Piece { size: crc_at + crc_bytes, scan: Scan { serial, questions, choices, length, rows } }
}

fn unpack_rows(packed: [u8], count: Size, choices: ChoiceCount) -> List<Row> {
  var reader = bits.reader(packed), rows = List<Row>()
  for _ in 0..count {
    position = Position(reader.unsigned(position_bits))
    var bubbles = List<Darkness>()
    for _ in 0..choices { bubbles.push(Darkness(reader.unsigned(darkness_bits))) }
    rows.push(Row { position, bubbles })
  }

  rows
}
