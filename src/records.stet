// Unpacks the scanner's records, whose layout is in legacy/omr.h. It shares no code with the old
// reader, so comparing the two says something.
import crc
import cursor/bits
import ./scan { ChoiceCount, Darkness, Position, QuestionCount, Row, Scan }

const magic = "OMR1"
const header_bytes = 13
const crc_bytes = 4
const position_bits = 14
const darkness_bits = 6

// A run of bytes: one record, or with no scan, damage that lasts until the next record.
pub data Piece { size: Size, scan: Scan? }

// What a record says before its rows, and the size of the whole record.
data Header {
  serial: u32,
  questions: QuestionCount,
  choices: ChoiceCount,
  length: u16,
  row_count: Size,
  size: Size,
}

// The specs below write out the numbers in legacy/omr.h again, so that a slip in a constant above
// fails a proof.

// The size of the record that has this header.
pub spec fn record_size(header: [u8]) -> Int {
  13 + (header[12] * (14 + 6 * header[9]) + 7) / 8 + 4
}

// Whether the bytes begin with a whole record, of a known form and with the right checksum.
pub spec fn starts_with_record(bytes: [u8]) -> Bool {
  if bytes.size < 13 or bytes.size < record_size(bytes) { return false }

  end = record_size(bytes)
  bytes[..4] == "OMR1".bytes
    and 1 <= bytes[8] <= 200
    and 2 <= bytes[9] <= 8
    and big_endian(bytes[end - 4..end]) == crc.crc32_of(0, bytes[..end - 4])
}

// Whether the 14 bits from bit `start` are the row's position, and each 6 after them its next
// darkness.
spec fn is_row_at(row: Row, packed: [u8], start: Int) -> Bool {
  row.position == bits.number_at(packed, start, 14) and every choice, darkness in row.bubbles {
    darkness == bits.number_at(packed, start + 14 + 6 * choice, 6)
  }
}

// Whether each of the scan's values is what its own bits of the record say.
pub spec fn is_scan_of(scan: Scan, record: [u8]) -> Bool {
  record.size >= 17
    and scan.serial == big_endian(record[4..8])
    and scan.questions == record[8]
    and scan.choices == record[9]
    and scan.length == big_endian(record[10..12])
    and scan.rows.size == record[12]
    and every at, row in scan.rows {
      is_row_at(row, record[13..record.size - 4], at * (14 + 6 * scan.choices))
    }
}

// A file's records, in order. Any byte that's outside them is damage.
pub spec fn records_in(bytes: [u8]) -> [List<u8>] {
  decreases bytes.size
  claim every record in result { record.size >= 17 }

  if bytes.size == 0 { return [] }
  if not starts_with_record(bytes) { return records_in(bytes[1..]) }
  [bytes[..record_size(bytes)]] + records_in(bytes[record_size(bytes)..])
}

// Each record's serial, in order. Damage has none.
pub spec fn serials_in(bytes: [u8]) -> [Int] {
  records_in(bytes).map(record => big_endian(record[4..8]))
}

// Each record number's serial, in order. A run of damage takes one number, and has none.
pub spec fn numbered_in(bytes: [u8]) -> [u32?] {
  decreases bytes.size

  if bytes.size == 0 { return [] }
  if starts_with_record(bytes) {
    return [bytes.be32(4)] + numbered_in(bytes[record_size(bytes)..])
  }

  if bytes.size == 1 or starts_with_record(bytes[1..]) { return [none] + numbered_in(bytes[1..]) }
  numbered_in(bytes[1..])
}

pub fn first_piece(bytes: [u8]) -> Piece {
  require not bytes.is_empty()

  claim never panics
  claim terminates
  claim 0 < result.size <= bytes.size
  claim if result.scan is some(scan) {
    starts_with_record(bytes)
      and result.size == record_size(bytes)
      and is_scan_of(scan, bytes[..result.size])
  }

  // No record starts anywhere in a run of damage, and it lasts until the next one or the end.
  claim if result.scan is none {
    every at in 0..result.size { not starts_with_record(bytes[at..]) }
  }

  claim if result.scan is none {
    result.size == bytes.size or starts_with_record(bytes[result.size..])
  }

  // So going on from the end of the piece loses no record.
  spec rest = records_in(bytes[result.size..])
  claim records_in(bytes) == if result.scan is none { rest } else { [bytes[..result.size]] + rest }
  claim numbered_in(bytes) == [result.scan?.serial] + numbered_in(bytes[result.size..])

  unpack(bytes) else Piece { size: damage_size(bytes), scan: none }
}

// Returns each record's serial, and a none for each run of damage, since that takes a record number
// too. It unpacks no rows, so it takes far less time than reading the file does.
pub fn numbered_serials(bytes: [u8]) -> List<u32?> {
  claim never panics
  claim terminates
  claim result == numbered_in(bytes)
  claim result.filter_map(serial => serial) == serials_in(bytes)
  claim every serial: u32 {
    result.count_of(serial) == serials_in(bytes).count_of(serial)
  }

  proof numbering_keeps_the_serials(bytes)

  var found = List<u32?>(), offset = 0
  while offset < bytes.size {
    invariant found.size <= offset <= bytes.size
    invariant found + numbered_in(bytes[offset..]) == numbered_in(bytes)

    if checked_header(bytes[offset..]) is some(header) {
      found.push(header.serial)
      offset += header.size
    } else {
      found.push(none)
      offset += damage_size(bytes[offset..])
    }
  }

  found
}

proof fn numbering_keeps_the_serials(bytes: [u8]) {
  decreases bytes.size
  claim numbered_in(bytes).filter_map(serial => serial) == serials_in(bytes)
  claim every serial: u32 {
    numbered_in(bytes).count_of(serial) == serials_in(bytes).count_of(serial)
  }

  if starts_with_record(bytes) {
    spec rest = bytes[record_size(bytes)..]
    numbering_keeps_the_serials(rest)
    prove serials_in(bytes) == [big_endian(bytes[4..8])] + serials_in(rest)
  } else if bytes.size > 0 {
    numbering_keeps_the_serials(bytes[1..])
  }
}

// Returns the serials that are there more than once.
pub fn repeated_among(serials: [u32?]) -> Set<u32> {
  claim every serial: u32 { result.has(serial) == (serials.count_of(serial) > 1) }

  var seen = Set<u32>(), repeated = Set<u32>()
  for at, found in serials {
    invariant every other: u32 { seen.has(other) == (serials[..at].count_of(other) > 0) }
    invariant every other: u32 { repeated.has(other) == (serials[..at].count_of(other) > 1) }

    if found is some(serial) and not seen.add(serial) { repeated.add(serial) }
  }

  repeated
}

// A damaged header can't be trusted to say where its record ends, so this looks for the next one.
fn damage_size(bytes: [u8]) -> Size {
  proved require not bytes.is_empty() and not starts_with_record(bytes)

  claim never panics
  claim terminates
  claim 0 < result <= bytes.size
  claim every at in 0..result { not starts_with_record(bytes[at..]) }
  claim result == bytes.size or starts_with_record(bytes[result..])
  claim records_in(bytes) == records_in(bytes[result..])
  claim numbered_in(bytes) == [none] + numbered_in(bytes[result..])

  var size = 1
  while size < bytes.size and checked_header(bytes[size..]) is none { size += 1 }
  size
}

// Returns the record at the start of the bytes, or none if there isn't an undamaged one.
fn unpack(bytes: [u8]) -> Piece? {
  claim never panics
  claim (result is not none) == starts_with_record(bytes)
  claim if result is some(piece) {
    piece.size == record_size(bytes)
      and piece.scan is some(scan)
      and is_scan_of(scan, bytes[..piece.size])
  }

  Header { serial, questions, choices, length, row_count, size } = try checked_header(bytes)
  rows = unpack_rows(bytes[header_bytes..size - crc_bytes], row_count, choices) catch _ {
    panic("the record's size was worked out from its rows")
  }

  Piece { size, scan: Scan { serial, questions, choices, length, rows } }
}

// Returns none unless the bytes begin with a whole, undamaged record.
fn checked_header(bytes: [u8]) -> Header? {
  claim (result is not none) == starts_with_record(bytes)

  if not bytes.starts_with(magic) { return none }
  serial = try bytes.be32(4)
  questions = try QuestionCount.of(try bytes.get(8))
  choices = try ChoiceCount.of(try bytes.get(9))
  length = try bytes.be16(10)
  row_count = Int(try bytes.get(12))

  row_bits = position_bits + darkness_bits * choices
  crc_at = header_bytes + (row_count * row_bits).ceil_div(8)
  stored_crc = try bytes.be32(crc_at)
  if stored_crc != crc.crc32(0, bytes[..crc_at]) { return none }

  Header { serial, questions, choices, length, row_count, size: crc_at + crc_bytes }
}

fn unpack_rows(packed: [u8], count: Size, choices: ChoiceCount) -> List<Row> {
  claim succeeds == (count * (14 + 6 * choices) <= 8 * packed.size)
  claim if succeeds {
    result.size == count and every at, row in result {
      row.bubbles.size == choices and is_row_at(row, packed, at * (14 + 6 * choices))
    }
  }

  var reader = bits.reader(packed), rows = List<Row>()
  for done in 0..count {
    invariant rows.size == done and reader.position == rows.size * (14 + 6 * choices)

    // Rows have no padding between them, so each starts where the last one ended.
    invariant every at, row in rows {
      row.bubbles.size == choices and is_row_at(row, packed, at * (14 + 6 * choices))
    }

    spec start = reader.position
    position = Position(reader.unsigned(position_bits))
    var bubbles = List<Darkness>()
    for next in 0..choices {
      invariant bubbles.size == next and reader.position == start + 14 + 6 * next
      invariant every choice, darkness in bubbles {
        darkness == bits.number_at(packed, start + 14 + 6 * choice, 6)
      }

      bubbles.push(Darkness(reader.unsigned(darkness_bits)))
    }

    rows.push(Row { position, bubbles })
  }

  rows
}
