import ./legacy { Legacy }
import ./samples { AnyScan }

fn pieces(file: [u8]) -> List<Piece> {
  var found = List<Piece>(), at = 0
  while at < file.size {
    piece = first_piece(file[at..])
    at += piece.size
    found.push(piece)
  }

  found
}

fn whole(sheet: Scan) -> Piece { Piece { size: Legacy.pack(sheet).size, scan: sheet } }

test "it reads what the C packer wrote" (batch: List<AnyScan>) {
  scans = batch.map(sample => sample.scan())
  expect pieces(scans.flat_map(sheet => Legacy.pack(sheet))) == scans.map(sheet => whole(sheet))
}

test "it reads the largest record" {
  expect pieces(Legacy.pack(samples.largest())) == [whole(samples.largest())]
}

test "every darkness is read exactly, wherever it falls in a byte" {
  for choices in 2..=8 {
    for first in 0..64 {
      sheet = samples.upright(List.filled_by(4, row => {
        List.filled_by(choices, choice => Darkness((first + 7 * row + 21 * choice) % 64))
      }))

      record = Legacy.pack(sheet)
      expect first_piece(record).scan == sheet and Legacy.read(record)?.scan == sheet
    }
  }
}

// The checksum is mended, so that this reaches records that the packer would never write.
test "both readers refuse or read a changed record alike" (
  sample: AnyScan,
  place: u16,
  byte: u8,
  is_in_header: Bool,
) {
  var record = Legacy.pack(sample.scan())
  record.truncate(record.size - 4)
  record[Int(place) % if is_in_header { 13 } else { record.size }] = byte
  record.put_be32(crc.crc32(0, record))

  piece = first_piece(record)
  expect piece.scan == Legacy.read(record[..piece.size])?.scan
}

// The size and the checksum are right, so only the form's limits can refuse these.
test "both readers take 1 to 200 questions of 2 to 8 choices, and no other form" {
  questions = each(0, 1, 200, 201, 255)
  choices = each(0, 1, 2, 8, 9, 255)
  var record = copy "OMR1".bytes
  record.extend([0, 0, 0, 7, u8(questions), u8(choices), 1, 44, 1])
  record.grow_by((14 + 6 * choices).ceil_div(8), 0xff)
  record.put_be32(crc.crc32(0, record))

  found = first_piece(record).scan
  expect (found is not none) == (1 <= questions <= 200 and 2 <= choices <= 8)
  expect Legacy.read(record)?.scan == found
}

test "a flipped bit or a cut loses only its own record" {
  sheet = samples.upright([[1, 63, 2], [40, 0, 5]])
  record = Legacy.pack(sheet)
  for at in 0..record.size {
    for bit in 0..8 {
      var damaged = copy record
      damaged[at] ^= u8(1) << bit
      expect pieces(record + damaged + record)
        == [whole(sheet), Piece { size: record.size, scan: none }, whole(sheet)]
    }

    if at > 0 {
      cut = Piece { size: at, scan: none }
      expect pieces(concat([record[..at], record, record[..at]])) == [cut, whole(sheet), cut]
    }
  }
}

test "the serials are those of the whole records, in order" (batch: List<(AnyScan, Bool)>) {
  var file = List<u8>(), expected = List<u32>()
  for (sample, is_damaged) in batch {
    file.append(Legacy.pack(sample.scan()))
    if is_damaged { file[file.size - 1] ^= 1 } else { expected.push(sample.serial) }
  }

  expect numbered_serials(file).filter_map(serial => serial) == expected
}

test "each run of damage takes one record number" {
  seven = Legacy.pack(samples.seven_abc())
  file =
    concat(["??", seven, seven[..13], seven[1..], Legacy.pack(samples.eight_cab()), seven, "O"])
  expect numbered_serials(file) == [none, 7, none, 8, 7, none]
}
