// These tests call the real C code, in its sandbox.
import codec
import ./samples { AnyScan, old_reading }
import ./scan { Darkness, Row }

test "a record has the layout that omr.h gives" {
  rows: List<Row> = [
    Row { position: 200, bubbles: [1, 63, 2] },
    Row { position: 241, bubbles: [40, 0, 5] },
  ]

  record = Legacy.pack(Scan { serial: 1001, questions: 2, choices: 3, length: 340, rows })
  expect codec.hex(record) == "4f4d5231000003e9020301540203201fc203c68005d8c97d9a"
}

test "what is packed is read back" (sample: AnyScan) {
  expect Legacy.read(Legacy.pack(sample.scan()))?.scan == sample.scan()
}

test "the largest record is read back" {
  record = Legacy.pack(samples.largest())
  expect record.size == 1994
  expect Legacy.read(record)?.scan == samples.largest()
}

test "a record that is damaged, cut short or too long is refused" {
  record = Legacy.pack(samples.upright([[1, 63, 2], [40, 0, 5]]))
  for at in 0..record.size {
    var damaged = copy record
    damaged[at] ^= 0x10
    expect Legacy.read(damaged) is none
    expect Legacy.read(record[..at]) is none
  }

  expect Legacy.read(record + [0]) is none
}

test "a bubble is a mark from darkness 28" {
  expect old_reading(samples.upright([[0, 27], [0, 28], [28, 63]])).answers
    == [:blank, :single(1), :multiple]
}

test "any two or more marks are a multiple answer" {
  for marks in 0..256 {
    chosen = List.filled_by(8, choice => choice).filter(choice => ((marks >> choice) & 1) == 1)
    bubbles = List.filled_by(8, choice => Darkness(if chosen.has(choice) { 28 } else { 27 }))
    expected: Answer = match chosen {
      [] => :blank
      [choice] => :single(choice)
      else => :multiple
    }

    expect old_reading(samples.upright([bubbles])).answers == [expected]
  }
}

test "its known faults: a missing row shifts answers, and a reversed sheet is read backward" {
  sheet = samples.upright([[50, 0, 0], [50, 0, 0], [0, 50, 0]])
  expect old_reading(samples.without_row(sheet, 0)).answers == [:single(0), :single(1), :blank]
  expect old_reading(samples.reversed(sheet)).answers == [:single(1), :single(2), :single(2)]
}
