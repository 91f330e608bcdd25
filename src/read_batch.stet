// The command `read`: reads a file of records with both readers, and saves the results.
import file_trees
import ./batch
import ./legacy { Legacy }
import ./records { records_in, serials_in }
import ./report { Report, Totals }
import ./review

// A record's ninth byte is its number of questions.
spec fn questions_in(bytes: [u8]) -> Int {
  records_in(bytes).sum(record => Int(record.get(8) else 0))
}

pub spec fn damaged_bytes_in(bytes: [u8]) -> Int {
  bytes.size - records_in(bytes).sum(record => record.size)
}

// How many records in that part of the file have a serial that's on more than one in the whole.
spec fn repeats_in(scans: [u8], part: [u8]) -> Int {
  serials_in(part).count(serial => serials_in(scans).count_of(serial) > 1)
}

// Whether the totals count all that's in the file before `rest`.
pub spec fn accounts_for(totals: Totals, scans: [u8], rest: [u8]) -> Bool {
  totals.sheets == records_in(scans).size - records_in(rest).size
    and totals.accepted + totals.to_review == questions_in(scans) - questions_in(rest)
    and totals.damaged <= damaged_bytes_in(scans) - damaged_bytes_in(rest)
    and (totals.damaged == 0) == (damaged_bytes_in(scans) == damaged_bytes_in(rest))
    and totals.repeated == repeats_in(scans, scans) - repeats_in(scans, rest)
}

spec fn accepts_no_repeat(results: Report, scans: [u8]) -> Bool {
  every serial: Int {
    if serials_in(scans).count_of(serial) > 1 {
      not report.accepts_any(results.answers.lines, serial)
    }
  }
}

// The folder appears whole or not at all. One that exists is refused, since somebody may be working
// through its queue.
pub fn save_results(scans: [u8], folder: Path) -> Totals {
  // **No record, question or damage is left out.**
  claim if succeeds { accounts_for(result, scans, []) }

  batch.refuse_if_empty(scans)

  var results = Report.new()
  file_trees.save_tree_with(folder, batch.folder_options, (edit tree) => {
    tree.add_file("answers.csv", fill: add => results = read_batch(scans, add))
    tree.add_file("review.csv", fill: add => add(results.take_queue()))
    tree.add_file("sheets.csv", fill: add => add(results.take_sheets()))
  })

  results.totals
}

// The answers are by far the largest table, so they're passed on as they come.
fn read_batch<E>(scans: [u8], add_answers: fn([u8]) fails E) -> Report {
  claim if succeeds { accounts_for(result.totals, scans, []) }

  // **No answer is accepted for a serial that's on more than one record.**
  claim if succeeds { accepts_no_repeat(result, scans) }

  repeated = records.repeated_among(records.numbered_serials(scans))
  var results = Report.new(), offset = 0
  add_answers(results.take_answers())
  while offset < scans.size {
    invariant 0 <= offset <= scans.size and accounts_for(results.totals, scans, scans[offset..])
    invariant accepts_no_repeat(results, scans)

    offset += add_piece(edit results, scans, offset, repeated)
    add_answers(results.take_answers())
  }

  results
}

// Reports the record or the damage that starts at `offset`, and returns its size.
fn add_piece(edit results: Report, scans: [u8], offset: Size, repeated: Set<u32>) -> Size {
  proved require every serial: u32 {
    repeated.has(serial) == (serials_in(scans).count_of(serial) > 1)
  }

  // Both readers were given the bytes of this record, and it's their readings that are reported.
  claim before Report.add_sheet(_, at, size, scan, comparison) {
    at == offset
      and size == records.record_size(scans[offset..])
      and records.is_scan_of(scan, scans[offset..offset + size])
      and last Legacy.read(record) returned previous
      and record == scans[offset..offset + size]
      and comparison == review.compare(scan, previous, serials_in(scans).count_of(scan.serial) > 1)
  }

  claim 0 < result <= scans.size - offset
  claim if accounts_for(old results.totals, scans, scans[offset..]) {
    accounts_for(results.totals, scans, scans[offset + result..])
  }

  claim if accepts_no_repeat(old results, scans) { accepts_no_repeat(results, scans) }

  piece = records.first_piece(scans[offset..])
  if piece.scan is some(scan) {
    spec rest = scans[offset + piece.size..]
    prove serials_in(scans[offset..]) == [scan.serial] + serials_in(rest)
    prove questions_in(scans[offset..]) == scan.questions + questions_in(rest)
    prove repeats_in(scans, scans[offset..])
      == Int(repeated.has(scan.serial)) + repeats_in(scans, rest)

    previous = Legacy.read(scans[offset..offset + piece.size])
    comparison = review.compare(scan, previous, repeated.has(scan.serial))
    results.add_sheet(offset, piece.size, scan, comparison)
  } else {
    results.add_damage(offset, piece.size)
  }

  piece.size
}
