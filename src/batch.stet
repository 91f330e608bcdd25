// Reads a file of records with both readers, and saves the results.
import error
import file_trees
import system
import ./decisions { Decision }
import ./ledger { Ledger, has_drop }
import ./legacy { Legacy }
import ./records { records_in, serials_in }
import ./report { Report, Totals }
import ./review
import ./settle
import ./settlement { Settlement }

const folder_options = system.TreeOptions { max_total_bytes: Size.largest(), mode: 0o666 }

// A record's ninth byte is its number of questions.
spec fn questions_in(bytes: [u8]) -> Int {
  records_in(bytes).sum(record => Int(record.get(8) else 0))
}

pub spec fn damaged_bytes_in(bytes: [u8]) -> Int {
  bytes.size - records_in(bytes).sum(record => record.size)
}

// How many records in that part of the file have a serial that's on more than one in the whole.
spec fn repeats_in(scans: [u8], part: [u8]) -> Int {
  serials_in(part).count(serial => serials_in(scans).count_of(serial) > 1)
}

// Whether the totals count all that's in the file before `rest`.
pub spec fn accounts_for(totals: Totals, scans: [u8], rest: [u8]) -> Bool {
  totals.sheets == records_in(scans).size - records_in(rest).size
    and totals.accepted + totals.to_review == questions_in(scans) - questions_in(rest)
    and totals.damaged <= damaged_bytes_in(scans) - damaged_bytes_in(rest)
    and (totals.damaged == 0) == (damaged_bytes_in(scans) == damaged_bytes_in(rest))
    and totals.repeated == repeats_in(scans, scans) - repeats_in(scans, rest)
}

spec fn accepts_no_repeat(results: Report, scans: [u8]) -> Bool {
  every serial: Int {
    if serials_in(scans).count_of(serial) > 1 {
      not report.accepts_any(results.answers.lines, serial)
    }
  }
}

// The folder appears whole or not at all. One that exists is refused, since somebody may be working
// through its queue.
pub fn save_results(scans: [u8], folder: Path) -> Totals {
  // **No record, question or damage is left out.**
  claim if succeeds { accounts_for(result, scans, []) }

  refuse_if_empty(scans)

  var results = Report.new()
  file_trees.save_tree_with(folder, folder_options, (edit tree) => {
    tree.add_file("answers.csv", fill: add => results = read_batch(scans, add))
    tree.add_file("review.csv", fill: add => add(results.take_queue()))
    tree.add_file("sheets.csv", fill: add => add(results.take_sheets()))
  })

  results.totals
}

fn refuse_if_empty(scans: [u8]) {
  if scans.is_empty() { fail error.other("the file of scans is empty") }
}

// The answers are by far the largest table, so they're passed on as they come.
fn read_batch<E>(scans: [u8], add_answers: fn([u8]) fails E) -> Report {
  claim if succeeds { accounts_for(result.totals, scans, []) }

  // **No answer is accepted for a serial that's on more than one record.**
  claim if succeeds { accepts_no_repeat(result, scans) }

  repeated = records.repeated_among(records.numbered_serials(scans))
  var results = Report.new(), offset = 0
  add_answers(results.take_answers())
  while offset < scans.size {
    invariant 0 <= offset <= scans.size and accounts_for(results.totals, scans, scans[offset..])
    invariant accepts_no_repeat(results, scans)

    offset += add_piece(edit results, scans, offset, repeated)
    add_answers(results.take_answers())
  }

  results
}

// Reports the record or the damage that starts at `offset`, and returns its size.
fn add_piece(edit results: Report, scans: [u8], offset: Size, repeated: Set<u32>) -> Size {
  proved require every serial: u32 {
    repeated.has(serial) == (serials_in(scans).count_of(serial) > 1)
  }

  // Both readers were given the bytes of this record, and it's their readings that are reported.
  claim before Report.add_sheet(_, at, size, scan, comparison) {
    at == offset
      and size == records.record_size(scans[offset..])
      and records.is_scan_of(scan, scans[offset..offset + size])
      and last Legacy.read(record) returned previous
      and record == scans[offset..offset + size]
      and comparison == review.compare(scan, previous, serials_in(scans).count_of(scan.serial) > 1)
  }

  claim 0 < result <= scans.size - offset
  claim if accounts_for(old results.totals, scans, scans[offset..]) {
    accounts_for(results.totals, scans, scans[offset + result..])
  }

  claim if accepts_no_repeat(old results, scans) { accepts_no_repeat(results, scans) }

  piece = records.first_piece(scans[offset..])
  if piece.scan is some(scan) {
    spec rest = scans[offset + piece.size..]
    prove serials_in(scans[offset..]) == [scan.serial] + serials_in(rest)
    prove questions_in(scans[offset..]) == scan.questions + questions_in(rest)
    prove repeats_in(scans, scans[offset..])
      == Int(repeated.has(scan.serial)) + repeats_in(scans, rest)

    previous = Legacy.read(scans[offset..offset + piece.size])
    comparison = review.compare(scan, previous, repeated.has(scan.serial))
    results.add_sheet(offset, piece.size, scan, comparison)
  } else {
    results.add_damage(offset, piece.size)
  }

  piece.size
}

// Whether the results have each record before `rest`, and only their undropped serials are final.
spec fn is_settled_up_to(results: Settlement, book: Ledger, rest: [u8]) -> Bool {
  results.record_count <= book.scanned.size
    and book.scanned[results.record_count..] == records.numbered_in(rest)
    and every serial: u32 {
      if settlement.has_serial(results.finals.lines, serial) {
        book.current[..results.record_count].has(serial)
      }
    }
}

// The folder is made as `save_results` makes it, so a decision that's refused partway leaves none.
pub fn save_settlement(scans: [u8], take given: List<Decision>, folder: Path) -> settlement.Totals {
  // Each record is settled by its own decisions, and the totals are those of the saved tables.
  claim if succeeds {
    any settle_batch(bytes, used, _) returned saved {
      bytes == scans and result == saved.totals and every at, own in used.by_record {
        own == (old given).filter(decision => decision.record == at + 1)
      }
    }
  }

  refuse_if_empty(scans)

  book = Ledger.new(records.numbered_serials(scans), given)
  var results = Settlement.new()
  file_trees.save_tree_with(folder, folder_options, (edit tree) => {
    tree.add_file("final.csv", fill: add => results = settle_batch(scans, book, add))
    tree.add_file("review.csv", fill: add => add(results.take_queue()))
    tree.add_file("dropped.csv", fill: add => add(results.take_dropped()))
    tree.add_file("serials.csv", fill: add => add(results.take_corrections()))
  })

  results.totals
}

fn settle_batch<E>(scans: [u8], book: Ledger, add_finals: fn([u8]) fails E) -> Settlement {
  proved require book.scanned == records.numbered_in(scans)

  // **No record or damage is left out.**
  claim if succeeds { result.record_count == records.numbered_in(scans).size }

  var results = Settlement.new(), offset = 0
  add_finals(results.take_finals())
  while offset < scans.size {
    // This pass and the ledger's number the records alike, so each gets its own decisions.
    invariant 0 <= offset <= scans.size and is_settled_up_to(results, book, scans[offset..])

    offset += settle_piece(edit results, scans[offset..], book)
    add_finals(results.take_finals())
  }

  results
}

// Settles the record or the damage at the start of `rest`, and returns its size.
fn settle_piece(edit results: Settlement, rest: [u8], book: Ledger) -> Size {
  proved require is_settled_up_to(results, book, rest)

  spec at = old results.record_count

  // A sheet that isn't dropped is settled by both readers' readings of it, and its own decisions.
  // **A correction never changes how marks are read,** but only whether the serial is repeated.
  claim before Settlement.add_sheet(_, scanned, serial, comparison, own) {
    records.first_piece(rest).scan is some(scan)
      and scanned == scan.serial
      and serial == book.current[at]
      and last Legacy.read(record) returned previous
      and record == rest[..records.record_size(rest)]
      and comparison == review.compare(scan, previous, book.current.count_of(serial) > 1)
      and own == book.by_record[at]
      and not ledger.is_dropped(own)
  }

  // **Every question that's left in review is one for which an answer is taken.**
  claim before Settlement.add_sheet(_, _, _, comparison, own) {
    last settle.check(_, verdicts, _, was_repeated) returned _
      and verdicts == comparison.verdicts
      and every question, verdict in verdicts {
        if settle.is_open(verdict, question + 1, own) {
          settle.takes_an_answer(verdict, was_repeated)
        }
      }
  }

  // **Nothing is dropped unless a reviewer said so.**
  claim before Settlement.add_dropped(_, serial, own) {
    serial == book.scanned[at] and own == book.by_record[at] and ledger.is_dropped(own)
  }

  claim if succeeds {
    0 < result <= rest.size and is_settled_up_to(results, book, rest[result..])
  }

  piece = records.first_piece(rest)
  given = book.by_record[results.record_count]
  if piece.scan is some(scan) {
    previous = Legacy.read(rest[..piece.size])
    current = book.current[results.record_count]
    is_repeated = current is some(serial) and book.still_repeated.has(serial)
    comparison = review.compare(scan, previous, is_repeated)
    settle.check(given, comparison.verdicts, scan.choices, book.repeated.has(scan.serial))
    if current is some(serial) {
      prove book.current == book.current[..at] + [current] + book.current[at + 1..]
      prove if book.current[..at].has(serial) { book.current.count_of(serial) > 1 }
      prove comparison.verdicts[0].reasons.count_of(:repeated_serial) == Int(comparison.is_repeated)
      results.add_sheet(scan.serial, serial, comparison, given)
    } else {
      results.add_dropped(scan.serial, given)
    }
  } else if has_drop(given) {
    results.add_dropped(none, given)
  } else {
    results.add_damage()
  }

  piece.size
}
