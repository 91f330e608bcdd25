// The command `settle`: reads a file of records again, applies the reviewers' decisions, and saves
// the results. This module walks the file, and three others divide the work:
// - ledger.stet sees all the records at once, but only their serials. It files each decision under
//   its record, and applies the drops and the corrections.
// - settle.stet sees one sheet's verdicts and decisions, and says what becomes of each question.
// - settlement.stet makes a sheet final if no question is open, and writes the tables and totals.
import file_trees
import ./batch
import ./decisions { Decision }
import ./ledger { Ledger, has_drop }
import ./legacy { Legacy }
import ./records
import ./review
import ./settle
import ./settlement { Settlement }

// Whether the results have each record before `rest`, and only their undropped serials are final.
spec fn is_settled_up_to(results: Settlement, book: Ledger, rest: [u8]) -> Bool {
  results.record_count <= book.scanned.size
    and book.scanned[results.record_count..] == records.numbered_in(rest)
    and every serial: u32 {
      if settlement.has_serial(results.finals.lines, serial) {
        book.current[..results.record_count].has(serial)
      }
    }
}

// The folder is made as `read` makes it, so a decision that's refused partway leaves none.
pub fn save_settlement(scans: [u8], take given: List<Decision>, folder: Path) -> settlement.Totals {
  // Each record is settled by its own decisions, and the totals are those of the saved tables.
  claim if succeeds {
    any settle_batch(bytes, used, _) returned saved {
      bytes == scans and result == saved.totals and every at, own in used.by_record {
        own == (old given).filter(decision => decision.record == at + 1)
      }
    }
  }

  batch.refuse_if_empty(scans)

  book = Ledger.new(records.numbered_serials(scans), given)
  var results = Settlement.new()
  file_trees.save_tree_with(folder, batch.folder_options, (edit tree) => {
    tree.add_file("final.csv", fill: add => results = settle_batch(scans, book, add))
    tree.add_file("review.csv", fill: add => add(results.take_queue()))
    tree.add_file("dropped.csv", fill: add => add(results.take_dropped()))
    tree.add_file("serials.csv", fill: add => add(results.take_corrections()))
  })

  results.totals
}

fn settle_batch<E>(scans: [u8], book: Ledger, add_finals: fn([u8]) fails E) -> Settlement {
  proved require book.scanned == records.numbered_in(scans)

  // **No record or damage is left out.**
  claim if succeeds { result.record_count == records.numbered_in(scans).size }

  var results = Settlement.new(), offset = 0
  add_finals(results.take_finals())
  while offset < scans.size {
    // This pass and the ledger's number the records alike, so each gets its own decisions.
    invariant 0 <= offset <= scans.size and is_settled_up_to(results, book, scans[offset..])

    offset += settle_piece(edit results, scans[offset..], book)
    add_finals(results.take_finals())
  }

  results
}

// Settles the record or the damage at the start of `rest`, and returns its size.
fn settle_piece(edit results: Settlement, rest: [u8], book: Ledger) -> Size {
  proved require is_settled_up_to(results, book, rest)

  spec at = old results.record_count

  // A sheet that isn't dropped is settled by both readers' readings of it, and its own decisions.
  // **A correction never changes how marks are read,** but only whether the serial is repeated.
  claim before Settlement.add_sheet(_, scanned, serial, comparison, own) {
    records.first_piece(rest).scan is some(scan)
      and scanned == scan.serial
      and serial == book.current[at]
      and last Legacy.read(record) returned previous
      and record == rest[..records.record_size(rest)]
      and comparison == review.compare(scan, previous, book.current.count_of(serial) > 1)
      and own == book.by_record[at]
      and not ledger.is_dropped(own)
  }

  // **Every question that's left in review is one for which an answer is taken.**
  claim before Settlement.add_sheet(_, _, _, comparison, own) {
    last settle.check(_, verdicts, _, was_repeated) returned _
      and verdicts == comparison.verdicts
      and every question, verdict in verdicts {
        if settle.is_open(verdict, question + 1, own) {
          settle.takes_an_answer(verdict, was_repeated)
        }
      }
  }

  // **Nothing is dropped unless a reviewer said so.**
  claim before Settlement.add_dropped(_, serial, own) {
    serial == book.scanned[at] and own == book.by_record[at] and ledger.is_dropped(own)
  }

  claim if succeeds {
    0 < result <= rest.size and is_settled_up_to(results, book, rest[result..])
  }

  piece = records.first_piece(rest)
  given = book.by_record[results.record_count]
  if piece.scan is some(scan) {
    previous = Legacy.read(rest[..piece.size])
    current = book.current[results.record_count]
    is_repeated = current is some(serial) and book.still_repeated.has(serial)
    comparison = review.compare(scan, previous, is_repeated)
    settle.check(given, comparison.verdicts, scan.choices, book.repeated.has(scan.serial))
    if current is some(serial) {
      prove book.current == book.current[..at] + [current] + book.current[at + 1..]
      prove if book.current[..at].has(serial) { book.current.count_of(serial) > 1 }
      prove comparison.verdicts[0].reasons.count_of(:repeated_serial) == Int(comparison.is_repeated)
      results.add_sheet(scan.serial, serial, comparison, given)
    } else {
      results.add_dropped(scan.serial, given)
    }
  } else if has_drop(given) {
    results.add_dropped(none, given)
  } else {
    results.add_damage()
  }

  piece.size
}
