// Reads a file of records with both readers, and saves the results.
import file_trees
import system
import ./legacy { Legacy }
import ./records
import ./report { Report, Totals }
import ./review

// The folder appears whole or not at all. One that exists is refused, since somebody may be working
// through its queue.
pub fn save_results(scans: [u8], folder: Path) -> Totals {
  var results = Report.new()
  options = system.TreeOptions { max_total_bytes: Size.largest(), mode: 0o666 }
  file_trees.save_tree_with(folder, options, (edit tree) => {
    // The answers are by far the largest table, so they're written as they come.
    tree.add_file("answers.csv", fill: add => {
      var offset = 0
      add(results.take_answers())
      while offset < scans.size {
        offset += add_piece(edit results, scans, offset)
        add(results.take_answers())
      }
    })

    tree.add_file("review.csv", fill: add => add(results.take_queue()))
    tree.add_file("sheets.csv", fill: add => add(results.take_sheets()))
  })

  results.totals
}

// Reports the record or the damage that starts at `offset`, and returns its size.
fn add_piece(edit results: Report, scans: [u8], offset: Size) -> Size {
  piece = records.first_piece(scans[offset..])
  if piece.scan is some(scan) {
    previous = Legacy.read(scans[offset..offset + piece.size])
    results.add_sheet(offset, piece.size, scan, review.compare(scan, previous))
  } else {
    results.add_damage(offset, piece.size)
  }

  piece.size
}
