// A CSV table that's handed out a piece at a time. For proofs it remembers every line, so that
// claims can be about the whole table though the program never holds it.
import csv

pub type Line = List<Text>

spec fn line_text(cells: [Text]) -> [u8] { csv.format_row(cells, cells.size, ',') + "\n" }

pub type Table {
  writer: csv.Writer,
  pub readonly columns: ProofOnly<Line>,
  pub readonly lines: ProofOnly<List<Line>> = proof_only([]),
  pub readonly taken: ProofOnly<List<u8>> = proof_only([]),
}
  claim not @writer.escapes_formulas()
    and @writer.separator_byte() == ','
    and @writer.row_ending() == :lf
  claim @taken + @writer.pending_text()
    == line_text(@columns) + @lines.flat_map(line => line_text(line))

pub fn Table.new(columns: [Text]) -> Table {
  claim result.columns == columns and result.lines.size == 0 and result.taken.size == 0

  var writer = csv.Writer.for_programs(',', line_ending: :lf)
  writer.write_row(columns)
  Table { writer, columns: proof_only(columns) }
}

pub fn Table.add(edit self, cells: [Text]) {
  claim @lines == old @lines + [cells] and @columns == old @columns and @taken == old @taken

  @writer.write_row(cells)
  @lines = proof_only(@lines + [cells])
}

// Returns the text that hasn't been taken yet.
pub fn Table.take_text(edit self) -> Text {
  claim @lines == old @lines and @columns == old @columns

  // The pieces so far are the header and then each line, once and in order.
  claim @taken == old @taken + result
  claim @taken == line_text(@columns) + @lines.flat_map(line => line_text(line))

  text = @writer.take_text()
  @taken = proof_only(@taken + text)
  text
}
