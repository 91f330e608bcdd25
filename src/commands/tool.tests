// Helpers for the tests in this folder, which run the real main on a simulated machine, with the
// real C code.
import server/scenarios { CommandResult, read_file, write_file }
import ../legacy { Legacy }
import ../main
import ../scan { Scan }

pub fn with_tool(scene: fn()) { scenarios.run(main.main, autostart: false, scene) }

pub fn refusal(message: Str) -> CommandResult {
  CommandResult { exit_code: 2, stderr: "sheetscan: {message}\n" }
}

pub fn write_scans(scans: [Scan]) {
  write_file("scans", scans.flat_map(sheet => Legacy.pack(sheet)))
}

pub fn write_decisions(name: Str, lines: [Text]) {
  write_file(name, "record,sheet,question,decision,reviewer\n{lines.join("\n")}\n")
}

// Returns a table's lines, without its header.
pub fn table_lines(path: Str) -> List<Text> {
  text = read_file(path) else panic("{path} wasn't written")
  text.lines()[1..].map(line => "{line}")
}

pub fn table_cells(path: Str) -> List<List<Text>> {
  table_lines(path).map(line => line.split(',').map(cell => "{cell}"))
}

// What `read` prints.
pub fn read_totals(
  sheets: Int,
  accepted: Int = 0,
  to_review: Int = 0,
  changed: Int = 0,
  raw_mismatches: Int = 0,
  damaged: Int = 0,
  repeated: Int = 0,
) -> Text {
  """
    sheets read: {sheets}
    answers accepted: {accepted}
    answers to review: {to_review}, of which changed: {changed}
    sheets whose raw values differ: {raw_mismatches}
    runs of damaged bytes: {damaged}
    sheets with a repeated serial: {repeated}

    """
}

// What `settle` prints.
pub fn settle_totals(
  final: Int,
  open: Int = 0,
  dropped: Int = 0,
  decided: Int = 0,
  left: Int = 0,
  disputed: Int = 0,
) -> Text {
  """
    sheets final: {final}
    sheets open: {open}
    records dropped: {dropped}
    final answers decided by a person: {decided}
    lines left to review: {left}, of which disputed: {disputed}

    """
}
