// sheetscan read SCANS FOLDER [--expect N]
// sheetscan settle SCANS FOLDER DECISIONS... [--expect N]
// sheetscan pack LISTING > SCANS
import cli
import error
import io
import ./decisions { Decision, InvalidDecision }
import ./ledger { CorrectionsDiffer, NoRecordLeft, SerialTaken }
import ./legacy { Legacy }
import ./listing { InvalidLine }
import ./read_batch
import ./records
import ./settle_batch

// Reads packed answer sheet scans.
type Command =
  // write answers and a review queue to a new folder
  | read(scans: cli.File, folder: cli.File, Options)
  // apply the reviewers' decisions, and write final answers to a new folder
  | settle(scans: cli.File, folder: cli.File, decisions: Files, SettleOptions)
  | pack(listing: cli.File)  // print a text listing as records, with the old packer

data Options {
  expected: SheetCount?,  // exit with 1 unless exactly N sheets are read
}

data SettleOptions {
  expected: SheetCount?,  // exit with 1 unless exactly N sheets are final
}

type SheetCount = Int where it >= 1
type Files = List<cli.File> where it.size > 0

Command is cli.Cli
Options is cli.Cli { expected as "--expect N" }
SettleOptions is cli.Cli { expected as "--expect N" }

spec fn all_differ(serials: [Int]) -> Bool {
  every serial in serials { serials.count_of(serial) == 1 }
}

// Doubtful answers are routine, but damage, a raw value that differs, a repeated serial or the
// wrong number of sheets is a fault to look into.
fn read_scans(scans: Path, folder: Path, expected: SheetCount?) -> u8 {
  // It exits with 0 exactly when every byte of the file is in a record, no raw values differ, no
  // two records have the same serial, and there are as many as were expected.
  claim if succeeds {
    any io.read(path, _) returned bytes {
      path == scans and any read_batch.save_results(given, _) returned saved {
        given == bytes
          and result == Int(
            read_batch.damaged_bytes_in(bytes) > 0
              or saved.raw_mismatches > 0
              or not all_differ(records.serials_in(bytes))
              or (expected is some(count) and records.records_in(bytes).size != count)
          )
      }
    }
  }

  // **A run that read no sheet never looks complete.**
  claim if succeeds and result == 0 {
    any io.read(path, _) returned bytes { path == scans and records.records_in(bytes).size > 0 }
  }

  totals = read_batch.save_results(io.read(scans), folder)
  Console.print("sheets read: {totals.sheets}")
  Console.print("answers accepted: {totals.accepted}")
  Console.print("answers to review: {totals.to_review}, of which changed: {totals.changed}")
  Console.print("sheets whose raw values differ: {totals.raw_mismatches}")
  Console.print("runs of damaged bytes: {totals.damaged}")
  Console.print("sheets with a repeated serial: {totals.repeated}")
  if expected is some(count) {
    Console.print("sheets expected: {count}")
    if totals.sheets != count { return 1 }
  }

  if totals.raw_mismatches > 0 or totals.damaged > 0 or totals.repeated > 0 { 1 } else { 0 }
}

fn settle_scans(scans: Path, folder: Path, files: [cli.File], expected: SheetCount?) -> u8 {
  // It exits with 0 exactly when no line is left, a sheet is final, and as many are as were
  // expected.
  claim if succeeds {
    any settle_batch.save_settlement(_, _, _) returned saved {
      result == Int(
        saved.lines_left > 0
          or saved.final_sheets == 0
          or (expected is some(count) and saved.final_sheets != count)
      )
    }
  }

  var given = List<Decision>()
  for file in files {
    given.append(decisions.parse(file.text(), io.read(file.path())))
  }

  totals = settle_batch.save_settlement(io.read(scans), given, folder)
  Console.print("sheets final: {totals.final_sheets}")
  Console.print("sheets open: {totals.open_sheets}")
  Console.print("records dropped: {totals.dropped}")
  Console.print("final answers decided by a person: {totals.decided}")
  Console.print("lines left to review: {totals.lines_left}, of which disputed: {totals.disputed}")
  if expected is some(count) {
    Console.print("sheets expected: {count}")
    if totals.final_sheets != count { return 1 }
  }

  if totals.lines_left > 0 or totals.final_sheets == 0 { 1 } else { 0 }
}

// Nothing is printed unless the whole listing is valid.
fn pack(source: Path) -> u8 {
  var packed = List<u8>()
  listing.each_scan(io.read_text(source), sheet => packed.append(Legacy.pack(sheet)))
  io.write_stdout(packed)
  0
}

fn main() -> u8 {
  command = cli.read<Command>("sheetscan", reject_repeats: true) catch e { return cli.report(e) }
  match command {
    :read(scans, folder, options) => read_scans(scans.path(), folder.path(), options.expected)
    :settle(scans, folder, files, options) =>
      settle_scans(scans.path(), folder.path(), files, options.expected)
    :pack(source) => pack(source.path())
  } catch e {
    match e {
      InvalidLine(line) => io.report(2, "sheetscan: line {line.number}: {line.problem.message}")
      InvalidDecision(reason) => io.report(2, "sheetscan: {reason}")
      CorrectionsDiffer(reason) => io.report(2, "sheetscan: {reason}")
      NoRecordLeft(reason) => io.report(2, "sheetscan: {reason}")
      SerialTaken(reason) => io.report(2, "sheetscan: {reason}")
      io.Error(reason) => io.report(2, "sheetscan: {reason}")
      error.Error(reason) => io.report(2, "sheetscan: {reason}")
    }
  }
}
