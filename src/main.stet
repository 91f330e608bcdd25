// sheetscan pack LISTING > SCANS
import cli
import io
import ./legacy { Legacy }
import ./listing { InvalidLine }

// Reads packed answer sheet scans.
type Command =
  | pack(listing: cli.File)  // print a text listing as records, with the old packer

Command is cli.Cli

// Nothing is printed unless the whole listing is valid.
fn pack(source: Path) {
  var packed = List<u8>()
  listing.each_scan(io.read_text(source), sheet => packed.append(Legacy.pack(sheet)))
  io.write_stdout(packed)
}

fn main() -> u8 {
  command = cli.read<Command>("sheetscan") catch e { return cli.report(e) }
  match command {
    :pack(source) => pack(source.path())
  } catch e {
    return match e {
      InvalidLine(line) => io.report(2, "sheetscan: line {line.number}: {line.problem.message}")
      io.Error(reason) => io.report(2, "sheetscan: {reason}")
    }
  }

  0
}
