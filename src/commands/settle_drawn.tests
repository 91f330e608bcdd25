// `settle` on generated decisions, and on every mix of a few. Its results have to be the plain
// model's, and its queue one that can be worked.
import io
import random
import server/scenarios { CommandResult, run_command }
import ../model
import ../samples
import ../settle_model { Line }
import ./reviewers { Reviewed, Vote, read_reviewed, read_tables }
import ./tool { table_cells, table_lines, with_tool, write_decisions, write_scans }

fn expect_settled(folder: Str, files: Str, modeled: settle_model.Results?) {
  outcome = run_command("settle scans {folder} {files}")
  if modeled is some(expected) {
    exit_code: u8 = if expected.queue.is_empty() and not expected.finals.is_empty() { 0 } else { 1 }
    expect outcome == CommandResult { exit_code, stdout: expected.totals() }
    expect table_lines("{folder}/final.csv") == expected.finals
    expect table_lines("{folder}/review.csv") == expected.queue
    expect table_lines("{folder}/dropped.csv") == expected.dropped
    expect table_lines("{folder}/serials.csv") == expected.serials
  } else {
    expect outcome.exit_code == 2 and outcome.stdout == "" and not io.exists("./{folder}")
  }
}

// Answers each question that was left in the folder's queue, as the next round's reviewer would.
fn expect_workable(folder: Str, files: Str) {
  if not io.exists("./{folder}") { return }

  questions = table_cells("{folder}/review.csv").filter(cells => cells[2] != "")
  write_decisions("next.csv", questions.map(cells => "{cells[..3].join(",")},A,R9"))
  expect run_command("settle scans next {files} next.csv").stderr == "" and io.exists("next")
}

test "settle agrees with the plain model, however the decisions are ordered or repeated" (
  sheets: [Reviewed; 4],
  seed: u64,
) with scenarios {
  with_tool(() => {
    (tables, tried) = read_reviewed(sheets)
    lines = tried.filter(line => tables.allows(line))
    texts = lines.map(line => line.text())
    write_decisions("all.csv", texts)
    expect_settled("plain", "all.csv", tables.settle(lines))
    expect_workable("plain", "all.csv")

    var mixed = texts + texts[..texts.size / 2], rng = random.new(seed)
    rng.shuffle(edit mixed)
    write_decisions("one.csv", mixed[..mixed.size / 2])
    write_decisions("two.csv", mixed[mixed.size / 2..])
    expect_settled("mixed", "two.csv one.csv two.csv", tables.settle(lines))
  })
}

test "settle refuses just the decisions that the model does" (
  sheets: [Reviewed; 3],
  votes: [(Vote, model.Index); 4],
) with scenarios {
  with_tool(() => {
    (tables, _) = read_reviewed(sheets)
    for at, (vote, record) in votes {
      // The first is given a serial that may be wrong.
      row = tables.sheets.get(if at == 0 { 0 } else { record - 1 })
      line = vote.line(record, row.map(cells => cells[1]) else "")
      write_decisions("one.csv", [line.text()])
      expect_settled("out{at}", "one.csv", tables.settle([line]))

      // The first vote's two corrections agree, and the others' may not.
      pair = [vote, votes[0].0].map(said => said.correction(record, line.sheet))
      write_decisions("two.csv", pair.map(said => said.text()))
      expect_settled("corrected{at}", "two.csv", tables.settle(pair))
    }
  })
}

test "each mix of drops and corrections on two pairs agrees with the model" with scenarios {
  with_tool(() => {
    write_scans([
      samples.seven_cba(),
      samples.eight_abc(),
      samples.seven_abc(),
      samples.eight_cab(),
    ])
    tables = read_tables(Map())
    var lines = List<Line>()
    for row in tables.sheets {
      decision = each("", "drop", "serial 7", "serial 9")
      if decision != "" {
        lines.push(Line {
          record: row[0],
          sheet: row[1],
          question: "",
          decision,
          reviewer: "R{row[0]}",
        })
      }
    }

    write_decisions("one.csv", lines.map(line => line.text()))
    expect_settled("out", "one.csv", tables.settle(lines))
  })
}

test "each mix of drops and corrections beside a clear sheet leaves a queue that can be worked"
    with scenarios {
  with_tool(() => {
    write_scans([
      samples.seven_abc(),
      samples.seven_cba(),
      samples.seven_unclear(),
      samples.nine_bbc(),
    ])
    words = ["", "drop", "serial 7", "serial 9", "serial 10"]
    write_decisions("one.csv", ["1,7,,{words[each(0..5)]},R1", "2,7,,{words[each(0..5)]},R2"])
    _ = run_command("settle scans out one.csv")
    expect_workable("out", "one.csv")
  })
}
