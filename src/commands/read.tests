import io
import server/scenarios {
  CommandResult, check_all_or_nothing, check_concurrent, read_file, run_command, write_file,
}
import ../legacy { Legacy }
import ../model
import ../samples
import ../scan { Darkness, Scan }
import ./tool { read_totals, refusal, table_cells, table_lines, with_tool, write_scans }

test "read writes the three tables, and prints totals" with scenarios {
  with_tool(() => {
    write_scans([samples.reversed(samples.upright([[45, 2, 14], [2, 45, 3], [45, 2, 3]]))])
    stdout = read_totals(sheets: 1, accepted: 1, to_review: 2, changed: 2)
    expect run_command("read scans out") == CommandResult { stdout }
    expect table_lines("out/answers.csv")
      == ["1,1001,1,review,A,C,45 2 14,C", "1,1001,2,B,B,B,2 45 3,", "1,1001,3,review,A,C,45 2 3,"]
    expect table_lines("out/review.csv")
      == ["1,1001,1,changed,A,C,45 2 14,C", "1,1001,3,changed,A,C,45 2 3,"]
    expect table_lines("out/sheets.csv") == ["1,1001,0,29,reversed,same,0,2,43,2,2"]
  })
}

test "a lost middle row sends a whole sheet to review only if it's reversed" with scenarios {
  with_tool(() => {
    write_scans([
      samples.reversed(samples.without_row(samples.answered(7, "ACBCBAC"), 5)),
      samples.reversed(samples.answered(8, "ACBBBBC")),
      samples.without_row(samples.answered(9, "ABCAABC"), 3),
    ])

    expect run_command("read scans out")
      == CommandResult { stdout: read_totals(sheets: 3, accepted: 8, to_review: 13, changed: 10) }
    expect table_lines("out/review.csv")[0] == "1,7,1,may_be_shifted,A,A,55 5 5,"
  })
}

test "a streak isn't accepted, on an unmarked sheet or in a marked one's unanswered rows"
    with scenarios {
  with_tool(() => {
    var streaked = samples.answered(8, "BC--B-C")
    for edit row in streaked.rows { row.bubbles[0] = 45 }
    write_scans([samples.answered(7, "AAAAAAA"), streaked])
    expect run_command("read scans out")
      == CommandResult { stdout: read_totals(sheets: 2, to_review: 14) }
    expect table_lines("out/review.csv")[8..10]
      == ["2,8,2,multiple_marks,multiple,multiple,45 5 55,", "2,8,3,may_be_streak,A,A,45 5 5,"]

    write_scans([samples.upright(List<List<Darkness>>.filled(5, [3, 3, 3, 40]))])
    expect run_command("read scans five")
      == CommandResult { stdout: read_totals(sheets: 1, to_review: 5) }
  })
}

test "a streak has to show, however faintly, in all of five or more rows read" with scenarios {
  with_tool(() => {
    var faint = samples.answered(8, "AAAAABA")
    faint.rows[5].bubbles[0] = 19
    var four = samples.answered(9, "AAAAAAA"), five = samples.answered(10, "AAAAAAA")
    four.rows.remove_range(3, 6)
    five.rows.remove_range(4, 6)
    write_scans([samples.answered(7, "AAAAABA"), faint, four, five])
    expect run_command("read scans out")
      == CommandResult { stdout: read_totals(sheets: 4, accepted: 11, to_review: 17, changed: 2) }
  })
}

// The cells `question` and `reasons` of each line in the folder's queue.
fn queued_reasons(folder: Str) -> List<Text> {
  table_cells("{folder}/review.csv").map(cells => cells[2..4].join(" "))
}

test "a streak on a reversed sheet puts just its own choice in doubt" with scenarios {
  with_tool(() => {
    write_scans([samples.seven_streaked()])
    expect run_command("read scans out")
      == CommandResult { stdout: read_totals(sheets: 1, accepted: 4, to_review: 3) }
    expect queued_reasons("out") == ["1 may_be_streak", "2 unclear_mark", "6 may_be_streak"]
  })
}

test "a sheet that doesn't fit its form goes to review whole, and counts as read" with scenarios {
  with_tool(() => {
    write_scans([
      Scan { ..samples.seven_abc(), length: 305 },
      samples.scanned(11, 382, []),
      samples.scanned(9, 375, [(193, [54, 4, 7]), (263, [7, 52, 7]), (272, [4, 5, 53])]),
      samples.scanned(10, 373, [(200, [5, 4, 57]), (245, [58, 5, 6]), (279, [4, 52, 5])]),
    ])

    stdout = "{read_totals(sheets: 4, accepted: 3, to_review: 9)}sheets expected: 4\n"
    expect run_command("read scans out --expect 4") == CommandResult { stdout }
    expect queued_reasons("out")
      == ["wrong_length", "no_timing_marks", "stray_timing_mark"].flat_map(
        reason => List.filled_by(3, at => "{at + 1} {reason}")
      )
  })
}

fn expect_model(forms: [model.Form]) {
  with_tool(() => {
    var file = List<u8>(), expected = model.Results {}
    for form in forms {
      record = Legacy.pack(form.scan())
      expected.add(form, forms, file.size, record.size)
      file.append(record)
    }

    write_file("scans", file)
    expect run_command("read scans out") == CommandResult {
      exit_code: if expected.repeated == 0 { 0 } else { 1 },
      stdout: expected.totals(),
    }

    expect table_lines("out/answers.csv") == expected.answers
    expect table_lines("out/review.csv") == expected.queue
    expect table_lines("out/sheets.csv") == expected.sheets
  })
}

test "every cell and total is the plain model's" (forms: [model.Form; 5]) with scenarios {
  expect_model(forms)
}

test "it agrees with the model when five sheets share four serials" (forms: [model.Form; 5])
    with scenarios {
  expect_model(forms.map(form => model.Form { ..form, serial: form.serial % 4 }))
}

test "an empty file is refused, and makes no folder" with scenarios {
  with_tool(() => {
    write_scans([])
    expect run_command("read scans out") == refusal("the file of scans is empty")
    expect not io.exists("out")
  })
}

test "damage is queued and exits with 1, and the sheets around it are read" with scenarios {
  with_tool(() => {
    record = Legacy.pack(samples.abc())
    write_file("scans", concat([record, record[..20], record[1..], Legacy.pack(samples.abc(1002))]))
    outcome = run_command("read scans out")
    expect outcome.exit_code == 1 and outcome.stdout.contains("runs of damaged bytes: 1")
    expect table_lines("out/answers.csv").size == 6
    expect table_lines("out/review.csv") == ["2,,,damaged_record,,,,"]
  })
}

test "even one stray byte at either end of the file is reported" with scenarios {
  with_tool(() => {
    write_file("scans", concat(["O", Legacy.pack(samples.abc()), "\n"]))
    expect run_command("read scans out").exit_code == 1
    expect table_lines("out/sheets.csv") == [
      "1,,0,1,damaged_record,,,,,,",
      "2,1001,1,29,upright,same,0,2,43,0,0",
      "3,,30,1,damaged_record,,,,,,",
    ]
  })
}

test "a raw value that differs is queued and exits with 1" with scenarios {
  with_tool(() => {
    write_scans([samples.abc()])
    var misread = samples.abc()
    misread.rows[0].bubbles[1] += 1
    Legacy.read.answer_next(Legacy.read(Legacy.pack(misread)))

    outcome = run_command("read scans out")
    expect outcome.exit_code == 1 and outcome.stdout.contains("sheets whose raw values differ: 1")
    expect table_lines("out/review.csv").count(line => line.contains("raw_values_differ")) == 3
  })
}

test "each run of damage is counted, and each sheet whose raw values differ" with scenarios {
  with_tool(() => {
    count = each(2, 3)
    var file = List<u8>()
    for at in 0..count {
      file.append(Legacy.pack(samples.abc(u32(at))))
      Legacy.read.answer_next(none)
    }

    runs = each(0, 2, 3)
    for at in 0..runs {
      file.append(concat(["?", Legacy.pack(samples.abc(u32(count + at)))]))
    }

    write_file("scans", file)
    stdout = read_totals(
      sheets: count + runs,
      accepted: 3 * runs,
      to_review: 3 * count,
      raw_mismatches: count,
      damaged: runs,
    )
    expect run_command("read scans out") == CommandResult { exit_code: 1, stdout }
  })
}

test "one serial never gets two sets of accepted answers" with scenarios {
  with_tool(() => {
    write_scans([samples.seven_abc(), samples.eight_cab(), samples.seven_aba()])
    stdout = read_totals(sheets: 3, accepted: 3, to_review: 6, repeated: 2)
    expect run_command("read scans out") == CommandResult { exit_code: 1, stdout }
    expect table_lines("out/review.csv") == [
      "1,7,1,repeated_serial,A,A,54 9 4,",
      "1,7,2,repeated_serial,B,B,8 52 8,",
      "1,7,3,repeated_serial,C,C,5 9 53,",
      "3,7,1,repeated_serial,A,A,55 4 4,",
      "3,7,2,repeated_serial,B,B,9 57 8,",
      "3,7,3,repeated_serial,A,A,54 9 4,",
    ]
    expect table_lines("out/sheets.csv") == [
      "1,7,0,29,upright,same,0,8,45,0,3",
      "2,8,29,29,upright,same,0,7,47,0,0",
      "3,7,58,29,upright,same,0,4,51,0,3",
    ]
  })
}

test "every record of a serial is counted, even if they're identical" with scenarios {
  with_tool(() => {
    var torn = samples.without_row(samples.seven_abc(), 1)
    torn.rows[0].bubbles = [52, 5, 5]
    torn.rows[1].bubbles = [6, 4, 58]
    write_scans([torn, samples.seven_abc(), samples.seven_abc(), samples.eight_cab()])
    stdout = read_totals(sheets: 4, accepted: 3, to_review: 9, changed: 1, repeated: 3)
    expect run_command("read scans out") == CommandResult { exit_code: 1, stdout }
    expect table_lines("out/review.csv")[1] == "1,7,2,missing_row repeated_serial,,C,,"
    expect run_command("read scans counted --expect 4")
      == CommandResult { exit_code: 1, stdout: "{stdout}sheets expected: 4\n" }
  })
}

test "a serial is repeated even by a refused record of another form, whose raw values differ"
    with scenarios {
  with_tool(() => {
    serial = each(0, u32.max_value())
    write_scans([Scan { ..samples.upright([[45, 2]]), serial, length: 0 }, samples.abc(serial)])

    // The old reader refuses the first record, or finds another serial in it.
    Legacy.read.answer_next(
      if each(true, false) { Legacy.read(Legacy.pack(samples.abc())) } else { none }
    )
    expect run_command("read scans out").stdout.lines()[5] == "sheets with a repeated serial: 2"
    expect table_lines("out/review.csv") == [
      "1,{serial},1,raw_values_differ wrong_length repeated_serial,,,,",
      "2,{serial},1,repeated_serial,A,A,45 2 14,C",
      "2,{serial},2,repeated_serial,B,B,2 45 3,",
      "2,{serial},3,repeated_serial,C,C,3 2 45,",
    ]
  })
}

test "a fresh scan of a damaged record isn't a repeat" with scenarios {
  with_tool(() => {
    seven = Legacy.pack(samples.seven_abc())
    write_file("scans", concat([seven[..13], Legacy.pack(samples.eight_cab()), seven]))
    stdout = read_totals(sheets: 2, accepted: 6, damaged: 1)
    expect run_command("read scans out") == CommandResult { exit_code: 1, stdout }
  })
}

test "too few sheets or too many exit with 1, and the saved files are the same" with scenarios {
  with_tool(() => {
    fed = [samples.seven_abc(), samples.eight_cab(), samples.nine_bbc(), samples.abc()]
    count = each(1..=4)
    write_scans(fed[..count])
    stdout = read_totals(sheets: count, accepted: 3 * count)
    expect run_command("read scans plain") == CommandResult { stdout }
    expect run_command("read scans out --expect 3") == CommandResult {
      exit_code: if count == 3 { 0 } else { 1 },
      stdout: "{stdout}sheets expected: 3\n",
    }

    for name in ["answers.csv", "review.csv", "sheets.csv"] {
      expect read_file("out/{name}") is some(text) and read_file("plain/{name}") == text
    }
  })
}

test "the expected number of sheets never clears another fault" with scenarios {
  with_tool(() => {
    write_scans([samples.abc(1), samples.abc(2)])
    match each(0..3) {
      0 => write_scans([samples.abc(1), samples.abc(1)])
      1 => write_file("scans", concat([
        Legacy.pack(samples.abc(1)),
        "?",
        Legacy.pack(samples.abc(2)),
      ]))
      else => Legacy.read.answer_next(none)
    }

    outcome = run_command("read scans out --expect 2")
    expect outcome.exit_code == 1 and outcome.stdout.starts_with("sheets read: 2\n")
  })
}

test "--expect takes one whole number from 1 up" with scenarios {
  with_tool(() => {
    write_scans([samples.abc()])
    value = each("0", "-1", "1.5", "1.0", "1e0", "0x1", "one", "' 1'", "''", "", "2 --expect 1")
    outcome = run_command("read scans out --expect {value}")
    expect outcome.exit_code == 2 and outcome.stdout == "" and outcome.stderr.contains("--expect")
    expect not io.exists("out")
    expect run_command("read scans out --expect 1").exit_code == 0 and io.exists("out")
  })
}

test "an answer key that's scanned with the batch changes nothing on a candidate's sheet"
    with scenarios {
  with_tool(() => {
    candidate = samples.upright([[24, 2, 14], [2, 25, 3], [24, 2, 25], [2, 12, 3]])
    keys = [
      samples.upright([[63, 0, 0], [0, 63, 0], [63, 0, 0], [0, 63, 0]]),
      samples.upright([[9, 9, 30], [30, 9, 9], [9, 9, 30], [9, 9, 30]]),
    ]

    write_scans([candidate])
    expect run_command("read scans alone").exit_code == 0
    write_scans([Scan { ..keys[each(0, 1)], serial: 1 }, candidate])
    expect run_command("read scans both").exit_code == 0

    // Only the record's number differs.
    expect table_lines("both/answers.csv")[4..]
      == table_lines("alone/answers.csv").map(line => "2{line[1..]}")
  })
}

test "results that exist are left alone" with scenarios {
  with_tool(() => {
    write_scans([samples.abc()])
    write_file("out/review.csv", "half done")
    expect run_command("read scans out") == refusal("\"out\": it already exists")
    expect read_file("out/review.csv") == "half done" and io.list_names("out") == ["review.csv"]
    expect run_command("read absent new") == refusal("\"absent\": no such file or folder")
  })
}

test "whatever fails, the results are whole or absent" with scenarios {
  with_tool(() => {
    write_scans([samples.abc(), samples.without_row(samples.abc(), 1)])
    check_all_or_nothing("read scans out")
  })
}

test "two runs into one folder never mix their results" with scenarios {
  with_tool(() => {
    write_scans([samples.abc()])
    write_file("others", Legacy.pack(samples.reversed(samples.abc())))
    check_concurrent("read scans out", "read others out", busy: ["busy"])
  })
}
