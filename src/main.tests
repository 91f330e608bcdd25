// These tests run the real main on a simulated machine, with the real C code.
import random
import server/scenarios {
  CommandResult, check_all_or_nothing, check_concurrent, read_file, run_command, write_file,
}
import ./model
import ./samples
import ./scan { Darkness, Scan }
import ./settle_model { Line, Tables }

fn with_tool(scene: fn()) { scenarios.run(main, autostart: false, scene) }

fn refusal(message: Str) -> CommandResult {
  CommandResult { exit_code: 2, stderr: "sheetscan: {message}\n" }
}

test "pack prints nothing for a listing with a mistake" with scenarios {
  with_tool(() => {
    sheet = "sheet 1 questions 1 choices 2 length 300\n"
    write_file("listing", "{sheet}200 0 63\n{sheet}200 0 64\n")
    expect run_command("pack listing") == refusal("line 4: a darkness is from 0 to 63")
    expect run_command("pack absent") == refusal("\"absent\": no such file or folder")
  })
}

test "pack keeps the sheets after a comment that ends in a lone CR" with scenarios {
  with_tool(() => {
    sheets = [samples.seven_abc(), samples.eight_cab()]
    write_file("listing", "# room 4\n{samples.listing(sheets)}".replace("\n", "\r"))
    outcome = run_command("pack listing")
    expect outcome.exit_code == 0
    expect outcome.stdout.bytes == sheets.flat_map(sheet => Legacy.pack(sheet))
  })
}

test "pack counts a line for each kind of ending" with scenarios {
  with_tool(() => {
    sheet = "sheet 7 questions 3 choices 3 length 380"
    write_file("listing", "# room 4\r{sheet}\r\n200 50 2 2 # firm\r240 2 50 2\n280 2 2 64\r")
    expect run_command("pack listing") == refusal("line 5: a darkness is from 0 to 63")
  })
}

fn write_scans(scans: [Scan]) {
  write_file("scans", scans.flat_map(sheet => Legacy.pack(sheet)))
}

// Returns a table's lines, without its header.
fn table_lines(path: Str) -> List<Text> {
  text = read_file(path) else panic("{path} wasn't written")
  text.lines()[1..].map(line => "{line}")
}

// What `read` prints.
fn read_totals(
  sheets: Int,
  accepted: Int = 0,
  to_review: Int = 0,
  changed: Int = 0,
  raw_mismatches: Int = 0,
  damaged: Int = 0,
  repeated: Int = 0,
) -> Text {
  """
    sheets read: {sheets}
    answers accepted: {accepted}
    answers to review: {to_review}, of which changed: {changed}
    sheets whose raw values differ: {raw_mismatches}
    runs of damaged bytes: {damaged}
    sheets with a repeated serial: {repeated}

    """
}

// What `settle` prints.
fn settle_totals(
  final: Int,
  open: Int = 0,
  dropped: Int = 0,
  decided: Int = 0,
  left: Int = 0,
  disputed: Int = 0,
) -> Text {
  """
    sheets final: {final}
    sheets open: {open}
    records dropped: {dropped}
    final answers decided by a person: {decided}
    lines left to review: {left}, of which disputed: {disputed}

    """
}

test "read writes the three tables, and prints totals" with scenarios {
  with_tool(() => {
    write_scans([samples.reversed(samples.upright([[45, 2, 14], [2, 45, 3], [45, 2, 3]]))])
    stdout = read_totals(sheets: 1, accepted: 1, to_review: 2, changed: 2)
    expect run_command("read scans out") == CommandResult { stdout }
    expect table_lines("out/answers.csv")
      == ["1,1001,1,review,A,C,45 2 14,C", "1,1001,2,B,B,B,2 45 3,", "1,1001,3,review,A,C,45 2 3,"]
    expect table_lines("out/review.csv")
      == ["1,1001,1,changed,A,C,45 2 14,C", "1,1001,3,changed,A,C,45 2 3,"]
    expect table_lines("out/sheets.csv") == ["1,1001,0,29,reversed,same,0,2,43,2,2"]
  })
}

test "a lost middle row sends a whole sheet to review only if it's reversed" with scenarios {
  with_tool(() => {
    write_scans([
      samples.reversed(samples.without_row(samples.answered(7, "ACBCBAC"), 5)),
      samples.reversed(samples.answered(8, "ACBBBBC")),
      samples.without_row(samples.answered(9, "ABCAABC"), 3),
    ])

    expect run_command("read scans out")
      == CommandResult { stdout: read_totals(sheets: 3, accepted: 8, to_review: 13, changed: 10) }
    expect table_lines("out/review.csv")[0] == "1,7,1,may_be_shifted,A,A,55 5 5,"
  })
}

test "a streak isn't accepted, on an unmarked sheet or in a marked one's unanswered rows"
    with scenarios {
  with_tool(() => {
    var streaked = samples.answered(8, "BC--B-C")
    for edit row in streaked.rows { row.bubbles[0] = 45 }
    write_scans([samples.answered(7, "AAAAAAA"), streaked])
    expect run_command("read scans out")
      == CommandResult { stdout: read_totals(sheets: 2, to_review: 14) }
    expect table_lines("out/review.csv")[8..10]
      == ["2,8,2,multiple_marks,multiple,multiple,45 5 55,", "2,8,3,may_be_streak,A,A,45 5 5,"]

    write_scans([samples.upright(List<List<Darkness>>.filled(5, [3, 3, 3, 40]))])
    expect run_command("read scans five")
      == CommandResult { stdout: read_totals(sheets: 1, to_review: 5) }
  })
}

test "a streak has to show, however faintly, in all of five or more rows read" with scenarios {
  with_tool(() => {
    var faint = samples.answered(8, "AAAAABA")
    faint.rows[5].bubbles[0] = 19
    var four = samples.answered(9, "AAAAAAA"), five = samples.answered(10, "AAAAAAA")
    four.rows.remove_range(3, 6)
    five.rows.remove_range(4, 6)
    write_scans([samples.answered(7, "AAAAABA"), faint, four, five])
    expect run_command("read scans out")
      == CommandResult { stdout: read_totals(sheets: 4, accepted: 11, to_review: 17, changed: 2) }
  })
}

fn expect_model(forms: [model.Form]) {
  with_tool(() => {
    var file = List<u8>(), expected = model.Results {}
    for form in forms {
      record = Legacy.pack(form.scan())
      expected.add(form, forms, file.size, record.size)
      file.append(record)
    }

    write_file("scans", file)
    expect run_command("read scans out") == CommandResult {
      exit_code: if expected.repeated == 0 { 0 } else { 1 },
      stdout: expected.totals(),
    }

    expect table_lines("out/answers.csv") == expected.answers
    expect table_lines("out/review.csv") == expected.queue
    expect table_lines("out/sheets.csv") == expected.sheets
  })
}

test "every cell and total is the plain model's" (forms: [model.Form; 5]) with scenarios {
  expect_model(forms)
}

test "it agrees with the model when five sheets share four serials" (forms: [model.Form; 5])
    with scenarios {
  expect_model(forms.map(form => model.Form { ..form, serial: form.serial % 4 }))
}

test "an empty file is refused, and makes no folder" with scenarios {
  with_tool(() => {
    write_scans([])
    expect run_command("read scans out") == refusal("the file of scans is empty")
    expect not io.exists("out")
  })
}

test "damage is queued and exits with 1, and the sheets around it are read" with scenarios {
  with_tool(() => {
    record = Legacy.pack(samples.abc())
    write_file("scans", concat([record, record[..20], record[1..], Legacy.pack(samples.abc(1002))]))
    outcome = run_command("read scans out")
    expect outcome.exit_code == 1 and outcome.stdout.contains("runs of damaged bytes: 1")
    expect table_lines("out/answers.csv").size == 6
    expect table_lines("out/review.csv") == ["2,,,damaged_record,,,,"]
  })
}

test "even one stray byte at either end of the file is reported" with scenarios {
  with_tool(() => {
    write_file("scans", concat(["O", Legacy.pack(samples.abc()), "\n"]))
    expect run_command("read scans out").exit_code == 1
    expect table_lines("out/sheets.csv") == [
      "1,,0,1,damaged_record,,,,,,",
      "2,1001,1,29,upright,same,0,2,43,0,0",
      "3,,30,1,damaged_record,,,,,,",
    ]
  })
}

test "a raw value that differs is queued and exits with 1" with scenarios {
  with_tool(() => {
    write_scans([samples.abc()])
    var misread = samples.abc()
    misread.rows[0].bubbles[1] += 1
    Legacy.read.answer_next(Legacy.read(Legacy.pack(misread)))

    outcome = run_command("read scans out")
    expect outcome.exit_code == 1 and outcome.stdout.contains("sheets whose raw values differ: 1")
    expect table_lines("out/review.csv").count(line => line.contains("raw_values_differ")) == 3
  })
}

test "each run of damage is counted, and each sheet whose raw values differ" with scenarios {
  with_tool(() => {
    count = each(2, 3)
    var file = List<u8>()
    for at in 0..count {
      file.append(Legacy.pack(samples.abc(u32(at))))
      Legacy.read.answer_next(none)
    }

    runs = each(0, 2, 3)
    for at in 0..runs {
      file.append(concat(["?", Legacy.pack(samples.abc(u32(count + at)))]))
    }

    write_file("scans", file)
    stdout = read_totals(
      sheets: count + runs,
      accepted: 3 * runs,
      to_review: 3 * count,
      raw_mismatches: count,
      damaged: runs,
    )
    expect run_command("read scans out") == CommandResult { exit_code: 1, stdout }
  })
}

test "one serial never gets two sets of accepted answers" with scenarios {
  with_tool(() => {
    write_scans([samples.seven_abc(), samples.eight_cab(), samples.seven_aba()])
    stdout = read_totals(sheets: 3, accepted: 3, to_review: 6, repeated: 2)
    expect run_command("read scans out") == CommandResult { exit_code: 1, stdout }
    expect table_lines("out/review.csv") == [
      "1,7,1,repeated_serial,A,A,54 9 4,",
      "1,7,2,repeated_serial,B,B,8 52 8,",
      "1,7,3,repeated_serial,C,C,5 9 53,",
      "3,7,1,repeated_serial,A,A,55 4 4,",
      "3,7,2,repeated_serial,B,B,9 57 8,",
      "3,7,3,repeated_serial,A,A,54 9 4,",
    ]
    expect table_lines("out/sheets.csv") == [
      "1,7,0,29,upright,same,0,8,45,0,3",
      "2,8,29,29,upright,same,0,7,47,0,0",
      "3,7,58,29,upright,same,0,4,51,0,3",
    ]
  })
}

test "every record of a serial is counted, even if they're identical" with scenarios {
  with_tool(() => {
    var torn = samples.without_row(samples.seven_abc(), 1)
    torn.rows[0].bubbles = [52, 5, 5]
    torn.rows[1].bubbles = [6, 4, 58]
    write_scans([torn, samples.seven_abc(), samples.seven_abc(), samples.eight_cab()])
    stdout = read_totals(sheets: 4, accepted: 3, to_review: 9, changed: 1, repeated: 3)
    expect run_command("read scans out") == CommandResult { exit_code: 1, stdout }
    expect table_lines("out/review.csv")[1] == "1,7,2,missing_row repeated_serial,,C,,"
    expect run_command("read scans counted --expect 4")
      == CommandResult { exit_code: 1, stdout: "{stdout}sheets expected: 4\n" }
  })
}

test "a serial is repeated even by a refused record of another form, whose raw values differ"
    with scenarios {
  with_tool(() => {
    serial = each(0, u32.max_value())
    write_scans([Scan { ..samples.upright([[45, 2]]), serial, length: 0 }, samples.abc(serial)])

    // The old reader refuses the first record, or finds another serial in it.
    Legacy.read.answer_next(
      if each(true, false) { Legacy.read(Legacy.pack(samples.abc())) } else { none }
    )
    expect run_command("read scans out").stdout.lines()[5] == "sheets with a repeated serial: 2"
    expect table_lines("out/review.csv") == [
      "1,{serial},1,raw_values_differ wrong_length repeated_serial,,,,",
      "2,{serial},1,repeated_serial,A,A,45 2 14,C",
      "2,{serial},2,repeated_serial,B,B,2 45 3,",
      "2,{serial},3,repeated_serial,C,C,3 2 45,",
    ]
  })
}

test "a fresh scan of a damaged record isn't a repeat" with scenarios {
  with_tool(() => {
    seven = Legacy.pack(samples.seven_abc())
    write_file("scans", concat([seven[..13], Legacy.pack(samples.eight_cab()), seven]))
    stdout = read_totals(sheets: 2, accepted: 6, damaged: 1)
    expect run_command("read scans out") == CommandResult { exit_code: 1, stdout }
  })
}

test "too few sheets or too many exit with 1, and the saved files are the same" with scenarios {
  with_tool(() => {
    fed = [samples.seven_abc(), samples.eight_cab(), samples.nine_bbc(), samples.abc()]
    count = each(1..=4)
    write_scans(fed[..count])
    stdout = read_totals(sheets: count, accepted: 3 * count)
    expect run_command("read scans plain") == CommandResult { stdout }
    expect run_command("read scans out --expect 3") == CommandResult {
      exit_code: if count == 3 { 0 } else { 1 },
      stdout: "{stdout}sheets expected: 3\n",
    }

    for name in ["answers.csv", "review.csv", "sheets.csv"] {
      expect read_file("out/{name}") is some(text) and read_file("plain/{name}") == text
    }
  })
}

test "the expected number of sheets never clears another fault" with scenarios {
  with_tool(() => {
    write_scans([samples.abc(1), samples.abc(2)])
    match each(0..3) {
      0 => write_scans([samples.abc(1), samples.abc(1)])
      1 => write_file("scans", concat([
        Legacy.pack(samples.abc(1)),
        "?",
        Legacy.pack(samples.abc(2)),
      ]))
      else => Legacy.read.answer_next(none)
    }

    outcome = run_command("read scans out --expect 2")
    expect outcome.exit_code == 1 and outcome.stdout.starts_with("sheets read: 2\n")
  })
}

test "--expect takes one whole number from 1 up" with scenarios {
  with_tool(() => {
    write_scans([samples.abc()])
    value = each("0", "-1", "1.5", "1.0", "1e0", "0x1", "one", "' 1'", "''", "", "2 --expect 1")
    outcome = run_command("read scans out --expect {value}")
    expect outcome.exit_code == 2 and outcome.stdout == "" and outcome.stderr.contains("--expect")
    expect not io.exists("out")
    expect run_command("read scans out --expect 1").exit_code == 0 and io.exists("out")
  })
}

test "an answer key that's scanned with the batch changes nothing on a candidate's sheet"
    with scenarios {
  with_tool(() => {
    candidate = samples.upright([[24, 2, 14], [2, 25, 3], [24, 2, 25], [2, 12, 3]])
    keys = [
      samples.upright([[63, 0, 0], [0, 63, 0], [63, 0, 0], [0, 63, 0]]),
      samples.upright([[9, 9, 30], [30, 9, 9], [9, 9, 30], [9, 9, 30]]),
    ]

    write_scans([candidate])
    expect run_command("read scans alone").exit_code == 0
    write_scans([Scan { ..keys[each(0, 1)], serial: 1 }, candidate])
    expect run_command("read scans both").exit_code == 0

    // Only the record's number differs.
    expect table_lines("both/answers.csv")[4..]
      == table_lines("alone/answers.csv").map(line => "2{line[1..]}")
  })
}

test "results that exist are left alone" with scenarios {
  with_tool(() => {
    write_scans([samples.abc()])
    write_file("out/review.csv", "half done")
    expect run_command("read scans out") == refusal("\"out\": it already exists")
    expect read_file("out/review.csv") == "half done"
    expect run_command("read absent new") == refusal("\"absent\": no such file or folder")
  })
}

test "whatever fails, the results are whole or absent" with scenarios {
  with_tool(() => {
    write_scans([samples.abc(), samples.without_row(samples.abc(), 1)])
    check_all_or_nothing("read scans out")
  })
}

test "two runs into one folder never mix their results" with scenarios {
  with_tool(() => {
    write_scans([samples.abc()])
    write_file("others", Legacy.pack(samples.reversed(samples.abc())))
    check_concurrent("read scans out", "read others out", busy: ["busy"])
  })
}

fn write_decisions(name: Str, lines: [Text]) {
  write_file(name, "record,sheet,question,decision,reviewer\n{lines.join("\n")}\n")
}

test "settle takes a spreadsheet's copy of the queue" with scenarios {
  with_tool(() => {
    write_scans([samples.seven_unclear(), samples.eight_cab()])
    header = "record,sheet,question,reasons,new_reader,old_reader,darkness,erased,decision,reviewer"
    line = `1,7,3,unclear_mark changed,blank,C,7 4 34,, c ,"Room 4, desk 2"`
    write_file("room4.csv", "\u{feff}{header}\r\n{line}\r\n")
    expect run_command("settle scans out room4.csv --expect 2")
      == CommandResult { stdout: "{settle_totals(final: 2, decided: 1)}sheets expected: 2\n" }
    expect table_lines("out/final.csv") == [
      "1,7,1,A,A,",
      "1,7,2,B,B,",
      `1,7,3,C,C,"Room 4, desk 2"`,
      "2,8,1,C,C,",
      "2,8,2,A,A,",
      "2,8,3,B,B,",
    ]
    expect table_lines("out/review.csv") == [] and table_lines("out/dropped.csv") == []
    expect read_file("out/serials.csv") == "record,sheet,new_serial,decided_by\n"
  })
}

test "a file that's appended to a copy of the queue is refused, so its dissent isn't lost"
    with scenarios {
  with_tool(() => {
    write_scans([samples.seven_unclear()])
    write_file(
      "one.csv",
      """
        record,sheet,question,reasons,new_reader,old_reader,darkness,erased,decision,reviewer
        1,7,3,unclear_mark changed,blank,C,7 4 34,,C,R1
        {each("", "\u{feff}")}record,sheet,question,decision,reviewer
        1,7,3,B,R2

        """,
    )
    expect run_command("settle scans out one.csv")
      == refusal(`"one.csv": line 3: that's a second header, so give each file separately`)
    expect not io.exists("out")
  })
}

test "a dissent with one comma too many is refused, but empty extra cells aren't" with scenarios {
  with_tool(() => {
    write_scans([samples.seven_unclear()])
    write_decisions("one.csv", ["1,7,3,A,R1", "1,7,3,,B,R2"])
    expect run_command("settle scans out one.csv")
      == refusal(`"one.csv": line 3: there are more cells than the header has`)
    expect not io.exists("out")

    header = "record,sheet,question,decision,reviewer,note"
    write_file("two.csv", "{header}\n1,7,3\n1,7,3,,R2,decision\n,,,,,,, ,\n1,7,3,C,R1,, ,\n")
    expect run_command("settle scans out two.csv")
      == CommandResult { stdout: settle_totals(final: 1, decided: 1) }
  })
}

test "a disputed or undecided question keeps its whole sheet open" with scenarios {
  with_tool(() => {
    write_scans([
      samples.seven_unclear(),
      samples.scanned(8, 382, [(202, [32, 9, 4]), (244, [9, 52, 6]), (287, [4, 8, 55])]),
      samples.scanned(9, 375, [(202, [55, 8, 9]), (280, [5, 5, 52])]),
    ])

    write_decisions("one.csv", ["1,7,3,C,R2", "2,8,1,A,R2", "3,9,1,A,R2", "3,9,2,,", "1,7,3,C,R2"])
    header = "reviewer,decision,note,question,sheet,record"
    write_file("two.csv", "{header}\nR1,blank,rubbed out,1,8,2\nR1,c,,3,7,1\n")
    stdout = settle_totals(final: 1, open: 2, decided: 1, left: 3, disputed: 1)
    expect run_command("settle scans out one.csv two.csv") == CommandResult { exit_code: 1, stdout }
    expect table_lines("out/final.csv") == ["1,7,1,A,A,", "1,7,2,B,B,", "1,7,3,C,C,R1;R2"]
    expect table_lines("out/review.csv") == [
      "2,8,1,unclear_mark changed disputed,blank,A,32 9 4,",
      "3,9,2,missing_row,,C,,",
      "3,9,3,unknown_pencil changed,C,blank,5 5 52,",
    ]
  })
}

test "a bad scan is mended by appending a fresh one and dropping the first" with scenarios {
  with_tool(() => {
    torn = samples.scanned(7, 382, [(193, [52, 5, 5]), (286, [6, 4, 58])])
    write_scans([torn, samples.eight_cab(), samples.seven_unclear()])
    write_decisions("one.csv", ["1,7,2,A,R1", "1,7,1,DROP,R2", "3,7,3,multiple,R2"])
    stdout = "{settle_totals(final: 2, dropped: 1, decided: 1)}sheets expected: 2\n"
    expect run_command("settle scans out one.csv --expect 2") == CommandResult { stdout }
    expect table_lines("out/dropped.csv") == ["1,7,R2"]
  })
}

test "a question that was in review only for its serial can still be decided after the drop"
    with scenarios {
  with_tool(() => {
    write_scans([samples.seven_abc(), samples.seven_aba()])
    write_decisions("one.csv", ["1,7,,drop,R1", "2,7,3,C,R1"])
    expect run_command("settle scans out one.csv").exit_code == 0
    expect table_lines("out/final.csv") == ["2,7,1,A,A,", "2,7,2,B,B,", "2,7,3,C,A,R1"]

    write_decisions("two.csv", ["2,7,3,A,R2"])
    expect run_command("settle scans again one.csv two.csv").exit_code == 1
    expect table_lines("again/review.csv") == ["2,7,3,disputed,A,A,54 9 4,"]
  })
}

test "two undropped records of a serial stay open, decided or not" with scenarios {
  with_tool(() => {
    write_scans([samples.seven_abc(), samples.seven_abc(), samples.seven_aba()])
    write_decisions("one.csv", ["1,7,,drop,R1", "2,7,1,A,R1", "2,7,2,B,R1", "2,7,3,C,R1"])
    expect run_command("settle scans out one.csv") == CommandResult {
      exit_code: 1,
      stdout: settle_totals(final: 0, open: 2, dropped: 1, left: 6),
    }
  })
}

test "dropped damage isn't one of the sheets expected" with scenarios {
  with_tool(() => {
    cut = Legacy.pack(samples.nine_bbc())
    write_file("scans", concat([
      Legacy.pack(samples.seven_abc()),
      cut[..13],
      Legacy.pack(samples.eight_cab()),
    ]))
    write_decisions("one.csv", ["2,,,drop,R1"])
    count = each(1..=3)
    expect run_command("settle scans out one.csv --expect {count}") == CommandResult {
      exit_code: if count == 2 { 0 } else { 1 },
      stdout: "{settle_totals(final: 2, dropped: 1)}sheets expected: {count}\n",
    }
  })
}

test "settle exits with 1 if no sheet is final, though no line is left" with scenarios {
  with_tool(() => {
    write_file("scans", "not a record")
    write_decisions("one.csv", ["1,,,drop,R1"])
    expect run_command("settle scans out one.csv")
      == CommandResult { exit_code: 1, stdout: settle_totals(final: 0, dropped: 1) }
    expect table_lines("out/dropped.csv") == ["1,,R1"]
  })
}

test "dropping every record of a serial is refused, even from two files" with scenarios {
  with_tool(() => {
    write_scans([samples.seven_abc(), samples.eight_cab(), samples.seven_aba()])
    write_decisions("one.csv", ["1,7,,drop,R1"])
    write_decisions("two.csv", ["3,7,,drop,R2"])
    expect run_command("settle scans out one.csv two.csv")
      == refusal("every record of sheet 7 is dropped or given another serial")
    expect not io.exists("out")
  })
}

test "an answer that read accepted can't be decided" with scenarios {
  with_tool(() => {
    write_scans([samples.seven_unclear(), samples.eight_cab()])
    write_decisions("one.csv", ["1,7,3,C,R1", "1,7,2,A,R1"])
    expect run_command("settle scans out one.csv")
      == refusal(`"one.csv": line 3: that isn't a question that was sent to review`)
    expect not io.exists("out")
  })
}

test "a decision with another record's serial is refused" with scenarios {
  with_tool(() => {
    eight = samples.scanned(8, 377, [(205, [55, 5, 6]), (245, [9, 57, 8]), (273, [6, 4, 30])])
    write_scans([samples.seven_unclear(), eight])
    write_decisions("one.csv", ["1,7,3,C,R1", "2,8,3,,", "2,7,3,C,R1"])
    expect run_command("settle scans out one.csv")
      == refusal(`"one.csv": line 4: the sheet must be the record's serial, or empty for damage`)
    expect not io.exists("out")
  })
}

test "a letter that's off the form is refused, even for a dropped record" with scenarios {
  with_tool(() => {
    write_scans([samples.seven_abc(), samples.seven_aba()])
    write_decisions("one.csv", ["2,7,,drop,R1"])
    write_decisions("two.csv", ["2,7,1,D,R1"])
    expect run_command("settle scans out one.csv two.csv") == refusal(
      `"two.csv": line 2: a decision is a letter on the record's form, blank, multiple, drop or serial N`
    )
    expect not io.exists("out")
  })
}

test "a name that a spreadsheet would run is refused" with scenarios {
  with_tool(() => {
    write_scans([samples.seven_unclear()])
    write_decisions("one.csv", ["1,7,3,C,R=1", "1,7,3,C, =R2"])
    expect run_command("settle scans out one.csv")
      == refusal(`"one.csv": line 3: a reviewer's name can't contain ; or start with =, +, - or @`)
    expect not io.exists("out")
  })
}

test "a sheet whose raw values differ is final only once a person has answered it all"
    with scenarios {
  with_tool(() => {
    write_scans([samples.seven_abc()])
    write_decisions("one.csv", ["1,7,1,A,R1", "1,7,2,B,R1"])
    write_decisions("two.csv", ["1,7,3,A,R2"])
    Legacy.read.answer_next(none)
    expect run_command("settle scans half one.csv").stdout
      == settle_totals(final: 0, open: 1, left: 1)

    Legacy.read.answer_next(none)
    expect run_command("settle scans out one.csv two.csv").exit_code == 0
    expect table_lines("out/final.csv") == ["1,7,1,A,,R1", "1,7,2,B,,R1", "1,7,3,A,,R2"]
  })
}

test "a correction makes both sheets final, and decisions keep the scanned serial" with scenarios {
  with_tool(() => {
    write_scans([samples.seven_cba(), samples.seven_unclear()])
    write_decisions("one.csv", ["2,7,1,serial 9,R2"])
    expect run_command("settle scans out one.csv")
      == CommandResult { exit_code: 1, stdout: settle_totals(final: 1, open: 1, left: 1) }
    expect table_lines("out/review.csv") == ["2,7,3,unclear_mark changed,blank,C,7 4 34,"]
    expect table_lines("out/serials.csv") == ["2,7,9,R2"]

    write_decisions("two.csv", ["2,7,3,C,R1", "2,7,, SERIAL 009 ,R1"])
    expect run_command("settle scans out2 one.csv two.csv --expect 2")
      == CommandResult { stdout: "{settle_totals(final: 2, decided: 1)}sheets expected: 2\n" }
    expect table_lines("out2/final.csv")
      == ["1,7,1,C,C,", "1,7,2,B,B,", "1,7,3,A,A,", "2,9,1,A,A,", "2,9,2,B,B,", "2,9,3,C,C,R1"]
    expect table_lines("out2/serials.csv") == ["2,7,9,R1;R2"]
  })
}

test "a drop sets a correction aside, and the records that are left still share a serial"
    with scenarios {
  with_tool(() => {
    write_scans([
      samples.seven_cba(),
      samples.seven_abc(),
      samples.seven_unclear(),
      samples.seven_abc(),
    ])
    write_decisions("one.csv", ["1,7,,serial 4294967295,R-1", "2,7,,serial 0,R-1", "2,7,,drop,R2"])
    expect run_command("settle scans out one.csv") == CommandResult {
      exit_code: 1,
      stdout: settle_totals(final: 1, open: 2, dropped: 1, left: 6),
    }

    expect table_lines("out/final.csv")[0] == "1,4294967295,1,C,C,"
    expect table_lines("out/dropped.csv") == ["2,7,R2"]
    expect table_lines("out/serials.csv") == ["1,7,4294967295,R-1"]
  })
}

test "two records that are corrected to one new serial both stay open" with scenarios {
  with_tool(() => {
    write_scans([
      samples.seven_abc(),
      samples.seven_cba(),
      samples.nine_bbc(),
      samples.eight_abc(),
      samples.answered(8, "CBA"),
      samples.answered(8, "CBA"),
    ])
    write_decisions("one.csv", [
      "2,7,,serial 9,R1",
      "2,7,,drop,R1",
      "4,8,,serial 8,R1",
      "5,8,,serial 10,R1",
      "6,8,,serial 10,R2",
      "6,8,1,C,R2",
    ])
    expect run_command("settle scans out one.csv") == CommandResult {
      exit_code: 1,
      stdout: settle_totals(final: 3, open: 2, dropped: 1, left: 6),
    }

    expect table_lines("out/review.csv")[2..4]
      == ["5,8,3,repeated_serial,A,A,55 5 5,", "6,8,1,repeated_serial,C,C,5 5 55,"]
  })
}

test "a correction to another record's scanned serial is refused" with scenarios {
  with_tool(() => {
    write_scans([samples.seven_abc(), samples.seven_cba(), samples.nine_bbc()])
    write_decisions("one.csv", ["2,7,,serial 9,R1"])
    expect run_command("settle scans out one.csv")
      == refusal("record 2 can't be given serial 9, which another record was scanned with")
    expect not io.exists("out")
  })
}

test "corrections that aren't allowed make no folder" with scenarios {
  with_tool(() => {
    write_scans([samples.seven_cba(), samples.seven_abc(), samples.eight_abc()])
    write_decisions("one.csv", ["2,7,,serial 9,R1"])
    write_decisions("two.csv", ["2,7,,serial 10,R2"])
    expect run_command("settle scans out one.csv two.csv")
      == refusal("record 2 is given two different serials")

    write_decisions("one.csv", ["1,7,,drop,R1", "2,7,,serial 9,R2"])
    expect run_command("settle scans out one.csv")
      == refusal("every record of sheet 7 is dropped or given another serial")

    write_decisions("one.csv", ["2,7,,serial 9,R1", "3,8,,serial 10,R1"])
    expect run_command("settle scans out one.csv") == refusal(
      `"one.csv": line 3: only a record whose scanned serial is repeated can be given another`
    )
    expect not io.exists("out")
  })
}

test "settle refuses what read does, and needs a file of decisions" with scenarios {
  with_tool(() => {
    write_scans([samples.abc()])
    write_file("empty", "")
    write_decisions("one.csv", [])
    expect run_command("settle empty out one.csv") == refusal("the file of scans is empty")
    expect run_command("settle scans out one.csv absent")
      == refusal("\"absent\": no such file or folder")
    for rest in ["", "one.csv --expect 0", "one.csv --expect 1 --expect 1"] {
      expect run_command("settle scans out {rest}").exit_code == 2
    }

    expect not io.exists("out")
    expect run_command("settle scans out one.csv")
      == CommandResult { stdout: settle_totals(final: 1) }
    expect run_command("settle scans out one.csv") == refusal("\"out\": it already exists")
  })
}

test "whatever fails, a settlement is whole or absent" with scenarios {
  with_tool(() => {
    write_scans([samples.abc(), samples.abc(), samples.seven_unclear()])
    write_decisions("one.csv", ["1,1001,,drop,R1"])
    check_all_or_nothing("settle scans out one.csv")
  })
}

test "two settlements into one folder never mix" with scenarios {
  with_tool(() => {
    write_scans([samples.abc(), samples.abc()])
    write_decisions("one.csv", ["1,1001,,drop,R1"])
    write_decisions("two.csv", ["2,1001,,drop,R2"])
    check_concurrent("settle scans out one.csv", "settle scans out two.csv", busy: ["busy"])
  })
}

data Vote { question: model.Index, word: model.Index, reviewer: model.Index }

// A sheet, and what the reviewers try to decide about it and any damage before it.
data Reviewed {
  form: model.Form,
  is_clear: Bool,
  is_dropped_if_rescanned: Bool,
  serial_if_rescanned: model.Index?,
  follows_damage: Bool,
  is_worked_through: Bool,
  votes: [Vote?; 3],
}

fn Vote.line(self, record: Size, sheet: Str) -> Line {
  Line {
    record: "{record}",
    sheet,
    question: "{@question + 1}",
    decision: ["A", "B", "blank", "multiple", "C", "H", "drop", "drop"][@word],
    reviewer: ["R2", "R10", "ann"][@reviewer % 3],
  }
}

// Half of these serials are among the four that are scanned.
fn Vote.correction(self, record: Size, sheet: Str) -> Line {
  Line { ..@line(record, sheet), decision: "serial {@word}" }
}

fn table_cells(path: Str) -> List<List<Text>> {
  table_lines(path).map(line => line.split(',').map(cell => "{cell}"))
}

// Saves and reads the scans, which share four serials, and returns the decisions to try on them.
fn read_reviewed(sheets: [Reviewed]) -> (Tables, List<Line>) {
  var file = List<u8>(), lines = List<Line>(), letters = Map<Text, Text>(), record = 0
  for at, sheet in sheets {
    votes = sheet.votes.filter_map(vote => vote)
    if sheet.follows_damage {
      record += 1
      file.push('?')
      lines.append(votes.map(vote => vote.line(record, "")))
    }

    record += 1
    var form = model.Form { ..sheet.form, serial: sheet.form.serial % 4 }
    if sheet.is_clear {
      marked = model.Question { paper: 2, mark: (0, 0), stray: none }
      form = model.Form {
        ..form,
        pencil: 50,
        fate: :upright,
        lost_rows: [],
        questions: [marked; 8],
      }
    }

    is_rescanned = sheets[at + 1..].any(later => later.form.serial % 4 == form.serial)
    if is_rescanned and sheet.is_dropped_if_rescanned {
      lines.push(Line {
        record: "{record}",
        sheet: "{form.serial}",
        question: "",
        decision: "drop",
        reviewer: "R3",
      })
    }

    file.append(Legacy.pack(form.scan()))
    letters["{record}"] = "ABCDEFGH"[..form.choices]
    lines.append(votes.map(vote => vote.line(record, "{form.serial}")))
    if is_rescanned and sheet.serial_if_rescanned is some(word) {
      lines.append(votes.map(vote => Vote { ..vote, word }.correction(record, "{form.serial}")))
    }

    if sheet.is_worked_through {
      for question in 0..8 {
        vote = Vote { question, word: (record + question) % 4, reviewer: question }
        lines.push(vote.line(record, "{form.serial}"))
      }
    }
  }

  write_file("scans", file)
  (read_tables(letters), lines)
}

fn read_tables(take letters: Map<Text, Text>) -> Tables {
  _ = run_command("read scans first")
  Tables {
    answers: table_cells("first/answers.csv"),
    queue: table_cells("first/review.csv"),
    sheets: table_cells("first/sheets.csv"),
    letters,
  }
}

fn expect_settled(folder: Str, files: Str, modeled: settle_model.Results?) {
  outcome = run_command("settle scans {folder} {files}")
  if modeled is some(expected) {
    exit_code: u8 = if expected.queue.is_empty() and not expected.finals.is_empty() { 0 } else { 1 }
    expect outcome == CommandResult { exit_code, stdout: expected.totals() }
    expect table_lines("{folder}/final.csv") == expected.finals
    expect table_lines("{folder}/review.csv") == expected.queue
    expect table_lines("{folder}/dropped.csv") == expected.dropped
    expect table_lines("{folder}/serials.csv") == expected.serials
  } else {
    expect outcome.exit_code == 2 and outcome.stdout == "" and not io.exists("./{folder}")
  }
}

// Answers each question that was left in the folder's queue, as the next round's reviewer would.
fn expect_workable(folder: Str, files: Str) {
  if not io.exists("./{folder}") { return }

  questions = table_cells("{folder}/review.csv").filter(cells => cells[2] != "")
  write_decisions("next.csv", questions.map(cells => "{cells[..3].join(",")},A,R9"))
  expect run_command("settle scans next {files} next.csv").stderr == "" and io.exists("next")
}

test "settle agrees with the plain model, however the decisions are ordered or repeated" (
  sheets: [Reviewed; 4],
  seed: u64,
) with scenarios {
  with_tool(() => {
    (tables, tried) = read_reviewed(sheets)
    lines = tried.filter(line => tables.allows(line))
    texts = lines.map(line => line.text())
    write_decisions("all.csv", texts)
    expect_settled("plain", "all.csv", tables.settle(lines))
    expect_workable("plain", "all.csv")

    var mixed = texts + texts[..texts.size / 2], rng = random.new(seed)
    rng.shuffle(edit mixed)
    write_decisions("one.csv", mixed[..mixed.size / 2])
    write_decisions("two.csv", mixed[mixed.size / 2..])
    expect_settled("mixed", "two.csv one.csv two.csv", tables.settle(lines))
  })
}

test "settle refuses just the decisions that the model does" (
  sheets: [Reviewed; 3],
  votes: [(Vote, model.Index); 4],
) with scenarios {
  with_tool(() => {
    (tables, _) = read_reviewed(sheets)
    for at, (vote, record) in votes {
      // The first is given a serial that may be wrong.
      row = tables.sheets.get(if at == 0 { 0 } else { record - 1 })
      line = vote.line(record, row.map(cells => cells[1]) else "")
      write_decisions("one.csv", [line.text()])
      expect_settled("out{at}", "one.csv", tables.settle([line]))

      // The first vote's two corrections agree, and the others' may not.
      pair = [vote, votes[0].0].map(said => said.correction(record, line.sheet))
      write_decisions("two.csv", pair.map(said => said.text()))
      expect_settled("corrected{at}", "two.csv", tables.settle(pair))
    }
  })
}

test "each mix of drops and corrections on two pairs agrees with the model" with scenarios {
  with_tool(() => {
    write_scans([
      samples.seven_cba(),
      samples.eight_abc(),
      samples.seven_abc(),
      samples.eight_cab(),
    ])
    tables = read_tables(Map())
    var lines = List<Line>()
    for row in tables.sheets {
      decision = each("", "drop", "serial 7", "serial 9")
      if decision != "" {
        lines.push(Line {
          record: row[0],
          sheet: row[1],
          question: "",
          decision,
          reviewer: "R{row[0]}",
        })
      }
    }

    write_decisions("one.csv", lines.map(line => line.text()))
    expect_settled("out", "one.csv", tables.settle(lines))
  })
}

test "each mix of drops and corrections beside a clear sheet leaves a queue that can be worked"
    with scenarios {
  with_tool(() => {
    write_scans([
      samples.seven_abc(),
      samples.seven_cba(),
      samples.seven_unclear(),
      samples.nine_bbc(),
    ])
    words = ["", "drop", "serial 7", "serial 9", "serial 10"]
    write_decisions("one.csv", ["1,7,,{words[each(0..5)]},R1", "2,7,,{words[each(0..5)]},R2"])
    _ = run_command("settle scans out one.csv")
    expect_workable("out", "one.csv")
  })
}
