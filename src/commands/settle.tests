// `settle` on cases that are written by hand. settle_drawn.tests has the generated ones.
import io
import server/scenarios {
  CommandResult, check_all_or_nothing, check_concurrent, read_file, run_command, write_file,
}
import ../legacy { Legacy }
import ../samples
import ./tool { refusal, settle_totals, table_lines, with_tool, write_decisions, write_scans }

test "settle takes a spreadsheet's copy of the queue" with scenarios {
  with_tool(() => {
    write_scans([samples.seven_unclear(), samples.eight_cab()])
    header = "record,sheet,question,reasons,new_reader,old_reader,darkness,erased,decision,reviewer"
    line = `1,7,3,unclear_mark changed,blank,C,7 4 34,, c ,"Room 4, desk 2"`
    write_file("room4.csv", "\u{feff}{header}\r\n{line}\r\n")
    expect run_command("settle scans out room4.csv --expect 2")
      == CommandResult { stdout: "{settle_totals(final: 2, decided: 1)}sheets expected: 2\n" }
    expect table_lines("out/final.csv") == [
      "1,7,1,A,A,",
      "1,7,2,B,B,",
      `1,7,3,C,C,"Room 4, desk 2"`,
      "2,8,1,C,C,",
      "2,8,2,A,A,",
      "2,8,3,B,B,",
    ]
    expect table_lines("out/review.csv") == [] and table_lines("out/dropped.csv") == []
    expect read_file("out/serials.csv") == "record,sheet,new_serial,decided_by\n"
  })
}

test "a file that's appended to a copy of the queue is refused, so its dissent isn't lost"
    with scenarios {
  with_tool(() => {
    write_scans([samples.seven_unclear()])
    write_file(
      "one.csv",
      """
        record,sheet,question,reasons,new_reader,old_reader,darkness,erased,decision,reviewer
        1,7,3,unclear_mark changed,blank,C,7 4 34,,C,R1
        {each("", "\u{feff}")}record,sheet,question,decision,reviewer
        1,7,3,B,R2

        """,
    )
    expect run_command("settle scans out one.csv")
      == refusal(`"one.csv": line 3: that's a second header, so give each file separately`)
    expect not io.exists("out")
  })
}

test "a dissent with one comma too many is refused, but empty extra cells aren't" with scenarios {
  with_tool(() => {
    write_scans([samples.seven_unclear()])
    write_decisions("one.csv", ["1,7,3,A,R1", "1,7,3,,B,R2"])
    expect run_command("settle scans out one.csv")
      == refusal(`"one.csv": line 3: there are more cells than the header has`)
    expect not io.exists("out")

    header = "record,sheet,question,decision,reviewer,note"
    write_file("two.csv", "{header}\n1,7,3\n1,7,3,,R2,decision\n,,,,,,, ,\n1,7,3,C,R1,, ,\n")
    expect run_command("settle scans out two.csv")
      == CommandResult { stdout: settle_totals(final: 1, decided: 1) }
  })
}

test "a disputed or undecided question keeps its whole sheet open" with scenarios {
  with_tool(() => {
    write_scans([
      samples.seven_unclear(),
      samples.scanned(8, 382, [(202, [32, 9, 4]), (244, [9, 52, 6]), (287, [4, 8, 55])]),
      samples.scanned(9, 375, [(202, [55, 8, 9]), (280, [5, 5, 52])]),
    ])

    write_decisions("one.csv", ["1,7,3,C,R2", "2,8,1,A,R2", "3,9,1,A,R2", "3,9,2,,", "1,7,3,C,R2"])
    header = "reviewer,decision,note,question,sheet,record"
    write_file("two.csv", "{header}\nR1,blank,rubbed out,1,8,2\nR1,c,,3,7,1\n")
    stdout = settle_totals(final: 1, open: 2, decided: 1, left: 3, disputed: 1)
    expect run_command("settle scans out one.csv two.csv") == CommandResult { exit_code: 1, stdout }
    expect table_lines("out/final.csv") == ["1,7,1,A,A,", "1,7,2,B,B,", "1,7,3,C,C,R1;R2"]
    expect table_lines("out/review.csv") == [
      "2,8,1,unclear_mark changed disputed,blank,A,32 9 4,",
      "3,9,2,missing_row,,C,,",
      "3,9,3,unknown_pencil changed,C,blank,5 5 52,",
    ]
  })
}

test "a person settles what may be a streak, either way" with scenarios {
  with_tool(() => {
    write_scans([samples.seven_streaked()])
    write_decisions("one.csv", ["1,7,1,A,R1", "1,7,2,C,R1", "1,7,6,blank,R1"])
    expect run_command("settle scans out one.csv")
      == CommandResult { stdout: settle_totals(final: 1, decided: 3) }
  })
}

test "a bad scan is mended by appending a fresh one and dropping the first" with scenarios {
  with_tool(() => {
    torn = samples.scanned(7, 382, [(193, [52, 5, 5]), (286, [6, 4, 58])])
    write_scans([torn, samples.eight_cab(), samples.seven_unclear()])
    write_decisions("one.csv", ["1,7,2,A,R1", "1,7,1,DROP,R2", "3,7,3,multiple,R2"])
    stdout = "{settle_totals(final: 2, dropped: 1, decided: 1)}sheets expected: 2\n"
    expect run_command("settle scans out one.csv --expect 2") == CommandResult { stdout }
    expect table_lines("out/dropped.csv") == ["1,7,R2"]
  })
}

test "a question that was in review only for its serial can still be decided after the drop"
    with scenarios {
  with_tool(() => {
    write_scans([samples.seven_abc(), samples.seven_aba()])
    write_decisions("one.csv", ["1,7,,drop,R1", "2,7,3,C,R1"])
    expect run_command("settle scans out one.csv").exit_code == 0
    expect table_lines("out/final.csv") == ["2,7,1,A,A,", "2,7,2,B,B,", "2,7,3,C,A,R1"]

    write_decisions("two.csv", ["2,7,3,A,R2"])
    expect run_command("settle scans again one.csv two.csv").exit_code == 1
    expect table_lines("again/review.csv") == ["2,7,3,disputed,A,A,54 9 4,"]
  })
}

test "the record that's left after a drop stays open while it's disputed" with scenarios {
  with_tool(() => {
    write_scans([samples.seven_abc(), samples.seven_aba()])
    write_decisions("one.csv", ["1,7,,drop,R1", "2,7,2,B,R1", "2,7,3,C,R1", "2,7,3,A,R2"])
    stdout = settle_totals(final: 0, open: 1, dropped: 1, left: 1, disputed: 1)
    expect run_command("settle scans out one.csv") == CommandResult { exit_code: 1, stdout }
  })
}

test "two undropped records of a serial stay open, decided or not" with scenarios {
  with_tool(() => {
    write_scans([samples.seven_abc(), samples.seven_abc(), samples.seven_aba()])
    write_decisions("one.csv", ["1,7,,drop,R1", "2,7,1,A,R1", "2,7,2,B,R1", "2,7,3,C,R1"])
    expect run_command("settle scans out one.csv") == CommandResult {
      exit_code: 1,
      stdout: settle_totals(final: 0, open: 2, dropped: 1, left: 6),
    }
  })
}

test "dropped damage isn't one of the sheets expected" with scenarios {
  with_tool(() => {
    cut = Legacy.pack(samples.nine_bbc())
    write_file("scans", concat([
      Legacy.pack(samples.seven_abc()),
      cut[..13],
      Legacy.pack(samples.eight_cab()),
    ]))
    write_decisions("one.csv", ["2,,,drop,R1"])
    count = each(1..=3)
    expect run_command("settle scans out one.csv --expect {count}") == CommandResult {
      exit_code: if count == 2 { 0 } else { 1 },
      stdout: "{settle_totals(final: 2, dropped: 1)}sheets expected: {count}\n",
    }
  })
}

test "each run of damage has its own number, and is dropped or left by itself" with scenarios {
  with_tool(() => {
    write_file("scans", concat([
      "??",
      Legacy.pack(samples.seven_abc()),
      Legacy.pack(samples.nine_bbc())[..13],
      "OMR1",
      Legacy.pack(samples.eight_unclear()),
    ]))
    write_decisions("one.csv", ["1,,,drop,R1", "4,8,3,C,R2"])
    stdout = settle_totals(final: 2, dropped: 1, decided: 1, left: 1)
    expect run_command("settle scans out one.csv") == CommandResult { exit_code: 1, stdout }
    expect table_lines("out/review.csv") == ["3,,,damaged_record,,,,"]
  })
}

test "settle exits with 1 if no sheet is final, though no line is left" with scenarios {
  with_tool(() => {
    write_file("scans", "not a record")
    write_decisions("one.csv", ["1,,,drop,R1"])
    expect run_command("settle scans out one.csv")
      == CommandResult { exit_code: 1, stdout: settle_totals(final: 0, dropped: 1) }
    expect table_lines("out/dropped.csv") == ["1,,R1"]
  })
}

test "dropping every record of a serial is refused, even from two files" with scenarios {
  with_tool(() => {
    write_scans([samples.seven_abc(), samples.eight_cab(), samples.seven_aba()])
    write_decisions("one.csv", ["1,7,,drop,R1"])
    write_decisions("two.csv", ["3,7,,drop,R2"])
    expect run_command("settle scans out one.csv two.csv")
      == refusal("every record of sheet 7 is dropped or given another serial")
    expect not io.exists("out")
  })
}

test "an answer that read accepted can't be decided" with scenarios {
  with_tool(() => {
    write_scans([samples.seven_unclear(), samples.eight_cab()])
    write_decisions("one.csv", ["1,7,3,C,R1", "1,7,2,A,R1"])
    expect run_command("settle scans out one.csv")
      == refusal(`"one.csv": line 3: that isn't a question that was sent to review`)
    expect not io.exists("out")
  })
}

test "a decision with another record's serial is refused" with scenarios {
  with_tool(() => {
    write_scans([samples.seven_unclear(), samples.eight_unclear()])
    write_decisions("one.csv", ["1,7,3,C,R1", "2,8,3,,", "2,7,3,C,R1"])
    expect run_command("settle scans out one.csv")
      == refusal(`"one.csv": line 4: the sheet must be the record's serial, or empty for damage`)
    expect not io.exists("out")
  })
}

test "a letter that's off the form is refused, even for a dropped record" with scenarios {
  with_tool(() => {
    write_scans([samples.seven_abc(), samples.seven_aba()])
    write_decisions("one.csv", ["2,7,,drop,R1"])
    write_decisions("two.csv", ["2,7,1,D,R1"])
    expect run_command("settle scans out one.csv two.csv") == refusal(
      `"two.csv": line 2: a decision is a letter on the record's form, blank, multiple, drop or serial N`
    )

    write_decisions("both.csv", ["2,7,,drop,R1", "2,7,1,D,R1"])
    expect run_command("settle scans out both.csv") == refusal(
      `"both.csv": line 3: a decision is a letter on the record's form, blank, multiple, drop or serial N`
    )
    expect not io.exists("out")
  })
}

test "a name that a spreadsheet would run is refused" with scenarios {
  with_tool(() => {
    write_scans([samples.seven_unclear()])
    write_decisions("one.csv", ["1,7,3,C,R=1", "1,7,3,C, =R2"])
    expect run_command("settle scans out one.csv")
      == refusal(`"one.csv": line 3: a reviewer's name can't contain ; or start with =, +, - or @`)
    expect not io.exists("out")
  })
}

test "a sheet whose raw values differ is final only once a person has answered it all"
    with scenarios {
  with_tool(() => {
    write_scans([samples.seven_abc()])
    write_decisions("one.csv", ["1,7,1,A,R1", "1,7,2,B,R1"])
    write_decisions("two.csv", ["1,7,3,A,R2"])
    Legacy.read.answer_next(none)
    expect run_command("settle scans half one.csv").stdout
      == settle_totals(final: 0, open: 1, left: 1)

    Legacy.read.answer_next(none)
    expect run_command("settle scans out one.csv two.csv").exit_code == 0
    expect table_lines("out/final.csv") == ["1,7,1,A,,R1", "1,7,2,B,,R1", "1,7,3,A,,R2"]
  })
}

test "a correction makes both sheets final, and decisions keep the scanned serial" with scenarios {
  with_tool(() => {
    write_scans([samples.seven_cba(), samples.seven_unclear()])
    write_decisions("one.csv", ["2,7,1,serial 9,R2"])
    expect run_command("settle scans out one.csv")
      == CommandResult { exit_code: 1, stdout: settle_totals(final: 1, open: 1, left: 1) }
    expect table_lines("out/review.csv") == ["2,7,3,unclear_mark changed,blank,C,7 4 34,"]
    expect table_lines("out/serials.csv") == ["2,7,9,R2"]

    write_decisions("two.csv", ["2,7,3,C,R1", "2,7,, SERIAL 009 ,R1"])
    expect run_command("settle scans out2 one.csv two.csv --expect 2")
      == CommandResult { stdout: "{settle_totals(final: 2, decided: 1)}sheets expected: 2\n" }
    expect table_lines("out2/final.csv")
      == ["1,7,1,C,C,", "1,7,2,B,B,", "1,7,3,A,A,", "2,9,1,A,A,", "2,9,2,B,B,", "2,9,3,C,C,R1"]
    expect table_lines("out2/serials.csv") == ["2,7,9,R1;R2"]
  })
}

test "a drop sets a correction aside, and the records that are left still share a serial"
    with scenarios {
  with_tool(() => {
    write_scans([
      samples.seven_cba(),
      samples.seven_abc(),
      samples.seven_unclear(),
      samples.seven_abc(),
    ])
    write_decisions("one.csv", ["1,7,,serial 4294967295,R-1", "2,7,,serial 0,R-1", "2,7,,drop,R2"])
    expect run_command("settle scans out one.csv") == CommandResult {
      exit_code: 1,
      stdout: settle_totals(final: 1, open: 2, dropped: 1, left: 6),
    }

    expect table_lines("out/final.csv")[0] == "1,4294967295,1,C,C,"
    expect table_lines("out/dropped.csv") == ["2,7,R2"]
    expect table_lines("out/serials.csv") == ["1,7,4294967295,R-1"]
  })
}

test "two records that are corrected to one new serial both stay open" with scenarios {
  with_tool(() => {
    write_scans([
      samples.seven_abc(),
      samples.seven_cba(),
      samples.nine_bbc(),
      samples.eight_abc(),
      samples.answered(8, "CBA"),
      samples.answered(8, "CBA"),
    ])
    write_decisions("one.csv", [
      "2,7,,serial 9,R1",
      "2,7,,drop,R1",
      "4,8,,serial 8,R1",
      "5,8,,serial 10,R1",
      "6,8,,serial 10,R2",
      "6,8,1,C,R2",
    ])
    expect run_command("settle scans out one.csv") == CommandResult {
      exit_code: 1,
      stdout: settle_totals(final: 3, open: 2, dropped: 1, left: 6),
    }

    expect table_lines("out/review.csv")[2..4]
      == ["5,8,3,repeated_serial,A,A,55 5 5,", "6,8,1,repeated_serial,C,C,5 5 55,"]
  })
}

test "a correction to another record's scanned serial is refused" with scenarios {
  with_tool(() => {
    write_scans([samples.seven_abc(), samples.seven_cba(), samples.nine_bbc()])
    write_decisions("one.csv", ["2,7,,serial 9,R1"])
    expect run_command("settle scans out one.csv")
      == refusal("record 2 can't be given serial 9, which another record was scanned with")
    expect not io.exists("out")
  })
}

test "a serial with no record left is reported before one that's taken" with scenarios {
  with_tool(() => {
    write_scans([samples.seven_abc(), samples.seven_aba(), samples.nine_bbc()])
    write_decisions("one.csv", ["1,7,,drop,R1", "2,7,,serial 9,R2"])
    expect run_command("settle scans out one.csv")
      == refusal("every record of sheet 7 is dropped or given another serial")
  })
}

test "corrections that aren't allowed make no folder" with scenarios {
  with_tool(() => {
    write_scans([samples.seven_cba(), samples.seven_abc(), samples.eight_abc()])
    write_decisions("one.csv", ["2,7,,serial 9,R1"])
    write_decisions("two.csv", ["2,7,,serial 10,R2"])
    expect run_command("settle scans out one.csv two.csv")
      == refusal("record 2 is given two different serials")

    write_decisions("one.csv", ["1,7,,drop,R1", "2,7,,serial 9,R2"])
    expect run_command("settle scans out one.csv")
      == refusal("every record of sheet 7 is dropped or given another serial")

    write_decisions("one.csv", ["2,7,,serial 9,R1", "3,8,,serial 10,R1"])
    expect run_command("settle scans out one.csv") == refusal(
      `"one.csv": line 3: only a record whose scanned serial is repeated can be given another`
    )
    expect not io.exists("out")
  })
}

test "settle refuses what read does, and needs a file of decisions" with scenarios {
  with_tool(() => {
    write_scans([samples.abc()])
    write_file("empty", "")
    write_decisions("one.csv", [])
    expect run_command("settle empty out one.csv") == refusal("the file of scans is empty")
    expect run_command("settle scans out one.csv absent")
      == refusal("\"absent\": no such file or folder")
    for rest in ["", "one.csv --expect 0", "one.csv --expect 1 --expect 1"] {
      expect run_command("settle scans out {rest}").exit_code == 2
    }

    expect not io.exists("out")
    expect run_command("settle scans out one.csv")
      == CommandResult { stdout: settle_totals(final: 1) }
    expect run_command("settle scans out one.csv") == refusal("\"out\": it already exists")
  })
}

test "whatever fails, a settlement is whole or absent" with scenarios {
  with_tool(() => {
    write_scans([samples.abc(), samples.abc(), samples.seven_unclear()])
    write_decisions("one.csv", ["1,1001,,drop,R1"])
    check_all_or_nothing("settle scans out one.csv")
  })
}

test "two settlements into one folder never mix" with scenarios {
  with_tool(() => {
    write_scans([samples.abc(), samples.abc()])
    write_decisions("one.csv", ["1,1001,,drop,R1"])
    write_decisions("two.csv", ["2,1001,,drop,R2"])
    check_concurrent("settle scans out one.csv", "settle scans out two.csv", busy: ["busy"])
  })
}
