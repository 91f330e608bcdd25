import ./samples { compared }

fn mixed_batch() -> Report {
  sheet = samples.upright([[45, 2, 14], [2, 45, 3], [3, 2, 2], [2, 3, 45], [45, 2, 22], [2, 2, 45]])
  torn = samples.without_row(sheet, 3)
  var report = Report.new()
  report.add_sheet(0, 37, torn, compared(torn))
  report.add_damage(37, 5)

  short = Scan { ..samples.upright([[45, 2]]), serial: 7, length: 0 }
  report.add_sheet(42, 21, short, review.compare(short, none, is_repeated: false))
  report
}

test "every question has a line, and one that's in review has no answer" {
  var report = mixed_batch()
  expect report.take_answers() == """
    record,sheet,question,answer,new_reader,old_reader,darkness,erased
    1,1001,1,A,A,A,45 2 14,C
    1,1001,2,B,B,B,2 45 3,
    1,1001,3,blank,blank,blank,3 2 2,
    1,1001,4,review,,A,,
    1,1001,5,review,A,C,45 2 22,
    1,1001,6,review,C,blank,2 2 45,
    3,7,1,review,,,,

    """
}

test "the queue gives every reason, and has the damaged records" {
  var report = mixed_batch()
  expect report.take_queue() == """
    record,sheet,question,reasons,new_reader,old_reader,darkness,erased
    1,1001,4,missing_row,,A,,
    1,1001,5,unclear_mark changed,A,C,45 2 22,
    1,1001,6,changed,C,blank,2 2 45,
    2,,,damaged_record,,,,
    3,7,1,raw_values_differ wrong_length,,,,

    """
}

test "every record has a line, and is counted" {
  var report = mixed_batch()
  expect report.take_sheets() == """
    record,sheet,offset,bytes,state,raw_values,missing_rows,paper,pencil,changed,to_review
    1,1001,0,37,upright,same,1,2,43,2,3
    2,,37,5,damaged_record,,,,,,
    3,7,42,21,wrong_length,different,,,,0,1

    """
  expect report.totals
    == Totals { sheets: 2, accepted: 3, to_review: 4, changed: 2, raw_mismatches: 1, damaged: 1 }
}

test "the last of eight choices, several erasures and a double mark are spelled out" {
  sheet = samples.upright([
    [12, 2, 2, 2, 2, 2, 13, 45],
    [2, 2, 2, 2, 45, 45, 2, 2],
    [2, 2, 2, 2, 2, 2, 2, 12],
  ])

  var report = Report.new()
  report.add_sheet(0, 41, sheet, compared(sheet))
  expect report.take_answers().lines()[1..] == [
    "1,1001,1,H,H,H,12 2 2 2 2 2 13 45,AG",
    "1,1001,2,review,multiple,multiple,2 2 2 2 45 45 2 2,",
    "1,1001,3,review,blank,blank,2 2 2 2 2 2 2 12,H",
  ]
}
