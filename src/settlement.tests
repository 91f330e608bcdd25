import ./samples { compared, decision }

fn mixed_batch() -> Settlement {
  var results = Settlement.new()
  results.add_dropped(8, [decision(1, 8, :answer(1, :blank)), decision(1, 8, :drop, "R2")])
  results.add_sheet(7, 7, compared(samples.seven_unclear()), [
    decision(2, 7, :answer(3, :multiple), "Room 4, desk 2"),
    decision(2, 7, :answer(3, :multiple)),
  ])

  results.add_damage()
  results.add_sheet(8, 8, compared(samples.eight_cab()), [
    decision(4, 8, :answer(1, :blank)),
    decision(4, 8, :answer(2, :blank)),
    decision(4, 8, :answer(2, :multiple)),
  ])

  results.add_dropped(none, [decision(5, none, :drop)])
  results
}

test "only a sheet with no open question is final" {
  var results = mixed_batch()
  expect results.take_finals() == """
    record,sheet,question,answer,old_reader,decided_by
    2,7,1,A,A,
    2,7,2,B,B,
    2,7,3,multiple,C,"R1;Room 4, desk 2"

    """
}

test "the queue has just the open questions and the damage that's left" {
  var results = mixed_batch()
  expect results.take_queue() == """
    record,sheet,question,reasons,new_reader,old_reader,darkness,erased
    3,,,damaged_record,,,,
    4,8,2,disputed,A,A,58 5 8,

    """
}

test "dropped records are listed, and damage is never counted as a sheet" {
  var results = mixed_batch()
  expect results.take_dropped() == "record,sheet,decided_by\n1,8,R2\n5,,R1\n"
  expect results.totals == Totals {
    final_sheets: 1,
    open_sheets: 1,
    dropped: 2,
    decided: 1,
    lines_left: 2,
    disputed: 1,
  }
}
