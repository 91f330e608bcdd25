import ./samples { decision }

const in_file: List<u32?> = [7, none, 0, 7, 7]

test "a serial is repeated until only one of its records is left" {
  first = decision(1, 7, :drop)
  damage = decision(2, none, :drop)
  one = Ledger.new(in_file, [first, damage, first])
  expect one.by_record == [[first, first], [damage], [], [], []]
  expect one.still_repeated.keys() == [7]

  two = Ledger.new(in_file, [decision(5, 7, :drop), first])
  expect two.repeated.keys() == [7] and two.still_repeated.is_empty()
}

test "a serial's last record can't be dropped" {
  drops = [1, 4, 5].map(record => decision(record, 7, :drop))
  expect Ledger.new(in_file, drops) fails NoRecordLeft { serial: 7 }
}

test "a decision has to name a record and its serial" {
  expect Ledger.new(in_file, [decision(each(0, 6), 7, :drop)]) fails InvalidDecision {
    problem: :no_such_record,
    ..,
  }

  for wrong in [decision(1, 0, :drop), decision(2, 0, :drop), decision(3, none, :drop)] {
    expect Ledger.new(in_file, [wrong]) fails InvalidDecision { problem: :wrong_sheet, .. }
  }
}

test "a sheet with its own serial can't be dropped, and damage can't be answered" {
  expect Ledger.new(in_file, [decision(3, 0, :drop)]) fails InvalidDecision {
    problem: :cannot_drop,
    ..,
  }

  expect Ledger.new(in_file, [decision(2, none, :answer(1, :blank))]) fails InvalidDecision {
    problem: :not_in_review,
    ..,
  }
}
