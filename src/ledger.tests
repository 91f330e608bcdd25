import ./samples { decision }

const in_file: List<u32?> = [7, none, 0, 7, 7]

test "a serial is repeated until only one of its records is left" {
  first = decision(1, 7, :drop)
  damage = decision(2, none, :drop)
  one = Ledger.new(in_file, [first, damage, first])
  expect one.by_record == [[first, first], [damage], [], [], []]
  expect one.current == [none, none, 0, 7, 7]
  expect one.still_repeated.keys() == [7]

  two = Ledger.new(in_file, [decision(5, 7, :drop), first])
  expect two.repeated.keys() == [7] and two.still_repeated.is_empty()
}

test "a serial's last record can't be dropped" {
  drops = [1, 4, 5].map(record => decision(record, 7, :drop))
  expect Ledger.new(in_file, drops) fails NoRecordLeft { serial: 7 }
}

test "a decision has to name a record and its serial" {
  expect Ledger.new(in_file, [decision(each(0, 6), 7, :drop)]) fails InvalidDecision {
    problem: :no_such_record,
    ..,
  }

  for wrong in [decision(1, 0, :drop), decision(2, 0, :drop), decision(3, none, :drop)] {
    expect Ledger.new(in_file, [wrong]) fails InvalidDecision { problem: :wrong_sheet, .. }
  }
}

test "a sheet with its own serial can't be dropped, and damage can't be answered" {
  expect Ledger.new(in_file, [decision(3, 0, :drop)]) fails InvalidDecision {
    problem: :cannot_drop,
    ..,
  }

  expect Ledger.new(in_file, [decision(2, none, :answer(1, :blank))]) fails InvalidDecision {
    problem: :not_in_review,
    ..,
  }
}

test "a corrected record leaves its scanned serial, and shares its new one" {
  moved = decision(1, 7, :serial(9))
  expect Ledger.new(in_file, [moved, moved]).still_repeated.keys() == [7]
  expect Ledger.new(in_file, [moved, decision(4, 7, :serial(10))]).still_repeated.is_empty()

  taken = u32(each(7, 9))
  clash = decision(4, 7, :serial(taken))
  expect Ledger.new(in_file, [moved, clash]).still_repeated.keys() == [taken]
  expect Ledger.new(in_file, [moved, clash, decision(4, 7, :drop)]).still_repeated.is_empty()
}

test "only a dropped record can be given a serial that others were scanned with" {
  given = [decision(1, 7, :serial(9)), decision(4, 7, :serial(0))]
  expect Ledger.new(in_file + each([], [0]), given) fails SerialTaken { record: 4, serial: 0 }
  expect Ledger.new(in_file, given + [decision(4, 7, :drop)]).still_repeated.is_empty()
}

test "neither damage nor a sheet with its own serial can be corrected" {
  for wrong in [decision(2, none, :serial(9)), decision(3, 0, :serial(9))] {
    expect Ledger.new(in_file, [decision(1, 7, :serial(0)), wrong]) fails InvalidDecision {
      problem: :cannot_correct,
      ..,
    }
  }
}

test "a record can't be given two serials, even if it's dropped" {
  given = [decision(4, 7, :serial(9)), decision(4, 7, :serial(each(7, 10))), decision(4, 7, :drop)]
  expect Ledger.new(in_file, given[..each(2, 3)]) fails CorrectionsDiffer { record: 4 }
}

test "a serial has to be kept by a record that was scanned with it" {
  pairs: List<u32?> = [7, 7, 8, 8]
  moved = [decision(1, 7, :serial(9)), decision(3, 8, :serial(7))]
  expect Ledger.new(pairs, [moved[0], decision(2, 7, :serial(7))]) succeeds
  expect Ledger.new(pairs, moved + [decision(2, 7, :serial(7))]) fails SerialTaken { record: 3, .. }
  expect Ledger.new(pairs, moved + [decision(2, 7, each(:drop, :serial(10)))]) fails NoRecordLeft {
    serial: 7,
  }
}

test "of several mistakes, the kind decides which is reported, and not the place" {
  pairs: List<u32?> = [7, 7, 8, 8, 9, 9]
  given = [
    decision(1, 7, :serial(9)),
    decision(3, 8, :drop),
    decision(4, 8, :drop),
    decision(5, 9, :serial(10)),
    decision(5, 9, :serial(11)),
    decision(7, 9, :drop),
  ]

  expect Ledger.new(pairs, given) fails InvalidDecision { problem: :no_such_record, .. }
  expect Ledger.new(pairs, given[..5]) fails CorrectionsDiffer { record: 5 }
  expect Ledger.new(pairs, given[..3]) fails NoRecordLeft { serial: 8 }
  expect Ledger.new(pairs, given[..1]) fails SerialTaken { record: 1, serial: 9 }
}
