// Files each decision under its record, and works out which serials are left after the drops and
// the corrections.
import ./decisions { Decision, InvalidDecision, Problem }
import ./records

pub data NoRecordLeft { serial: u32 }

pub NoRecordLeft is Shown {
  fn text(self) -> LogLine {
    "every record of sheet {@serial} is dropped or given another serial"
  }
}

pub data CorrectionsDiffer { record: Int }

pub CorrectionsDiffer is Shown {
  fn text(self) -> LogLine { "record {@record} is given two different serials" }
}

pub data SerialTaken { record: Int, serial: u32 }

pub SerialTaken is Shown {
  fn text(self) -> LogLine {
    "record {@record} can't be given serial {@serial}, which another record was scanned with"
  }
}

// Each list has an item for each record number, from 1 on. Damage has no serial.
pub type Ledger {
  pub readonly serials: List<u32?>,
  pub readonly by_record: List<List<Decision>>,
  pub readonly repeated: Set<u32>,
  pub readonly still_repeated: Set<u32>,  // among the records that aren't dropped, as corrected
}
  claim @by_record.size == @serials.size
  claim every serial: u32 { @repeated.has(serial) == (@serials.count_of(serial) > 1) }
  claim every serial: u32 {
    @still_repeated.has(serial) == (undropped(@serials, @by_record).count_of(serial) > 1)
  }

  // **No correction makes a repeat of a record whose scanned serial was its alone.**
  claim every at, left in undropped(@serials, @by_record) {
    if left is some(serial) and @still_repeated.has(serial) {
      @serials[at] is some(scanned) and @repeated.has(scanned)
    }
  }

pub spec fn is_dropped(given: [Decision]) -> Bool {
  any decision in given { decision.ruling is :drop }
}

pub spec fn corrections_agree(given: [Decision]) -> Bool {
  every one in given {
    every other in given {
      if one.ruling is :serial(said) and other.ruling is :serial(also) { said == also }
    }
  }
}

pub spec fn correction_in(given: [Decision]) -> u32? {
  first = try given.first_where(decision => decision.ruling is :serial(_))
  if first.ruling is :serial(said) { said } else { none }
}

spec fn serial_after(scanned: u32?, given: [Decision]) -> u32? {
  if is_dropped(given) { none } else { correction_in(given) else scanned }
}

// The serials as corrected, with a none for each record that's dropped.
pub spec fn undropped(serials: [u32?], by_record: [List<Decision>]) -> [u32?] {
  range_list(0, serials.size).map(at => {
    if at < by_record.size { serial_after(serials[at], by_record[at]) } else { serials[at] }
  })
}

// Whether the record is undropped, and corrected to a serial that only others were scanned with.
spec fn takes_a_serial(scanned: u32?, given: [Decision], serials: [u32?]) -> Bool {
  not is_dropped(given)
    and correction_in(given) is some(said)
    and scanned != said
    and serials.has(said)
}

spec fn fits_record(decision: Decision, serials: [u32?]) -> Bool {
  1 <= decision.record <= serials.size and match serials[decision.record - 1] {
    some(serial) => decision.serial == Int(serial)
      and if decision.ruling is :drop | :serial(_) { serials.count_of(serial) > 1 }
    none => decision.serial is none and decision.ruling is :drop
  }
}

pub fn Ledger.new(take serials: List<u32?>, take given: List<Decision>) -> Ledger {
  // **Each record gets all of its own decisions, and no other record's.**
  claim if succeeds {
    result.serials == old serials and every at, own in result.by_record {
      own == (old given).filter(decision => decision.record == at + 1)
    }
  }

  claim (fails InvalidDecision)
    == any decision in old given { not fits_record(decision, old serials) }

  claim if succeeds {
    every own in result.by_record { corrections_agree(own) }
  }

  // **No candidate's sheet is lost to drops or corrections.**
  claim if succeeds {
    every serial: u32 {
      if result.serials.has(serial) {
        any at, scanned in result.serials {
          scanned == serial and undropped(result.serials, result.by_record)[at] == serial
        }
      }
    }
  }

  // A correction is refused for taking another record's scanned serial only if it does, and none
  // that does is let through.
  claim if succeeds {
    every at, own in result.by_record {
      not takes_a_serial(result.serials[at], own, result.serials)
    }
  }

  claim if fails SerialTaken(_) {
    any at, scanned in old serials {
      takes_a_serial(
        scanned,
        (old given).filter(decision => decision.record == at + 1),
        old serials,
      )
    }
  }

  repeated = records.repeated_among(serials)
  by_record = group(given, serials, repeated)
  if by_record.find_where(own => has_two_corrections(own)) is some(at) {
    fail CorrectionsDiffer { record: at + 1 }
  }

  left = List.filled_by(serials.size, at => serial_left(serials[at], by_record[at]))
  prove left == undropped(serials, by_record)

  // A record that's corrected to a serial can't stand in for those that were scanned with it.
  unchanged = List.filled_by(left.size, at => if left[at] == serials[at] { left[at] } else { none })
  kept = Set.of(known(unchanged))
  if known(serials).first_where(serial => not kept.has(serial)) is some(serial) {
    fail NoRecordLeft { serial }
  }

  // By now, `kept` has every scanned serial.
  for at, found in left {
    if found is some(serial) and found != serials[at] and kept.has(serial) {
      fail SerialTaken { record: at + 1, serial }
    }
  }

  prove every at, found in left {
    if found is not none and found != serials[at] {
      serials[at] is some(scanned) and repeated.has(scanned)
    }
  }

  prove every serial: u32 {
    if serials.has(serial) { left.count_of(serial) <= serials.count_of(serial) }
  } by {
    gains_no_record(serial, serials, left)
  }

  Ledger { serials, by_record, repeated, still_repeated: records.repeated_among(left) }
}

proof fn gains_no_record(serial: u32, serials: [u32?], left: [u32?]) {
  require left.size == serials.size
  require every at, found in left {
    if found == serial { serials[at] == serial }
  }

  claim left.count_of(serial) <= serials.count_of(serial)

  if left.size > 0 {
    gains_no_record(serial, serials[..left.size - 1], left[..left.size - 1])
  }
}

fn known(serials: [u32?]) -> List<u32> {
  claim every serial: u32 { result.count_of(serial) == serials.count_of(serial) }
  claim every serial: u32 { result.has(serial) == serials.has(serial) }

  serials.filter_map(serial => serial)
}

fn group(take given: List<Decision>, serials: [u32?], repeated: Set<u32>) -> List<List<Decision>> {
  proved require every serial: u32 { repeated.has(serial) == (serials.count_of(serial) > 1) }

  claim succeeds == every decision in old given { fits_record(decision, serials) }
  claim if succeeds {
    result.size == serials.size and every at, own in result {
      own == (old given).filter(decision => decision.record == at + 1)
    }
  }

  var by_record = List.filled(serials.size, List<Decision>())
  for done, decision in take given {
    invariant every earlier in (old given)[..done] { fits_record(earlier, serials) }
    invariant by_record.size == serials.size
    invariant every at, own in by_record {
      own == (old given)[..done].filter(earlier => earlier.record == at + 1)
    }

    if mismatch(decision, serials, repeated) is some(problem) {
      fail InvalidDecision { origin: decision.origin, problem }
    }

    by_record[decision.record - 1].push(decision)
  }

  by_record
}

pub fn has_drop(given: [Decision]) -> Bool {
  claim result == is_dropped(given)

  given.any(decision => decision.ruling is :drop)
}

// Returns the serial that a record's decisions give it. A Ledger has none that give it two.
pub fn correction(given: [Decision]) -> u32? {
  claim result == correction_in(given)

  for decision in given {
    if decision.ruling is :serial(serial) { return serial }
  }

  none
}

fn has_two_corrections(given: [Decision]) -> Bool {
  claim result == not corrections_agree(given)

  first = correction(given) else return false
  given.any(decision => decision.ruling is :serial(serial) and serial != first)
}

fn serial_left(scanned: u32?, given: [Decision]) -> u32? {
  if has_drop(given) { none } else { correction(given) else scanned }
}

// An answer's question and letter can't be checked until its sheet is read.
fn mismatch(decision: Decision, serials: [u32?], repeated: Set<u32>) -> Problem? {
  if not 1 <= decision.record <= serials.size { return :no_such_record }

  found = serials[decision.record - 1]
  if decision.serial != found.map(serial => Int(serial)) { return :wrong_sheet }

  match decision.ruling {
    :drop if found is some(serial) and not repeated.has(serial) => :cannot_drop
    :serial(_) if not (found is some(serial) and repeated.has(serial)) => :cannot_correct
    :answer(_, _) if found is none => :not_in_review
    else => none
  }
}
