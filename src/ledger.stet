// Files each decision under its record, and works out which serial each record has after the drops
// and the corrections. It goes by the serials alone, so it's done before any sheet is read.
import ./decisions { Decision, InvalidDecision, Problem }
import ./records

pub data NoRecordLeft { serial: u32 }

pub NoRecordLeft is Shown {
  fn text(self) -> LogLine {
    "every record of sheet {@serial} is dropped or given another serial"
  }
}

pub data CorrectionsDiffer { record: Int }

pub CorrectionsDiffer is Shown {
  fn text(self) -> LogLine { "record {@record} is given two different serials" }
}

pub data SerialTaken { record: Int, serial: u32 }

pub SerialTaken is Shown {
  fn text(self) -> LogLine {
    "record {@record} can't be given serial {@serial}, which another record was scanned with"
  }
}

// Each list has an item for each record number, from 1 on.
pub type Ledger {
  pub readonly scanned: List<u32?>,  // none for damage
  pub readonly current: List<u32?>,  // as corrected, and none for damage or a dropped record
  pub readonly by_record: List<List<Decision>>,
  pub readonly repeated: Set<u32>,        // among the scanned serials
  pub readonly still_repeated: Set<u32>,  // among the current ones
}
  claim @by_record.size == @scanned.size and @current == current_serials(@scanned, @by_record)
  claim every serial: u32 { @repeated.has(serial) == (@scanned.count_of(serial) > 1) }
  claim every serial: u32 {
    @still_repeated.has(serial) == (@current.count_of(serial) > 1)
  }

  // **No correction makes a repeat of a record whose scanned serial was its alone.**
  claim every at, found in @current {
    if found is some(serial) and @still_repeated.has(serial) {
      @scanned[at] is some(own) and @repeated.has(own)
    }
  }

pub spec fn is_dropped(given: [Decision]) -> Bool {
  any decision in given { decision.ruling is :drop }
}

pub spec fn corrections_agree(given: [Decision]) -> Bool {
  every one in given {
    every other in given {
      if one.ruling is :serial(said) and other.ruling is :serial(also) { said == also }
    }
  }
}

pub spec fn correction_in(given: [Decision]) -> u32? {
  first = try given.first_where(decision => decision.ruling is :serial(_))
  if first.ruling is :serial(said) { said } else { none }
}

spec fn serial_after(scanned: u32?, given: [Decision]) -> u32? {
  if is_dropped(given) { none } else { correction_in(given) else scanned }
}

// The serials as corrected, with a none for each record that's dropped.
spec fn current_serials(scanned: [u32?], by_record: [List<Decision>]) -> [u32?] {
  range_list(0, scanned.size).map(at => {
    if at < by_record.size { serial_after(scanned[at], by_record[at]) } else { scanned[at] }
  })
}

// Whether the record is undropped, and corrected to a serial that only others were scanned with.
spec fn takes_a_serial(scanned: u32?, given: [Decision], serials: [u32?]) -> Bool {
  not is_dropped(given)
    and correction_in(given) is some(said)
    and scanned != said
    and serials.has(said)
}

spec fn fits_record(decision: Decision, serials: [u32?]) -> Bool {
  1 <= decision.record <= serials.size and match serials[decision.record - 1] {
    some(serial) => decision.serial == Int(serial)
      and if decision.ruling is :drop | :serial(_) { serials.count_of(serial) > 1 }
    none => decision.serial is none and decision.ruling is :drop
  }
}

pub fn Ledger.new(take scanned: List<u32?>, take given: List<Decision>) -> Ledger {
  // **Each record gets all of its own decisions, and no other record's.**
  claim if succeeds {
    result.scanned == old scanned and every at, own in result.by_record {
      own == (old given).filter(decision => decision.record == at + 1)
    }
  }

  claim (fails InvalidDecision)
    == any decision in old given { not fits_record(decision, old scanned) }

  claim if succeeds {
    every own in result.by_record { corrections_agree(own) }
  }

  // **No candidate's sheet is lost to drops or corrections.**
  claim if succeeds {
    every serial: u32 {
      if result.scanned.has(serial) {
        any at, own in result.scanned { own == serial and result.current[at] == serial }
      }
    }
  }

  // A correction is refused for taking another record's scanned serial only if it does, and none
  // that does is let through.
  claim if succeeds {
    every at, own in result.by_record {
      not takes_a_serial(result.scanned[at], own, result.scanned)
    }
  }

  claim if fails SerialTaken(_) {
    any at, own in old scanned {
      takes_a_serial(own, (old given).filter(decision => decision.record == at + 1), old scanned)
    }
  }

  repeated = records.repeated_among(scanned)

  // Decisions can be wrong in several ways at once, and only the first refusal is reported. So the
  // order of these four decides the message: a line that doesn't fit its record, a record with two
  // corrections, a serial with no record left, and last a serial that's taken.
  by_record = group_by_record(given, scanned, repeated)
  refuse_differing_corrections(by_record)
  current = apply_drops_and_corrections(scanned, by_record)
  refuse_lost_serials(scanned, current)
  refuse_taken_serials(scanned, current)

  prove every at, found in current {
    if found is not none and found != scanned[at] { scanned[at] is some(own) and repeated.has(own) }
  }

  prove every serial: u32 {
    if scanned.has(serial) { current.count_of(serial) <= scanned.count_of(serial) }
  }

  Ledger { scanned, current, by_record, repeated, still_repeated: records.repeated_among(current) }
}

// Refuses any decision that doesn't fit the record that it names.
fn group_by_record(
  take given: List<Decision>,
  serials: [u32?],
  repeated: Set<u32>,
) -> List<List<Decision>> {
  proved require every serial: u32 { repeated.has(serial) == (serials.count_of(serial) > 1) }

  claim succeeds == every decision in old given { fits_record(decision, serials) }
  claim if succeeds {
    result.size == serials.size and every at, own in result {
      own == (old given).filter(decision => decision.record == at + 1)
    }
  }

  var by_record = List.filled(serials.size, List<Decision>())
  for done, decision in take given {
    invariant every earlier in (old given)[..done] { fits_record(earlier, serials) }
    invariant by_record.size == serials.size
    invariant every at, own in by_record {
      own == (old given)[..done].filter(earlier => earlier.record == at + 1)
    }

    if mismatch(decision, serials, repeated) is some(problem) {
      fail InvalidDecision { origin: decision.origin, problem }
    }

    by_record[decision.record - 1].push(decision)
  }

  by_record
}

// An answer's question and letter can't be checked until its sheet is read.
fn mismatch(decision: Decision, serials: [u32?], repeated: Set<u32>) -> Problem? {
  if not 1 <= decision.record <= serials.size { return :no_such_record }

  found = serials[decision.record - 1]
  if decision.serial != found.map(serial => Int(serial)) { return :wrong_sheet }

  match decision.ruling {
    :drop if found is some(serial) and not repeated.has(serial) => :cannot_drop
    :serial(_) if not (found is some(serial) and repeated.has(serial)) => :cannot_correct
    :answer(_, _) if found is none => :not_in_review
    else => none
  }
}

fn refuse_differing_corrections(by_record: [List<Decision>]) {
  claim succeeds == every own in by_record { corrections_agree(own) }

  if by_record.find_where(own => has_two_corrections(own)) is some(at) {
    fail CorrectionsDiffer { record: at + 1 }
  }
}

fn has_two_corrections(given: [Decision]) -> Bool {
  claim result == not corrections_agree(given)

  first = correction(given) else return false
  given.any(decision => decision.ruling is :serial(serial) and serial != first)
}

fn apply_drops_and_corrections(scanned: [u32?], by_record: [List<Decision>]) -> List<u32?> {
  proved require by_record.size == scanned.size

  claim result == current_serials(scanned, by_record)

  List.filled_by(scanned.size, at => {
    if has_drop(by_record[at]) { none } else { correction(by_record[at]) else scanned[at] }
  })
}

// A record that's corrected to a serial can't stand in for those that were scanned with it.
fn refuse_lost_serials(scanned: [u32?], current: [u32?]) {
  proved require current.size == scanned.size

  claim if succeeds {
    every serial: u32 {
      if scanned.has(serial) {
        any at, own in scanned { own == serial and current[at] == serial }
      }
    }
  }

  var kept = Set<u32>()
  for at, found in current {
    invariant every serial: u32 {
      if kept.has(serial) {
        any done in 0..at { scanned[done] == serial and current[done] == serial }
      }
    }

    if found is some(serial) and found == scanned[at] { kept.add(serial) }
  }

  for found in scanned {
    if found is some(serial) and not kept.has(serial) { fail NoRecordLeft { serial } }
  }
}

fn refuse_taken_serials(scanned: [u32?], current: [u32?]) {
  proved require current.size == scanned.size

  claim fails == any at, found in current {
    found is not none and found != scanned[at] and scanned.has(found)
  }

  in_use = Set.of(scanned)
  for at, found in current {
    if found is some(serial) and found != scanned[at] and in_use.has(found) {
      fail SerialTaken { record: at + 1, serial }
    }
  }
}

pub fn has_drop(given: [Decision]) -> Bool {
  claim result == is_dropped(given)

  given.any(decision => decision.ruling is :drop)
}

// Returns the serial that a record's decisions give it. A Ledger has none that give it two.
pub fn correction(given: [Decision]) -> u32? {
  claim result == correction_in(given)

  for decision in given {
    if decision.ruling is :serial(serial) { return serial }
  }

  none
}
