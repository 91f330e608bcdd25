// Files each decision under its record, and works out which serials are left after the drops.
import ./decisions { Decision, InvalidDecision, Problem }
import ./records

pub data NoRecordLeft { serial: u32 }

pub NoRecordLeft is Shown {
  fn text(self) -> LogLine { "every record of sheet {@serial} is dropped" }
}

// Each list has an item for each record number, from 1 on. Damage has no serial.
pub type Ledger {
  pub readonly serials: List<u32?>,
  pub readonly by_record: List<List<Decision>>,
  pub readonly repeated: Set<u32>,
  pub readonly still_repeated: Set<u32>,  // among the records that aren't dropped
}

pub fn Ledger.new(take serials: List<u32?>, take given: List<Decision>) -> Ledger {
  repeated = records.repeated_among(serials.filter_map(serial => serial))
  var by_record = List.filled(serials.size, List<Decision>())
  for decision in take given {
    if mismatch(decision, serials, repeated) is some(problem) {
      fail InvalidDecision { origin: decision.origin, problem }
    }

    by_record[decision.record - 1].push(decision)
  }

  kept = List
    .filled_by(serials.size, at => if has_drop(by_record[at]) { none } else { serials[at] })
    .filter_map(serial => serial)

  left = Set.of(kept)
  for found in serials {
    if found is some(serial) and not left.has(serial) { fail NoRecordLeft { serial } }
  }

  Ledger { serials, by_record, repeated, still_repeated: records.repeated_among(kept) }
}

pub fn has_drop(given: [Decision]) -> Bool { given.any(decision => decision.ruling is :drop) }

// An answer's question and letter can't be checked until its sheet is read.
fn mismatch(decision: Decision, serials: [u32?], repeated: Set<u32>) -> Problem? {
  if not 1 <= decision.record <= serials.size { return :no_such_record }

  found = serials[decision.record - 1]
  if decision.serial != found.map(serial => Int(serial)) { return :wrong_sheet }

  match decision.ruling {
    :drop if found is some(serial) and not repeated.has(serial) => :cannot_drop
    :answer(_, _) if found is none => :not_in_review
    else => none
  }
}
