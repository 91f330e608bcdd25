// Says what becomes of each of one sheet's questions, and who decided it. `given` is always the
// decisions that the ledger filed under that sheet's record, and questions count from 1.
import ./decisions { Decision, InvalidDecision, Problem }
import ./ledger
import ./review { Verdict }
import ./scan { Answer, ChoiceCount }

pub type Outcome = stands(Answer) | decided(Answer) | open | disputed

// Returns none if the question is still open.
pub fn Outcome.answer(self) -> Answer? {
  match self {
    :stands(answer) | :decided(answer) => answer
    :open | :disputed => none
  }
}

// Whether some decision answers that question, and does so with `answer`.
spec fn gives(given: [Decision], question: Int, answer: Answer) -> Bool {
  any decision in given {
    decision.ruling is :answer(asked, said) and asked == question and said == answer
  }
}

spec fn is_for(decision: Decision, question: Int) -> Bool {
  decision.ruling is :answer(asked, _) and asked == question
}

spec fn is_disputed(given: [Decision], question: Int) -> Bool {
  any one in given {
    any other in given {
      is_for(one, question) and is_for(other, question) and one.ruling != other.ruling
    }
  }
}

spec fn is_outcome_of(found: Outcome, verdict: Verdict, question: Int, given: [Decision]) -> Bool {
  is_decided = any decision in given { is_for(decision, question) }
  is_repeated = verdict.reasons.has(:repeated_serial)
  match found {
    :stands(answer) => not is_decided and verdict.reasons.size == 0 and verdict.new_answer == answer
    :decided(answer) =>
      gives(given, question, answer) and not is_disputed(given, question) and not is_repeated
    :open => not is_disputed(given, question)
      and (is_repeated or (not is_decided and verdict.reasons.size > 0))
    :disputed => is_disputed(given, question)
  }
}

pub spec fn is_open(verdict: Verdict, question: Int, given: [Decision]) -> Bool {
  verdict.reasons.has(:repeated_serial)
    or is_disputed(given, question)
    or (verdict.reasons.size > 0 and not any decision in given { is_for(decision, question) })
}

// Whether it's both readers' undoubted answer or a reviewer's, and no decision contradicts it.
pub spec fn may_be_final(
  answer: Answer,
  verdict: Verdict,
  question: Int,
  given: [Decision],
) -> Bool {
  is_undoubted =
    verdict.reasons.size == 0 and verdict.new_answer == answer and verdict.old_answer == answer
  (is_undoubted or gives(given, question, answer)) and every decision in given {
    if decision.ruling is :answer(asked, said) and asked == question { said == answer }
  }
}

pub spec fn takes_an_answer(verdict: Verdict, was_repeated: Bool) -> Bool {
  was_repeated or verdict.reasons.size > 0
}

// `read` sends every question of a repeated serial to review, so `was_repeated` goes by the
// scanned serials. It stays true after a drop or a correction has cleared the verdicts' reason.
pub fn check(given: [Decision], verdicts: [Verdict], choices: ChoiceCount, was_repeated: Bool) {
  // The ledger lets no correction make a new repeat, so `read` gave all of these reasons too.
  proved require was_repeated
    or every verdict in verdicts { not verdict.reasons.has(:repeated_serial) }

  claim succeeds == every decision in given {
    if decision.ruling is :answer(question, answer) {
      1 <= question <= verdicts.size
        and takes_an_answer(verdicts[question - 1], was_repeated)
        and if answer is :single(choice) { choice < choices }
    }
  }

  for decision in given {
    if mismatch(decision, verdicts, choices, was_repeated) is some(problem) {
      fail InvalidDecision { origin: decision.origin, problem }
    }
  }
}

fn mismatch(
  decision: Decision,
  verdicts: [Verdict],
  choices: ChoiceCount,
  was_repeated: Bool,
) -> Problem? {
  :answer(question, answer) = decision.ruling else return none
  if not 1 <= question <= verdicts.size { return :not_in_review }
  if not was_repeated and verdicts[question - 1].reasons.is_empty() { return :not_in_review }
  if answer is :single(choice) and choice >= choices { :bad_decision } else { none }
}

// The verdict has `repeated_serial` only if another undropped record has its serial, as corrected.
pub fn outcome(verdict: Verdict, question: Int, given: [Decision]) -> Outcome {
  claim is_outcome_of(result, verdict, question, given)
  claim (result.answer() is none) == is_open(verdict, question, given)

  // **No answer is made up, or given against a reviewer's decision.**
  claim if result.answer() is some(answer) { may_be_final(answer, verdict, question, given) }

  var agreed: Answer? = none
  for at, decision in given {
    invariant if agreed is some(earlier) { gives(given, question, earlier) }
    invariant every done in given[..at] {
      if done.ruling is :answer(asked, said) and asked == question { agreed == said }
    }

    answer = decision.answer_to(question) else continue
    if agreed is some(earlier) and earlier != answer { return :disputed }
    agreed = answer
  }

  if verdict.reasons.has(:repeated_serial) { return :open }
  if agreed is some(answer) { return :decided(answer) }
  if verdict.accepted() is some(answer) { :stands(answer) } else { :open }
}

pub fn answered_by(given: [Decision], question: Int) -> List<Text> {
  claim result.strictly_sorted((a, b) => a < b)
  claim every name: Text {
    result.has(name)
      == any decision in given { is_for(decision, question) and decision.reviewer == name }
  }

  reviewers(given, decision => decision.answer_to(question) is not none)
}

pub fn dropped_by(given: [Decision]) -> List<Text> {
  claim result.strictly_sorted((a, b) => a < b)
  claim every name: Text {
    result.has(name)
      == any decision in given { decision.ruling is :drop and decision.reviewer == name }
  }

  reviewers(given, decision => decision.ruling is :drop)
}

pub fn corrected_by(given: [Decision]) -> List<Text> {
  claim result.strictly_sorted((a, b) => a < b)
  claim every name: Text {
    result.has(name)
      == any decision in given { decision.ruling is :serial(_) and decision.reviewer == name }
  }

  reviewers(given, decision => decision.ruling is :serial(_))
}

// Once each, in byte order.
fn reviewers(given: [Decision], is_wanted: fn(Decision) -> Bool) -> List<Text> {
  var names = List<Text>()
  for decision in given {
    if is_wanted(decision) { names.push(decision.reviewer) }
  }

  names.sort()
  names.dedup()
  names
}

// Whether each of the decisions is among the others, wherever it was written.
spec fn are_among(given: [Decision], others: [Decision]) -> Bool {
  every one in given {
    any other in others {
      one.ruling == other.ruling and one.reviewer == other.reviewer
    }
  }
}

// **Reordering or repeating a record's decisions changes no outcome, and no list of names.**
pub proof fn order_and_repeats_are_ignored(
  verdict: Verdict,
  question: Int,
  given: [Decision],
  mixed: [Decision],
) {
  require are_among(given, mixed) and are_among(mixed, given)

  claim outcome(verdict, question, given) == outcome(verdict, question, mixed)
  claim answered_by(given, question) == answered_by(mixed, question)
  claim dropped_by(given) == dropped_by(mixed)

  if answered_by(given, question) returns names and answered_by(mixed, question) returns others {
    same_names(names, others)
  }

  if dropped_by(given) returns names and dropped_by(mixed) returns others {
    same_names(names, others)
  }
}

// **Nor does it change a record's correction, or who made it.**
pub proof fn order_and_repeats_change_no_correction(given: [Decision], mixed: [Decision]) {
  require are_among(given, mixed) and are_among(mixed, given)

  claim ledger.corrections_agree(given) == ledger.corrections_agree(mixed)
  claim if ledger.corrections_agree(given) { ledger.correction(given) == ledger.correction(mixed) }
  claim corrected_by(given) == corrected_by(mixed)

  if corrected_by(given) returns names and corrected_by(mixed) returns others {
    same_names(names, others)
  }
}

proof fn same_names(names: [Text], others: [Text]) {
  require names.strictly_sorted((a, b) => a < b) and others.strictly_sorted((a, b) => a < b)
  require every name: Text { names.has(name) == others.has(name) }

  claim names == others
}
