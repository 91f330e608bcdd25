// Settles one sheet's questions. `given` is always the decisions for that sheet's record, and
// questions count from 1.
import ./decisions { Decision, InvalidDecision, Problem }
import ./review { Verdict }
import ./scan { Answer, ChoiceCount }

pub type Outcome = stands(Answer) | decided(Answer) | open | disputed

// Returns none if the question is still open.
pub fn Outcome.answer(self) -> Answer? {
  match self {
    :stands(answer) | :decided(answer) => answer
    :open | :disputed => none
  }
}

// `read` sends every question of a repeated serial to review, so `was_repeated` ignores the drops.
pub fn check(given: [Decision], verdicts: [Verdict], choices: ChoiceCount, was_repeated: Bool) {
  for decision in given {
    if mismatch(decision, verdicts, choices, was_repeated) is some(problem) {
      fail InvalidDecision { origin: decision.origin, problem }
    }
  }
}

fn mismatch(
  decision: Decision,
  verdicts: [Verdict],
  choices: ChoiceCount,
  was_repeated: Bool,
) -> Problem? {
  :answer(question, answer) = decision.ruling else return none
  if not 1 <= question <= verdicts.size { return :not_in_review }
  if not was_repeated and verdicts[question - 1].accepted() is not none { return :not_in_review }
  if answer is :single(choice) and choice >= choices { :bad_decision } else { none }
}

// The verdict has `repeated_serial` only if another undropped record has its serial.
pub fn outcome(verdict: Verdict, question: Int, given: [Decision]) -> Outcome {
  var agreed: Answer? = none
  for decision in given {
    answer = decision.answer_to(question) else continue
    if agreed is some(earlier) and earlier != answer { return :disputed }
    agreed = answer
  }

  if verdict.reasons.has(:repeated_serial) { return :open }
  if agreed is some(answer) { return :decided(answer) }
  if verdict.accepted() is some(answer) { :stands(answer) } else { :open }
}

pub fn answered_by(given: [Decision], question: Int) -> List<Text> {
  reviewers(given, decision => decision.answer_to(question) is not none)
}

pub fn dropped_by(given: [Decision]) -> List<Text> {
  reviewers(given, decision => decision.ruling is :drop)
}

// Once each, in byte order.
fn reviewers(given: [Decision], is_wanted: fn(Decision) -> Bool) -> List<Text> {
  var names = List<Text>()
  for decision in given {
    if is_wanted(decision) { names.push(decision.reviewer) }
  }

  names.sort()
  names.dedup()
  names
}
