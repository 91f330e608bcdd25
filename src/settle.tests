import ./samples { compared, decision, seven_unclear }

fn says(question: Int, answer: Answer, reviewer: decisions.Reviewer = "R1") -> Decision {
  decision(1, 7, :answer(question, answer), reviewer)
}

test "an undecided question stands, unless it has a reason for review" {
  verdicts = compared(seven_unclear()).verdicts
  expect outcome(verdicts[1], 2, [says(3, :blank)]) == :stands(:single(1))
  expect outcome(verdicts[2], 3, [says(2, :blank)]) == :open
}

test "decisions that agree settle a question, whatever the readers made of it" {
  question = each(2, 3)
  given = [says(question, :multiple), says(question, :multiple, "R2")]
  expect outcome(compared(seven_unclear()).verdicts[question - 1], question, given[..each(1, 2)])
    == :decided(:multiple)

  repeated = compared(seven_unclear(), is_repeated: true).verdicts
  expect outcome(repeated[question - 1], question, given) == :open
}

test "one decision that differs is a dispute, wherever it comes" {
  var given = List.filled(3, says(3, :blank))
  given[each(0..3)] = says(3, :single(2))
  verdicts = compared(seven_unclear(), is_repeated: each(false, true)).verdicts
  expect outcome(verdicts[2], 3, given) == :disputed
}

test "an answer has to be on the form, and for a question that read sends to review" {
  verdicts = compared(seven_unclear()).verdicts
  expect check([says(3, :single(2))], verdicts, 3, was_repeated: false) succeeds
  expect check([says(2, :blank)], verdicts, 3, was_repeated: true) succeeds
  expect check([says(2, :blank)], verdicts, 3, was_repeated: false) fails InvalidDecision {
    problem: :not_in_review,
    ..,
  }

  expect check([says(each(0, 4), :blank)], verdicts, 3, was_repeated: true) fails InvalidDecision {
    problem: :not_in_review,
    ..,
  }

  expect check([says(3, :single(3))], verdicts, 3, was_repeated: false) fails InvalidDecision {
    problem: :bad_decision,
    ..,
  }
}

test "a decision's reviewers are named once each, in byte order" {
  given = [
    says(3, :blank, "Émile"),
    says(3, :blank, "R2"),
    says(3, :blank, "ann"),
    says(2, :blank, "Bo"),
    decision(1, 7, :drop, "Cy"),
    decision(1, 7, :serial(9), "Di"),
    says(3, :blank, "R10"),
    says(3, :blank, "R2"),
  ]

  expect answered_by(given, 3) == ["R10", "R2", "ann", "Émile"]
  expect dropped_by(given) == ["Cy"]
  expect corrected_by(given) == ["Di"]
}
