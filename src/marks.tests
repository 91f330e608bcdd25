import ./samples

fn pencil_of(questions: [List<Darkness>]) -> Pencil {
  Pencil.measure(samples.upright(questions).rows)
}

fn sure(answer: Answer) -> Judgment { Judgment { answer, doubt: none } }

const firm = Pencil { paper: 3, strength: 40, darkest: 44, marked_rows: 10 }

test "the shades change at 6 above the paper, and at 40% and 65% of the pencil" {
  expect [0, 8, 9, 18, 19, 28, 29, 63].map(darkness => firm.shade(Darkness(darkness)))
    == [:empty, :empty, :erasure, :erasure, :unclear, :unclear, :mark, :mark]
}

test "each kind of row is judged" {
  expect firm.judge([3, 44, 2, 4], []) == sure(:single(1))
  expect firm.judge([3, 5, 2, 4], []) == sure(:blank)
  expect firm.judge([18, 3, 18, 44], []) == sure(:single(3))
  expect firm.judge([44, 3, 44, 4], []) == Judgment { answer: :multiple, doubt: :multiple_marks }
  expect firm.judge([44, 3, 22, 4], []) == Judgment { answer: :single(0), doubt: :unclear_mark }
  expect firm.judge([3, 3, 22, 4], []) == Judgment { answer: :blank, doubt: :unclear_mark }
  expect firm.judge([3, 3, 12, 4], []) == Judgment { answer: :blank, doubt: :lone_erasure }
}

test "a row with several doubts gets the gravest" {
  expect Pencil { ..firm, marked_rows: 2 }.judge([44, 44, 22, 12], []).doubt == :unknown_pencil
  expect firm.judge([44, 44, 22, 12], []).doubt == :multiple_marks
  expect firm.judge([3, 3, 22, 12], []).doubt == :unclear_mark
}

test "the same darkness is a mark in a light pencil, and an erasure in a heavy one" {
  light = pencil_of([[22, 2, 2], [2, 23, 2], [2, 2, 21]])
  heavy = pencil_of([[60, 2, 2], [2, 61, 2], [2, 22, 59]])
  expect light.shade(22) == :mark and heavy.shade(22) == :erasure
}

test "a blot doesn't set the pencil's strength, and nor do rows that were only erased" {
  expect pencil_of([[22, 2], [2, 22], [2, 63]])
    == Pencil { paper: 2, strength: 20, darkest: 63, marked_rows: 3 }
  expect pencil_of([[12, 2], [2, 12], [2, 12], [50, 2], [2, 50], [2, 7]])
    == Pencil { paper: 2, strength: 48, darkest: 50, marked_rows: 5 }
}

test "the paper and the pencil are quartiles, whatever order the rows come in" {
  rows: List<List<Darkness>> = [[50, 1], [4, 30], [60, 3], [0, 20], [40, 2]]
  expect pencil_of(each(rows, rows.reversed()))
    == Pencil { paper: 2, strength: 48, darkest: 60, marked_rows: 5 }
}

test "with a faint pencil or too few marks, even a blank row is doubtful" {
  expect pencil_of([[17, 2], [2, 17], [17, 2]]).judge([2, 2], []) == sure(:blank)

  sheets: List<List<List<Darkness>>> = [
    [[16, 2], [2, 16], [16, 2]],
    [[50, 2], [2, 50], [2, 2]],
    [[2, 2], [2, 2], [2, 2]],
    [[50, 50], [50, 50], [50, 50]],
  ]

  expect pencil_of(sheets[each(0..4)]).judge([2, 2], []).doubt == :unknown_pencil
}

test "the pencil is unknown if its usual mark is under 65% of the darkest" {
  expect pencil_of([[28, 2], [2, 28], [2, 42]]).judge([28, 2], []) == sure(:single(0))
  expect pencil_of([[28, 2], [2, 28], [2, each(43, 63)]]).judge([28, 2], [])
    == Judgment { answer: :single(0), doubt: :unknown_pencil }
}

test "a row is doubtful if a bubble is 6 or more lighter than the sheet's paper" {
  grey = Pencil { ..firm, paper: 20, darkest: 60 }
  expect grey.judge([15, 25, 20], []) == sure(:blank)
  expect grey.judge([14, 25, 20], []) == Judgment { answer: :blank, doubt: :uneven_paper }
  expect grey.judge([14, 25, 60], []) == Judgment { answer: :single(2), doubt: :uneven_paper }
}

test "a choice may be a streak if it's visible in each of five or more rows read" {
  rows = List<List<Darkness>?>.filled(4, [44, 9, 9]) + [none]
  expect firm.find_streaks(rows, 3) == []
  expect firm.find_streaks(rows + [[9, 44, 8]], 3) == [0, 1]
}

test "a streak is the last of the doubts, and is only about the choice that's marked" {
  expect firm.judge([44, 9, 3], [0, 1]) == Judgment { answer: :single(0), doubt: :may_be_streak }
  expect firm.judge([44, 9, 3], [1]) == sure(:single(0))
  expect firm.judge([44, 22, 3], [0, 1]).doubt == :unclear_mark
}

type Paper = Int where 0 <= it <= 15
type Strength = Int where 20 <= it <= 44
type Column = Int where 0 <= it < 4
type Wobble = Int where 0 <= it <= 2
data Response { chosen: Column, erased: Column?, wobble: Wobble }

test "a tidy candidate is read without doubt, on any paper and with any pencil" (
  paper: Paper,
  strength: Strength,
  first: [Response; 3],
  more: List<Response>,
) {
  responses = copy first[..] + more.first_items(197)
  questions = responses.map(response => {
    var bubbles = List.filled(4, Darkness(paper + response.wobble))
    if response.erased is some(erased) { bubbles[erased] = Darkness(paper + strength / 4) }
    bubbles[response.chosen] = Darkness(paper + strength + response.wobble)
    bubbles
  })

  pencil = pencil_of(questions)
  expect questions.map(bubbles => pencil.judge(bubbles, []))
    == responses.map(response => sure(:single(response.chosen)))
}
