import ./samples { abbc, compared, old_reading }
import ./scan { Darkness }

fn reasons(scan: Scan) -> List<List<Reason>> {
  compared(scan).verdicts.map(verdict => verdict.reasons)
}

fn accepted(scan: Scan) -> List<Answer?> {
  compared(scan).verdicts.map(verdict => verdict.accepted())
}

test "answers that both readers agree on stand" {
  comparison = compared(abbc())
  expect comparison.raw_values_match
  expect comparison.verdicts.map(verdict => verdict.accepted())
    == [:single(0), :single(1), :single(1), :single(2)]
}

test "light marks that the old reader missed are proposed, and go to review" {
  verdict = compared(abbc(darkness: 22)).verdicts[0]
  expect verdict == Verdict { new_answer: :single(0), old_answer: :blank, reasons: [:changed] }
  expect verdict.accepted() is none
}

test "an erasure that the old reader took for a second mark goes to review" {
  scan = samples.upright([[62, 10, 10], [10, 62, 10], [29, 10, 62]])
  expect compared(scan).verdicts[2]
    == Verdict { new_answer: :single(2), old_answer: :multiple, reasons: [:changed] }
}

test "erasures aren't accepted as answers, however many rows hold only an erasure" {
  answered = List<List<Darkness>>.filled(3, [62, 10, 10])
  erased = List<List<Darkness>>.filled(each(1, 6, 7, 197), [10, 29, 10])
  expect not accepted(samples.upright(answered + erased)).has(:single(1))
}

test "a light mark isn't overlooked on the clean part of a sheet that's mostly grey" {
  grey = List<List<Darkness>>.filled(5, [38, 20, 20])
  clean: List<Darkness> = [each(2, 32), 25, 2]

  // At 32, A is visible in every row, and so may be a streak.
  on_grey: Answer? = if clean[0] == 32 { none } else { :single(0) }
  expect accepted(samples.upright(grey + [clean])) == List.filled(5, on_grey) + [none]
}

test "a doubt goes to review even if the readers agree" {
  var scan = abbc()
  scan.rows[0].bubbles[1] = 22
  scan.rows[1].bubbles[0] = 45
  expect reasons(scan) == [[:doubtful(:unclear_mark)], [:doubtful(:multiple_marks)], [], []]
}

test "a doubt doesn't hide a change, or that the raw values differ" {
  var scan = abbc(darkness: 62)
  scan.rows[0].bubbles[1] = 30
  expect reasons(scan)[0] == [:doubtful(:unclear_mark), :changed]
  expect compare(scan, none, is_repeated: false).verdicts[0].reasons
    == [:raw_values_differ, :doubtful(:unclear_mark)]
}

test "what the old reader shifted or read backward goes to review" {
  expect reasons(samples.without_row(abbc(), 1)) == [[], [:missing_row], [:changed], [:changed]]
  expect reasons(samples.reversed(samples.upright([[45, 2, 3], [2, 45, 3], [45, 3, 2]])))
    == [[:changed], [], [:changed]]
}

// Its timing marks are those of a good form that lost its last row.
test "a form that's printed a row too high, and loses its first row, has no answer accepted" {
  scan = samples.without_row(samples.moved(abbc(), -40), 0)
  expect accepted(scan) == [none, none, none, none]
}

test "a sheet without its last row has its answers proposed, but they may be shifted" {
  scan = samples.without_row(abbc(), 3)
  expect reasons(scan) == [[:may_be_shifted], [:may_be_shifted], [:may_be_shifted], [:missing_row]]
  expect compared(scan).verdicts.map(verdict => verdict.new_answer)
    == [:single(0), :single(1), :single(1), none]
}

// It's marked B D A D C. Its timing marks are those of a reversed sheet that lost row 4.
test "a form that's printed a centimetre too high, and loses row 2, has no answer accepted" {
  form =
    samples.upright([[3, 45, 3, 3], [3, 3, 3, 45], [45, 3, 3, 3], [3, 3, 3, 45], [3, 3, 45, 3]])
  scan = samples.without_row(samples.moved(form, -100), 1)
  expect scan.rows.map(row => row.position) == [100, 180, 220, 260]
  expect accepted(scan) == [none, none, none, none, none]
  expect reasons(scan)[1..4] == [[:may_be_shifted], [:may_be_shifted], [:missing_row]]
}

test "a streak is visible from 6 above the paper, on the same choice either way up" {
  faint = Darkness(each(7, 8))
  scan = samples.upright(List<List<Darkness>>.filled(4, [45, 2, 2]) + [[faint, 2, 45]])
  found = reasons(if each(true, false) { scan } else { samples.reversed(scan) })
  expect found.map(own => own.has(:doubtful(:may_be_streak)))
    == List.filled(4, faint == 8) + [false]
}

test "a streak gives way to any other doubt, but doesn't hide a change" {
  var scan = samples.upright(List<List<Darkness>>.filled(5, [30, 9, 9]))
  scan.rows[0].bubbles[1] = 3
  scan.rows[1].bubbles[0] = 27
  expect reasons(scan)[..3] == [
    [:doubtful(:uneven_paper)],
    [:doubtful(:may_be_streak), :changed],
    [:doubtful(:may_be_streak)],
  ]
}

test "all of a sheet that can't be placed goes to review" {
  slipped: List<Reason> = [:refused(:wrong_length)]
  expect reasons(Scan { ..abbc(), length: 460 }) == List.filled(4, slipped)
}

test "one raw value that differs sends the whole sheet to review" {
  var misread = abbc()
  match each(0..4) {
    0 => misread.rows[3].bubbles[0] += 1
    1 => misread.rows[3].position += 1
    2 => misread.serial += 1
    else => misread.questions = 1
  }

  previous: OldReading? = if each(true, false) { old_reading(misread) } else { none }
  comparison = compare(abbc(), previous, is_repeated: false)
  expect not comparison.raw_values_match
  expect comparison.verdicts.all(verdict => verdict.reasons == [:raw_values_differ])
}
