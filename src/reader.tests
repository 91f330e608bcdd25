import ./samples { abcd }
import ./scan { Answer }

fn answers(scan: Scan) -> List<Answer?> {
  reading = read_sheet(scan)
  List.filled_by(scan.questions, question => reading.response(question)?.judgment.answer)
}

test "a sheet is read either way up" {
  expect answers(abcd()) == [:single(0), :single(1), :single(2), :single(3)]
  expect answers(samples.reversed(abcd())) == answers(abcd())
}

test "a missing row leaves a gap" {
  torn = samples.without_row(abcd(), 1)
  expect answers(torn) == [:single(0), none, :single(2), :single(3)]
  expect answers(samples.reversed(torn)) == answers(torn)
}

test "a sheet that can't be placed has no answers" {
  expect answers(Scan { ..abcd(), length: 460 }) == [none, none, none, none]
}

test "turning a sheet round changes nothing but its feed" (
  first: [Darkness; 5],
  more: List<[Darkness; 5]>,
) {
  scan = samples.upright([copy first[..]] + more.first_items(199).map(row => copy row[..]))
  :judged(sheet) = read_sheet(scan) else panic("it was fed perfectly")
  expect sheet.feed == :upright
  expect read_sheet(samples.reversed(scan)) == :judged(Sheet { ..sheet, feed: :reversed })
}
