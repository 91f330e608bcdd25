import ./samples

// No two questions have the same bubbles, and none reads the same backward.
fn numbered(count: QuestionCount) -> List<List<Darkness>> {
  List.filled_by(count, at => [Darkness(at % 60), Darkness(at / 60), 63])
}

fn fed(sheet: Scan, feed: Feed) -> Scan {
  if feed == :upright { sheet } else { samples.reversed(sheet) }
}

type Jitter = Int where -8 <= it <= 8

test "rows keep their questions, whichever are lost and whichever way up" (
  count: QuestionCount,
  feed: Feed,
  fates: List<Jitter?>,
) {
  var sheet = samples.upright(numbered(count)), expected = List<List<Darkness>?>()
  printed = replace(edit sheet.rows, [])
  for at, row in printed {
    fate: Jitter? = if fates.is_empty() { 0 } else { fates[at % fates.size] }
    if fate is some(jitter) {
      sheet.rows.push(Row { ..row, position: row.position + jitter })
      expected.push(row.bubbles)
    } else {
      expected.push(none)
    }
  }

  if sheet.rows.is_empty() {
    expect place(sheet) == :refused(:no_timing_marks)
  } else {
    expect place(fed(sheet, feed)) == :placed(Layout { feed, questions: expected })
  }
}

// Half a row out of place looks like the other feed, and a whole row like one that's missing.
test "a form that's printed out of place is refused" {
  sheet = samples.upright(numbered(each(2, 10, 200)))
  feed = each(Feed.all)
  for distance in -91..=100 {
    placement = place(fed(samples.moved(sheet, distance), feed))
    if distance.abs() <= 8 {
      expect placement == place(fed(sheet, feed))
    } else {
      expect placement == :refused(:stray_timing_mark)
    }
  }
}

// No reader could tell these apart. README.md has the limit.
test "a form that's printed a whole centimetre too high has a reversed sheet's timing marks" {
  sheet = samples.upright(numbered(10))
  expect samples.moved(sheet, -100).rows.map(row => row.position)
    == samples.reversed(sheet).rows.map(row => row.position)
}

test "a sheet that slipped is refused, even if its rows seem to fit" {
  sheet = samples.upright(numbered(5))
  expect place(Scan { ..sheet, length: each(452, 468) }) == place(sheet)
  expect place(Scan { ..sheet, length: each(0, 451, 469, 500) }) == :refused(:wrong_length)
}

test "one timing mark too many is refused, wherever it is" {
  var sheet = fed(samples.upright(numbered(5)), each(Feed.all))
  sheet.rows.insert(each(0, 5), Row {
    position: each(0, 180, 200, 203, 210, 220, 400),
    bubbles: [0, 0, 0],
  })

  expect place(sheet) == :refused(:stray_timing_mark)
}
