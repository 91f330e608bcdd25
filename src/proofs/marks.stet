// The steps from sorting, which Pencil.measure does, to counting, which its claims do.
part of marks

proof fn sorted_has_rank(values: [Darkness], at: Int) {
  require values.is_sorted() and 0 <= at < values.size

  claim has_rank(values, values[at], at)

  count_join(values[..at], values[at..], other => other < values[at])
  count_join(values[..at + 1], values[at + 1..], other => other <= values[at])
}

// Counting the marks that are at least as dark as `level` is counting the rows that reach it.
proof fn marks_count_rows(rows: [Row], visible: Int, level: Int) {
  spec marks = rows.filter_map(row => row.bubbles.max()).filter(darkest => darkest >= visible)
  claim if level >= visible {
    marks.size - marks.count(mark => mark < level) == rows.count(row => reaches(row, level))
  }

  if rows.last() is some(last) {
    marks_count_rows(rows[..rows.size - 1], visible, level)
    prove reaches(last, level) == (last.bubbles.max() is some(darkest) and darkest >= level)
    prove rows == rows[..rows.size - 1] + [last]
  }
}
