test "each line is handed out once" {
  var fruit = Table.new(["name", "count"])
  fruit.add(["plum", "2"])
  expect fruit.take_text() == "name,count\nplum,2\n"
  expect fruit.take_text() == ""

  fruit.add(["pear", ""])
  expect fruit.take_text() == "pear,\n"
}
