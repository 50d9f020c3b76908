test "the nearest day is found on either side, in whatever order the days were added" {
  var days = DaySet.new()
  for day in [30, 10, 20, 10] { days.add(day) }
  days.remove(20)
  expect days.last_through(each(10, 29)) == 10 and days.last_through(9) is none
  expect days.first_from(each(11, 30)) == 30 and days.first_from(31) is none
}
