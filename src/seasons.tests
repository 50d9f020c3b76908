fn season(start: Str, take thresholds: List<Storage>) -> Season {
  Season { start: MonthDay.read(start) else panic("that's a day of the year"), thresholds }
}

fn start_of_season(starts: [Str], date: Str) -> Text {
  seasons = Seasons.of(starts.map(start => season(start, []))) else panic("the starts differ")
  "{seasons.on(time.Date.read(date) else panic("that's a date")).start}"
}

test "storage has to be below a threshold, and not just at it" {
  summer = season("06-01", [60, 45, 30])
  expect summer.stage_at(60) == 0
  expect summer.stage_at(59.999) == 1
  expect summer.stage_at(45) == 1
  expect summer.stage_at(44.999) == 2
  expect summer.stage_at(0) == 3
}

test "a season lasts until the next starts, in whatever order they're given" {
  starts: [Str] = ["10-15", "04-01"]
  expect start_of_season(starts, "2027-03-31") == "10-15"
  expect start_of_season(starts, "2027-04-01") == "04-01"
  expect start_of_season(starts, "2027-10-14") == "04-01"
  expect start_of_season(starts, "2027-10-15") == "10-15"
}

test "a season that starts on February 29 starts on March 1 in other years" {
  starts: [Str] = ["02-29", "10-01"]
  expect start_of_season(starts, "2028-02-29") == "02-29"
  expect start_of_season(starts, "2027-02-28") == "10-01"
  expect start_of_season(starts, "2027-03-01") == "02-29"
}

test "every day needs exactly one season" {
  expect Seasons.of([]) is none
  expect Seasons.of([season("04-01", [60]), season("04-01", [50])]) is none
}

expect MonthDay.read(each("02-30", "13-01", "6-1", "2027-06-01", "")) is none

test "a season that's drafted in code starts on a day that a plan file could name" (
  start: MonthDay,
) {
  expect MonthDay.read("{start}") == start
}

test "a season may start on any day of a leap year" {
  date =
    time.Date { year: 2028, month: 1, day: 1 }.plus_days(each(0..366)) else panic("it's in 2028")
  expect MonthDay.read("{date}"[5..]) == MonthDay { month: date.month, day: date.day }
}
