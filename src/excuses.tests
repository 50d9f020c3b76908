import ./samples { gauge_of }
import ./seasons { MonthDay, Season }

fn due(days: Str, allowance: Allowance, stage: Stage) -> Int? {
  gauge_of(days, allowance).due_day(stage, days.size - 1)
}

test due {
  "0-", 0, 1   => none
  "0-", 2, 1   => 3
  "0--", 2, 1  => 3
  "0---", 2, 1 => none
  "0-", 31, 1  => 32
  "00", 2, 1   => none
  "01-", 2, 1  => none
  "01-", 2, 2  => 4
  "--", 2, 1   => none
}

// The threshold is 60, except on day 3, when it's 70. The allowance is 4 days.
fn due_around_a_short_season(read_on: Day, storage: Storage, today: Day) -> Int? {
  seasons = Seasons.of([
    Season { start: MonthDay { month: 1, day: 4 }, thresholds: [70] },
    Season { start: MonthDay { month: 1, day: 5 }, thresholds: [60] },
  ]) else panic("the starts differ")
  gauge = Gauge.new("lake", seasons, 4, Map.of_pairs([(read_on, storage)]))
  due = gauge.due_day(1, today)
  expect gauge.has_excuse(1, today) == (due is not none)
  due
}

test "a new season can end an excuse, and a milder one doesn't bring it back" {
  expect due_around_a_short_season(1, 69.999, 2) == 3
  expect due_around_a_short_season(1, 69.999, each(3, 4)) is none
  expect due_around_a_short_season(1, 70, each(2..=5)) == 6
}

test "a reading that was low on its own day excuses nothing in a milder season" {
  expect due_around_a_short_season(3, 65, 4) is none
}

test "a reading may be due after the calendar ends" {
  expect due_around_a_short_season(calendar_end - 1, 70, calendar_end) == calendar_end + 4
}
