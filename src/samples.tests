// Helpers that several modules' tests share.
import time
import ./gauge { Gauge }
import ./seasons { MonthDay, Season, Seasons, Storage }
import ./stages { Allowance }

// Builds a gauge from a character for each day, starting at day 0. A digit is the strictest of
// three stages whose threshold that day's storage is below, and a dash is a missing reading.
pub fn gauge_of(days: Str, allowance: Allowance = 0) -> Gauge {
  all_year = Season { start: MonthDay { month: 1, day: 1 }, thresholds: [60, 45, 30] }
  storage: [Storage; 4] = [60, 45, 30, 0]
  year = Seasons.of([all_year]) else panic("one season is enough")
  var gauge = Gauge.new("lake", year, allowance)
  for day, mark in days.bytes {
    stage = mark.to_digit(10) else continue
    gauge.record(time.Date.from_day_number(day), storage[stage])
  }

  gauge
}
