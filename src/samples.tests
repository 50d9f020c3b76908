// Helpers that several modules' tests share.
import ./gauge { Gauge }
import ./seasons { MonthDay, Season, Seasons, Storage }
import ./stages { Allowance, Day }

// Builds a gauge from a character for each day, starting at day 0. A digit is the strictest of
// three stages whose threshold that day's storage is below, and a dash is a missing reading.
pub fn gauge_of(days: Str, allowance: Allowance = 0, source: Str = "lake") -> Gauge {
  all_year = Season { start: MonthDay { month: 1, day: 1 }, thresholds: [60, 45, 30] }
  storage: [Storage; 4] = [60, 45, 30, 0]
  year = Seasons.of([all_year]) else panic("one season is enough")
  var storages = Map<Day, Storage>()
  for day, mark in days.bytes {
    stage = mark.to_digit(10) else continue
    storages[day] = storage[stage]
  }

  Gauge.new(source, year, allowance, storages)
}

// Unicode's default-ignorable characters, as the owner listed them.
const ignorable = "00AD 034F 061C 115F-1160 17B4-17B5 180B-180F 200B-200F 202A-202E 2060-206F 3164 "
  + "FE00-FE0F FEFF FFA0 FFF0-FFF8 1BCA0-1BCA3 1D173-1D17A E0000-E0FFF"

pub fn invisible_chars() -> List<Char> {
  var chars = List<Char>()
  for range in ignorable.words() {
    ends = range.split('-').map(digits => digits.parse_digits(16) else panic("it's hexadecimal"))
    for code in ends[0]..=ends[ends.size - 1] {
      chars.push(Char.of(u32(code)) else panic("it's a character"))
    }
  }

  chars
}
