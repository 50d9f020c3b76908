// A source's storage thresholds, which change with the season.
pub module

import time
import ./stages { Stage }

// Storage is in the planner's own unit, such as megaliters or a percentage of capacity.
pub type Storage = Amount where it >= 0
pub type Amount = Decimal(3)

pub fn parse_storage(text: Str) -> Storage? { Storage.of(try Amount.read(text)) }

const leap_year = 2000  // It has every day that any year has.

// A day of the year, written as 06-01.
pub data MonthDay { month: time.Month, day: time.Day }
  where day <= time.days_in_month(leap_year, month)

MonthDay is Ordered

pub spec fn MonthDay.is_before(self, other: MonthDay) -> Bool {
  @month < other.month or @month == other.month and @day < other.day
}

pub MonthDay is Shown {
  fn text(self) -> Text { "{@month.zero_pad(2)}-{@day.zero_pad(2)}" }
}

pub MonthDay is FromText {
  misfit = "must be a month and a day, such as 06-01"

  fn read(text: Str) -> MonthDay? {
    date = try time.Date.parse("{leap_year}-{text}")
    MonthDay { month: date.month, day: date.day }
  }
}

// `thresholds[0]` is for stage 1, and so on.
pub data Season { start: MonthDay, thresholds: List<Storage> }

// Returns the strictest stage whose threshold the storage is below, or 0 if there's none.
pub fn Season.stage_at(self, storage: Storage) -> Stage {
  claim result <= @thresholds.size
  claim result == 0 or storage < @thresholds[result - 1]
  claim every i in result..@thresholds.size { storage >= @thresholds[i] }

  last_crossed = @thresholds.find_last_where(threshold => storage < threshold) else return 0
  last_crossed + 1
}

// Returns the least storage that's clear of the stage, and so of every stricter one.
pub fn Season.least_clear(self, stage: Stage) -> Storage {
  require 1 <= stage <= @thresholds.size

  claim every storage: Storage { (@stage_at(storage) < stage) == (storage >= result) }

  @thresholds[stage - 1..].max() else panic("the stage has a threshold")
}

// Each season lasts until the next one starts, and the last runs on into the new year.
pub type Seasons { pub readonly in_order: List<Season> } where not in_order.is_empty()
  claim every later, season in @in_order {
    every earlier in 0..later { @in_order[earlier].start.is_before(season.start) }
  }

// Returns none unless the seasons give each day of the year exactly one set of thresholds.
pub fn Seasons.of(seasons: [Season]) -> Seasons? {
  claim (result is none)
    == (seasons.is_empty() or any later, season in seasons {
      any earlier in 0..later { seasons[earlier].start == season.start }
    })

  claim if result is some(year) { is_permutation(year.in_order, seasons) }

  in_order = seasons.sorted_by(season => season.start)
  starts = Set.of(seasons.map(season => season.start))
  if in_order.is_empty() or starts.size < seasons.size { return none }
  Seasons { in_order }
}

// How long before the date that day last came round. This only ranks days, so each month counts
// as 31.
pub spec fn age(start: MonthDay, date: time.Date) -> Int {
  ((date.month - start.month) * 31 + date.day - start.day).floor_mod(12 * 31)
}

pub fn Seasons.on(self, date: time.Date) -> read Season {
  // It's the season that started most recently, whether that was this year or last.
  claim @in_order.has(result)
  claim every season in @in_order {
    season == result or age(result.start, date) < age(season.start, date)
  }

  today = MonthDay { month: date.month, day: date.day }
  started = @in_order.partition_point(season => season.start <= today)
  @in_order[if started > 0 { started - 1 } else { @in_order.size - 1 }]
}
