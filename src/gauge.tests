import ./samples { gauge_of }
import ./seasons { MonthDay, Season }

// Each of these asks about the last of the days.
fn clear(days: Str, stage: Stage) -> Int { gauge_of(days).clear_days(stage, days.size - 1) }
fn held(days: Str, stage: Stage) -> Int { gauge_of(days).held_days(stage, days.size - 1) }
fn triggered(days: Str) -> Int { gauge_of(days).triggered_stage(days.size - 1, 3) }

test clear {
  "2110", 2 => 3
  "2110", 1 => 1
  "0003", 3 => 0
  "00-0", 1 => 1
  "000-", 1 => 0
  "----", 1 => 0
}

test held {
  "0123", 1  => 3
  "0123", 3  => 1
  "1101", 1  => 1
  "1-1--", 1 => 2
  "1-0-1", 1 => 1
  "----", 1  => 0
}

test triggered {
  "033"   => 0
  "0333"  => 3
  "0133"  => 1
  "3303"  => 0
  "2-2-2" => 2
}

test "a reading is judged by its own day's season" {
  seasons = Seasons.of([
    Season { start: MonthDay { month: 1, day: 1 }, thresholds: [60] },
    Season { start: MonthDay { month: 1, day: 3 }, thresholds: [70] },
  ]) else panic("the starts differ")
  var storages = Map<Day, Storage>()
  for day in reverse 0..3 { storages[day] = 65 }
  gauge = Gauge.new("lake", seasons, 0, storages)
  expect gauge.clear_days(1, 1) == 2 and gauge.held_days(1, 2) == 1

  storages[2] = 70
  expect Gauge.new("lake", seasons, 0, storages).clear_days(1, 2) == 3
}

test "the latest reading is never a later day's" {
  gauge = gauge_of("-1-2")
  expect gauge.latest(0) is none
  expect gauge.latest(2) == (1, Reading { storage: 45, stage: 1 })
}
