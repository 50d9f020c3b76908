import ./gauge { Gauge }
import ./plan { Periods }
import ./samples { gauge_of }
import ./seasons { MonthDay, Season }
import ./stages { always_normal }

fn step_on(today: Day, take gauge: Gauge, declared: Spell) -> Easing? {
  periods = Periods { trigger_days: 1, recovery_days: 3, notice_days: 0 }
  advisor = Advisor { gauges: [Frozen.of(gauge)], periods }
  storage = advisor.storage_spells(today).last() else panic("there's always a spell")
  next_step(advisor, storage, declared, today)
}

// Returns the stage to ease from and the days left, as of the last of the days.
fn progress(days: Str, declared: Spell) -> (Int, Int)? {
  easing = try step_on(days.size - 1, gauge_of(days), declared)
  (easing.from, easing.days_left)
}

test progress {
  "000", always_normal                  => none
  "220", always_normal                  => (2, 2)
  "220-", always_normal                 => (2, 3)
  "2000", always_normal                 => (1, 3)
  "200", Spell { stage: 2, since: 1 }   => (2, 2)
  "20000", Spell { stage: 2, since: 0 } => (2, 0)
  "20000", Spell { stage: 1, since: 0 } => (1, 2)
}

test "what's needed changes when the season does" {
  seasons = Seasons.of([
    Season { start: MonthDay { month: 1, day: 1 }, thresholds: [60, 40] },
    Season { start: MonthDay { month: 1, day: 4 }, thresholds: [70, 50] },
  ]) else panic("the starts differ")
  expect step_on(0, Gauge.new("lake", seasons), Spell { stage: 2, since: 0 })?.needs == [
    Need { source: "lake", from: time.Date.from_day_number(1), minimum: 40 },
    Need { source: "lake", from: time.Date.from_day_number(3), minimum: 50 },
  ]
}

test "what's needed is also enough for a stricter stage with a higher threshold" {
  seasons = Seasons.of([Season { start: MonthDay { month: 1, day: 1 }, thresholds: [40, 60] }])
    else panic("one season is enough")
  expect step_on(0, Gauge.new("lake", seasons), Spell { stage: 1, since: 0 })?.needs
    == [Need { source: "lake", from: time.Date.from_day_number(1), minimum: 60 }]
}
