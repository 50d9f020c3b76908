// One source's readings, and how long its triggers have held or been clear.
//
// A source has a trigger for each stage. It holds on a day when storage was read below that stage's
// threshold, and is clear on a day when storage was read at or above it. On a day with no reading,
// it's neither.
pub module

import time
import ./seasons { Seasons, Storage }
import ./stages { Allowance, Day, Stage, calendar_start }

// `stage` is the strictest stage whose threshold the storage was below.
pub data Reading { storage: Storage, stage: Stage }

pub type Gauge {
  pub readonly source: Text,
  pub readonly seasons: Seasons,
  pub readonly allowance: Allowance,
  pub readonly readings: Map<Int, Reading>,  // by day
  pub readonly first_day: Day?,
}
  claim every day, _ in @readings { @first_day is some(first) and first <= day }

  // Every reading is judged by the season of its own day.
  claim every date: time.Date {
    if @readings.get(date.day_number()) is some(reading) {
      reading.stage == @seasons.on(date).stage_at(reading.storage)
    }
  }

pub fn Gauge.new(take source: Text, take seasons: Seasons, allowance: Allowance = 0) -> Gauge {
  Gauge { source, seasons, allowance, readings: Map(), first_day: none }
}

// Readings may come in any order. A second one for the same day corrects the first.
pub fn Gauge.record(edit self, date: time.Date, storage: Storage) {
  claim @readings.get(date.day_number())
    == Reading { storage, stage: @seasons.on(date).stage_at(storage) }
  claim every other: Int {
    other == date.day_number() or @readings.get(other) == (old @readings).get(other)
  }

  day = date.day_number()
  @readings[day] = Reading { storage, stage: @seasons.on(date).stage_at(storage) }
  @first_day = min(day, @first_day else day)
}

pub spec fn Gauge.holds(self, stage: Int, day: Int) -> Bool {
  @readings.get(day) is some(reading) and reading.stage >= stage
}

pub spec fn Gauge.is_clear(self, stage: Int, day: Int) -> Bool {
  @readings.get(day) is some(reading) and reading.stage < stage
}

// Whether the trigger held on each of the last so many days.
pub spec fn Gauge.held_throughout(self, stage: Int, today: Int, days: Int) -> Bool {
  every day in today - days + 1..=today { @holds(stage, day) }
}

// On how many days the trigger has held since it was last clear.
pub spec fn Gauge.days_held(self, stage: Int, today: Int) -> Int {
  decreases today - calendar_start + 1

  claim result >= 0
  claim every day in today - result + 1..=today { not @is_clear(stage, day) }

  if today < calendar_start or @is_clear(stage, today) { return 0 }
  @days_held(stage, today - 1) + if @holds(stage, today) { 1 } else { 0 }
}

// Whether the trigger holds today, and has held for the whole trigger period.
pub spec fn Gauge.calls_for(self, stage: Int, today: Int, trigger_days: Int) -> Bool {
  @holds(stage, today) and @days_held(stage, today) >= trigger_days
}

// Returns how many days in a row, ending today, the trigger has been clear.
pub fn Gauge.clear_days(self, stage: Stage, today: Day, at_most: Int = Int.max_value()) -> Int {
  require at_most >= 0

  claim 0 <= result <= at_most
  claim every day in today - result + 1..=today { @is_clear(stage, day) }
  claim result == at_most or not @is_clear(stage, today - result)

  var days = 0
  while days < at_most and @readings.get(today - days) is some(reading) and reading.stage < stage {
    days += 1
  }

  days
}

// Returns how many days the trigger has held since it was last clear. A day with no reading isn't
// counted, but doesn't restart the count either, so a faulty gauge can't put off tightening
// forever.
pub fn Gauge.held_days(self, stage: Stage, today: Day, at_most: Int = Int.max_value()) -> Int {
  claim result == min(@days_held(stage, today), max(at_most, 0))
  claim if @held_throughout(stage, today, at_most) { result >= at_most }

  proof nothing_held_before_first_day(self, stage, today)
  first_day = @first_day else return 0
  var days = 0, day: Int = today
  while days < at_most and day >= first_day {
    invariant days + @days_held(stage, day) == @days_held(stage, today)
    invariant if @held_throughout(stage, today, at_most) { days == today - day }

    if @readings.get(day) is some(reading) {
      if reading.stage < stage { break }
      days += 1
    }

    day -= 1
  }

  days
}

// Returns the strictest stage whose trigger holds today and has held for long enough, or else 0.
pub fn Gauge.triggered_stage(self, today: Day, trigger_days: Int) -> Stage {
  require trigger_days >= 1

  claim result == 0 or @calls_for(result, today, trigger_days)
  claim every stage: Stage {
    if @calls_for(stage, today, trigger_days) { result >= stage }
  }

  claim every stage: Stage {
    if @held_throughout(stage, today, trigger_days) { result >= stage }
  }

  reading = @readings.get(today) else return 0
  var stage = reading.stage
  while stage > 0 and @held_days(stage, today, at_most: trigger_days) < trigger_days { stage -= 1 }
  stage
}

// Returns the most recent reading, up to and including today's.
pub fn Gauge.latest(self, today: Day) -> (Day, Reading)? {
  first_day = try @first_day
  for day in reverse first_day..=today {
    if @readings.get(day) is some(reading) { return (day, reading) }
  }

  none
}

proof fn nothing_held_before_first_day(gauge: Gauge, stage: Int, day: Int) {
  decreases day - calendar_start + 1

  claim if day < (gauge.first_day else (day + 1)) { gauge.days_held(stage, day) == 0 }

  if day >= calendar_start { nothing_held_before_first_day(gauge, stage, day - 1) }
}
