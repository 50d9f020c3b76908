// One source's readings, and how long its triggers have held or been clear.
//
// A source has a trigger for each stage. It holds on a day when storage was read below that stage's
// threshold, and is clear on a day when storage was read at or above it. On a day with no reading,
// it's neither, but a recent reading may excuse the source.
pub module

import time
import ./seasons { Seasons, Storage }
import ./stages { Allowance, Day, Stage, calendar_start }

// `stage` is the strictest stage whose threshold the storage was below.
pub data Reading { storage: Storage, stage: Stage }

pub type Gauge {
  pub readonly source: Text,
  pub readonly seasons: Seasons,
  pub readonly allowance: Allowance,
  pub readonly readings: Map<Int, Reading>,  // by day
  pub readonly first_day: Day?,
}
  claim every day, _ in @readings { @first_day is some(first) and first <= day }
  claim if @first_day is some(first) { @readings.has(first) }

  // Every reading is judged by the season of its own day.
  claim every date: time.Date {
    if @readings.get(date.day_number()) is some(reading) {
      reading.stage == @seasons.on(date).stage_at(reading.storage)
    }
  }

pub fn Gauge.new(take source: Text, take seasons: Seasons, allowance: Allowance = 0) -> Gauge {
  Gauge { source, seasons, allowance, readings: Map(), first_day: none }
}

// Readings may come in any order. A second one for the same day corrects the first.
pub fn Gauge.record(edit self, date: time.Date, storage: Storage) {
  claim @readings.get(date.day_number())
    == Reading { storage, stage: @seasons.on(date).stage_at(storage) }
  claim every other: Int {
    other == date.day_number() or @readings.get(other) == (old @readings).get(other)
  }

  day = date.day_number()
  @readings[day] = Reading { storage, stage: @seasons.on(date).stage_at(storage) }
  @first_day = min(day, @first_day else day)
}

pub spec fn Gauge.holds(self, stage: Int, day: Int) -> Bool {
  @readings.get(day) is some(reading) and reading.stage >= stage
}

pub spec fn Gauge.is_clear(self, stage: Int, day: Int) -> Bool {
  @readings.get(day) is some(reading) and reading.stage < stage
}

// Whether the trigger held on each of the last so many days.
pub spec fn Gauge.held_throughout(self, stage: Int, today: Int, days: Int) -> Bool {
  every day in today - days + 1..=today { @holds(stage, day) }
}

// On how many days the trigger has held since it was last clear.
pub spec fn Gauge.days_held(self, stage: Int, today: Int) -> Int {
  decreases today - calendar_start + 1

  claim 0 <= result <= max(today - calendar_start + 1, 0)
  claim every day in today - result + 1..=today { not @is_clear(stage, day) }

  if today < calendar_start or @is_clear(stage, today) { return 0 }
  @days_held(stage, today - 1) + if @holds(stage, today) { 1 } else { 0 }
}

// Whether the trigger holds today, and has held for the whole trigger period.
pub spec fn Gauge.calls_for(self, stage: Int, today: Int, trigger_days: Int) -> Bool {
  @holds(stage, today) and @days_held(stage, today) >= trigger_days
}

// The day of the most recent reading, up to and including today.
pub spec fn Gauge.last_read(self, today: Int) -> Int? {
  decreases today - calendar_start + 1

  claim if result is some(day) { day <= today and @readings.has(day) }
  claim every day, _ in @readings {
    if day <= today { result is some(last) and day <= last }
  }

  if today < calendar_start { return none }
  if @readings.has(today) { today } else { @last_read(today - 1) }
}

// Whether a reading is still within the allowance on a later day, and is clear of the stage by the
// season of its own day and of every day since.
pub spec fn Gauge.stands(self, stage: Int, read_on: Int, through: Int) -> Bool {
  through - read_on <= @allowance and @readings.get(read_on) is some(reading) and every day: Day {
    if read_on <= day <= through {
      @seasons.on(time.Date.from_day_number(day)).stage_at(reading.storage) < stage
    }
  }
}

pub spec fn Gauge.is_excused(self, stage: Int, today: Int) -> Bool {
  @last_read(today) is some(read_on) and read_on < today and @stands(stage, read_on, today)
}

// Whether the source is excused today and, if it stays unread, until just before the day it's due.
pub spec fn Gauge.is_due(self, due: Int, stage: Int, today: Int) -> Bool {
  @last_read(today) is some(read_on)
    and read_on < today < due
    and @stands(stage, read_on, due - 1)
    and not @stands(stage, read_on, due)
}

// Returns the first day on which the source wouldn't be excused if it were still unread, or none if
// it isn't excused today. That day may be past the end of the calendar.
pub fn Gauge.due_day(self, stage: Stage, today: Day) -> Int? {
  claim (result is not none) == @is_excused(stage, today)
  claim if result is some(due) { @is_due(due, stage, today) }

  (read_on, reading) = try @latest(today, max_age: @allowance)
  if read_on == today { return none }

  var due: Int = read_on
  while due <= read_on + @allowance {
    if Day.of(due) is some(day) and @stage_on(day, reading.storage) >= stage { break }
    due += 1
  }

  if due > today { due } else { none }
}

fn Gauge.stage_on(self, day: Day, storage: Storage) -> Stage {
  @seasons.on(time.Date.from_day_number(day)).stage_at(storage)
}

// On how many days the trigger has been clear since it last held, or was unread and not excused.
pub spec fn Gauge.days_clear(self, stage: Int, today: Int) -> Int {
  decreases today - calendar_start + 1

  claim result >= 0

  if today < calendar_start { return 0 }
  if @is_clear(stage, today) { return @days_clear(stage, today - 1) + 1 }
  if @is_excused(stage, today) { @days_clear(stage, today - 1) } else { 0 }
}

// Returns how many clear readings there have been, with only excused days between them and since.
pub fn Gauge.clear_days(self, stage: Stage, today: Day) -> Int {
  claim result == @days_clear(stage, today)

  var days = 0
  for day in reverse calendar_start..today + 1 {
    invariant days + @days_clear(stage, day - 1) == @days_clear(stage, today)

    if @readings.get(day) is some(reading) and reading.stage < stage {
      days += 1
    } else if @due_day(stage, day) is none {
      break
    }
  }

  days
}

// Returns how many days the trigger has held since it was last clear. A day with no reading isn't
// counted, but doesn't restart the count either, so a faulty gauge can't put off tightening
// forever.
pub fn Gauge.held_days(self, stage: Stage, today: Day, at_most: Int = Int.max_value()) -> Int {
  claim result == min(@days_held(stage, today), max(at_most, 0))
  claim if @held_throughout(stage, today, at_most) { result >= at_most }

  proof nothing_held_before_first_day(self, stage, today)
  first_day = @first_day else return 0
  var days = 0, day: Int = today
  while days < at_most and day >= first_day {
    invariant days + @days_held(stage, day) == @days_held(stage, today)
    invariant if @held_throughout(stage, today, at_most) { days == today - day }

    if @readings.get(day) is some(reading) {
      if reading.stage < stage { break }
      days += 1
    }

    day -= 1
  }

  days
}

// Returns the strictest stage whose trigger holds today and has held for long enough, or else 0.
pub fn Gauge.triggered_stage(self, today: Day, trigger_days: Int) -> Stage {
  require trigger_days >= 1

  claim result == 0 or @calls_for(result, today, trigger_days)
  claim every stage: Stage {
    if @calls_for(stage, today, trigger_days) { result >= stage }
  }

  claim every stage: Stage {
    if @held_throughout(stage, today, trigger_days) { result >= stage }
  }

  reading = @readings.get(today) else return 0
  var stage = reading.stage
  while stage > 0 and @held_days(stage, today, at_most: trigger_days) < trigger_days { stage -= 1 }
  stage
}

// Returns the most recent reading, up to and including today's.
pub fn Gauge.latest(self, today: Day, max_age: Int = Int.max_value()) -> (Day, Reading)? {
  claim (result is not none) == (@last_read(today) is some(day) and today - day <= max_age)
  claim if result is some((day, reading)) {
    @last_read(today) == day and @readings.get(day) == reading
  }

  first_day = try @first_day
  for day in reverse first_day..=today {
    if today - day > max_age { break }
    if @readings.get(day) is some(reading) { return (day, reading) }
  }

  none
}

proof fn nothing_held_before_first_day(gauge: Gauge, stage: Int, day: Int) {
  decreases day - calendar_start + 1

  claim if day < (gauge.first_day else (day + 1)) { gauge.days_held(stage, day) == 0 }

  if day >= calendar_start { nothing_held_before_first_day(gauge, stage, day - 1) }
}
