// One source's readings, and how long its triggers have held or been clear.
//
// A source has a trigger for each stage. It holds on a day when storage was read below that stage's
// threshold, and is clear on a day when storage was read at or above it. On a day with no reading,
// it's neither, but a recent reading may *excuse* the source, as excuses.stet defines.
pub module

part excuses

import time
import ./seasons { Seasons, Storage }
import ./stages { Allowance, Day, Stage, calendar_end, calendar_start }

// `stage` is the strictest stage whose threshold the storage was below.
pub data Reading { storage: Storage, stage: Stage }

pub type Gauge {
  pub readonly source: Text,
  pub readonly seasons: Seasons,
  pub readonly allowance: Allowance,
  pub readonly readings: Map<Int, Reading>,  // by day
  pub readonly first_day: Day?,
  excuses: Excuses,  // worked out just once, since every zone and stage asks about the same days
}
  claim every day, _ in @readings { @first_day is some(first) and first <= day }
  claim if @first_day is some(first) { @readings.has(first) }

  // Every reading is judged by the season of its own day.
  claim every date: time.Date {
    if @readings.get(date.day_number()) is some(reading) {
      reading.stage == @seasons.on(date).stage_at(reading.storage)
    }
  }

  claim are_excuses_of(@excuses, @readings, @seasons, @allowance)

// Whether it has these readings, and no others.
pub spec fn Gauge.has_readings(self, storages: Map<Day, Storage>) -> Bool {
  (every day: Day { @readings.get(day)?.storage == storages.get(day) })
    and every day, _ in @readings { calendar_start <= day <= calendar_end }
}

pub fn Gauge.new(
  take source: Text,
  take seasons: Seasons,
  allowance: Allowance = 0,
  storages: Map<Day, Storage> = Map(),
) -> Gauge {
  claim result.source == old source
    and result.seasons == old seasons
    and result.allowance == allowance
  claim result.has_readings(storages)

  var readings = Map<Int, Reading>(), first_day: Day? = none
  for day, storage in storages {
    readings[day] = Reading { storage, stage: stage_on(seasons, day, storage) }
    first_day = min(day, first_day else day)
  }

  excuses = excuses_of(readings, seasons, allowance)
  Gauge { source, seasons, allowance, readings, first_day, excuses }
}

fn stage_on(seasons: Seasons, day: Day, storage: Storage) -> Stage {
  seasons.on(time.Date.from_day_number(day)).stage_at(storage)
}

// The day of the most recent reading, up to and including today.
pub spec fn Gauge.last_read(self, today: Int) -> Int? {
  decreases today - calendar_start + 1

  claim if result is some(day) { day <= today and @readings.has(day) }
  claim every day, _ in @readings {
    if day <= today { result is some(last) and day <= last }
  }

  if today < calendar_start { return none }
  if @readings.has(today) { today } else { @last_read(today - 1) }
}

// Returns the most recent reading, up to and including today's.
pub fn Gauge.latest(self, today: Day) -> (Day, Reading)? {
  claim (result is none) == (@last_read(today) is none)
  claim if result is some((day, reading)) {
    @last_read(today) == day and @readings.get(day) == reading
  }

  first_day = try @first_day
  for day in reverse first_day..=today {
    if @readings.get(day) is some(reading) { return (day, reading) }
  }

  none
}

pub spec fn Gauge.holds(self, stage: Int, day: Int) -> Bool {
  @readings.get(day) is some(reading) and reading.stage >= stage
}

pub spec fn Gauge.is_clear(self, stage: Int, day: Int) -> Bool {
  @readings.get(day) is some(reading) and reading.stage < stage
}

// On how many days the trigger has held since it was last clear.
pub spec fn Gauge.held_days_spec(self, stage: Int, today: Int) -> Int {
  decreases today - calendar_start + 1

  claim 0 <= result <= max(today - calendar_start + 1, 0)
  claim every day in today - result + 1..=today { not @is_clear(stage, day) }

  if today < calendar_start or @is_clear(stage, today) { return 0 }
  @held_days_spec(stage, today - 1) + if @holds(stage, today) { 1 } else { 0 }
}

// Returns how many days the trigger has held since it was last clear. A day with no reading isn't
// counted, but doesn't restart the count either, so a faulty gauge can't put off tightening
// forever.
pub fn Gauge.held_days(self, stage: Stage, today: Day, at_most: Int = Int.max_value()) -> Int {
  claim result == min(@held_days_spec(stage, today), max(at_most, 0))

  proof nothing_held_before_first_day(self, stage, today)
  first_day = @first_day else return 0
  var days = 0, day: Int = today
  while days < at_most and day >= first_day {
    invariant days + @held_days_spec(stage, day) == @held_days_spec(stage, today)

    if @readings.get(day) is some(reading) {
      if reading.stage < stage { break }
      days += 1
    }

    day -= 1
  }

  days
}

// Whether the trigger holds today, and has held for the whole trigger period.
pub spec fn Gauge.calls_for(self, stage: Int, today: Int, trigger_days: Int) -> Bool {
  @holds(stage, today) and @held_days_spec(stage, today) >= trigger_days
}

// Returns the strictest stage whose trigger holds today and has held for long enough, or else 0.
pub fn Gauge.triggered_stage(self, today: Day, trigger_days: Int) -> Stage {
  require trigger_days >= 1

  claim result == 0 or @calls_for(result, today, trigger_days)
  claim every stage: Stage {
    if @calls_for(stage, today, trigger_days) { result >= stage }
  }

  reading = @readings.get(today) else return 0
  var stage = reading.stage
  while stage > 0 and @held_days(stage, today, at_most: trigger_days) < trigger_days { stage -= 1 }
  stage
}

// On how many days the trigger has been clear since it last held, or was unread and not excused.
pub spec fn Gauge.clear_days_spec(self, stage: Int, today: Int) -> Int {
  decreases today - calendar_start + 1

  claim result >= 0

  if today < calendar_start { return 0 }
  if @is_clear(stage, today) { return @clear_days_spec(stage, today - 1) + 1 }
  if @is_excused(stage, today) { @clear_days_spec(stage, today - 1) } else { 0 }
}

// Returns how many clear readings there have been, with only excused days between them and since.
pub fn Gauge.clear_days(self, stage: Stage, today: Day) -> Int {
  claim result == @clear_days_spec(stage, today)

  var days = 0
  for day in reverse calendar_start..today + 1 {
    invariant days + @clear_days_spec(stage, day - 1) == @clear_days_spec(stage, today)

    if @readings.get(day) is some(reading) and reading.stage < stage {
      days += 1
    } else if not @has_excuse(stage, day) {
      break
    }
  }

  days
}

proof fn nothing_held_before_first_day(gauge: Gauge, stage: Int, day: Int) {
  decreases day - calendar_start + 1

  claim if day < (gauge.first_day else (day + 1)) { gauge.held_days_spec(stage, day) == 0 }

  if day >= calendar_start { nothing_held_before_first_day(gauge, stage, day - 1) }
}
