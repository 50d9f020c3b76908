// One source's readings, and how long its triggers have held or been clear.
//
// A source has a trigger for each stage. It holds on a day when storage was read below that stage's
// threshold, and is clear on a day when storage was read at or above it. On a day with no reading,
// it's neither, but a recent reading may excuse the source.
pub module

import time
import ./seasons { Seasons, Storage }
import ./stages { Allowance, Day, Stage, calendar_end, calendar_start }

// `stage` is the strictest stage whose threshold the storage was below.
pub data Reading { storage: Storage, stage: Stage }

pub type Gauge {
  pub readonly source: Text,
  pub readonly seasons: Seasons,
  pub readonly allowance: Allowance,
  pub readonly readings: Map<Int, Reading>,  // by day
  pub readonly first_day: Day?,

  // For each unread day within the allowance, the strictest stage whose threshold the latest
  // reading has been below so far. Every zone and stage asks about these days, so they're judged
  // just once.
  carried: Map<Int, Stage>,
}
  claim every day, _ in @readings { @first_day is some(first) and first <= day }
  claim if @first_day is some(first) { @readings.has(first) }

  // Every reading is judged by the season of its own day.
  claim every date: time.Date {
    if @readings.get(date.day_number()) is some(reading) {
      reading.stage == @seasons.on(date).stage_at(reading.storage)
    }
  }

  claim are_carried(@carried, @readings, @seasons, @allowance)

// Whether it has these readings, and no others.
pub spec fn Gauge.has_readings(self, storages: Map<Day, Storage>) -> Bool {
  (every day: Day { @readings.get(day)?.storage == storages.get(day) })
    and every day, _ in @readings { calendar_start <= day <= calendar_end }
}

pub fn Gauge.new(
  take source: Text,
  take seasons: Seasons,
  allowance: Allowance = 0,
  storages: Map<Day, Storage> = Map(),
) -> Gauge {
  claim result.source == old source
    and result.seasons == old seasons
    and result.allowance == allowance
  claim result.has_readings(storages)

  var readings = Map<Int, Reading>(), first_day: Day? = none
  for day, storage in storages {
    readings[day] = Reading { storage, stage: stage_on(seasons, day, storage) }
    first_day = min(day, first_day else day)
  }

  carried = carry_forward(readings, seasons, allowance)
  Gauge { source, seasons, allowance, readings, first_day, carried }
}

// The strictest stage whose threshold the storage is below on any day of the span.
spec fn strictest_between(seasons: Seasons, storage: Storage, from: Int, through: Int) -> Int {
  decreases through - from + 1

  claim result >= 0
  claim every day: Day {
    if from <= day <= through { stage_on(seasons, day, storage) <= result }
  }

  claim result == 0 or any day: Day {
    from <= day <= through and stage_on(seasons, day, storage) == result
  }

  if through < from { return 0 }
  earlier = strictest_between(seasons, storage, from, through - 1)
  last = Day.of(through) else return earlier
  max(earlier, stage_on(seasons, last, storage))
}

// Whether the day is within the allowance of the reading, and the source hasn't been read since.
spec fn reaches(readings: Map<Int, Reading>, allowance: Int, read_on: Int, day: Int) -> Bool {
  read_on < day <= min(read_on + allowance, calendar_end)
    and every since in read_on + 1..=day { not readings.has(since) }
}

// Whether each day that a reading reaches has its strictest stage so far, and no other day has one.
spec fn are_carried(
  carried: Map<Int, Stage>,
  readings: Map<Int, Reading>,
  seasons: Seasons,
  allowance: Int,
) -> Bool {
  (every day, _ in carried {
    any read_on, _ in readings { reaches(readings, allowance, read_on, day) }
  })
    and every read_on, reading in readings {
      every day: Int {
        if reaches(readings, allowance, read_on, day) {
          carried.get(day) is some(stage)
            and stage == strictest_between(seasons, reading.storage, read_on, day)
        }
      }
    }
}

fn carry_forward(
  readings: Map<Int, Reading>,
  seasons: Seasons,
  allowance: Allowance,
) -> Map<Int, Stage> {
  proved require every read_on, reading in readings {
    Day.of(read_on) is some(day) and reading.stage == stage_on(seasons, day, reading.storage)
  }

  claim are_carried(result, readings, seasons, allowance)

  var carried = Map<Int, Stage>()
  for read_on, reading in readings {
    spec before = carried
    var strictest = reading.stage, day = read_on + 1
    while day <= min(read_on + allowance, calendar_end) and not readings.has(day) {
      invariant day == read_on + 1 or reaches(readings, allowance, read_on, day - 1)
      invariant strictest == strictest_between(seasons, reading.storage, read_on, day - 1)
      invariant every other: Int {
        if read_on < other < day {
          carried.get(other) is some(stage)
            and stage == strictest_between(seasons, reading.storage, read_on, other)
        } else {
          carried.get(other) == before.get(other)
        }
      }

      strictest = max(strictest, stage_on(seasons, day, reading.storage))
      carried[day] = strictest
      day += 1
    }
  }

  carried
}

fn stage_on(seasons: Seasons, day: Day, storage: Storage) -> Stage {
  seasons.on(time.Date.from_day_number(day)).stage_at(storage)
}

pub spec fn Gauge.holds(self, stage: Int, day: Int) -> Bool {
  @readings.get(day) is some(reading) and reading.stage >= stage
}

pub spec fn Gauge.is_clear(self, stage: Int, day: Int) -> Bool {
  @readings.get(day) is some(reading) and reading.stage < stage
}

// Whether the trigger held on each of the last so many days.
pub spec fn Gauge.held_throughout(self, stage: Int, today: Int, days: Int) -> Bool {
  every day in today - days + 1..=today { @holds(stage, day) }
}

// On how many days the trigger has held since it was last clear.
pub spec fn Gauge.held_days_spec(self, stage: Int, today: Int) -> Int {
  decreases today - calendar_start + 1

  claim 0 <= result <= max(today - calendar_start + 1, 0)
  claim every day in today - result + 1..=today { not @is_clear(stage, day) }

  if today < calendar_start or @is_clear(stage, today) { return 0 }
  @held_days_spec(stage, today - 1) + if @holds(stage, today) { 1 } else { 0 }
}

// Whether the trigger holds today, and has held for the whole trigger period.
pub spec fn Gauge.calls_for(self, stage: Int, today: Int, trigger_days: Int) -> Bool {
  @holds(stage, today) and @held_days_spec(stage, today) >= trigger_days
}

// The day of the most recent reading, up to and including today.
pub spec fn Gauge.last_read(self, today: Int) -> Int? {
  decreases today - calendar_start + 1

  claim if result is some(day) { day <= today and @readings.has(day) }
  claim every day, _ in @readings {
    if day <= today { result is some(last) and day <= last }
  }

  if today < calendar_start { return none }
  if @readings.has(today) { today } else { @last_read(today - 1) }
}

// Whether a reading is still within the allowance on a later day, and is clear of the stage by the
// season of its own day and of every day since.
pub spec fn Gauge.stands(self, stage: Int, read_on: Int, through: Int) -> Bool {
  through - read_on <= @allowance and @readings.get(read_on) is some(reading) and every day: Day {
    if read_on <= day <= through {
      @seasons.on(time.Date.from_day_number(day)).stage_at(reading.storage) < stage
    }
  }
}

pub spec fn Gauge.is_excused(self, stage: Int, today: Int) -> Bool {
  @last_read(today) is some(read_on) and read_on < today and @stands(stage, read_on, today)
}

pub fn Gauge.has_excuse(self, stage: Stage, today: Day) -> Bool {
  claim result == @is_excused(stage, today)

  @carried.get(today) is some(strictest) and strictest < stage
}

// Whether the source is excused today and, if it stays unread, until just before the day it's due.
pub spec fn Gauge.is_due(self, due: Int, stage: Int, today: Int) -> Bool {
  @last_read(today) is some(read_on)
    and read_on < today < due
    and @stands(stage, read_on, due - 1)
    and not @stands(stage, read_on, due)
}

// Returns the first day on which the source wouldn't be excused if it were still unread, or none if
// it isn't excused today. That day may be past the end of the calendar.
pub fn Gauge.due_day(self, stage: Stage, today: Day) -> Int? {
  claim (result is not none) == @is_excused(stage, today)
  claim if result is some(due) { @is_due(due, stage, today) }

  (read_on, reading) = try @latest(today, max_age: @allowance)
  if read_on == today { return none }

  var due: Int = read_on
  while due <= read_on + @allowance {
    if Day.of(due) is some(day) and stage_on(@seasons, day, reading.storage) >= stage { break }
    due += 1
  }

  if due > today { due } else { none }
}

// On how many days the trigger has been clear since it last held, or was unread and not excused.
pub spec fn Gauge.clear_days_spec(self, stage: Int, today: Int) -> Int {
  decreases today - calendar_start + 1

  claim result >= 0

  if today < calendar_start { return 0 }
  if @is_clear(stage, today) { return @clear_days_spec(stage, today - 1) + 1 }
  if @is_excused(stage, today) { @clear_days_spec(stage, today - 1) } else { 0 }
}

// Returns how many clear readings there have been, with only excused days between them and since.
pub fn Gauge.clear_days(self, stage: Stage, today: Day) -> Int {
  claim result == @clear_days_spec(stage, today)

  var days = 0
  for day in reverse calendar_start..today + 1 {
    invariant days + @clear_days_spec(stage, day - 1) == @clear_days_spec(stage, today)

    if @readings.get(day) is some(reading) and reading.stage < stage {
      days += 1
    } else if not @has_excuse(stage, day) {
      break
    }
  }

  days
}

// Returns how many days the trigger has held since it was last clear. A day with no reading isn't
// counted, but doesn't restart the count either, so a faulty gauge can't put off tightening
// forever.
pub fn Gauge.held_days(self, stage: Stage, today: Day, at_most: Int = Int.max_value()) -> Int {
  claim result == min(@held_days_spec(stage, today), max(at_most, 0))
  claim if @held_throughout(stage, today, at_most) { result >= at_most }

  proof nothing_held_before_first_day(self, stage, today)
  first_day = @first_day else return 0
  var days = 0, day: Int = today
  while days < at_most and day >= first_day {
    invariant days + @held_days_spec(stage, day) == @held_days_spec(stage, today)
    invariant if @held_throughout(stage, today, at_most) { days == today - day }

    if @readings.get(day) is some(reading) {
      if reading.stage < stage { break }
      days += 1
    }

    day -= 1
  }

  days
}

// Returns the strictest stage whose trigger holds today and has held for long enough, or else 0.
pub fn Gauge.triggered_stage(self, today: Day, trigger_days: Int) -> Stage {
  require trigger_days >= 1

  claim result == 0 or @calls_for(result, today, trigger_days)
  claim every stage: Stage {
    if @calls_for(stage, today, trigger_days) { result >= stage }
  }

  claim every stage: Stage {
    if @held_throughout(stage, today, trigger_days) { result >= stage }
  }

  reading = @readings.get(today) else return 0
  var stage = reading.stage
  while stage > 0 and @held_days(stage, today, at_most: trigger_days) < trigger_days { stage -= 1 }
  stage
}

// Returns the most recent reading, up to and including today's.
pub fn Gauge.latest(self, today: Day, max_age: Int = Int.max_value()) -> (Day, Reading)? {
  claim (result is not none) == (@last_read(today) is some(day) and today - day <= max_age)
  claim if result is some((day, reading)) {
    @last_read(today) == day and @readings.get(day) == reading
  }

  first_day = try @first_day
  for day in reverse first_day..=today {
    if today - day > max_age { break }
    if @readings.get(day) is some(reading) { return (day, reading) }
  }

  none
}

proof fn nothing_held_before_first_day(gauge: Gauge, stage: Int, day: Int) {
  decreases day - calendar_start + 1

  claim if day < (gauge.first_day else (day + 1)) { gauge.held_days_spec(stage, day) == 0 }

  if day >= calendar_start { nothing_held_before_first_day(gauge, stage, day - 1) }
}
