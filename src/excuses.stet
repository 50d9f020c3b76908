// When an unread source is excused, so that its missing reading pauses recovery and doesn't restart
// it. `is_excused` is the definition, and `excuses_of` is the only code that works one out.
part of gauge

// Whether a reading is still within the allowance on a later day, and is clear of the stage by the
// season of its own day and of every day since.
pub spec fn Gauge.stands(self, stage: Int, read_on: Int, through: Int) -> Bool {
  through - read_on <= @allowance and @readings.get(read_on) is some(reading) and every day: Day {
    if read_on <= day <= through {
      @seasons.on(time.Date.from_day_number(day)).stage_at(reading.storage) < stage
    }
  }
}

pub spec fn Gauge.is_excused(self, stage: Int, today: Int) -> Bool {
  @last_read(today) is some(read_on) and read_on < today and @stands(stage, read_on, today)
}

pub fn Gauge.has_excuse(self, stage: Stage, today: Day) -> Bool {
  claim result == @is_excused(stage, today)

  @excuses.get(today) is some(strictest) and strictest < stage
}

// Whether the source is excused today and, if it stays unread, until just before the day it's due.
pub spec fn Gauge.is_due(self, due: Int, stage: Int, today: Int) -> Bool {
  @last_read(today) is some(read_on)
    and read_on < today < due
    and @stands(stage, read_on, due - 1)
    and not @stands(stage, read_on, due)
}

// Returns the first day on which the source wouldn't be excused if it were still unread, or none if
// it isn't excused today. That day may be past the end of the calendar.
pub fn Gauge.due_day(self, stage: Stage, today: Day) -> Int? {
  claim (result is not none) == @is_excused(stage, today)
  claim if result is some(due) { @is_due(due, stage, today) }

  if not @has_excuse(stage, today) { return none }

  // The gauge's own excuses end at its next reading, which can't play a part in today's answer.
  (read_on, reading) = @latest(today) else panic("an excused source has been read")
  if_unread = excuses_of(Map.of_pairs([(Int(read_on), reading)]), @seasons, @allowance)
  prove every day in read_on + 1..=read_on + @allowance {
    if_unread.get(day) is some(strictest) and (strictest < stage) == @stands(stage, read_on, day)
  }

  var due = read_on + @allowance + 1
  for day, strictest in if_unread {
    invariant today < due <= read_on + @allowance + 1 and not @stands(stage, read_on, due)
    invariant every other in read_on + 1..due { _rest.has(other) or @stands(stage, read_on, other) }

    if strictest >= stage { due = min(due, day) }
  }

  due
}

// For each unread day within the allowance, the strictest stage whose threshold the latest reading
// has been below so far. The source is excused that day for every stage that's stricter still.
type Excuses = Map<Int, Stage>

// The strictest stage whose threshold the storage is below on any day of the span.
spec fn strictest_between(seasons: Seasons, storage: Storage, from: Int, through: Int) -> Int {
  decreases through - from + 1

  claim result >= 0
  claim every day: Day {
    if from <= day <= through { stage_on(seasons, day, storage) <= result }
  }

  claim result == 0 or any day: Day {
    from <= day <= through and stage_on(seasons, day, storage) == result
  }

  if through < from { return 0 }
  earlier = strictest_between(seasons, storage, from, through - 1)
  last = Day.of(through) else return earlier
  max(earlier, stage_on(seasons, last, storage))
}

// Whether the day is within the allowance of the reading, and the source hasn't been read since.
spec fn may_excuse(readings: Map<Int, Reading>, allowance: Int, read_on: Int, day: Int) -> Bool {
  read_on < day <= read_on + allowance
    and every since in read_on + 1..=day { not readings.has(since) }
}

// Whether each day that a reading may excuse has its strictest stage so far, and no other day has
// one.
spec fn are_excuses_of(
  excuses: Excuses,
  readings: Map<Int, Reading>,
  seasons: Seasons,
  allowance: Int,
) -> Bool {
  (every day, _ in excuses {
    any read_on, _ in readings { may_excuse(readings, allowance, read_on, day) }
  })
    and every read_on, reading in readings {
      every day: Int {
        if may_excuse(readings, allowance, read_on, day) {
          excuses.get(day) is some(stage)
            and stage == strictest_between(seasons, reading.storage, read_on, day)
        }
      }
    }
}

fn excuses_of(readings: Map<Int, Reading>, seasons: Seasons, allowance: Allowance) -> Excuses {
  proved require every read_on, reading in readings {
    Day.of(read_on) is some(day) and reading.stage == stage_on(seasons, day, reading.storage)
  }

  claim are_excuses_of(result, readings, seasons, allowance)

  var excuses = Map<Int, Stage>()
  for read_on, reading in readings {
    spec before = excuses
    var strictest = reading.stage, day = read_on + 1
    while day <= read_on + allowance and not readings.has(day) {
      invariant day == read_on + 1 or may_excuse(readings, allowance, read_on, day - 1)
      invariant strictest == strictest_between(seasons, reading.storage, read_on, day - 1)

      // Each reading fills in its own run of unread days, and leaves the other days alone.
      invariant every other: Int {
        if read_on < other < day {
          excuses.get(other) is some(stage)
            and stage == strictest_between(seasons, reading.storage, read_on, other)
        } else {
          excuses.get(other) == before.get(other)
        }
      }

      // A reading may be due after the calendar ends, but no season starts then.
      if day <= calendar_end {
        strictest = max(strictest, stage_on(seasons, day, reading.storage))
      }

      excuses[day] = strictest
      day += 1
    }
  }

  excuses
}
