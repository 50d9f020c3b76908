// The days on which something was done for each stage, such as declaring it or announcing it.
//
// A search looks at each stage, but not at each day, so a long record stays quick.
import ./day_sets { DaySet }
import ./stages { Day, Stage }

pub type Timeline { days: Map<Stage, DaySet> }

pub spec fn Timeline.has(self, day: Day, stage: Stage) -> Bool {
  @days.get(stage) is some(days) and days.has(day)
}

pub fn Timeline.new() -> Timeline { Timeline { days: Map() } }

pub fn Timeline.add(edit self, day: Day, stage: Stage) {
  @days.get_or_insert(stage, DaySet.new()).add(day)
}

pub fn Timeline.remove(edit self, day: Day, stage: Stage) {
  if edit @days.get(stage) is some(days) { days.remove(day) }
}

pub fn Timeline.last_through(self, through: Day, is_wanted: pure fn(Stage) -> Bool) -> Day? {
  claim if result is some(day) {
    day <= through and any stage: Stage { is_wanted(stage) and @has(day, stage) }
  }

  claim every stage, days in @days {
    every day: Day {
      if is_wanted(stage) and days.has(day) and day <= through {
        result is some(last) and day <= last
      }
    }
  }

  var last: Day? = none
  for stage, days in @days {
    if is_wanted(stage) and days.last_through(through) is some(day) {
      last = max(day, last else day)
    }
  }

  last
}

// Returns the first day in the span that has the given stage or a stricter one.
pub fn Timeline.first_between(self, from: Day, through: Day, mildest: Stage) -> Day? {
  claim if result is some(day) {
    from <= day <= through and any stage: Stage { stage >= mildest and @has(day, stage) }
  }

  claim every stage, days in @days {
    every day: Day {
      if stage >= mildest and days.has(day) and from <= day <= through {
        result is some(first) and first <= day
      }
    }
  }

  var first: Day? = none
  for stage, days in @days {
    if stage >= mildest and days.first_from(from) is some(day) and day <= through {
      first = min(day, first else day)
    }
  }

  first
}
