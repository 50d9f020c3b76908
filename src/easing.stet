// Says what it would take for a zone's next step of easing to be recommended.
pub module

import time
import ./advisor { Advisor }
import ./gauge { Gauge }
import ./seasons { Season, Seasons, Storage }
import ./stages { Day, Spell, Stage, calendar_end }

// With no days left, easing is recommended already, and waits only for the council.
pub data Easing {
  from: Stage,  // the step is from this stage to the one below
  days_done: Int,
  days_left: Int,
  needs: List<Need>,  // what has to be read on each of the days that are left
  due: List<Due>,     // each unread source, if today is paused for `from`
}

pub fn Easing.is_paused(self) -> Bool { not @due.is_empty() }

// The first day on which the source wouldn't be excused, if still unread, is so many days away.
pub data Due { source: Text, in_days: Int }

// A source has to be read at or above `minimum`, from the date until that of its next Need.
pub data Need { source: Text, from: time.Date, minimum: Storage }

// The step is from the stricter of the storage stage and the declared one. Returns none if both are
// normal.
pub fn next_step(advisor: Advisor, storage: Spell, declared: Spell, today: Day) -> Easing? {
  require storage.since <= today and declared.since <= today

  claim (result is none) == (storage.stage == 0 and declared.stage == 0)
  claim if result is some(easing) {
    easing.from == max(storage.stage, declared.stage)
      and easing.days_done + easing.days_left == advisor.periods.recovery_days
      and advisor.stayed_clear(easing.from, today, easing.days_done)
  }

  claim if result is some(easing) { shows_pause(easing, advisor, today) }

  from = max(storage.stage, declared.stage)
  if from == 0 { return none }

  days_done = count_done(advisor, storage, declared, today)
  days_left = advisor.periods.recovery_days - days_done
  needs =
    advisor.gauges.flat_map(gauge => needs_of(gauge.source, gauge.seasons, from, today, days_left))
  is_paused = advisor.effect(from, today) is :pauses
  due: List<Due> = if is_paused {
    advisor.gauges.filter_map(gauge => due_of(gauge, from, today))
  } else {
    []
  }

  Easing { from, days_done, days_left, needs, due }
}

// Returns the recovery days that are done toward the next step, or 0 if there's nothing to ease.
pub fn count_done(advisor: Advisor, storage: Spell, declared: Spell, today: Day) -> Int {
  spell = spell_to_leave(storage, declared)
  if spell.stage == 0 { 0 } else { advisor.recovery_days(spell, today) }
}

// If the two are at the same stage, both have to recover, and the later one will take longer.
pub fn spell_to_leave(storage: Spell, declared: Spell) -> Spell {
  if (storage.stage, storage.since) > (declared.stage, declared.since) { storage } else { declared }
}

// Whether the step is paused just when the day is, and then lists each excused source in order.
pub spec fn shows_pause(step: Easing, advisor: Advisor, today: Day) -> Bool {
  step.is_paused() == advisor.is_paused(step.from, today)
    and if step.is_paused() {
      step.due == advisor.gauges.filter_map(gauge => due_of(gauge, step.from, today))
    }
}

fn due_of(gauge: Gauge, stage: Stage, today: Day) -> Due? {
  claim (result is not none) == gauge.is_excused(stage, today)
  claim if result is some(due) {
    due.source == gauge.source and gauge.is_due(today + due.in_days, stage, today)
  }

  Due { source: gauge.source, in_days: (try gauge.due_day(stage, today)) - today }
}

// The storage that a reader of one source's needs takes a day to call for.
spec fn minimum_in(needs: [Need], day: Int) -> Storage? {
  last = try needs.last()
  if last.from.day_number() <= day {
    last.minimum
  } else {
    minimum_in(needs[..needs.size - 1], day)
  }
}

// Whether a reading is clear of the stage exactly when it's at or above the minimum.
spec fn is_just_enough(minimum: Storage, season: Season, stage: Stage) -> Bool {
  every storage: Storage { (season.stage_at(storage) < stage) == (storage >= minimum) }
}

// The season may change before the period ends, and then so does the storage that's needed.
fn needs_of(source: Str, seasons: Seasons, stage: Stage, today: Day, days_left: Int) -> List<Need> {
  claim every day: Day {
    if today < day <= today + days_left {
      minimum_in(result, day) is some(minimum)
        and is_just_enough(minimum, seasons.on(time.Date.from_day_number(day)), stage)
    }
  }

  // The calendar ends in 9999.
  last_day = today + min(days_left, calendar_end - today)
  var needs = List<Need>()
  for day in today + 1..last_day + 1 {
    invariant every need in needs { need.from.day_number() < day }
    invariant every past: Day {
      if today < past < day {
        minimum_in(needs, past) is some(minimum)
          and is_just_enough(minimum, seasons.on(time.Date.from_day_number(past)), stage)
      }
    }

    date = time.Date.from_day_number(day)
    prove date.day_number() == day
    minimum = seasons.on(date).least_clear(stage)
    if needs.last()?.minimum != minimum { needs.push(Need { source, from: date, minimum }) }
  }

  needs
}
