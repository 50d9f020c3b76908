// Recommends a stage for one zone: quickly when tightening, and slowly when easing.
//
// The *storage stage* follows the readings alone. The recommended stage is the same, unless the
// council has declared a stricter one, which then has to be eased out of just as slowly.
pub module

import ./gauge { Gauge }
import ./plan { Periods }
import ./stages { Day, Spell, Stage, always_normal, calendar_start }

// Zones that have a source in common share its gauge.
pub data Advisor { gauges: List<Frozen<Gauge>>, periods: Periods } where not gauges.is_empty()

// Whether every source was read, and was clear of the stage, on each of the last so many days.
pub spec fn Advisor.stayed_clear(self, stage: Int, today: Int, days: Int) -> Bool {
  every gauge in @gauges {
    every day in today - days + 1..=today { gauge.is_clear(stage, day) }
  }
}

// Whether a whole recovery period of clear days has passed since the spell began.
pub spec fn Advisor.has_recovered(self, spell: Spell, today: Int) -> Bool {
  today - spell.since >= @periods.recovery_days
    and @stayed_clear(spell.stage, today, @periods.recovery_days)
}

// Whether just so many days of the spell's recovery period are done, and no more.
pub spec fn Advisor.has_done(self, days: Int, spell: Spell, today: Int) -> Bool {
  most = min(@periods.recovery_days, today - spell.since)
  0 <= days <= most
    and @stayed_clear(spell.stage, today, days)
    and (days == most or not @stayed_clear(spell.stage, today, days + 1))
}

// Whether some source's trigger for the stage has held on every day of the trigger period.
pub spec fn Advisor.is_triggered(self, stage: Int, today: Int) -> Bool {
  any gauge in @gauges { gauge.held_throughout(stage, today, @periods.trigger_days) }
}

// Whether some source's trigger for the stage has held for the trigger period, which a missing
// reading only pauses.
pub spec fn Advisor.calls_for(self, stage: Int, today: Int) -> Bool {
  any gauge in @gauges { gauge.calls_for(stage, today, @periods.trigger_days) }
}

// Returns how many days of the spell's recovery period are done. The day it began isn't one.
pub fn Advisor.recovery_days(self, spell: Spell, today: Day) -> Int {
  require spell.since <= today

  claim 0 <= result <= @periods.recovery_days and @stayed_clear(spell.stage, today, result)
  claim (result == @periods.recovery_days) == @has_recovered(spell, today)
  claim @has_done(result, spell, today)

  var days = min(@periods.recovery_days, today - spell.since)
  for gauge in @gauges { days = gauge.clear_days(spell.stage, today, at_most: days) }
  days
}

// Returns the spell's stage, or the one below it once it has recovered.
fn Advisor.eased_stage(self, spell: Spell, today: Day) -> Stage {
  require spell.since <= today

  claim result
    == if spell.stage > 0 and @has_recovered(spell, today) { spell.stage - 1 } else { spell.stage }

  is_ready = spell.stage > 0 and @recovery_days(spell, today) == @periods.recovery_days
  if is_ready { spell.stage - 1 } else { spell.stage }
}

// Moves the storage stage on by one day.
fn Advisor.next_stage(self, spell: Spell, today: Day) -> Stage {
  require spell.since <= today

  // It eases by one stage, as soon as it has recovered and no sooner.
  claim result >= spell.stage - 1
  claim (result < spell.stage) == (spell.stage > 0 and @has_recovered(spell, today))

  // It tightens to the strictest stage that's called for, and for no other reason.
  claim if result > spell.stage { @calls_for(result, today) }
  claim every stage: Stage {
    if @calls_for(stage, today) or @is_triggered(stage, today) { result >= stage }
  }

  // A dip that's shorter than the trigger period tightens nothing.
  claim if result > spell.stage {
    any gauge in @gauges {
      gauge.holds(result, today) and every day in today - @periods.trigger_days + 1..=today {
        not gauge.is_clear(result, day)
      }
    }
  }

  var stage = @eased_stage(spell, today)
  for gauge in @gauges {
    stage = max(stage, gauge.triggered_stage(today, @periods.trigger_days))
  }

  stage
}

// The storage stage on a day, if `next_stage` is taken on every day since the calendar began.
pub spec fn Advisor.spell_on(self, today: Int) -> Spell {
  decreases today - calendar_start + 1

  claim result.since <= max(today, calendar_start)

  day = Day.of(today) else return always_normal
  before = @spell_on(today - 1)
  stage = @next_stage(before, day)
  if stage == before.stage { before } else { Spell { stage, since: day } }
}

// Returns each spell of the storage stage in order, ending with today's.
pub fn Advisor.storage_spells(self, today: Day) -> List<Spell> {
  claim result.size > 0 and every spell in result { spell.since <= today }

  // Each spell is the storage stage from its own first day until the next one's.
  claim result[0] == always_normal and result[result.size - 1] == @spell_on(today)
  claim every day in result[result.size - 1].since..today { @spell_on(day) == @spell_on(today) }
  claim every i in 1..result.size {
    every day in result[i - 1].since..result[i].since { result[i - 1] == @spell_on(day) }
  }

  // It eases by one stage at a time, and each step takes a recovery period of its own.
  claim every i in 1..result.size {
    if result[i].stage < result[i - 1].stage {
      result[i].stage == result[i - 1].stage - 1 and @has_recovered(result[i - 1], result[i].since)
    }
  }

  claim every stage: Stage {
    if @is_triggered(stage, today) { result[result.size - 1].stage >= stage }
  }

  var spells: List<Spell> = [always_normal]
  first_day = @first_day(today)
  proof normal_until_read(self, first_day - 1)
  for day in first_day..today + 1 {
    invariant spells[spells.size - 1] == @spell_on(day - 1)
    invariant every past in spells[spells.size - 1].since..day {
      spells[spells.size - 1] == @spell_on(past)
    }

    current = spells[spells.size - 1]
    stage = @next_stage(current, day)
    if stage != current.stage { spells.push(Spell { stage, since: day }) }
  }

  spells
}

// Returns the day of the zone's first reading, or today if there hasn't been one.
pub fn Advisor.first_day(self, today: Day) -> Day {
  claim result <= today
  claim every gauge in @gauges {
    every day, _ in gauge.readings { result <= day }
  }

  var first = today
  for gauge in @gauges { first = min(first, gauge.first_day else today) }
  first
}

// `storage` and `declared` are today's spells of the storage stage and the declared stage.
pub fn Advisor.recommend(self, storage: Spell, declared: Spell, today: Day) -> Stage {
  require declared.since <= today

  claim storage.stage <= result <= max(storage.stage, declared.stage)
  claim (result < declared.stage)
    == (storage.stage < declared.stage and @has_recovered(declared, today))
  claim result >= declared.stage - 1

  max(storage.stage, @eased_stage(declared, today))
}

// Whatever storage and the council have done so far, one more day of readings lowers the
// recommendation by a single stage at most, and only after a full period with no dip and no gap.
pub proof fn rain_alone_lifts_nothing(
  advisor: Advisor,
  storage: Spell,
  declared: Spell,
  yesterday: Day,
  today: Day,
) {
  require today == yesterday + 1 and storage.since <= yesterday and declared.since <= yesterday

  spec before = advisor.recommend(storage, declared, yesterday)
  spec next = Spell { stage: advisor.next_stage(storage, today), since: today }
  spec after = advisor.recommend(next, declared, today)
  claim after >= before - 1
  claim if after < before {
    advisor.stayed_clear(before, today, advisor.periods.recovery_days)
  }
}

pub proof fn normal_until_read(advisor: Advisor, today: Int) {
  require every gauge in advisor.gauges {
    every day, _ in gauge.readings { today < day }
  }

  decreases today - calendar_start + 1

  claim advisor.spell_on(today) == always_normal

  if today >= calendar_start { normal_until_read(advisor, today - 1) }
}
