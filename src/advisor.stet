// Recommends a stage for one zone: quickly when tightening, and slowly when easing.
//
// The *storage stage* follows the readings alone. The recommended stage is the same, unless the
// council has declared a stricter one, which then has to be eased out of just as slowly.
pub module

import ./gauge { Gauge }
import ./plan { Periods }
import ./stages { Day, Spell, Stage, always_normal, calendar_start }

// Zones that have a source in common share its gauge.
pub data Advisor { gauges: List<Frozen<Gauge>>, periods: Periods } where not gauges.is_empty()

// What a day does to a stage's count of recovery days.
pub type Effect = counts | pauses | restarts

// Whether the day is a recovery day: every source was read, and was clear of the stage.
pub spec fn Advisor.counts(self, stage: Int, day: Int) -> Bool {
  every gauge in @gauges { gauge.is_clear(stage, day) }
}

pub spec fn Advisor.is_paused(self, stage: Int, day: Int) -> Bool {
  (every gauge in @gauges { gauge.is_clear(stage, day) or gauge.is_excused(stage, day) })
    and any gauge in @gauges { gauge.is_excused(stage, day) }
}

// Whether so many days have counted, with only paused days between them and since the last.
pub spec fn Advisor.stayed_clear(self, stage: Int, today: Int, days: Int) -> Bool {
  decreases today - calendar_start + 1

  if days <= 0 or today < calendar_start { return days <= 0 }
  if @counts(stage, today) { return @stayed_clear(stage, today - 1, days - 1) }
  @is_paused(stage, today) and @stayed_clear(stage, today - 1, days)
}

// The spell's count of recovery days. It goes on rising after the recovery period is complete.
pub spec fn Advisor.count_on(self, spell: Spell, today: Int) -> Int {
  decreases today - spell.since

  claim 0 <= result <= max(today - spell.since, 0)
  claim if spell.stage == 0 { result == 0 }
  claim every days in 0..=result { @stayed_clear(spell.stage, today, days) }

  if today <= spell.since { return 0 }
  if @counts(spell.stage, today) { return @count_on(spell, today - 1) + 1 }
  if @is_paused(spell.stage, today) { @count_on(spell, today - 1) } else { 0 }
}

// Whether a whole recovery period has been counted since the spell began, and not restarted.
pub spec fn Advisor.has_recovered(self, spell: Spell, today: Int) -> Bool {
  @count_on(spell, today) >= @periods.recovery_days
}

// Whether just so many days of the spell's recovery period are done, and no more.
pub spec fn Advisor.has_done(self, days: Int, spell: Spell, today: Int) -> Bool {
  days == min(@count_on(spell, today), @periods.recovery_days)
}

// Whether some source's trigger for the stage has held for the trigger period, which a missing
// reading only pauses.
pub spec fn Advisor.calls_for(self, stage: Int, today: Int) -> Bool {
  any gauge in @gauges { gauge.calls_for(stage, today, @periods.trigger_days) }
}

pub fn Advisor.effect(self, stage: Stage, day: Day) -> Effect {
  claim (result is :counts) == @counts(stage, day)
  claim (result is :pauses) == @is_paused(stage, day)

  var effect = Effect.counts
  for gauge in @gauges {
    match gauge.readings.get(day) {
      some(reading) if reading.stage < stage => {}
      none if gauge.has_excuse(stage, day) => effect = :pauses
      else => return :restarts
    }
  }

  effect
}

// Moves a spell's count on from yesterday. A walk through the days carries the count like this,
// since pauses can make the way back to the start of a recovery period very long.
pub fn Advisor.next_count(self, spell: Spell, count: Int, today: Day) -> Int {
  proved require today <= spell.since or count == @count_on(spell, today - 1)

  claim result == @count_on(spell, today)

  if spell.stage == 0 or today <= spell.since { return 0 }

  match @effect(spell.stage, today) {
    :counts => count + 1
    :pauses => count
    :restarts => 0
  }
}

// Returns how many days of the spell's recovery period are done. The day it began isn't one.
pub fn Advisor.recovery_days(self, spell: Spell, today: Day) -> Int {
  require spell.since <= today

  claim 0 <= result <= @periods.recovery_days and @stayed_clear(spell.stage, today, result)
  claim (result == @periods.recovery_days) == @has_recovered(spell, today)
  claim @has_done(result, spell, today)

  var days = 0, day = today
  while days < @periods.recovery_days and day > spell.since {
    invariant days + @count_on(spell, day) == @count_on(spell, today)

    match @effect(spell.stage, day) {
      :counts => days += 1
      :pauses => {}
      :restarts => break
    }

    day -= 1
  }

  days
}

// Returns the spell's stage, or the one below it once it has recovered.
fn Advisor.eased_stage(self, spell: Spell, count: Int) -> Stage {
  claim every today: Int {
    if count == @count_on(spell, today) {
      result == spell.stage - if spell.stage > 0 and @has_recovered(spell, today) { 1 } else { 0 }
    }
  }

  if spell.stage > 0 and count >= @periods.recovery_days { spell.stage - 1 } else { spell.stage }
}

// Moves the storage stage on by one day.
fn Advisor.next_stage(self, spell: Spell, count: Int, today: Day) -> Stage {
  proved require count == @count_on(spell, today)

  // It eases by one stage, as soon as it has recovered and no sooner.
  claim result >= spell.stage - 1
  claim (result < spell.stage) == (spell.stage > 0 and @has_recovered(spell, today))

  // It tightens to the strictest stage that's called for, and for no other reason.
  claim if result > spell.stage { @calls_for(result, today) }
  claim every stage: Stage {
    if @calls_for(stage, today) { result >= stage }
  }

  // A dip that's shorter than the trigger period tightens nothing. This is a deliberate cross-check
  // of `calls_for`, and so doesn't use it.
  claim if result > spell.stage {
    any gauge in @gauges {
      gauge.holds(result, today) and every day in today - @periods.trigger_days + 1..=today {
        not gauge.is_clear(result, day)
      }
    }
  }

  var stage = @eased_stage(spell, count)
  for gauge in @gauges {
    stage = max(stage, gauge.triggered_stage(today, @periods.trigger_days))
  }

  stage
}

// The storage stage on a day, if `next_stage` is taken on every day since the calendar began.
pub spec fn Advisor.spell_on(self, today: Int) -> Spell {
  decreases today - calendar_start + 1

  claim result.since <= max(today, calendar_start)

  day = Day.of(today) else return always_normal
  before = @spell_on(today - 1)
  stage = @next_stage(before, @count_on(before, day), day)
  if stage == before.stage { before } else { Spell { stage, since: day } }
}

// Returns each spell of the storage stage in order, ending with today's.
pub fn Advisor.storage_spells(self, today: Day) -> List<Spell> {
  claim result.size > 0 and every spell in result { spell.since <= today }

  // Each spell is the storage stage from its own first day until the next one's.
  claim result[0] == always_normal and result[result.size - 1] == @spell_on(today)
  claim every day in result[result.size - 1].since..today { @spell_on(day) == @spell_on(today) }
  claim every i in 1..result.size {
    every day in result[i - 1].since..result[i].since { result[i - 1] == @spell_on(day) }
  }

  // It eases by one stage at a time, and each step takes a recovery period of its own.
  claim every i in 1..result.size {
    if result[i].stage < result[i - 1].stage {
      result[i].stage == result[i - 1].stage - 1 and @has_recovered(result[i - 1], result[i].since)
    }
  }

  var spells: List<Spell> = [always_normal], count = 0
  first_day = @first_day(today)
  proof normal_until_read(self, first_day - 1)
  for day in first_day..today + 1 {
    invariant spells[spells.size - 1] == @spell_on(day - 1)
    invariant every past in spells[spells.size - 1].since..day {
      spells[spells.size - 1] == @spell_on(past)
    }

    // The count that's carried is always that of the current spell.
    invariant count == @count_on(@spell_on(day - 1), day - 1)

    current = spells[spells.size - 1]
    count = @next_count(current, count, day)
    stage = @next_stage(current, count, day)
    if stage != current.stage {
      spells.push(Spell { stage, since: day })
      count = 0
    }
  }

  spells
}

// Returns the day of the zone's first reading, or today if there hasn't been one.
pub fn Advisor.first_day(self, today: Day) -> Day {
  claim result <= today
  claim result == today or any gauge in @gauges { gauge.readings.has(result) }
  claim every gauge in @gauges {
    every day, _ in gauge.readings { result <= day }
  }

  var first = today
  for gauge in @gauges { first = min(first, gauge.first_day else today) }
  first
}

// `storage` and `declared` are today's spells of the storage stage and the declared stage.
pub fn Advisor.recommend(self, storage: Spell, declared: Spell, today: Day) -> Stage {
  require declared.since <= today

  claim storage.stage <= result <= max(storage.stage, declared.stage)
  claim (result < declared.stage)
    == (storage.stage < declared.stage and @has_recovered(declared, today))
  claim result >= declared.stage - 1

  @recommend_by_count(storage, declared, @recovery_days(declared, today))
}

// The same, for a caller that already has the declared spell's count of recovery days.
pub fn Advisor.recommend_by_count(self, storage: Spell, declared: Spell, count: Int) -> Stage {
  max(storage.stage, @eased_stage(declared, count))
}

pub proof fn later_spell_counts_less(advisor: Advisor, a: Spell, b: Spell, today: Int) {
  decreases today - calendar_start

  claim if a.stage == b.stage and a.since >= b.since {
    advisor.count_on(a, today) <= advisor.count_on(b, today)
  }

  if today > calendar_start { later_spell_counts_less(advisor, a, b, today - 1) }
}

pub proof fn normal_until_read(advisor: Advisor, today: Int) {
  require every gauge in advisor.gauges {
    every day, _ in gauge.readings { today < day }
  }

  decreases today - calendar_start + 1

  claim advisor.spell_on(today) == always_normal

  if today >= calendar_start { normal_until_read(advisor, today - 1) }
}
