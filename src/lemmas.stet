// Steps in the proofs of proved.stet's rules. None of them is a promise of its own.
part of proved

// For `a_run_of_low_readings_tightens`.
proof fn a_run_counts_in_full(gauge: Gauge, stage: Int, today: Int, days: Int) {
  decreases days

  claim if every day in today - days + 1..=today { gauge.holds(stage, day) } {
    gauge.held_days_spec(stage, today) >= days
  }

  if days > 0 { a_run_counts_in_full(gauge, stage, today - 1, days - 1) }
}

// The next two are for `a_recommendation_lasts`.
proof fn spells_are_unbroken(zone: Zone, earlier: Day, today: Day) {
  require earlier <= today
  decreases today - earlier

  spec storage = zone.advisor.spell_on(today)
  spec declared = zone.council.spell_on(today)
  claim if storage.since <= earlier { zone.advisor.spell_on(earlier) == storage }
  claim if declared.since <= earlier { zone.council.spell_on(earlier) == declared }

  if earlier < today { spells_are_unbroken(zone, earlier, today - 1) }
}

// A count that's high enough can't have been restarted since the earlier day.
proof fn count_was_no_higher(zone: Zone, spell: Spell, earlier: Day, today: Day) {
  require earlier <= today
  decreases today - earlier

  spec count = zone.advisor.count_on(spell, today)
  claim if count >= today - earlier { zone.advisor.count_on(spell, earlier) <= count }

  if earlier < today { count_was_no_higher(zone, spell, earlier, today - 1) }
}

// The next three are for `shortening_does_no_harm`.
proof fn a_shortening_only_shortens(
  before: Zone,
  after: Zone,
  shortening: Shortening,
  question: Question,
) {
  require adds(before, after, shortening)

  spec was = rulings.is_exempt(question, before.exemptions, before.shortenings)
  spec now = rulings.is_exempt(question, after.exemptions, after.shortenings)
  claim if now { was }
  claim if question.today <= shortening.through or is_for_others(shortening, question) {
    now == was
  }

  a_shortening_bounds_the_end(before, after, shortening, question.today)
}

proof fn ends_no_later(
  before: Zone,
  after: Zone,
  shortening: Shortening,
  question: Question,
  was: Int,
  now: Int,
) {
  require adds(before, after, shortening)
  require rulings.is_exempt_through(question, before.exemptions, before.shortenings, was)
  require rulings.is_exempt_through(question, after.exemptions, after.shortenings, now)

  claim now <= was
  claim if is_for_others(shortening, question) { now == was }

  a_shortening_bounds_the_end(before, after, shortening, question.today)
}

proof fn a_shortening_bounds_the_end(
  before: Zone,
  after: Zone,
  shortening: Shortening,
  today: Int,
) {
  require adds(before, after, shortening)

  claim every exemption: Exemption, last: Int {
    exemption.lasts(last, today, after.shortenings)
      == (exemption.lasts(last, today, before.shortenings)
        and exemption.lasts(last, today, [shortening]))
  }
}

// The rest are for `later_events_change_nothing`.
proof fn same_exemption(a: Zone, b: Zone, question: Question) {
  require agree_through(a, b, question.today)

  claim rulings.is_exempt(question, a.exemptions, a.shortenings)
    == rulings.is_exempt(question, b.exemptions, b.shortenings)
}

proof fn same_last_day(a: Zone, b: Zone, question: Question, last: Int, other: Int) {
  require agree_through(a, b, question.today)
  require rulings.is_exempt_through(question, a.exemptions, a.shortenings, last)
  require rulings.is_exempt_through(question, b.exemptions, b.shortenings, other)

  claim last == other

  prove every exemption: Exemption, day: Int {
    exemption.lasts(day, question.today, a.shortenings)
      == exemption.lasts(day, question.today, b.shortenings)
  }
}

proof fn same_enforcement(a: Zone, b: Zone, today: Int) {
  require agree_through(a, b, today)

  spec notice_days = a.advisor.periods.notice_days
  claim every stage: Stage {
    a.council.may_enforce(stage, today, notice_days)
      == b.council.may_enforce(stage, today, notice_days)
  }
}

proof fn same_excuses(a: Zone, b: Zone, today: Int) {
  require agree_through(a, b, today)

  claim every i, gauge in a.advisor.gauges {
    every stage: Stage {
      gauge.is_excused(stage, today) == b.advisor.gauges[i].is_excused(stage, today)
    }
  }
}

proof fn same_recovery(a: Zone, b: Zone, today: Int) {
  require agree_through(a, b, today)
  decreases today - calendar_start

  claim every spell: Spell {
    a.advisor.count_on(spell, today) == b.advisor.count_on(spell, today)
  }

  claim every stage: Stage {
    a.advisor.is_paused(stage, today) == b.advisor.is_paused(stage, today)
  }

  if today > calendar_start { same_recovery(a, b, today - 1) }
  same_excuses(a, b, today)
  prove every stage: Stage {
    a.advisor.counts(stage, today) == b.advisor.counts(stage, today)
  }

  prove every stage: Stage {
    a.advisor.is_paused(stage, today) == b.advisor.is_paused(stage, today)
  }
}

proof fn same_days_held(a: Zone, b: Zone, today: Int) {
  require agree_through(a, b, today)
  decreases today - calendar_start + 1

  claim every i, gauge in a.advisor.gauges {
    every stage: Stage {
      gauge.held_days_spec(stage, today) == b.advisor.gauges[i].held_days_spec(stage, today)
    }
  }

  if today >= calendar_start { same_days_held(a, b, today - 1) }
}

proof fn same_spells(a: Zone, b: Zone, today: Int) {
  require agree_through(a, b, today)
  decreases today - calendar_start + 1

  claim a.advisor.spell_on(today) == b.advisor.spell_on(today)
  claim a.council.spell_on(today) == b.council.spell_on(today)

  if today >= calendar_start { same_spells(a, b, today - 1) }
  same_recovery(a, b, today)
  same_days_held(a, b, today)
  prove every stage: Stage {
    a.advisor.calls_for(stage, today) == b.advisor.calls_for(stage, today)
  }
}
