// What the council has declared and announced for one zone, and so which bans can be enforced.
pub module

import ./stages { Day, Spell, Stage, always_normal, calendar_end, calendar_start }
import ./timelines { Timeline }

// A notice announces the bans of its stage and of every milder one.
pub data Notice { day: Day, stage: Stage }

// How far a stage's bans have come toward being enforceable.
pub type Standing = not_declared | not_announced | notice_running(days_left: Int) | enforceable

pub type Council {
  pub readonly declarations: Map<Day, Stage> = Map(),
  pub readonly notices: List<Notice> = [],
  declared_days: Timeline = Timeline.new(),
  announced_days: Timeline = Timeline.new(),
}
  // The timelines are indexes, which hold just what the record does.
  claim every day: Day, stage: Stage {
    @declared_days.has(day, stage) == (@declarations.get(day) == stage)
  }

  claim every day: Day, stage: Stage {
    @announced_days.has(day, stage) == @notices.has(Notice { day, stage })
  }

pub Council is Equal {
  fn equals(self, other: Council) -> Bool {
    @declarations == other.declarations and @notices == other.notices
  }
}

pub fn Council.new() -> Council { Council {} }

// Declarations may come in any order. A second one for the same day corrects the first.
pub fn Council.declare(edit self, day: Day, stage: Stage) {
  if @declarations.put(day, stage) is some(mistaken) { @declared_days.remove(day, mistaken) }
  @declared_days.add(day, stage)
}

// Returns false, and records nothing, if the notice is stricter than the stage declared that day.
pub fn Council.announce(edit self, notice: Notice) -> Bool {
  if notice.stage > @declared(notice.day).stage { return false }
  @notices.push(notice)
  @announced_days.add(notice.day, notice.stage)
  true
}

// Whether this stage or a stricter one was declared by `from`, and not lifted by `through`.
pub spec fn Council.stays_declared(self, stage: Int, from: Int, through: Int) -> Bool {
  any day, declared in @declarations {
    day <= from and declared >= stage and every later, next in @declarations {
      if day < later <= through { next >= stage }
    }
  }
}

// Whether a notice of the stage's bans has run in full, and they've stayed declared since it came
// out.
pub spec fn Council.may_enforce(self, stage: Int, today: Int, notice_days: Int) -> Bool {
  any notice in @notices {
    notice.stage >= stage
      and notice.day + notice_days <= today
      and @stays_declared(stage, notice.day, today)
  }
}

// Whether the oldest notice that counts for the stage's bans came out just so many days ago.
pub spec fn Council.has_notice_aged(self, stage: Int, today: Int, days: Int) -> Bool {
  @may_enforce(stage, today, days) and not @may_enforce(stage, today, days + 1)
}

// The declared stage on a day. Nothing changes it but a declaration of another stage on that day.
pub spec fn Council.spell_on(self, today: Int) -> Spell {
  decreases today - calendar_start + 1

  claim result.since <= max(today, calendar_start)

  day = Day.of(today) else return always_normal
  before = @spell_on(today - 1)
  stage = @declarations.get(day) else before.stage
  if stage == before.stage { before } else { Spell { stage, since: day } }
}

// Returns the stage that stands declared. Declaring the same stage again doesn't restart its spell.
pub fn Council.declared(self, today: Day) -> Spell {
  claim result == @spell_on(today)
  claim result.since <= today
  claim result.stage == 0 or @stays_declared(result.stage, result.since, today)
  claim not @stays_declared(result.stage + 1, today, today)

  proof spell_lasts(self, calendar_start - 1, today)
  latest = @last_declaration(today, _ => true) else return always_normal
  stage = @declarations[latest]
  other = @last_declaration(today, declared => declared != stage)
  if stage == 0 and other is none { return always_normal }

  since = @first_declaration(other, today) else panic("the latest is in that span")
  proof spell_lasts(self, other else (calendar_start - 1), since - 1)
  proof spell_lasts(self, since, today)
  Spell { stage, since }
}

pub fn Council.standing(self, stage: Stage, today: Day, notice_days: Size) -> Standing {
  claim (result is :not_declared) == not @stays_declared(stage, today, today)
  claim (result is :enforceable) == @may_enforce(stage, today, notice_days)
  claim (result is :not_declared | :not_announced) == not @may_enforce(stage, today, 0)
  claim if result is :notice_running(days_left) {
    0 < days_left <= notice_days and @has_notice_aged(stage, today, notice_days - days_left)
  }

  // A notice from before the bans were last lifted doesn't announce their return.
  imposed = @imposed_on(stage, today) else return :not_declared
  announced = @first_notice(stage, imposed, today) else return :not_announced
  days_left = announced + notice_days - today
  if days_left > 0 { :notice_running(days_left) } else { :enforceable }
}

// Returns the days on which the declared stage, or what's enforceable, may change.
pub fn Council.turning_days(self, notice_days: Size) -> Set<Day> {
  claim every day, _ in @declarations { result.has(day) }
  claim every notice in @notices {
    if Day.of(notice.day + notice_days) is some(day) { result.has(day) }
  }

  var days = Set.of(@declarations.keys())
  days.extend(@notices.filter_map(notice => Day.of(notice.day + notice_days)))
  days
}

// Returns the day since which this stage or a stricter one has been declared without a break.
fn Council.imposed_on(self, stage: Stage, today: Day) -> Day? {
  claim if result is some(day) { day <= today }
  claim every from: Day {
    if from <= today {
      @stays_declared(stage, from, today) == (result is some(day) and day <= from)
    }
  }

  lifted = @last_declaration(today, declared => declared < stage)
  @first_declaration(lifted, today)
}

fn Council.last_declaration(self, through: Day, is_wanted: pure fn(Stage) -> Bool) -> Day? {
  claim if result is some(day) {
    day <= through and @declarations.get(day) is some(stage) and is_wanted(stage)
  }

  claim every day, stage in @declarations {
    if day <= through and is_wanted(stage) { result is some(last) and day <= last }
  }

  @declared_days.last_through(through, is_wanted)
}

fn Council.first_declaration(self, after: Day?, through: Day) -> Day? {
  claim if result is some(day) {
    is_after(day, after) and day <= through and @declarations.has(day)
  }

  claim every day, _ in @declarations {
    if is_after(day, after) and day <= through { result is some(first) and first <= day }
  }

  from = if after is some(day) { try Day.of(day + 1) } else { calendar_start }
  @declared_days.first_between(from, through, mildest: 0)
}

fn is_after(day: Day, other: Day?) -> Bool { day > (other else return true) }

fn Council.first_notice(self, stage: Stage, from: Day, through: Day) -> Day? {
  claim if result is some(day) {
    from <= day <= through
      and any notice in @notices { notice.day == day and notice.stage >= stage }
  }

  claim every notice in @notices {
    if notice.stage >= stage and from <= notice.day <= through {
      result is some(first) and first <= notice.day
    }
  }

  @announced_days.first_between(from, through, mildest: stage)
}

pub proof fn spell_lasts(council: Council, from: Int, through: Int) {
  require from <= through <= calendar_end
  decreases through - from

  claim if every day, stage in council.declarations {
    if from < day <= through { stage == council.spell_on(from).stage }
  } {
    council.spell_on(through) == council.spell_on(from)
  }

  if from < through { spell_lasts(council, from, through - 1) }
}
