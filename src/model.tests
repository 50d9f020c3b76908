// A plain model of one zone, written from the rules in README.md. It goes forward a day at a time
// with counters, and calls nothing in the library.

pub const stage_names: [Str; 4] = ["normal", "watch", "warning", "emergency"]

// All that happened on one day, at each of the city's sources and in each of its zones.
pub data ModelDay { sources: List<SourceDay>, zones: List<ZoneDay> }

// The storage is none if the source wasn't read.
pub data SourceDay { storage: Int?, thresholds: [Int; 3] }

pub data ZoneDay {
  declaration: Int?,
  notice: Int?,
  permit: Permit?,
  shortenings: List<Permit> = [],
}

// An exemption, or what a shortening leaves of one. Its days include the one on which it's decided.
pub data Permit { use: Text, holder: Text?, days_left: Int }

// An exemption whose own line hasn't run out, and the days that shortenings have left it.
pub data Grant { line: Permit, days_left: Int }

pub data Model {
  zone: Int,
  serving: List<Int>,
  trigger_days: Int,
  recovery_days: Int,
  notice_days: Int,
  allowances: [Int; 3],
  // each source's days, from its latest reading on
  since_read: [List<SourceDay>; 3] = [[], [], []],
  held: [[Int; 4]; 3] = [[0; 4]; 3],  // by source and stage
  clear: [[Int; 4]; 3] = [[0; 4]; 3],
  storage: Int = 0,
  storage_recovery: Int = 0,
  declared: Int = 0,
  declared_recovery: Int = 0,
  notice_age: [Int?; 4] = [none; 4],  // by stage
  grants: List<Grant> = [],
}

pub fn Model.live_through(edit self, city: ModelDay) {
  day = city.zones[@zone]
  var triggered = 0
  for source in @serving {
    SourceDay { storage: reading, thresholds } = city.sources[source]
    if reading is not none { @since_read[source].clear() }
    @since_read[source].push(city.sources[source])
    for stage in 1..=3 {
      if reading is some(storage) and storage >= thresholds[stage - 1] {
        @held[source][stage] = 0
        @clear[source][stage] += 1
      } else {
        if reading is not none { @held[source][stage] += 1 }
        if not @is_excused(source, stage) { @clear[source][stage] = 0 }
      }

      if @held[source][stage] >= @trigger_days { triggered = max(triggered, stage) }
    }
  }

  @storage_recovery = @recovery_after(@storage_recovery, @storage)
  if triggered > @storage {
    @storage = triggered
    @storage_recovery = 0
  } else if @storage_recovery == @recovery_days {
    @storage -= 1
    @storage_recovery = 0
  }

  @declared_recovery = @recovery_after(@declared_recovery, @declared)
  if day.declaration is some(stage) and stage != @declared {
    @declared = stage
    @declared_recovery = 0
  }

  for stage in 1..=3 {
    if stage > @declared {
      @notice_age[stage] = none
    } else if @notice_age[stage] is some(age) {
      @notice_age[stage] = age + 1
    } else if day.notice is some(announced) and announced >= stage {
      @notice_age[stage] = 0
    }
  }

  for edit grant in @grants {
    grant.line.days_left -= 1
    grant.days_left -= 1
  }

  @grants.retain(grant => grant.line.days_left > 0)
  if day.permit is some(line) { @grants.push(Grant { line, days_left: line.days_left }) }
  for shortening in day.shortenings {
    for edit grant in @grants {
      if grant.is_named_by(shortening) {
        grant.days_left = min(grant.days_left, shortening.days_left)
      }
    }
  }
}

pub fn Grant.is_named_by(self, shortening: Permit) -> Bool {
  @line.use == shortening.use and @line.holder == shortening.holder
}

fn Model.recovery_after(self, before: Int, stage: Int) -> Int {
  if stage == 0 { return 0 }
  if @serving.all(source => @is_clear(source, stage)) { return before + 1 }
  if @is_paused(stage) { before } else { 0 }
}

fn Model.is_clear(self, source: Int, stage: Int) -> Bool {
  [today] = @since_read[source] else return false
  today.storage is some(storage) and today.thresholds[stage - 1..].all(each => storage >= each)
}

pub fn Model.is_excused(self, source: Int, stage: Int) -> Bool {
  days = @since_read[source]
  storage = days[0].storage else return false
  1 <= days.size - 1 <= @allowances[source]
    and days.all(day => storage >= day.thresholds[stage - 1])
}

pub fn Model.is_paused(self, stage: Int) -> Bool {
  @serving.all(source => @is_clear(source, stage) or @is_excused(source, stage))
    and @serving.any(source => @is_excused(source, stage))
}

pub fn Model.recommended(self) -> Int {
  max(@storage, if @declared_recovery >= @recovery_days { @declared - 1 } else { @declared })
}

// The stage that the next step of easing is from.
pub fn Model.leaving(self) -> Int { max(@storage, @declared) }

pub fn Model.days_done(self) -> Int {
  var days = @recovery_days
  if @storage == @leaving() { days = min(days, @storage_recovery) }
  if @declared == @leaving() { days = min(days, @declared_recovery) }
  days
}

pub fn Model.is_enforceable(self, stage: Int) -> Bool {
  @notice_age[stage] is some(age) and age >= @notice_days
}

// How many days are left of the holder's longest exemption, counting today, or 0 if there's none.
pub fn Model.days_exempt(self, use: Str, holder: Text?) -> Int {
  var longest = 0
  for grant in @grants {
    if grant.line.use == use and [none, holder].has(grant.line.holder) {
      longest = max(longest, grant.days_left)
    }
  }

  longest
}
