// A plain model of one zone, written from the rules in README.md. It goes forward a day at a time
// with counters, and calls nothing in the library.

pub const stage_names: [Str; 4] = ["normal", "watch", "warning", "emergency"]

// All that happened on one day. Each source has a storage, or none if it wasn't read.
pub data ModelDay { storage: List<Int?>, thresholds: [Int; 3], declaration: Int?, notice: Int? }

pub data Model {
  trigger_days: Int,
  recovery_days: Int,
  notice_days: Int,
  held: [[Int; 4]; 2] = [[0; 4]; 2],  // by source and stage
  clear: [[Int; 4]; 2] = [[0; 4]; 2],
  storage: Int = 0,
  storage_recovery: Int = 0,
  declared: Int = 0,
  declared_recovery: Int = 0,
  notice_age: [Int?; 4] = [none; 4],  // by stage
}

pub fn Model.live_through(edit self, day: ModelDay) {
  var triggered = 0
  for source, reading in day.storage {
    for stage in 1..=3 {
      if reading is some(storage) and storage >= day.thresholds[stage - 1] {
        @held[source][stage] = 0
        @clear[source][stage] += 1
      } else {
        if reading is not none { @held[source][stage] += 1 }
        @clear[source][stage] = 0
      }

      if @held[source][stage] >= @trigger_days { triggered = max(triggered, stage) }
    }
  }

  @storage_recovery = if @is_all_clear(@storage) { @storage_recovery + 1 } else { 0 }
  if triggered > @storage {
    @storage = triggered
    @storage_recovery = 0
  } else if @storage_recovery == @recovery_days {
    @storage -= 1
    @storage_recovery = 0
  }

  @declared_recovery = if @is_all_clear(@declared) { @declared_recovery + 1 } else { 0 }
  if day.declaration is some(stage) and stage != @declared {
    @declared = stage
    @declared_recovery = 0
  }

  for stage in 1..=3 {
    if stage > @declared {
      @notice_age[stage] = none
    } else if @notice_age[stage] is some(age) {
      @notice_age[stage] = age + 1
    } else if day.notice is some(announced) and announced >= stage {
      @notice_age[stage] = 0
    }
  }
}

fn Model.is_all_clear(self, stage: Int) -> Bool {
  stage > 0 and @clear.all(source => source[stage..].all(days => days > 0))
}

pub fn Model.recommended(self) -> Int {
  max(@storage, if @declared_recovery >= @recovery_days { @declared - 1 } else { @declared })
}

pub fn Model.is_enforceable(self, stage: Int) -> Bool {
  @notice_age[stage] is some(age) and age >= @notice_days
}
