// The days on which a zone's stages changed.
part of zones

pub data Change { date: time.Date, status: Status }

// The status that a reader of a history takes a day to have had.
pub spec fn status_in(history: [Change], day: Int) -> Status {
  last = history.last() else return all_normal
  if last.date.day_number() <= day {
    last.status
  } else {
    status_in(history[..history.size - 1], day)
  }
}

// Returns each day, up to and including the date, whose status differs from the day before's.
pub fn Zone.history(self, date: time.Date) -> List<Change> {
  claim every day in calendar_start..=date.day_number() { @has_status(status_in(result, day), day) }

  // It's in order, stops at the date, and lists no day on which nothing changed.
  claim every i in 1..result.size {
    result[i - 1].date.day_number() < result[i].date.day_number()
  }

  claim every change in result { change.date.day_number() <= date.day_number() }
  claim every i, change in result {
    change.status != if i == 0 { all_normal } else { result[i - 1].status }
  }

  today = date.day_number()
  spells = @advisor.storage_spells(today)
  turning_days = @council.turning_days(@advisor.periods.notice_days)
  first_day = min(@advisor.first_day(today), turning_days.keys().min() else today)

  prove every day in calendar_start - 1..first_day {
    @council.spell_on(day) == always_normal and @has_status(all_normal, day)
  } by {
    advisor.normal_until_read(@advisor, day)
    council.spell_lasts(@council, calendar_start - 1, day)
  }

  var changes = List<Change>(), declared = always_normal, status = all_normal, count = 0
  for day in first_day..today + 1 {
    invariant declared == @council.spell_on(day - 1) and @has_status(status, day - 1)
    invariant count == @advisor.count_on(declared, day - 1)
    invariant status == (changes.last()?.status else all_normal)
    invariant every change in changes { change.date.day_number() < day }
    invariant every past in calendar_start..day { @has_status(status_in(changes, past), past) }

    yesterday = status

    // The council's record takes a search, so it's only consulted when its answers may change.
    if turning_days.has(day) {
      declared = @council.declared(day)
      status.declared = declared.stage
      status.enforceable = @enforceable_stage(declared.stage, day)
    }

    prove declared == @council.spell_on(day)
    prove @enforces_up_to(status.enforceable, day)
    storage = spell_in(spells, day)
    prove storage == @advisor.spell_on(day)
    status.storage = storage.stage
    count = @advisor.next_count(declared, count, day)
    status.recommended = @advisor.recommend_by_count(storage, declared, count)
    prove @has_status(status, day)
    prove time.Date.from_day_number(day).day_number() == day
    if status != yesterday {
      changes.push(Change { date: time.Date.from_day_number(day), status })
    }
  }

  changes
}
