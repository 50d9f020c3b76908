// The latest reading of each of a zone's sources, and how its triggers stand.
part of zones

pub data SourceStatus {
  source: Text,
  latest: (time.Date, Storage)?,  // the most recent reading, which may be from before today
  triggers: List<Trigger>,        // one for each stage after normal
}

pub data Trigger {
  stage: Stage,
  threshold: Storage,
  held_days: Int,
  clear_days: Int,
  is_excused: Bool = false,  // the source is unread, but `clear_days` is only paused
}

// Whether these are the source's triggers on the date, each with its threshold and its counts.
pub spec fn are_triggers_of(triggers: [Trigger], gauge: Gauge, date: time.Date) -> Bool {
  today = date.day_number()
  thresholds = gauge.seasons.on(date).thresholds
  triggers.size == thresholds.size and every i, trigger in triggers {
    trigger.stage == i + 1
      and trigger.threshold == thresholds[i]
      and trigger.held_days == gauge.held_days_spec(i + 1, today)
      and trigger.clear_days == gauge.clear_days_spec(i + 1, today)
      and trigger.is_excused == gauge.is_excused(i + 1, today)
  }
}

pub fn Zone.sources(self, date: time.Date) -> List<SourceStatus> {
  claim result.size == @advisor.gauges.size and every i, gauge in @advisor.gauges {
    result[i].source == gauge.source and are_triggers_of(result[i].triggers, gauge, date)
  }

  @advisor.gauges.map(gauge => source_status(gauge, date))
}

fn source_status(gauge: Gauge, date: time.Date) -> SourceStatus {
  claim result.source == gauge.source and are_triggers_of(result.triggers, gauge, date)

  today = date.day_number()
  var triggers = List<Trigger>()
  for index, threshold in gauge.seasons.on(date).thresholds {
    stage = index + 1
    triggers.push(Trigger {
      stage,
      threshold,
      held_days: gauge.held_days(stage, today),
      clear_days: gauge.clear_days(stage, today),
      is_excused: gauge.has_excuse(stage, today),
    })
  }

  latest =
    gauge.latest(today).map(((day, reading)) => (time.Date.from_day_number(day), reading.storage))
  SourceStatus { source: gauge.source, latest, triggers }
}
