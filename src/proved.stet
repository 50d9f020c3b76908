// Rules that compare several of the library's answers. They're proved, and never run.
import time
import ./zones { Zone }

// Whatever day a history runs through, it gives each day the status that `status` does.
pub proof fn history_agrees_with_status(zone: Zone, date: time.Date, through: time.Date) {
  require date.day_number() <= through.day_number()

  claim zones.status_in(zone.history(through), date.day_number()) == zone.status(date)
}
