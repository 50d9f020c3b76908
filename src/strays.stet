// Finds a shortening that applies to no exemption.
//
// Each exemption crosses off the shortenings that fall in its dates, so a long record stays quick.
import ./day_sets { DaySet }
import ./events { Event }
import ./filing { grants, is_stray }
import ./stages { Day }

// What a shortening and an exemption must have in common.
data Subject { zone: Text, use: Text, holder: Text? }

// Returns the position of the first.
pub fn find_stray(events: [Event]) -> Size? {
  claim (result is none) == every event in events { not is_stray(events, event) }
  claim if result is some(index) { index < events.size and is_stray(events, events[index]) }

  var unmatched = shortening_days(events)
  if unmatched.is_empty() { return none }

  spec at_first = unmatched
  for at, event in events {
    invariant every subject: Subject, day: Day {
      has_day(unmatched, subject, day)
        == (has_day(at_first, subject, day) and not any done in events[..at] {
          grants(done, subject.zone, subject.use, subject.holder, day)
        })
    }

    :exemption(zone, use, through, holder) = event.kind else continue
    if edit unmatched.get(Subject { zone, use, holder }) is some(days) {
      days.remove_between(event.date.day_number(), through.day_number())
    }
  }

  events.find_where(event => is_among(event, unmatched))
}

spec fn has_day(by_subject: Map<Subject, DaySet>, subject: Subject, day: Day) -> Bool {
  by_subject.get(subject) is some(days) and days.has(day)
}

fn shortening_days(events: [Event]) -> Map<Subject, DaySet> {
  claim every event in events {
    if event.kind is :shortening(zone, use, _, holder) {
      has_day(result, Subject { zone, use, holder }, event.date.day_number())
    }
  }

  var days = Map<Subject, DaySet>()
  for event in events {
    :shortening(zone, use, _, holder) = event.kind else continue
    days.get_or_insert(Subject { zone, use, holder }, DaySet.new()).add(event.date.day_number())
  }

  days
}

fn is_among(event: Event, by_subject: Map<Subject, DaySet>) -> Bool {
  :shortening(zone, use, _, holder) = event.kind else return false
  by_subject.get(Subject { zone, use, holder }) is some(days) and days.has(event.date.day_number())
}
