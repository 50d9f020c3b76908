// Finds a shortening that applies to no exemption.
//
// Each exemption crosses off the decisions that fall in its dates, so a long record stays quick.
import ./day_sets { DaySet }
import ./events { Event }

// What a shortening and an exemption must have in common.
data Subject { zone: Text, use: Text, holder: Text? }

// Returns the position of the first.
pub fn find_stray(events: [Event]) -> Size? {
  var unmatched = decision_days(events)
  if unmatched.is_empty() { return none }

  for event in events {
    :exemption(zone, use, through, holder) = event.kind else continue
    if edit unmatched.get(Subject { zone, use, holder }) is some(days) {
      days.remove_between(event.date.day_number(), through.day_number())
    }
  }

  events.find_where(event => is_among(event, unmatched))
}

fn decision_days(events: [Event]) -> Map<Subject, DaySet> {
  var days = Map<Subject, DaySet>()
  for event in events {
    :shortening(zone, use, _, holder) = event.kind else continue
    days.get_or_insert(Subject { zone, use, holder }, DaySet.new()).add(event.date.day_number())
  }

  days
}

fn is_among(event: Event, decisions: Map<Subject, DaySet>) -> Bool {
  :shortening(zone, use, _, holder) = event.kind else return false
  decisions.get(Subject { zone, use, holder }) is some(days) and days.has(event.date.day_number())
}
