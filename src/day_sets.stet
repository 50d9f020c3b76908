// A set of days that can quickly find its nearest day on either side of any other.
import sorted { SortedMap }
import ./stages { Day }

pub type DaySet { days: SortedMap<Day, ()> }
  claim @days.is_valid()

pub fn DaySet.new() -> DaySet {
  claim every day: Day { not result.has(day) }

  DaySet { days: SortedMap.new() }
}

pub fn DaySet.has(self, day: Day) -> Bool { @days.has(day) }

pub fn DaySet.add(edit self, day: Day) {
  claim every other: Day { @has(other) == (other == day or (old self).has(other)) }

  _ = @days.put(day, ())
}

pub fn DaySet.remove(edit self, day: Day) {
  claim every other: Day { @has(other) == (other != day and (old self).has(other)) }

  _ = @days.remove(day)
}

pub fn DaySet.remove_between(edit self, from: Day, through: Day) {
  claim every day: Day {
    @has(day) == ((old self).has(day) and not (from <= day <= through))
  }

  while @first_from(from) is some(day) and day <= through { @remove(day) }
}

pub fn DaySet.last_through(self, through: Day) -> Day? {
  claim if result is some(last) { @has(last) and last <= through }
  claim every day: Day {
    if @has(day) and day <= through { result is some(last) and day <= last }
  }

  @days.iter().at_most(through).descending().next()?.key
}

pub fn DaySet.first_from(self, from: Day) -> Day? {
  claim if result is some(first) { @has(first) and first >= from }
  claim every day: Day {
    if @has(day) and day >= from { result is some(first) and first <= day }
  }

  @days.iter().at_least(from).next()?.key
}
