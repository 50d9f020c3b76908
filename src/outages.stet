// Finds the runs of unread days that are longer than their source's allowance.
pub module

import ./gauge { Gauge }
import ./stages { Day }

// `source` is a position in the zone's list of sources.
pub data Outage { source: Size, from: Day, through: Day }

// Whether it's a whole run of its source's unread days, as far as they're between the first day and
// today, and is longer than the allowance.
pub spec fn is_long(outage: Outage, gauges: [Frozen<Gauge>], first_day: Int, today: Int) -> Bool {
  Outage { source, from, through } = outage
  gauges.get(source) is some(gauge)
    and first_day <= from <= through <= today
    and through - from + 1 > gauge.allowance
    and (from == first_day or gauge.readings.has(from - 1))
    and (through == today or gauge.readings.has(through + 1))
    and every day in from..=through { not gauge.readings.has(day) }
}

pub spec fn Outage.is_before(self, from: Int, source: Int) -> Bool {
  @from < from or @from == from and @source < source
}

// Returns them by first day, and then in the order of the gauges.
pub fn find_long(gauges: [Frozen<Gauge>], first_day: Day, today: Day) -> List<Outage> {
  claim every outage: Outage {
    result.has(outage) == is_long(outage, gauges, first_day, today)
  }

  claim every i in 1..result.size { result[i - 1].is_before(result[i].from, result[i].source) }

  var outages = List<Outage>()
  for from in first_day..today + 1 {
    for source, gauge in gauges {
      invariant every outage: Outage {
        outages.has(outage)
          == (outage.is_before(from, source) and is_long(outage, gauges, first_day, today))
      }

      may_start = from == first_day or gauge.readings.has(from - 1)
      if may_start and not gauge.readings.has(from) {
        through = last_unread(gauge, from, today)
        if through - from + 1 > gauge.allowance { outages.push(Outage { source, from, through }) }
      }
    }
  }

  outages
}

// Returns the day before the next reading, or today if there hasn't been one.
fn last_unread(gauge: Gauge, from: Day, today: Day) -> Day {
  require from <= today

  claim from <= result <= today and (result == today or gauge.readings.has(result + 1))
  claim every day in from + 1..=result { not gauge.readings.has(day) }

  var last = from
  while last < today and not gauge.readings.has(last + 1) { last += 1 }
  last
}
