// The gaps in a zone's readings, and the recovery that each one cost.
part of zones

// A run of a source's unread days that's longer than its allowance.
pub data Gap {
  source: Text,
  from: time.Date,
  through: time.Date,
  days: Int,
  lost: Int,  // the recovery days that were done on the day before it outgrew the allowance
}

// Returns the gaps from the zone's first reading through the date, by first day and then in the
// zone's order of sources. Returns none if the zone has no reading by then.
pub fn Zone.gaps(self, date: time.Date) -> List<Gap>? {
  spec last = date.day_number()
  spec first = @advisor.first_day(last)
  claim (result is none) == every gauge in @advisor.gauges { gauge.last_read(last) is none }
  claim result is none or any gauge in @advisor.gauges { gauge.readings.has(first) }
  claim if result is some(gaps) {
    starts = find_gap_starts(@advisor.gauges, first, last)
    gaps.size == starts.size and every i, gap in gaps { @is_gap_from(gap, starts[i], last) }
  }

  today = date.day_number()
  first_day = @advisor.first_day(today)
  if not @advisor.gauges.any(gauge => gauge.readings.has(first_day)) { return none }

  spells = @advisor.storage_spells(today)
  find_gap_starts(@advisor.gauges, first_day, today).map(start => @gap_from(start, spells, today))
}

// A gap's first day, and its source's position in the zone's list. Gaps are listed in this order.
data GapStart { day: Day, source: Size }

spec fn GapStart.is_before(self, day: Int, source: Int) -> Bool {
  @day < day or @day == day and @source < source
}

// Whether a run of unread days starts there, and outgrows its allowance by today. No run starts
// before the first day.
spec fn starts_a_gap(start: GapStart, gauges: [Frozen<Gauge>], first_day: Int, today: Int) -> Bool {
  gauges.get(start.source) is some(gauge)
    and first_day <= start.day <= today - gauge.allowance
    and (start.day == first_day or gauge.readings.has(start.day - 1))
    and every day in start.day..=start.day + gauge.allowance { not gauge.readings.has(day) }
}

fn find_gap_starts(gauges: [Frozen<Gauge>], first_day: Day, today: Day) -> List<GapStart> {
  claim every start: GapStart {
    result.has(start) == starts_a_gap(start, gauges, first_day, today)
  }

  claim every i in 1..result.size { result[i - 1].is_before(result[i].day, result[i].source) }

  var starts = List<GapStart>()
  for day in first_day..today + 1 {
    for source, gauge in gauges {
      invariant every start: GapStart {
        starts.has(start)
          == (start.is_before(day, source) and starts_a_gap(start, gauges, first_day, today))
      }

      may_start = day == first_day or gauge.readings.has(day - 1)
      if may_start and not gauge.readings.has(day) {
        overdue = day + gauge.allowance
        if overdue <= today and last_unread(gauge, day, overdue) == overdue {
          starts.push(GapStart { day, source })
        }
      }
    }
  }

  starts
}

// Whether the gap is the whole run of unread days from that start, as far as it goes by today.
spec fn Zone.is_gap_from(self, gap: Gap, start: GapStart, today: Int) -> Bool {
  through = gap.through.day_number()
  @advisor.gauges.get(start.source) is some(gauge)
    and gap.source == gauge.source
    and gap.from.day_number() == start.day
    and start.day + gauge.allowance <= through <= today
    and (through == today or gauge.readings.has(through + 1))
    and (every day in start.day..=through { not gauge.readings.has(day) })
    and gap.days == through - start.day + 1
    and gap.lost == @done_on(start.day + gauge.allowance - 1)
}

fn Zone.gap_from(self, start: GapStart, spells: [Spell], today: Day) -> Gap {
  proved require starts_a_gap(start, @advisor.gauges, @advisor.first_day(today), today)
  proved require every day: Day {
    if day <= today { spell_in(spells, day) == @advisor.spell_on(day) }
  }

  claim @is_gap_from(result, start, today)

  gauge = @advisor.gauges[start.source]
  overdue = start.day + gauge.allowance
  through = last_unread(gauge, overdue, today)
  lost = match Day.of(overdue - 1) {
    some(day) => easing.count_done(@advisor, spell_in(spells, day), @council.declared(day), day)
    none => 0
  }

  Gap {
    source: gauge.source,
    from: time.Date.from_day_number(start.day),
    through: time.Date.from_day_number(through),
    days: through - start.day + 1,
    lost,
  }
}

// Returns the day before the next reading, or `limit` if that comes first.
fn last_unread(gauge: Gauge, from: Day, limit: Day) -> Day {
  require from <= limit

  claim from <= result <= limit and (result == limit or gauge.readings.has(result + 1))
  claim every day in from + 1..=result { not gauge.readings.has(day) }

  var last = from
  while last < limit and not gauge.readings.has(last + 1) { last += 1 }
  last
}
