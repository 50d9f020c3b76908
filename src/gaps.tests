import ./plan { Periods }
import ./samples { gauge_of }
import ./stages { Allowance }

// Writes each gap as its source's position, and then its first and last days.
fn found(sources: [Str], allowance: Allowance) -> Text {
  gauges = List.filled_by(sources.size, i => Frozen.of(gauge_of(sources[i], allowance, "{i}")))
  periods = Periods { trigger_days: 1, recovery_days: 1, notice_days: 0 }
  zone = Zone { advisor: Advisor { gauges, periods }, council: Council.new() }
  gaps = zone.gaps(time.Date.from_day_number(sources[0].size - 1)) else panic("day 0 was read")
  gaps.map(gap => "{gap.source}:{gap.from.day_number()}-{gap.through.day_number()}").join(" ")
}

test found {
  ["0-3"], 0              => "0:1-1"
  ["0--0--"], 2           => ""
  ["0---0---"], 2         => "0:1-3 0:5-7"
  ["000", "---"], 2       => "1:0-2"
  ["000", "--0"], 2       => ""
  ["00-0--", "0--0-0"], 0 => "1:1-2 0:2-2 0:4-5 1:4-4"
  ["00", "0----0"], 0     => "1:1-1"
}
