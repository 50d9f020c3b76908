import ./samples { gauge_of }
import ./stages { Allowance }

// Writes each outage as its source, and then its first and last days.
fn found(sources: [Str], allowance: Allowance) -> Text {
  gauges = sources.map(days => Frozen.of(gauge_of(days, allowance)))
  outages = find_long(gauges, 0, sources[0].size - 1)
  outages.map(outage => "{outage.source}:{outage.from}-{outage.through}").join(" ")
}

test found {
  ["0-3"], 0              => "0:1-1"
  ["0--0--"], 2           => ""
  ["0---0---"], 2         => "0:1-3 0:5-7"
  ["000", "---"], 2       => "1:0-2"
  ["000", "--0"], 2       => ""
  ["00-0--", "0--0-0"], 0 => "1:1-2 0:2-2 0:4-5 1:4-4"
  ["00", "0----0"], 0     => "1:1-1"
}
