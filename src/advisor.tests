import ./samples { gauge_of }
import ./stages { Allowance }

fn advisor_of(sources: [Str], allowance: Allowance) -> Advisor {
  Advisor {
    gauges: sources.map(days => Frozen.of(gauge_of(days, allowance))),
    periods: Periods { trigger_days: 2, recovery_days: 3, notice_days: 0 },
  }
}

// Returns each day's recommended stage as a digit. The council's one declaration is on
// `declared.since`.
fn advice_under(sources: [Str], declared: Spell, allowance: Allowance = 0) -> Text {
  advisor = advisor_of(sources, allowance)
  var digits = ""
  for day in 0..sources[0].size {
    storage = advisor.storage_spells(day).last() else panic("there's always a spell")
    standing = if day >= declared.since { declared } else { always_normal }
    digits.add_int(advisor.recommend(storage, standing, day))
  }

  digits
}

fn advice(sources: [Str], allowance: Allowance = 0) -> Text {
  advice_under(sources, always_normal, allowance)
}

test "tightening waits only for the trigger period, and may skip stages" {
  expect advice(["0303033"]) == "0000003"
  expect advice(["1122333"]) == "0112233"
  expect advice(["03-3"]) == "0003"
}

test "any one source tightens a zone, but two can't share a trigger period" {
  expect advice(["0000", "0220"]) == "0022"
  expect advice(["1010", "0101"]) == "0000"
}

test "each step of easing takes a recovery period of its own" {
  expect advice(["330000000000"]) == "033322211100"
}

test "a milder stage's trigger doesn't hold a zone at a stricter one" {
  expect advice(["3311111111111"]) == "0333222111111"
}

test "one dip at one source restarts recovery" {
  expect advice(["11000000", "00001000"]) == "01111110"
}

test "a missing reading at any source restarts recovery" {
  expect advice(["1100-000"]) == "01111110"
  expect advice(["11000000", "0000-000"]) == "01111110"
  expect advice(["11------"]) == "01111111"
  expect advice(["11000000", "--------"]) == "01111111"
}

test "the recommendation is never more than one stage below the declared one" {
  expect advice_under(["330000000000"], Spell { stage: 3, since: 1 }) == "033322222222"
}

test "a stage that the council chose by itself needs its own recovery period" {
  expect advice_under(["00000000"], Spell { stage: 2, since: 3 }) == "00022211"
  expect advice_under(["--------"], Spell { stage: 2, since: 3 }) == "00022222"
}

test "advice to ease the declared stage is withdrawn by a dip or a gap" {
  expect advice_under([each("000001000", "00000-000")], Spell { stage: 1, since: 0 }) == "111001110"
}

test "an excused day keeps the count, and doesn't add to it" {
  expect advice(["1100--0"], allowance: 2) == "0111110"
  expect advice(["1100000", "0000--0"], allowance: 2) == "0111110"
}

test "a gap that outgrows its allowance restarts recovery" {
  expect advice(["1100---000"], allowance: 2) == "0111111110"
}

test "a dip at one source restarts recovery while another is excused" {
  expect advice(["1100-000", "00001000"], allowance: 2) == "01111110"
}

test "sources that are never read on the same day never recover" {
  expect advice(["110-0-0-0-", "00-0-0-0-0"], allowance: 2) == "0111111111"
}

test "advice to ease outlasts an excused gap, but not a longer one" {
  declared = Spell { stage: 1, since: 0 }
  expect advice_under(["0000--0"], declared, allowance: 2) == "1110000"
  expect advice_under(["0000---000"], declared, allowance: 2) == "1110001110"
}

test "a day may pause the declared stage's count, and restart the storage stage's" {
  expect advice_under(["111-1"], Spell { stage: 2, since: 0 }, allowance: 2) == "22221"
}
