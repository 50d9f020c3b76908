# drought

A library, and a small command, that replays reservoir readings and council declarations into
drought stages for each supply zone. It keeps the recommended stage apart from the declared one, and
says which uses are allowed on a day and what easing would require.

`stet build` builds the command as tmp/main. The folder demo/ has a plan and a dry June to try:

    tmp/main status demo/plan.json demo/readings.txt demo/council.txt --zone north --on 2027-06-23
    tmp/main status demo/plan.json demo/readings.txt demo/council.txt --on 2027-06-15 --holder bowling-club
    tmp/main history demo/plan.json demo/readings.txt demo/council.txt --through 2027-06-30
    tmp/main gaps demo/plan.json demo/readings.txt demo/council.txt --through 2027-06-30

The first prints:

    Zone north on 2027-06-23
      recommended  warning
      declared     warning
      enforceable  warning

    Uses
      drinking     allowed
      lawns        BANNED
      fountains    BANNED
      car-washing  BANNED
      pools        BANNED
      gardens      allowed

    Triggers
      highland at 72   watch below 70      clear 2 days
                       warning below 55    clear 7 days
                       emergency below 35  clear 23 days
      millbrook at 63  watch below 50      clear 4 days
                       warning below 37.5  clear 4 days
                       emergency below 25  clear 4 days

    Easing from warning to watch
      recovery  4 of 7 days
      earliest  2027-06-26
      needs     highland read daily at 55 or more from 2027-06-24
                millbrook read daily at 37.5 or more from 2027-06-24

Without a date, a report is for today in the local time zone. The command exits with 1 for a mistake
in the plan or the events, 2 for a wrong option or an unreadable file, and 3 if output was lost.
An option that's given twice is wrong, even with the same value.

## The plan
A plan is a JSON file, like [demo/plan.json](demo/plan.json). Each name in it is one word, with no
invisible character. Those are Unicode's default-ignorable ones, such as a zero-width space or a soft hyphen.

| Field | Meaning |
|-|-|
| `trigger_days` | How long a trigger has to hold before its stage is recommended. 1 means at once |
| `recovery_days` | How long every trigger has to stay clear before each step of easing |
| `notice_days` | How long after its notice a ban can be enforced. 0 means the same day |
| `uses` | Every use of water to report on |
| `stages` | The stages after `normal`, mildest first. Each keeps the bans of those before it |
| `sources` | Each source's seasons. A season lasts until the next, and has a threshold for every stage |
| `zones` | The sources that serve each zone |
| `gap_days` | Optional. Each source's *allowance* of unread days in a row, from 0 to 31, as in `{"lake": 2}`. An unlisted source has 0 |

## The events
Events are lines of text, in any order and in any number of files. Lines end with LF or CR LF, and
one that starts with `#` is a comment. Storage is in the same unit as the source's thresholds, with
up to three decimal places.

    2027-06-04 reading highland 69.5
    2027-06-06 declare north watch
    2027-06-07 notice north watch
    2027-06-10 exempt north lawns through 2027-07-31 for bowling-club
    2027-06-20 shorten north lawns through 2027-06-25 for bowling-club

An exemption with no `for` is for everyone in its zone. Declaring `normal` lifts every ban.

A holder is one word. One with a hidden space, a control character or an invisible character is refused,
in a line or in `--holder`. A file may still start with a byte order mark.

**Holders are matched exactly.** `Bowling-club` isn't `bowling-club`, and `café` with é as one character
isn't `café` with an e and a separate accent, though they look alike. A mistyped holder gets the public's
rulings, so may be told `BANNED`. As a hint, if no `exempt` line for the zone, dated on or before the
report's day, names the holder, the heading in `status` is:

    Uses for Bowling-club (not yet named in any exemption in this zone)

An exemption that has ended still names its holder. One with no `for` names nobody.

`shorten` records a decision to end exemptions early. It applies to each one with the same zone, use
and holder whose own line's dates include the date of the decision. With no `for`, it applies only to
those with no `for`. Each then ends on the earliest last day that it's been given, which `status` shows
from the date of the decision on. Any other exemption still applies, including one that starts later.
The line is a mistake if its last day is before its own date, or if it applies to no exemption.

## The rules
- **Triggers.** A source has a trigger for each stage. It holds on a day when storage is read below
  the season's threshold, and is clear when storage is read at or above it.
- **Tightening.** Once any source's trigger has held for `trigger_days`, its stage is recommended,
  however many stages that skips. A missing reading pauses that count, and a clear one restarts it.
- **Easing.** The next milder stage is recommended once `recovery_days` have counted. A day *counts*
  if every source is read, and clear of the present stage. It's *paused* if every source is clear or
  excused, and at least one is excused: the count stays, and so does any advice to ease. Any other day
  restarts the count, and so does each change of stage. The storage stage and the declared stage,
  below, each keep their own count.
- **Excuses.** An unread source is excused for a stage if its latest reading is at most its allowance
  days old, and is at or above that stage's threshold for the reading's day and every day since. So a
  new season can end an excuse. A source that's never been read isn't excused.
- **Declarations.** Only the council changes the declared stage, and it may choose any. The *storage
  stage* follows the readings alone. The recommendation is the same, unless the declared stage is
  stricter. Then it's the declared stage, or the one below while that stage's own recovery period
  stands complete. So if the council lowers its stage, the recommendation follows that day, as far
  as the storage stage.
- **Enforcement.** A ban is enforceable `notice_days` after a notice of its stage or a stricter one,
  if it has stayed declared since. It ends on the day it's lifted, and needs a new notice to return.
  A notice names a stage, and not its uses, so **this promise of notice holds only while the plan is
  unchanged.** See [Changing the plan](#changing-the-plan).

[NOTES.md](NOTES.md) has the finer points.

## Changing the plan
**A plan has no dates, so editing it rewrites the past, with no warning.** The whole record is replayed
as if the edited plan had always applied.
- **A ban that's added gets no new notice.** Add `gardens` to warning's bans in the demo, and it's
  `BANNED` at once, and back to June 16, under the old notice.
- **Adding a source to a zone can bring back an emergency that ended years ago.** The days before the
  source was first read become missing readings, so the zone never recovered.
- **Removing a source erases the storage stages that it caused.** Take highland out of north, and its
  storage stage was `normal` all June.

So bring in a changed plan as a new file, with a record of its own:
1. Keep the old plan and its record. Only they give the right answers for days before the switch.
2. Copy the record for the new plan. Keep every `declare`, `exempt` and `shorten` line whose zone, stage
   and use are still in the plan, so that declared stages and exemptions carry on.
3. If any stage bans more than it did, leave out every old `notice` line. Announce the new bans, and
   enter a new notice for each zone that has a stage declared.
4. If a zone gains a source, leave out the readings of droughts that are over. Start from the latest day
   on which every zone's storage stage was `normal`, and no trigger held. Starting later could forget a
   drought that's still going on. Recovery from that one counts only once the new source is read.
5. If a source leaves the plan, leave out its readings, which would be refused.
6. Compare `status` under the two plans, and then switch. If there are new notices, wait until their
   `notice_days` have run, since the new record enforces no ban until then, not even an old one.
   Meanwhile, go by the old plan, and enter new events in both records.

For example, [demo/new-plan.json](demo/new-plan.json) adds `gardens` to warning's bans, and
[demo/new-council.txt](demo/new-council.txt) announces that on June 23. So the switch is on June 25:

    tmp/main status demo/plan.json demo/readings.txt demo/council.txt --zone north --on 2027-06-24
    tmp/main status demo/new-plan.json demo/readings.txt demo/new-council.txt --zone north --on 2027-06-25

Gardens are `allowed` in the first, and `BANNED` in the second, after two days' notice. The other bans,
the bowling club's exemption and the count of recovery days carry on unbroken.

## Missing readings
**A zone's sources must be read on the same days for recovery to advance.** An allowance keeps the
count, and never adds to it. If two sources are only read on alternate days, their zone never eases.

In `status`, a trigger's clear days end with `, paused` while its source is excused. On a day that's
paused for the stage being left, so does the `recovery` row. Each unread source is then listed as
`due`, by the first day on which it wouldn't be excused:

    Easing from warning to watch
      recovery  2 of 3 days, paused
      earliest  2027-06-07
      needs     lake read daily at 40 or more from 2027-06-07
                well read daily at 20 or more from 2027-06-07
      due       lake by 2027-06-07
                well by 2027-06-08

`gaps` takes the same arguments as `history`, and shows which readings to chase. It lists each run of
a source's unread days that's longer than its allowance, from the zone's first reading on. `lost` is
the recovery days that were done on the day before the run outgrew its allowance.

    Gaps in zone north through 2027-06-30
      source     from        through     days  lost
      millbrook  2027-06-19  2027-06-19  1     2

## The library
Add it to a Stet program with `stet add PATH/TO/src water/drought`. It uses no files and no clock.

```stet
import io
import time
import water/drought
import water/drought/events { Event }
import water/drought/plan { Plan }

fn main() {
  city = Plan.from_json(io.read("plan.json"))
  monday = time.Date { year: 2027, month: 6, day: 7 }
  tuesday = time.Date { year: 2027, month: 6, day: 8 }
  zones = drought.replay(city, [
    Event { date: monday, kind: :reading("highland", 54) },
    Event { date: tuesday, kind: :reading("highland", 53.5) },
  ])

  Console.print(city.stages[zones["north"].status(tuesday).recommended])  // warning
}
```

A `Zone` (src/zones.stet) also has `rule_on` for a use, `has_named` for a holder, `sources` for its
triggers, `easing`, `history` and `gaps`. A `shorten` line is the event
`:shortening(zone, use, through, holder)`.

## What's proved, and what's only tested
The proofs cover the library, from a plan and events that have already been read to a zone's answers.
They don't cover reading files, printing reports or a change of plan. Nor do they rule out a crash or a
slow answer: some indexes and sums are only checked as the program runs. The rules that compare two
days, or two kinds of answer, are in [src/proved.stet](src/proved.stet).

**Proved of the plan and the events**
- A plan that's accepted keeps the periods, stages, zones, seasons, thresholds and allowances that it
  was given. A use is banned from the mildest stage that lists it.
- Each zone gets the readings and allowances of the sources that serve it, and its own declarations,
  notices, exemptions and shortenings, and no others. Of two readings or declarations for a day, the
  later in the list stands.
- A replay is refused exactly when an event names something that the plan lacks, an exemption or a
  shortening has a last day before its own date, a shortening applies to no exemption, or a notice is
  stricter than that day's declared stage. It points to such an event.
- A reading is judged by the season that started most recently, as of its own date. It's clear of a
  stage exactly when it's at or above the thresholds of that stage and every stricter one.

**Proved of stages**
- The storage stage rises to the strictest stage whose trigger has held for the trigger period, that
  day and no sooner. A missing reading pauses that count, and a clear one restarts it.
- The storage stage falls, by one stage, exactly when a full recovery period has counted since it last
  changed, with only paused days in between.
- The declared stage changes only by a declaration, on its date.
- The recommendation is the stricter of the storage stage and the declared stage. While the declared
  stage's own recovery period is complete, the stage below it takes its place in that comparison.
- When the council lowers its stage, the recommendation follows at once, as far as the storage stage.
- On any other day, the recommendation falls by one stage at most, and only after a full recovery
  period. The stage that it leaves, or a stricter one, has by then been recommended for at least
  `recovery_days`. Rule 1 of NOTES.md says exactly when it falls.
- The history gives each day the stages of that day's status, in order, and lists only changes.

**Proved of recovery and missing readings**
- A source is excused, and a day counts, pauses or restarts recovery, exactly as the rules above say.
  With no allowances, no day is paused, so recovery takes clear days in a row.
- After a reading that's too low to leave the stage, or a gap that outgrows its allowance, recovery
  takes a full period of days on which every source was read.
- A day with a missing reading adds to no count. The recommendation doesn't fall on one, unless the
  council lowers its stage. A paused day keeps advice to ease, unless the council changes its stage.
- Each trigger is listed with that day's threshold, the number of days that it has held or been clear,
  and whether its source is excused.
- The recovery days that are shown as done are the stage's count, up to the recovery period. If storage
  and the council are both at that stage, it's the count of the one that reached it later. No days are
  left exactly when easing is recommended.
- Recovery is shown as paused exactly when the day is paused. Each excused source is then listed in
  order, with the first day on which it wouldn't be excused.
- The storage that a source is said to need, on each day that's left, is the least that's clear.
  Gathering each source's needs into the zone's answer is only tested.
- `gaps` lists exactly the runs of unread days that are longer than their allowances, in order, from the
  zone's first reading on. `lost` is the recovery days done on the day before the run outgrew its allowance.

**Proved of bans and exemptions**
- A stage is enforceable exactly when it was announced, the notice has run, and it has stayed declared
  since that notice. A use is ruled banned exactly when its stage is enforceable, and no exemption
  covers that holder, use and day. A holder's name has to match exactly.
- A use that isn't banned gets the right reason, with its days of notice left or its exemption's last
  day. If several exemptions cover it, the latest of their last days is given.
- An exemption's last day is the earliest of its own and those of the shortenings that apply to it.
  A shortening counts from the date of its decision.
- A shortening never makes an exemption last longer, allows a banned use, or takes an exemption away
  before the new last day is out. It changes no exemption of another holder or use, and no stage.
- A zone has named a holder exactly when one of its exemptions, dated on or before that day, is for that
  holder. Until then, they're banned from just the same uses as the public. Printing the heading's note
  is only tested.

**Proved of later events**
- No event that's dated after a day changes that day's stages, its banned uses, its recovery days done,
  whether it's paused, or the last day that it shows for an exemption. But a faulty event stops the
  whole replay, whatever its date, and then no day has an answer.

**Only tested**
- Reading the plan's JSON and the events' lines, and which plans are accepted or refused.
- Which characters a name may have. A test tries every one in Unicode.
- The reason, the file and the line that are given for a refused event.
- The latest reading that `Zone.sources` lists.
- That nothing dated later changes a day's triggers, due dates or gaps.
- The three warnings about changing the plan, and the example.
- The printed reports, today's date and the exit codes.

Tests compare each day's stages, rulings, triggers, recovery and gaps with a separate model over
generated droughts. Those have three zones that share sources, different seasons and allowances, runs
of missing readings, exemptions, shortenings and same-day corrections. They also check that what easing
is said to need is enough, and that nothing less will do. A script replays a century of daily readings
from 20 sources into 50 zones, which takes about half a second and 170 MB, and then with many of them
missing. Another gives each source 365 seasons and reads it every 2, 7 or 32 days, and checks that each
report is about as quick as with daily readings. Others limit the time for centuries of declarations and
notices, and of exemptions and shortenings. The time also grows with the days from the first event to the
date, and with the plan's periods. Each unread day within an allowance takes a little time and memory,
though less than a reading does.
