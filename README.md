# drought

A library, and a small command, that replays reservoir readings and council declarations into
drought stages for each supply zone. It keeps the recommended stage apart from the declared one, and
says which uses are allowed on a day and what easing would require.

`stet build` builds the command as tmp/main. The folder demo/ has a plan and a dry June to try:

    tmp/main status demo/plan.json demo/readings.txt demo/council.txt --zone north --on 2027-06-23
    tmp/main status demo/plan.json demo/readings.txt demo/council.txt --on 2027-06-15 --holder bowling-club
    tmp/main history demo/plan.json demo/readings.txt demo/council.txt --through 2027-06-30

The first prints:

    Zone north on 2027-06-23
      recommended  warning
      declared     warning
      enforceable  warning

    Uses
      drinking     allowed
      lawns        BANNED
      fountains    BANNED
      car-washing  BANNED
      pools        BANNED
      gardens      allowed

    Triggers
      highland at 72   watch below 70      clear 2 days
                       warning below 55    clear 7 days
                       emergency below 35  clear 23 days
      millbrook at 63  watch below 50      clear 4 days
                       warning below 37.5  clear 4 days
                       emergency below 25  clear 4 days

    Easing from warning to watch
      recovery  4 of 7 days
      earliest  2027-06-26
      needs     highland read daily at 55 or more from 2027-06-24
                millbrook read daily at 37.5 or more from 2027-06-24

Without a date, a report is for today in the local time zone. The command exits with 1 for a mistake
in the plan or the events, 2 for a wrong option or an unreadable file, and 3 if output was lost.

## The plan
A plan is a JSON file, like [demo/plan.json](demo/plan.json). Each name in it is one word.

| Field | Meaning |
|-|-|
| `trigger_days` | How long a trigger has to hold before its stage is recommended. 1 means at once |
| `recovery_days` | How long every trigger has to stay clear before each step of easing |
| `notice_days` | How long after its notice a ban can be enforced. 0 means the same day |
| `uses` | Every use of water to report on |
| `stages` | The stages after `normal`, mildest first. Each keeps the bans of those before it |
| `sources` | Each source's seasons. A season lasts until the next, and has a threshold for every stage |
| `zones` | The sources that serve each zone |

## The events
Events are lines of text, in any order and in any number of files. Lines end with LF or CR LF, and
one that starts with `#` is a comment. Storage is in the same unit as the source's thresholds, with
up to three decimal places.

    2027-06-04 reading highland 69.5
    2027-06-06 declare north watch
    2027-06-07 notice north watch
    2027-06-10 exempt north lawns through 2027-07-31 for bowling-club

An exemption with no `for` is for everyone in its zone. Declaring `normal` lifts every ban.

## The rules
- **Triggers.** A source has a trigger for each stage. It holds on a day when storage is read below
  the season's threshold, and is clear when storage is read at or above it.
- **Tightening.** Once any source's trigger has held for `trigger_days`, its stage is recommended,
  however many stages that skips. A missing reading pauses that count, and a clear one restarts it.
- **Easing.** The next milder stage is recommended once every source has been clear of the present
  stage for `recovery_days` in a row. A dip or a missing reading restarts that count, and so does
  each change of stage. The storage stage and the declared stage, below, each keep their own count.
- **Declarations.** Only the council changes the declared stage, and it may choose any. The *storage
  stage* follows the readings alone. The recommendation is the same, unless the declared stage is
  stricter. Then it's the declared stage, or the one below while that stage's own recovery period
  stands complete. So if the council lowers its stage, the recommendation follows that day, as far
  as the storage stage.
- **Enforcement.** A ban is enforceable `notice_days` after a notice of its stage or a stricter one,
  if it has stayed declared since. It ends on the day it's lifted, and needs a new notice to return.

[NOTES.md](NOTES.md) has the finer points, and the questions that the spec left open.

## The library
Add it to a Stet program with `stet add PATH/TO/src water/drought`. It uses no files and no clock.

```stet
import io
import time
import water/drought
import water/drought/events { Event }
import water/drought/plan { Plan }

fn main() {
  city = Plan.from_json(io.read("plan.json"))
  monday = time.Date { year: 2027, month: 6, day: 7 }
  tuesday = time.Date { year: 2027, month: 6, day: 8 }
  zones = drought.replay(city, [
    Event { date: monday, kind: :reading("highland", 54) },
    Event { date: tuesday, kind: :reading("highland", 53.5) },
  ])

  Console.print(city.stages[zones["north"].status(tuesday).recommended])  // warning
}
```

A `Zone` (src/zones.stet) also has `rule_on` for a use, `sources` for its triggers, `easing` and
`history`.

## What's proved, and what's only tested
The proofs run from a plan's `Draft` and a list of `Event`s to a zone's answers. They cover calls that
return, and don't rule out a panic: some indexes and sums are checked as the program runs. The rules
that compare two days, or two kinds of answer, are in [src/proved.stet](src/proved.stet).

**Proved of the plan and the events**
- A plan that's accepted has its draft's periods, stages, zones, seasons and thresholds. A use is
  banned from the mildest stage that lists it.
- Each zone gets the readings of the sources that serve it, and its own declarations, notices and
  exemptions, and no others. Of two readings or declarations for a day, the later in the list stands.
- A replay is refused exactly when an event names something that the plan lacks, an exemption ends
  before it starts, or a notice is stricter than that day's declared stage. It points to such an event.
- A reading is judged by the season that started most recently, as of its own date. It's clear of a
  stage exactly when it's at or above the thresholds of that stage and every stricter one.

**Proved of a zone's answers**
- The storage stage rises to the strictest stage whose trigger has held for the trigger period, that
  day and no sooner. A missing reading pauses that count, and a clear one restarts it.
- It falls by one stage exactly when a recovery period of its own is complete, in which every source
  was read, and clear, on every day.
- The declared stage changes only by a declaration, on its date.
- The recommendation is the stricter of the storage stage and the declared stage, where the declared
  one counts as a stage milder while its own recovery period stands complete.
- Unless the council lowers its stage that day, the recommendation falls by one stage at most. The
  stage that it leaves, or a stricter one, has then been recommended for a full recovery period, and
  every source has been read and clear for as long. Rule 2 of NOTES.md says exactly when it falls.
- When the council lowers its stage, the recommendation follows at once, as far as the storage stage.
- A stage is enforceable exactly when it was announced, the notice has run, and it has stayed declared
  since that notice. A use is ruled banned exactly when its stage is enforceable, and no exemption
  covers that holder, use and day.
- A use that isn't banned gets the right reason, with its days of notice left or its exemption's end.
- Each trigger is listed with that day's threshold, and just the days that it has held or been clear.
- The history gives each day the stages of that day's status, in order, and lists only changes.
- Easing counts as done just the clear days in a row since storage or the council last moved to that
  stage, up to the recovery period. It has no days left exactly when the step is recommended.
- The storage that's worked out for a source, for each day that's left, is the least that's clear.
  Gathering each source's needs into the zone's answer is only tested.
- Nothing in a zone's record that's dated later changes a day's stages, or which uses are banned.

**Only tested**
- Reading the plan's JSON and the events' lines, and which plans are accepted or refused.
- The reason that's given for a refused event.
- The latest reading that `Zone.sources` lists.
- The printed reports, today's date and the exit codes.

Tests compare each day's stages, rulings and triggers with a separate model over generated droughts.
Those have three zones that share sources, different seasons, missing readings, exemptions and
same-day corrections. They also check that what easing is said to need is enough, and that nothing
less will do. A script replays a century of daily readings from 20 sources into 50 zones, which takes
about half a second and 170 MB. Another limits the time for centuries of declarations and notices.
The time also grows with the days from the first event to the date, and with the plan's periods.
