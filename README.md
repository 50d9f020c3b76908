# drought

This is a library, with a small command, for a water utility that doesn't want to announce and lift
restrictions every time it rains. You give it a drought plan, and a record of reservoir readings and
council decisions. It tells you, for each supply zone on any day, which uses of water are allowed and
what it would take to ease the restrictions.

A plan lists *stages*, such as watch, warning and emergency, and each bans more than the one before.
The stage `normal` bans nothing. The program keeps four stages apart for each zone:
- The **storage** stage is what the readings alone call for. It tightens quickly and eases slowly.
- The **recommended** stage is the program's advice to the council. It bans nothing by itself.
- The **declared** stage is the one that the council has chosen. Only the council changes it.
- The **enforceable** stage is the strictest one whose bans have been declared and announced to the
  public, with the full notice. Only its bans are in force.

## Try it
The folder demo/ has a plan and the record of a dry June. Build the command, and ask about a day:

    stet build
    tmp/main status demo/plan.json demo/readings.txt demo/council.txt --zone north --on 2027-06-23

The rain has come, but the zone needs three more good days before easing is recommended:

    Zone north on 2027-06-23
      recommended  warning
      declared     warning
      enforceable  warning

    Uses
      drinking     allowed
      lawns        BANNED
      fountains    BANNED
      car-washing  BANNED
      pools        BANNED
      gardens      allowed

    Triggers
      highland at 72   watch below 70      clear 2 days
                       warning below 55    clear 7 days
                       emergency below 35  clear 23 days
      millbrook at 63  watch below 50      clear 4 days
                       warning below 37.5  clear 4 days
                       emergency below 25  clear 4 days

    Easing from warning to watch
      recovery  4 of 7 days
      earliest  2027-06-26
      needs     highland read daily at 55 or more from 2027-06-24
                millbrook read daily at 37.5 or more from 2027-06-24

`--holder` applies the exemptions of one person or business, and `history` lists the days on which a
stage changed:

    tmp/main status demo/plan.json demo/readings.txt demo/council.txt --on 2027-06-15 --holder bowling-club
    tmp/main history demo/plan.json demo/readings.txt demo/council.txt --through 2027-06-30

A report covers every zone unless you give `--zone`, and is for today unless you give a date. The command
exits with 1 for a mistake in the plan or the events, 2 for a wrong option or an unreadable file, and 3
if output was lost.

## The plan and the events
A plan is a JSON file, like [demo/plan.json](demo/plan.json). Each name in it is one word.

| Field | Meaning |
|-|-|
| `trigger_days` | How long a source has to be low before a stage is recommended. 1 means at once |
| `recovery_days` | How long every source has to stay clear before each step of easing |
| `notice_days` | How long after its notice a ban can be enforced. 0 means the same day |
| `uses` | Every use of water to report on |
| `stages` | The stages after `normal`, mildest first. Each keeps the bans of those before it |
| `sources` | Each source's seasons. A season lasts until the next, and has a threshold for every stage |
| `zones` | The sources that serve each zone |
| `gap_days` | Optional. Each source's *allowance* of unread days in a row, from 0 to 31. An unlisted source has 0 |

Events are lines of text, in any order and in any number of files. A line that starts with `#` is a
comment. Storage is in the same unit as the thresholds, with up to three decimal places.

    2027-06-04 reading highland 69.5
    2027-06-06 declare north watch
    2027-06-07 notice north watch
    2027-06-10 exempt north lawns through 2027-07-31 for bowling-club
    2027-06-20 shorten north lawns through 2027-06-25 for bowling-club

An exemption is for the *holder* after `for`, or else for everyone in its zone. `shorten` gives an
earlier last day to the exemptions with the same zone, use and holder that run on its date.

**Holders are matched exactly,** so `Bowling-club` gets the public's rulings and may be told `BANNED`.
As a hint, `status` says when a holder is `not yet named in any exemption in this zone`.

## How the stages change
- **Tightening.** A source has a *trigger* for each stage. It *holds* on a day when storage is read below
  the season's threshold, and is *clear* when storage is read at or above it. Once any source's trigger
  has held for `trigger_days`, its stage is recommended, however many stages that skips. A missing reading
  pauses that count, and a clear one restarts it.
- **Easing.** The next milder stage is recommended after `recovery_days` on which every source was read
  and clear. A low reading restarts that count, and so does each change of stage.
- **Declarations.** The council may declare any stage. If that's stricter than the storage stage, it's
  recommended until it has had a recovery period of its own, and then the stage below it is. If the council
  lowers its stage, the recommendation follows that day, as far as the storage stage.
- **Enforcement.** A ban is enforceable `notice_days` after a notice of its stage or a stricter one,
  if it has stayed declared since. It ends on the day it's lifted, and needs a new notice to return.
  A notice names a stage, and not its uses, so **this promise of notice holds only while the plan is
  unchanged.** See [Changing the plan](#changing-the-plan).

[NOTES.md](NOTES.md) has the exact rules and the finer points.

## Missing readings
A missing reading restarts recovery, unless its source is *excused*, and then the count is only paused.
A source is excused within its allowance, for as long as its latest reading would still be clear.
[demo/gap-plan.json](demo/gap-plan.json) allows two days for millbrook, which wasn't read on June 19:

    tmp/main status demo/gap-plan.json demo/readings.txt demo/council.txt --zone north --on 2027-06-19

The report ends with the day by which millbrook has to be read:

    Easing from warning to watch
      recovery  2 of 7 days, paused
      earliest  2027-06-24
      needs     highland read daily at 55 or more from 2027-06-20
                millbrook read daily at 37.5 or more from 2027-06-20
      due       millbrook by 2027-06-21

**A zone's sources must be read on the same days for recovery to advance.** If two sources are only read
on alternate days, their zone never eases, whatever their allowances.

`gaps` lists each run of unread days that outgrew its allowance, and the recovery days that it lost. The
first plan has no allowances, so June 19 costs two days:

    tmp/main gaps demo/plan.json demo/readings.txt demo/council.txt --zone north --through 2027-06-30

It prints:

    Gaps in zone north through 2027-06-30
      source     from        through     days  lost
      millbrook  2027-06-19  2027-06-19  1     2

## Limits
- An `exempt` line that's cut off before `for` exempts the whole zone, and a mistyped year isn't noticed.
- `shorten` can't withdraw an exemption that hasn't started, and it also cuts one that's granted that day.
- A gauge that fails before its trigger period is complete doesn't tighten a zone. Nor do sources that take
  turns at being low.
- Easing can be recommended just before a stricter season reverses it.
- In the library, holders in events that are built in code aren't checked, and asking about every day or
  every holder of a large record is slow.

## Changing the plan
**A plan has no dates, so editing it rewrites the past, with no warning.** The whole record is replayed
as if the edited plan had always applied.
- **A ban that's added gets no new notice.** Add `gardens` to warning's bans in the demo, and it's
  `BANNED` at once, and back to June 16, under the old notice.
- **Adding a source to a zone can bring back an emergency that ended years ago.** The days before the
  source was first read become missing readings, so the zone never recovered.
- **Removing a source erases the storage stages that it caused.** Take highland out of north, and its
  storage stage was `normal` all June.

So bring in a changed plan as a new file, with a record of its own:
1. Keep the old plan and its record. Only they give the right answers for days before the switch.
2. Copy the record for the new plan. Keep every `declare`, `exempt` and `shorten` line whose zone, stage
   and use are still in the plan, so that declared stages and exemptions carry on.
3. If any stage bans more than it did, leave out every old `notice` line. Announce the new bans, and
   enter a new notice for each zone that has a stage declared.
4. If a zone gains a source, leave out the readings of droughts that are over. Start from the latest day
   on which every zone's storage stage was `normal`, and no trigger held. Starting later could forget a
   drought that's still going on. Recovery from that one counts only once the new source is read.
5. If a source leaves the plan, leave out its readings, which would be refused.
6. Compare `status` under the two plans, and then switch. If there are new notices, wait until their
   `notice_days` have run, since the new record enforces no ban until then, not even an old one.
   Meanwhile, go by the old plan, and enter new events in both records.

For example, [demo/new-plan.json](demo/new-plan.json) adds `gardens` to warning's bans, and
[demo/new-council.txt](demo/new-council.txt) announces that on June 23. So the switch is on June 25:

    tmp/main status demo/plan.json demo/readings.txt demo/council.txt --zone north --on 2027-06-24
    tmp/main status demo/new-plan.json demo/readings.txt demo/new-council.txt --zone north --on 2027-06-25

Gardens are `allowed` in the first, and `BANNED` in the second, after two days' notice. The other bans,
the bowling club's exemption and the count of recovery days carry on unbroken.

## The library
Add it to a Stet program with `stet add PATH/TO/src water/drought`. It uses no files and no clock. This
program reads a copy of the demo's plan:

```stet
import io
import time
import water/drought
import water/drought/events { Event }
import water/drought/plan { Plan }

fn main() {
  city = Plan.from_json(io.read("plan.json"))
  monday = time.Date { year: 2027, month: 6, day: 7 }
  tuesday = time.Date { year: 2027, month: 6, day: 8 }
  zones = drought.replay(city, [
    Event { date: monday, kind: :reading("highland", 54) },
    Event { date: tuesday, kind: :reading("highland", 53.5) },
  ])

  Console.print(city.stages[zones["north"].status(tuesday).recommended])  // warning
}
```

A `Zone` (src/zones.stet) also has `rule_on` for a use, `has_named` for a holder, `sources` for its
triggers, `easing`, `history` and `gaps`. A `shorten` line is the event
`:shortening(zone, use, through, holder)`.

## What's proved, and what's only tested
`stet prove` proves these of the library, for any plan and events that have already been read:
- Each zone gets its own events and no others. A record is refused exactly when an event is at fault.
- The storage stage rises on the day that a trigger has held long enough, and no sooner.
- Unless the council lowers its stage, the recommendation falls by one stage at most, and only after a
  full recovery period. A day with a missing reading never counts toward one.
- Only a declaration changes the declared stage.
- A use is banned exactly when its ban was announced, has had its full notice and has stayed declared,
  and no exemption covers it.
- A shortening never lengthens an exemption, allows a banned use or changes anyone else's exemption.
- No event that's dated after a day changes that day's stages or bans, unless it's faulty and stops the
  whole replay.
- The history agrees with each day's status. The counts of days, the due dates and the gaps follow the rules.

Reading the plan and the events is only tested, including which names and plans are accepted, and the message
and the line for a mistake. So are the printed reports, the exit codes, the warnings about changing the plan,
the latest reading that's shown, the list of what easing needs, and that later events change no day's triggers,
due dates or gaps. Nothing proves that the program can't crash or be slow.

`stet test --scripts` runs the tests. They compare the library with a separate model over generated
droughts, and time the command on a century of readings from 20 sources.
