# Reviews

## 2027-01-08, of commit 1456b8b
Two bugs were found. Neither is in the rules for tightening, easing, enforcement or shortening.

### What was tried
- 2,000 generated droughts against a new model that follows the rules in README.md. They had shared
  sources, seasons across New Year and February 29, allowances, corrections, and overlapping exemptions
  and shortenings, shuffled into two files. All 42,600 reports from `status`, `history` and `gaps`
  matched, and each of the 225 records with a stray shortening was refused at such a line.
- Odd numbers, dates and holders, repeated JSON keys, the largest periods, the calendar's ends, time
  zones, byte order marks, UTF-16 and a 100 MB line.
- A file given twice, through a link or a pipe, or cut short, and a full or closed output.
- The library from another project, and times for a century with different seasons and allowances.

### Bug 1: `status` takes minutes for weekly readings and thresholds that change often
**Input.** A century of weekly readings from 20 sources, each with an allowance of 31 days and a season
for each day of the year, as a reservoir's daily rule curve gives. There are 50 zones. Save this as
make.py, and run `python3 make.py 365 100 50`:

```python
import datetime as dt, json, sys
seasons, years, zones = map(int, sys.argv[1:])
day = lambda n: dt.date(2027, 1, 1) + dt.timedelta(n)
names = [f"s{i}" for i in range(20)]
stages = {"watch": 60, "warning": 45, "emergency": 30}
curve = [{"from": f"{day(k * 365 // seasons):%m-%d}",
          "below": {s: at + min(k, seasons - k) * 10 // seasons for s, at in stages.items()}}
         for k in range(seasons)]
json.dump({"trigger_days": 3, "recovery_days": 30, "notice_days": 2, "uses": ["lawns"],
           "stages": [{"name": s, "bans": ["lawns"]} for s in stages],
           "sources": {s: curve for s in names}, "gap_days": {s: 31 for s in names},
           "zones": {f"z{z}": [names[(z + k) % 20] for k in (0, 1, 7)] for z in range(zones)}},
          open("plan.json", "w"))
for file, step in (("weekly.txt", 7), ("daily.txt", 1)):
    open(file, "w").writelines(f"{day(-n)} reading {s} 80\n"
                               for n in range(0, years * 365, step) for s in names)
```

Then run `tmp/main status plan.json weekly.txt --on 2027-01-01`.

**Right answer.** The report in a second or so. The same plan with daily.txt, which has seven times
as many readings, takes 1 s, and `history` on weekly.txt takes 0.2 s.

**What it did.** It took 132 s. Fewer seasons or a smaller record are slow too:

| Seasons | Years | Zones | weekly.txt | daily.txt |
|-|-|-|-|-|
| 365 | 100 | 50 | 132 s | 1.0 s |
| 52 | 100 | 50 | 29 s | 0.8 s |
| 12 | 100 | 50 | 9 s | 0.7 s |
| 365 | 30 | 10 | 9 s | 0.2 s |

On a like record with a drought every ten years, `history` and `gaps` took 21 s each, against 1 s or
less with daily readings and no allowances.

### Bug 2: a zero-width space in a holder's name silently costs them their exemption
**Input.** A name that's pasted from a web page or a document, with U+200B ZERO WIDTH SPACE after it:

    printf '2027-06-11 exempt north lawns through 2027-07-31 for golf\342\200\213\n' > pasted.txt
    tmp/main status demo/plan.json demo/council.txt pasted.txt --zone north --on 2027-06-23 --holder golf

**Right answer.** Exit code 1, with `pasted.txt:1: the holder has a hidden space or a control character
in it`. NOTES.md says that a holder with any kind of space is refused, in a line or in `--holder`.

**What it did.** It printed `lawns  BANNED`, with no warning and exit code 0. U+FEFF ZERO WIDTH NO-BREAK
SPACE does the same. So does either one after `--holder bowling-club`, where a no-break space is refused.

### For the owner to decide
Each of these was seen, and could hurt a user, but breaks no written rule.
1. **A replacement exemption that's granted on the day of a shortening is cut too.** Add `2027-06-20
   shorten north lawns through 2027-06-20 for bowling-club` and `2027-06-20 exempt north lawns through
   2027-06-30 for bowling-club` to the demo, and the club is banned on June 26, with no warning.
2. **`shorten` can't withdraw an exemption that hasn't started.** A decision on June 20 about one that
   starts on July 1 is refused, and stops every report until the line is removed.
3. **`status` for a day before a shortening shows the old last day.** This is NOTES.md's open question.
4. **Holders are matched byte for byte.** `café` with one character for é doesn't match `café` with
   two, and is told `BANNED`. Nothing says that a `--holder` appears in no exemption.
5. **A line that's cut short can still be valid.** If a file ends just before `for bowling-club`, the
   whole zone is exempt.
6. **A gauge that fails while it's low never tightens its zone.** With the demo's plan, one reading of
   millbrook at 10, far below the emergency threshold, leaves harbor at `normal` six months later. And
   two such readings a year apart, with none between, put it in `emergency`.
7. **One faulty event stops every report,** even a notice that's mistyped as 2072, or one for another zone.
8. **Ruling on every holder through the library is slow.** With an exemption for each holder and half of
   them shortened, one `Zone.rule_on` for each takes 1 s in all for 10,000 holders, and 35 s for 50,000.

## 2027-01-08, a second review, of commit 487f952
No new bug was found. The code hasn't changed since the review above, so its two bugs are still open.

### What was tried
- What `status` says will happen, followed forward in 4,000 generated droughts. Readings of just what
  `needs` asks eased the zone on the `earliest` day and no sooner, and one that was 0.001 lower didn't.
  Each ban began on its `banned from` day, and the count restarted on the first `due` day. Later events
  changed nothing in `status` or `gaps`.
- 1,728 plans with one value removed or replaced by an odd one, and 20,000 runs with damaged bytes in the
  plan or the events. None crashed, and each of the 1,728 that was accepted was a sound plan.
- A century as 36,500 daily files, slow and named pipes, odd file names, empty and repeated options, a
  report piped back in, and names such as `for`, `through`, `none`, `#1` and `芝生`.
- Times for 2,000 zones, 300 sources in one zone, a 90-day trigger, a 365-day recovery, unread weekends,
  readings dated in the year 27, and 200,000 shortened exemptions. The slowest report took 6 s. The most
  memory was 731 MB, for 3.3 million readings.
- Changing a plan that already has a record, and asking the library about every day in turn.

### For the owner to decide
Each of these was seen, and could hurt a user, but follows the written rules. They use the demo's plan.
The first three arise because a plan has no dates, so a change to it applies to the whole past.
README.md doesn't warn of that.
1. **A ban that's added to the plan is enforced at once, and for past days, with no new notice.** Add
   `gardens` to warning's bans, and the demo's `status` for June 23 goes from `allowed` to `BANNED`, on
   the strength of the notice of June 14.
2. **Adding a source to a zone brings back a drought that ended years ago.** Read millbrook at 10 on July
   1 and 2, 2020, and at 90 every day since, and harbor is `normal` on 2027-06-03. Add highland to harbor,
   read at 90 from 2027-06-01, and `emergency` is recommended, beside `clear 2,527 days`. It takes until
   June 21 to get back to `normal`.
3. **Retiring a source rewrites the history.** Take highland out of north, and the demo's storage stage
   is `normal` all June. Take it out of the plan too, and its old readings stop every report.
4. **Easing can be recommended on the eve of a stricter season, and reversed two days later.** Read
   millbrook at 90, and highland at 58 from March 1 and at 65 from March 25. North's recommendation is
   `normal` on March 31 and `watch` on April 2. SPEC.md's aim is to avoid such quick reversals.
5. **Sources that are low on alternate days never tighten their zone.** With highland at 69 and millbrook
   at 50 on even days, and at 70 and 49 on odd days, a trigger holds every day, and north is `always normal`.
6. **A declaration with a mistyped year is ignored without warning.** With `2072-06-30 declare north
   normal` added to the demo, lawns are still `BANNED` on 2027-07-05.
7. **Two files that disagree are settled by their order, without warning.** If one declares `watch` and
   the other `warning` for the same zone and day, swapping the arguments changes the declared stage.
   Likewise, `--zone north --zone harbor` reports on harbor alone.
8. **Asking the library for every day's status is slow.** With a century of readings, `Zone.status` for
   each day of one zone takes 30 s in all. `history` gives the stages for 50 zones in 0.4 s.
