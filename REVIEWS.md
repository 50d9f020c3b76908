# Reviews

## 2027-01-08, of commit 1456b8b
Two bugs were found. Neither is in the rules for tightening, easing, enforcement or shortening.

### What was tried
- 2,000 generated droughts against a new model that follows the rules in README.md. They had shared
  sources, seasons across New Year and February 29, allowances, corrections, and overlapping exemptions
  and shortenings, shuffled into two files. All 42,600 reports from `status`, `history` and `gaps`
  matched, and each of the 225 records with a stray shortening was refused at such a line.
- Odd numbers, dates and holders, repeated JSON keys, the largest periods, the calendar's ends, time
  zones, byte order marks, UTF-16 and a 100 MB line.
- A file given twice, through a link or a pipe, or cut short, and a full or closed output.
- The library from another project, and times for a century with different seasons and allowances.

### Bug 1: `status` takes minutes for weekly readings and thresholds that change often
**Input.** A century of weekly readings from 20 sources, each with an allowance of 31 days and a season
for each day of the year, as a reservoir's daily rule curve gives. There are 50 zones. Save this as
make.py, and run `python3 make.py 365 100 50`:

```python
import datetime as dt, json, sys
seasons, years, zones = map(int, sys.argv[1:])
day = lambda n: dt.date(2027, 1, 1) + dt.timedelta(n)
names = [f"s{i}" for i in range(20)]
stages = {"watch": 60, "warning": 45, "emergency": 30}
curve = [{"from": f"{day(k * 365 // seasons):%m-%d}",
          "below": {s: at + min(k, seasons - k) * 10 // seasons for s, at in stages.items()}}
         for k in range(seasons)]
json.dump({"trigger_days": 3, "recovery_days": 30, "notice_days": 2, "uses": ["lawns"],
           "stages": [{"name": s, "bans": ["lawns"]} for s in stages],
           "sources": {s: curve for s in names}, "gap_days": {s: 31 for s in names},
           "zones": {f"z{z}": [names[(z + k) % 20] for k in (0, 1, 7)] for z in range(zones)}},
          open("plan.json", "w"))
for file, step in (("weekly.txt", 7), ("daily.txt", 1)):
    open(file, "w").writelines(f"{day(-n)} reading {s} 80\n"
                               for n in range(0, years * 365, step) for s in names)
```

Then run `tmp/main status plan.json weekly.txt --on 2027-01-01`.

**Right answer.** The report in a second or so. The same plan with daily.txt, which has seven times
as many readings, takes 1 s, and `history` on weekly.txt takes 0.2 s.

**What it did.** It took 132 s. Fewer seasons or a smaller record are slow too:

| Seasons | Years | Zones | weekly.txt | daily.txt |
|-|-|-|-|-|
| 365 | 100 | 50 | 132 s | 1.0 s |
| 52 | 100 | 50 | 29 s | 0.8 s |
| 12 | 100 | 50 | 9 s | 0.7 s |
| 365 | 30 | 10 | 9 s | 0.2 s |

On a like record with a drought every ten years, `history` and `gaps` took 21 s each, against 1 s or
less with daily readings and no allowances.

### Bug 2: a zero-width space in a holder's name silently costs them their exemption
**Input.** A name that's pasted from a web page or a document, with U+200B ZERO WIDTH SPACE after it:

    printf '2027-06-11 exempt north lawns through 2027-07-31 for golf\342\200\213\n' > pasted.txt
    tmp/main status demo/plan.json demo/council.txt pasted.txt --zone north --on 2027-06-23 --holder golf

**Right answer.** Exit code 1, with `pasted.txt:1: the holder has a hidden space or a control character
in it`. NOTES.md says that a holder with any kind of space is refused, in a line or in `--holder`.

**What it did.** It printed `lawns  BANNED`, with no warning and exit code 0. U+FEFF ZERO WIDTH NO-BREAK
SPACE does the same. So does either one after `--holder bowling-club`, where a no-break space is refused.

### For the owner to decide
Each of these was seen, and could hurt a user, but breaks no written rule.
1. **A replacement exemption that's granted on the day of a shortening is cut too.** Add `2027-06-20
   shorten north lawns through 2027-06-20 for bowling-club` and `2027-06-20 exempt north lawns through
   2027-06-30 for bowling-club` to the demo, and the club is banned on June 26, with no warning.
2. **`shorten` can't withdraw an exemption that hasn't started.** A decision on June 20 about one that
   starts on July 1 is refused, and stops every report until the line is removed.
3. **`status` for a day before a shortening shows the old last day.** This is NOTES.md's open question.
4. **Holders are matched byte for byte.** `café` with one character for é doesn't match `café` with
   two, and is told `BANNED`. Nothing says that a `--holder` appears in no exemption.
5. **A line that's cut short can still be valid.** If a file ends just before `for bowling-club`, the
   whole zone is exempt.
6. **A gauge that fails while it's low never tightens its zone.** With the demo's plan, one reading of
   millbrook at 10, far below the emergency threshold, leaves harbor at `normal` six months later. And
   two such readings a year apart, with none between, put it in `emergency`.
7. **One faulty event stops every report,** even a notice that's mistyped as 2072, or one for another zone.
8. **Ruling on every holder through the library is slow.** With an exemption for each holder and half of
   them shortened, one `Zone.rule_on` for each takes 1 s in all for 10,000 holders, and 35 s for 50,000.
