// These tests follow "Changing the plan" in README.md.
import time
import server/scenarios { write_file }
import ../main { printed, with_files }
import ./records { demo, demo_plan, demo_status }

const new_plan: [u8] = embed "../../demo/new-plan.json"
const new_council: [u8] = embed "../../demo/new-council.txt"

test "a ban that's added to the plan is enforced under the old notice" with scenarios {
  with_files(demo, () => {
    options = "--zone north --on 2027-06-{each(16, 23)}"
    expect printed("{demo_status} {options}").contains("gardens      allowed\n")
    write_file("plan", new_plan)
    expect printed("{demo_status} {options}").contains("gardens      BANNED\n")
  })
}

test "with a new record, a new ban gets its notice, and no old ban lapses" with scenarios {
  with_files(demo, () => {
    write_file("new-plan", new_plan)
    write_file("new-council", new_council)
    for june in 23..=30 {
      options = "--zone north --on 2027-06-{june} --holder bowling-club"
      before = printed("{demo_status} {options}")
      after = printed("status new-plan readings new-council {options}")
      match june {
        23 | 24 => {
          expect before.contains("pools        BANNED\n  gardens      allowed\n")
          expect after.contains("pools        allowed for now: banned from 2027-06-25\n")
          expect after.contains("gardens      allowed for now: banned from 2027-06-25\n")
        }
        25..=27 => expect after == before.replace("gardens      allowed", "gardens      BANNED")
        else => expect after == before
      }
    }
  })
}

test "an added source brings back an old drought, unless the record leaves it out" with scenarios {
  first = time.Date { year: 2020, month: 7, day: 1 }.day_number()
  last = time.Date { year: 2027, month: 5, day: 31 }.day_number()
  var past = ""
  for day in first..=last {
    storage = if day < first + 2 { 10 } else { 90 }
    past.add("{time.Date.from_day_number(day)} reading millbrook {storage}\n")
  }

  with_files(demo, () => {
    write_file("past", past)
    options = "--zone harbor --on 2027-06-03"
    expect printed("{demo_status} past {options}").contains("recommended  normal\n")
    write_file("plan", demo_plan.replace(`["millbrook"]`, `["millbrook", "highland"]`))
    expect printed("{demo_status} past {options}").contains("recommended  emergency\n")
    expect printed("{demo_status} {options}").contains("recommended  normal\n")
  })
}

test "removing a source erases the storage stages that it caused" with scenarios {
  with_files(demo, () => {
    write_file("plan", demo_plan.replace(`["highland", "millbrook"]`, `["millbrook"]`))
    page = printed("history plan readings council --zone north --through 2027-06-30")
    storage = page.lines()[2..].map(row => row.words().list()[1])
    expect storage.size > 0 and storage.all(stage => stage == "normal")
  })
}
