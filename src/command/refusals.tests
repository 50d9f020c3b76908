// Mistakes in the plan, the events or the command line, and the exit codes. Those in a holder's
// name or a shortening are with the other tests of their subjects.
import server/scenarios { run_command, start_command, write_file }
import ../main { refused, with_files }
import ./records {
  ban_record, demo, demo_plan, demo_readings, gap_plan, readings_from, record, town_plan,
  two_zone_plan,
}

test "a mistake in the plan or the events is placed, and nothing is reported" with scenarios {
  with_files(demo, () => {
    write_file("bad", "# A comment\n\n2027-06-01 reading highland\n")
    expect run_command("status plan readings bad")
      == refused(1, "bad:3: expected DATE reading SOURCE STORAGE")
    write_file("bad", "\n2027-06-11 notice north warning\n")
    expect run_command("status plan readings bad council")
      == refused(1, "bad:2: warning isn't declared on the date of this notice")
    expect run_command("status plan readings council bad")
      == refused(1, "bad:2: warning isn't declared on the date of this notice")
    write_file("bad", demo_plan.replace(`["millbrook"]`, `["lake"]`))
    expect run_command("status bad readings")
      == refused(1, "bad: zone harbor: lake isn't one of the sources")
  })
}

test "an early notice is refused, even if it's dated after the report" with scenarios {
  events = """
    2027-06-01 declare town watch
    2027-06-21 declare town warning
    2027-06-20 notice town warning

    """
  with_files(record(town_plan(), events), () => {
    expect run_command("status plan events --on 2027-06-10")
      == refused(1, "events:3: warning isn't declared on the date of this notice")
  })
}

test "an allowance for an unknown source is a mistake in the plan" with scenarios {
  with_files(record(gap_plan, readings_from(2, "35", "50")), () => {
    write_file("plan", gap_plan.replace(`{"lake": 2, "well": 3}`, `{"laek": 2}`))
    expect run_command("history plan events --through 2027-06-12")
      == refused(1, "plan: gap_days: laek isn't one of the sources")
  })
}

test "an invisible character in a plan's name is refused" with scenarios {
  with_files(ban_record([]), () => {
    write_file("plan", two_zone_plan.replace("south", "sou\u{2060}th"))
    write_file("events", "2027-06-01 reading lake 40\n")
    expect run_command("history plan events --through 2027-06-23")
      == refused(1, "plan: zones: \"sou\u{2060}th\" isn't a single word")
  })
}

test "a file whose lines end in CR alone isn't taken for one long comment" with scenarios {
  with_files(demo, () => {
    write_file("mac", demo_readings.replace("\n", "\r"))
    expect run_command("history plan mac --zone north --through 2027-06-30")
      == refused(1, "mac:1: lines must end with LF or CR LF")
  })
}

test "a wrong command line or a missing file exits with 2" with scenarios {
  with_files(demo, () => {
    expect run_command("status plan x") == refused(2, `"x": no such file or folder`)
    expect run_command("status x readings") == refused(2, `"x": no such file or folder`)
    expect run_command("status plan readings --zone south")
      == refused(2, "the plan has no zone named south")
    expect run_command("status plan").exit_code == 2
    expect run_command("status plan readings --on 2027-02-30").exit_code == 2
  })
}

test "an option that's given twice is named and refused, even with the same value" with scenarios {
  cases: [(Str, Str, Str, Str)] = [
    ("status", "--on", "2027-06-23", "2027-06-24"),
    ("status", "--zone", "north", "south"),
    ("status", "--holder", "club", "golf"),
    ("history", "--through", "2027-06-23", "2027-06-24"),
    ("history --through 2027-06-23", "--zone", "north", "south"),
    ("gaps", "--through", "2027-06-23", "2027-06-24"),
    ("gaps", "--zone", "north", "south"),
  ]
  with_files(ban_record([]), () => {
    for (command, option, first, other) in cases {
      for again in ["{option} {other}", "{option} {first}", "{option}={other}"] {
        result = run_command("{command} {option} {first} plan events {again}")
        expect result.exit_code == 2 and result.stdout == ""
        expect result.stderr.contains("{option} was given twice")
      }
    }
  })
}

test "gaps fails as history does" with scenarios {
  with_files(demo, () => {
    write_file("bad", "2027-06-01 reading lake 5\n")
    expect run_command("gaps plan bad") == refused(1, "bad:1: the plan has no source named lake")
    expect run_command("gaps plan x") == refused(2, `"x": no such file or folder`)
    expect run_command("gaps plan readings --zone south")
      == refused(2, "the plan has no zone named south")
    expect run_command("gaps plan").exit_code == 2
    expect run_command("gaps plan readings --on 2027-06-01").exit_code == 2
  })
}

test "a reader that goes away ends the tool with 141" with scenarios {
  with_files(demo, () => {
    process = start_command("status plan readings")
    process.close_output()
    expect process.wait_for_exit(1m) == 141
  })
}
