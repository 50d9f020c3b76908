// These tests, and those in command/, run the real main on a simulated machine.
import server/scenarios { CommandResult, run_command, start_command, write_file }
import ./command/records {
  ban_record, demo, demo_plan, demo_readings, demo_status, gap_plan, gap_record, readings_from,
  two_zone_plan,
}

// Each file's name and contents.
pub type Files = List<(Text, Text)>

pub fn with_files(files: Files, scene: fn()) {
  disk = files.map(((name, contents)) => (name[..], contents.bytes))
  scenarios.run(main, autostart: false, files: disk, scene)
}

// Runs a command that should succeed.
pub fn printed(command: Str) -> Text {
  result = run_command(command)
  expect result.exit_code == 0 and result.stderr == ""
  result.stdout
}

pub fn refused(exit_code: u8, message: Str) -> CommandResult {
  CommandResult { exit_code, stderr: "drought: {message}\n" }
}

// Whether `--holder` accepts the text. This is far quicker than running the command.
pub fn is_holder(text: Str) -> Bool { Holder.of(text) is not none }

test "status shows a zone's stages, uses and triggers, and what easing needs" with scenarios {
  with_files(demo, () => {
    expect printed("{demo_status} --zone north --on 2027-06-15") == """
      Zone north on 2027-06-15
        recommended  warning
        declared     warning
        enforceable  watch

      Uses
        drinking     allowed
        lawns        BANNED
        fountains    BANNED
        car-washing  allowed for now: banned from 2027-06-16
        pools        allowed for now: banned from 2027-06-16
        gardens      allowed

      Triggers
        highland at 54   watch below 70      held 12 days
                         warning below 55    held 1 day
                         emergency below 35  clear 15 days
        millbrook at 52  watch below 50      clear 15 days
                         warning below 37.5  clear 15 days
                         emergency below 25  clear 15 days

      Easing from warning to watch
        recovery  0 of 7 days
        earliest  2027-06-22
        needs     highland read daily at 55 or more from 2027-06-16
                  millbrook read daily at 37.5 or more from 2027-06-16

      """
  })
}

test "status says why a use is allowed, and when a reading is missing" with scenarios {
  with_files(demo, () => {
    expect printed("{demo_status} --on 2027-06-13")
      .contains("allowed for now: its ban is declared, but not announced")
    expect printed("{demo_status} --on 2027-06-13 --holder bowling-club")
      .contains("lawns        allowed by an exemption through 2027-07-31")
    expect printed("{demo_status} --on 2027-06-13 --holder bowling-club")
      .contains("Uses for bowling-club\n")
    expect printed("{demo_status} --on 2027-06-14")
      .contains("pools        allowed for now: banned from 2027-06-16")
    expect printed("{demo_status} --on 2027-06-19")
      .contains("millbrook not read since 2027-06-18, at 58")
    expect printed("{demo_status} --on 2027-05-31").contains("highland never read")
  })
}

test "easing is recommended a full period after the missing reading" with scenarios {
  with_files(demo, () => {
    expect printed("{demo_status} --zone north --on 2027-06-25").contains("recommended  warning\n")
    expect printed("{demo_status} --zone north --on 2027-06-25").contains("recovery  6 of 7 days")
    expect printed("{demo_status} --zone north --on 2027-06-26").contains("recommended  watch\n")
    expect printed("{demo_status} --zone north --on 2027-06-26")
      .contains("only the council's declaration")
    expect not printed("{demo_status} --zone harbor --on 2027-06-26").contains("Easing")
  })
}

test "status shows when the recommendation is held up by the declared stage" with scenarios {
  with_files(demo, () => {
    write_file("extra", "2027-06-20 declare harbor emergency\n")
    expect printed("{demo_status} extra --zone harbor --on 2027-06-30")
      .contains("recommended  warning (storage alone calls for normal)\n")
  })
}

test "status dates what easing needs from each change of season" with scenarios {
  with_files(demo, () => {
    expect printed("{demo_status} --zone north --on 2027-09-28").ends_with("""
      Easing from watch to normal
        recovery  0 of 7 days
        earliest  2027-10-05
        needs     highland read daily at 70 or more from 2027-09-29
                  highland read daily at 60 or more from 2027-10-01
                  millbrook read daily at 50 or more from 2027-09-29

      """)
  })
}

test "a period may run past the end of the calendar" with scenarios {
  with_files(demo, () => {
    expect printed("{demo_status} --zone north --on 9999-12-30")
      .contains("earliest  7 days after 9999-12-30")
  })
}

test "with no options, a report is for every zone, today" with scenarios {
  with_files(demo, () => {
    expect printed(demo_status).lines().filter(line => line.starts_with("Zone "))
      == ["Zone north on 2027-03-01", "Zone harbor on 2027-03-01"]
    expect run_command("history plan readings").stdout.starts_with("Zone north through 2027-03-01")
  })
}

test "history lists the days when a stage changed" with scenarios {
  with_files(demo, () => {
    expect run_command("history plan readings council --through 2027-06-30").stdout == """
      Zone north through 2027-06-30
        date        storage  recommended  declared  enforceable
        2027-06-05  watch    watch        normal    normal
        2027-06-06  watch    watch        watch     normal
        2027-06-09  watch    watch        watch     watch
        2027-06-11  warning  warning      watch     watch
        2027-06-12  warning  warning      warning   watch
        2027-06-16  warning  warning      warning   warning
        2027-06-26  watch    watch        warning   warning
        2027-06-28  watch    watch        watch     watch

      Zone harbor through 2027-06-30
        always normal

      """
  })
}

test "each stage is printed under its own heading" with scenarios {
  with_files(demo, () => {
    write_file("extra", "2027-06-20 declare harbor emergency\n2027-06-21 notice harbor watch\n")
    expect printed("{demo_status} extra --zone harbor --on 2027-06-30").starts_with("""
      Zone harbor on 2027-06-30
        recommended  warning (storage alone calls for normal)
        declared     emergency
        enforceable  watch

      """)
    expect run_command("history plan readings extra --zone harbor --through 2027-06-30").stdout
      == """
        Zone harbor through 2027-06-30
          date        storage  recommended  declared   enforceable
          2027-06-20  normal   emergency    emergency  normal
          2027-06-23  normal   emergency    emergency  watch
          2027-06-27  normal   warning      emergency  watch

        """
  })
}

test "a later file corrects an earlier one" with scenarios {
  with_files(demo, () => {
    write_file("extra", "2027-06-15 reading highland 80\n2027-06-28 declare north emergency\n")
    expect printed("{demo_status} extra --on 2027-06-15").contains("highland at 80")
    expect printed("{demo_status} extra --on 2027-06-28").contains("declared     emergency")
  })
}

test "a mistake in the plan or the events is placed, and nothing is reported" with scenarios {
  with_files(demo, () => {
    write_file("bad", "# A comment\n\n2027-06-01 reading highland\n")
    expect run_command("status plan readings bad")
      == refused(1, "bad:3: expected DATE reading SOURCE STORAGE")
    write_file("bad", "\n2027-06-11 notice north warning\n")
    expect run_command("status plan readings bad council")
      == refused(1, "bad:2: warning isn't declared on the date of this notice")
    expect run_command("status plan readings council bad")
      == refused(1, "bad:2: warning isn't declared on the date of this notice")
    write_file("bad", demo_plan.replace(`["millbrook"]`, `["lake"]`))
    expect run_command("status bad readings")
      == refused(1, "bad: zone harbor: lake isn't one of the sources")
  })
}

test "a wrong command line or a missing file exits with 2" with scenarios {
  with_files(demo, () => {
    expect run_command("status plan x") == refused(2, `"x": no such file or folder`)
    expect run_command("status x readings") == refused(2, `"x": no such file or folder`)
    expect run_command("status plan readings --zone south")
      == refused(2, "the plan has no zone named south")
    expect run_command("status plan").exit_code == 2
    expect run_command("status plan readings --on 2027-02-30").exit_code == 2
  })
}

test "a reader that goes away ends the tool with 141" with scenarios {
  with_files(demo, () => {
    process = start_command("status plan readings")
    process.close_output()
    expect process.wait_for_exit(1m) == 141
  })
}

test "a file whose lines end in CR alone isn't taken for one long comment" with scenarios {
  with_files(demo, () => {
    write_file("mac", demo_readings.replace("\n", "\r"))
    expect run_command("history plan mac --zone north --through 2027-06-30")
      == refused(1, "mac:1: lines must end with LF or CR LF")
  })
}

test "an allowance for an unknown source is a mistake in the plan" with scenarios {
  with_files(gap_record(readings_from(2, "35", "50")), () => {
    write_file("plan", gap_plan.replace(`{"lake": 2, "well": 3}`, `{"laek": 2}`))
    expect run_command("history plan events --through 2027-06-12")
      == refused(1, "plan: gap_days: laek isn't one of the sources")
  })
}

test "gaps fails as history does" with scenarios {
  with_files(demo, () => {
    write_file("bad", "2027-06-01 reading lake 5\n")
    expect run_command("gaps plan bad") == refused(1, "bad:1: the plan has no source named lake")
    expect run_command("gaps plan x") == refused(2, `"x": no such file or folder`)
    expect run_command("gaps plan readings --zone south")
      == refused(2, "the plan has no zone named south")
    expect run_command("gaps plan").exit_code == 2
    expect run_command("gaps plan readings --on 2027-06-01").exit_code == 2
  })
}

test "an invisible character in a plan's name is refused" with scenarios {
  with_files(ban_record([]), () => {
    write_file("plan", two_zone_plan.replace("south", "sou\u{2060}th"))
    write_file("events", "2027-06-01 reading lake 40\n")
    expect run_command("history plan events --through 2027-06-23")
      == refused(1, "plan: zones: \"sou\u{2060}th\" isn't a single word")
  })
}

test "an option that's given twice is named and refused, even with the same value" with scenarios {
  cases: [(Str, Str, Str, Str)] = [
    ("status", "--on", "2027-06-23", "2027-06-24"),
    ("status", "--zone", "north", "south"),
    ("status", "--holder", "club", "golf"),
    ("history", "--through", "2027-06-23", "2027-06-24"),
    ("history --through 2027-06-23", "--zone", "north", "south"),
    ("gaps", "--through", "2027-06-23", "2027-06-24"),
    ("gaps", "--zone", "north", "south"),
  ]
  with_files(ban_record([]), () => {
    for (command, option, first, other) in cases {
      for again in ["{option} {other}", "{option} {first}", "{option}={other}"] {
        result = run_command("{command} {option} {first} plan events {again}")
        expect result.exit_code == 2 and result.stdout == ""
        expect result.stderr.contains("{option} was given twice")
      }
    }
  })
}
