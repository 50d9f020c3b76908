// The drought command, which reads a plan and files of events, and prints what the library says.
import cli
import io
import system
import time
import zone as time_zones
import ./drought
import ./events { Event }
import ./plan { Plan }
import ./report
import ./zones { Zone }
import ./spelling { is_word }

// Replays reservoir readings and council declarations into drought stages.
type Command =
  // show a day's stages, uses and triggers
  | status(plan: cli.File, events: EventFiles, StatusOptions)
  // list the days when a stage changed
  | history(plan: cli.File, events: EventFiles, ThroughOptions)
  // list the gaps in readings that outgrew their allowance
  | gaps(plan: cli.File, events: EventFiles, ThroughOptions)

type EventFiles = List<cli.File> where it.size > 0
type Holder = Text where is_word(it), "must be a single word"

data StatusOptions {
  on: time.Date?,   // the day to report on, if it isn't today
  zone: Text?,      // report on this zone alone
  holder: Holder?,  // apply this holder's exemptions
}

data ThroughOptions {
  through: time.Date?,  // the last day to include, if it isn't today
  zone: Text?,          // report on this zone alone
}

Command is cli.Cli

StatusOptions is cli.Cli {
  on as "--on DATE", zone as "--zone NAME", holder as "--holder NAME"
}

ThroughOptions is cli.Cli { through as "--through DATE", zone as "--zone NAME" }

table Problem | exit_code: u8 {
  bad_record  | 1
  cannot_run  | 2
  output_lost | 3
}

data Failure { problem: Problem, message: Text }

fn stop(problem: Problem, take message: Text) -> never { fail Failure { problem, message } }

fn read_plan(file: cli.File) -> Plan {
  source = io.read(file.path()) catch e { stop(:cannot_run, "{e}") }
  Plan.from_json(source) catch e { stop(:bad_record, "{file.path()}: {e}") }
}

// Where an event was read, as a position in the list of files and a line number.
data Origin { file: Size, line: Int }

fn replay_files(plan: Plan, files: [cli.File]) -> Map<Text, Zone> {
  var all = List<Event>(), origins = List<Origin>()
  for index, file in files {
    var line_number = 0
    io.reader(file.path()).each_line(line => {
      line_number += 1
      if events.parse_line(line) is some(event) {
        all.push(event)
        origins.push(Origin { file: index, line: line_number })
      }
    }) catch e {
      match e {
        events.Malformed(why) => stop(:bad_record, "{file.path()}:{line_number}: {why.message}")
        io.Error(why) => stop(:cannot_run, "{why}")
      }
    }
  }

  drought.replay(plan, all) catch e {
    origin = origins[e.index]
    stop(:bad_record, "{files[origin.file].path()}:{origin.line}: {e.reason}")
  }
}

fn local_date() -> time.Date {
  here = time_zones.local(system.time_zone()) catch _ {
    stop(:cannot_run, "the time zone is unknown, so give the date as an option")
  }

  here.to_local(Clock.now()).date
}

// Prints a page for the zone that's wanted, or else for every zone.
fn print_pages(
  plan_file: cli.File,
  event_files: [cli.File],
  wanted: Text?,
  page: fn(Plan, Str, Zone) -> Text,
) {
  plan = read_plan(plan_file)
  if wanted is some(name) and not plan.zones.has(name) {
    stop(:cannot_run, "the plan has no zone named {name}")
  }

  var pages = List<Text>()
  for name, zone in replay_files(plan, event_files) {
    if wanted is none or wanted == name { pages.push(page(plan, name, zone)) }
  }

  io.with_stdout(add => add(pages.join("\n"))) catch e {
    stop(:output_lost, "the output is incomplete: {e}")
  }
}

fn run(command: Command) {
  match command {
    :status(plan_file, event_files, options) => {
      date = options.on else local_date()
      print_pages(plan_file, event_files, options.zone, (plan, name, zone) => {
        report.status(plan, name, zone, options.holder, date)
      })
    }
    :history(plan_file, event_files, options) => {
      date = options.through else local_date()
      print_pages(plan_file, event_files, options.zone, (plan, name, zone) => {
        report.history(plan, name, zone, date)
      })
    }
    :gaps(plan_file, event_files, options) => {
      date = options.through else local_date()
      print_pages(plan_file, event_files, options.zone, (_, name, zone) => {
        report.gaps(name, zone, date)
      })
    }
  }
}

fn main() -> u8 {
  command = cli.read<Command>("drought", reject_repeats: true) catch e { return cli.report(e) }
  run(command) catch e {
    return io.report(e.problem.exit_code, "drought: {system.unquoted_line(e.message)}")
  }

  0
}
