// The command line. This is the only module that reads or prints anything.
import cli
import io
import system
import geometry/mounts
import handoff/roster { Roster }
import model/plan { Pass, Plan }
import parsing/plan_file
import ./closer_looks
import ./ranges { Outlier }
import ./report

// Shares satellite passes among tracking antennas, within the limits of each mount. A plan is a
// file of stations and passes, or - for standard input.
data Options { command: Command }

type Command =
  | schedule(plan: cli.FileOrDash)  // print the handoff schedule
  | track(plan: cli.FileOrDash)     // print each mount's angles and rates at every look

Options is cli.Cli { command as "COMMAND" }

// No look without a range is turned into the angles of a station that's over 30 m from the origin,
// unless its pass has been warned of.
claim before mounts.track(origin, station, looks) {
  if mounts.distance_m(origin, station.location) > 30
      and any look in looks { look.range_km is none } {
    last warn_if_ranges_are_needed(_, pass, outlier) returned _
      and outlier is not none
      and identical(pass.looks, looks)
  }
}

// No antenna is scheduled across more than 30 minutes without a look.
claim before Roster.add_pass(_, times, _) {
  every i in 1..times.size { times[i] - times[i - 1] <= 30 * 60 * 1000 }
}

// The ways that a run can fail. Each one holds the message for the user.
type Failure = bad_input(Text) | write_failed(Text)

fn read_plan(file: cli.FileOrDash) -> Plan {
  bytes = io.reader_or_stdin(file.path()).read_all() catch e { fail Failure.bad_input("{e}") }
  text = bytes.utf8() else fail Failure.bad_input("the plan isn't UTF-8 text")
  plan_file.parse(text) catch e {
    fail Failure.bad_input(
      if e.line is some(line) { "line {line}: {e.message}" } else { e.message }
    )
  }
}

fn print(text: Str) {
  io.with_stdout(add => add(text)) catch e {
    fail Failure.write_failed("the output is incomplete: {e.text()}")
  }
}

// This comes before the pass's output, since a write may fail after some of that has been read.
fn warn_if_ranges_are_needed(plan: Plan, pass: Pass, outlier: Outlier?) {
  claim io.print_error called
    == (outlier is not none and any look in pass.looks { look.range_km is none })

  if outlier is some(farthest) and ranges.are_missing(pass) {
    io.print_error("keyhole: {report.ranges_warning(pass.name, plan.stations, farthest)}")
  }
}

fn print_schedule(plan: Plan) {
  outlier = ranges.outlier(plan)
  limits = plan.stations.map(station => station.limits)
  var roster = Roster(limits, plan.margin, plan.min_segment), separator = ""
  for pass in plan.passes {
    warn_if_ranges_are_needed(plan, pass, outlier)
    tracks = plan.stations.map(station => mounts.track(plan.origin, station, pass.looks))
    schedule = roster.add_pass(pass.looks.map(look => look.time), tracks)
    print(separator + report.schedule(pass.name, plan.stations, schedule))
    if closer_looks.warning(pass.looks, schedule) is some(warning) {
      io.print_error("keyhole: {report.closer_looks_warning(pass.name, plan.stations, warning)}")
    }

    separator = "\n"
  }
}

fn print_tracks(plan: Plan) {
  outlier = ranges.outlier(plan)
  var separator = ""
  for pass in plan.passes {
    warn_if_ranges_are_needed(plan, pass, outlier)
    for station in plan.stations {
      pointings = mounts.track(plan.origin, station, pass.looks)
      print(separator + report.track(pass.name, station.name, pointings))
      separator = "\n"
    }
  }
}

fn run(command: Command) {
  match command {
    :schedule(file) => print_schedule(read_plan(file))
    :track(file) => print_tracks(read_plan(file))
  }
}

// Prints the message on standard error, with any control characters escaped, and returns the code.
fn report_error(exit_code: u8, message: Str) -> u8 {
  io.report(exit_code, "keyhole: {system.unquoted_line(message)}")
}

fn main() -> u8 {
  options = cli.read<Options>("keyhole") catch e { return cli.report(e) }
  run(options.command) catch failure {
    return match failure {
      :bad_input(message) => report_error(2, message)
      :write_failed(message) => report_error(3, message)
    }
  }

  0
}
