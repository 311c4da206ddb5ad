// bunching STATIONS.csv --capacity N --headway TIME --max-hold TIME [--plans PLANS.csv]
//
// Simulates rush hours on a bus corridor, and says where holding a bus helps riders most.
import cli
import io
import system
import ./comparison { MorningCount }
import ./corridor { Corridor }
import ./line { Line }
import ./plans
import ./report { report }
import ./service { NeverClears, Service, Step, max_capacity }
import ./study { Settings, Study }

type Capacity = Int where 1 <= it <= max_capacity
type Headway = Duration where 10s <= it <= 1h, "must be 10s to 1h"
type Rush = Duration where 1s <= it <= 12h, "must be 1s to 12h"
type Pause = Duration where 0s <= it <= 1h, "must be 0s to 1h"
type HoldStep = Duration where 1s <= it <= 10m, "must be 1s to 10m"
type PerRider = Duration where 0s <= it <= 1m, "must be 0s to 1m"
type Saving = Duration where it >= 0s, "can't be negative"
type StationCount = Int where it >= 1

// Simulates rush hours on a bus corridor, and says where holding a bus helps riders most.
data Options {
  file: cli.File,
  capacity: Capacity,             // the most riders that a bus can carry
  headway: Headway,               // the planned time between buses, such as 90s
  max_hold: Pause,                // the longest hold at a station, less time in line or blocked
  hold_step: HoldStep?,           // hold for whole steps of this, rounded up within --max-hold
  plans: cli.File?,               // your own plans to rank, with the columns plan, station and rule
  rush: Rush = 2h,                // how long riders keep coming
  doors: Pause = 12s,             // what a stop takes if nobody gets on or off
  boarding: PerRider = 800ms,     // what each rider takes to get on
  alighting: PerRider = 500ms,    // what each rider takes to get off
  stations: StationCount = 3,     // the most stations for a rule, counting those marked always
  least_saving: Saving = 500ms,   // what a station has to save the average rider
  mornings: MorningCount = 4000,  // how many to choose the stations on, and as many to rank on
  seed: Int = 1,                  // which random mornings to use
}

Options is cli.Cli { file as "STATIONS.csv", plans as "--plans PLANS.csv" }

// The ways that a run can fail. Those with a Text hold the message for the user.
type Failure = bad_input(Text) | never_clears | lost_output(Text)

fn Options.service(self) -> Service {
  Service {
    capacity: i32(@capacity),
    headway: i32(@headway.ms()),
    rush: i32(@rush.ms()),
    doors: i32(@doors.ms()),
    boarding: i32(@boarding.ms()),
    alighting: i32(@alighting.ms()),
    max_hold: i32(@max_hold.ms()),
    hold_step: @hold_step.map(step => Step(step.ms())),
  }
}

fn Options.settings(self, corridor: Corridor) -> Settings {
  always_at = corridor.marked(:always)
  if always_at.size > @stations {
    limit = "--stations allows {@stations}, but holding is always at {always_at.size}"
    fail Failure.bad_input("{@file.text()}: {limit}: {corridor.names(always_at)}")
  }

  Settings {
    seed: @seed,
    mornings: @mornings,
    most_stations: min(@stations, corridor.stations.size),
    least_saving: @least_saving,
    never_at: corridor.marked(:never),
    always_at,
  }
}

// Every failure of `parse` words itself, so this only adds the file's name.
fn read_file<T: Owned, E: Shown>(file: cli.File, parse: fn(Str) -> T fails E) -> T {
  text = io.read_text(file.path()) catch e { fail Failure.bad_input("{e.unquoted()}") }
  parse(text) catch e { fail Failure.bad_input("{file.text()}: {e}") }
}

fn run(options: Options) {
  corridor = read_file(options.file, text => Corridor.parse(text))
  (service, settings) = (options.service(), options.settings(corridor))
  given = if options.plans is some(file) {
    read_file(file, text => plans.parse(text, corridor))
  } else {
    []
  }

  study = Study.of(Line.of(corridor, service), settings, given) catch NeverClears(_) {
    fail Failure.never_clears
  }

  io.write_stdout(report(corridor, service, settings.least_saving, study)) catch e {
    fail Failure.lost_output("the output is incomplete: {e}")
  }
}

fn report_error(exit_code: u8, message: Str) -> u8 {
  io.report(exit_code, "bunching: {system.unquoted_line(message)}")
}

fn main() -> u8 {
  options = cli.read<Options>("bunching") catch e { return cli.report(e) }
  run(options) catch failure {
    return match failure {
      :bad_input(message) => report_error(2, message)
      :never_clears =>
        report_error(1, "these buses can't deliver a morning's riders within 24 hours")
      :lost_output(message) => report_error(3, message)
    }
  }

  0
}
