// bunching STATIONS.csv
//
// Reads a bus corridor, and says how many stations it has.
import cli
import csv
import io
import system
import ./corridor { Corridor, InvalidCorridor }

// Reads a bus corridor.
data Options { stations: cli.File }

Options is cli.Cli { stations as "STATIONS.csv" }

// The ways that a run can fail. Each one holds the message for the user.
type Failure = bad_input(Text) | lost_output(Text)

fn read_corridor(file: cli.File) -> Corridor {
  text = io.read_text(file.path()) catch e { fail Failure.bad_input("{e.unquoted()}") }
  Corridor.parse(text) catch e {
    reason = match e {
      csv.ParseError(error) => "{error}"
      csv.RecordError(error) => "{error}"
      InvalidCorridor { flaw, station } => {
        if station.is_blank() { "{flaw.message}" } else { "{station}: {flaw.message}" }
      }
    }

    fail Failure.bad_input("{file.text()}: {reason}")
  }
}

fn run(options: Options) {
  corridor = read_corridor(options.stations)
  io.write_stdout("{corridor.stations.size} stations\n") catch e {
    fail Failure.lost_output("the output is incomplete: {e}")
  }
}

fn report_error(exit_code: u8, message: Str) -> u8 {
  io.report(exit_code, "bunching: {system.unquoted_line(message)}")
}

fn main() -> u8 {
  options = cli.read<Options>("bunching") catch e { return cli.report(e) }
  run(options) catch failure {
    return match failure {
      :bad_input(message) => report_error(2, message)
      :lost_output(message) => report_error(3, message)
    }
  }

  0
}
