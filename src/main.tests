// These tests run the real main on a simulated machine.
import server/scenarios { CommandResult, run_command }
import ./samples { header }

// Runs a test's commands on a machine where line.csv has these stations.
fn with_stations(rows: Str, scene: fn()) {
  scenarios.run(main, autostart: false, files: [("line.csv", "{header}\n{rows}")], scene)
}

fn refusal(message: Str) -> CommandResult {
  CommandResult { exit_code: 2, stderr: "bunching: {message}\n" }
}

test "a corridor is read" with scenarios {
  with_stations("A,1,60,0,9,0\nB,1,60,0,0,100", () => {
    expect run_command("line.csv") == CommandResult { stdout: "2 stations\n" }
  })
}

test "a file that's missing or wrong is refused, and the message says where" with scenarios {
  with_stations("A,1,60,0,9,0\nB,1,60,0,5,100", () => {
    expect run_command("x.csv") == refusal("x.csv: no such file or folder")
    expect run_command("line.csv")
      == refusal("line.csv: B: riders_per_hour has to be 0 at the last station")
  })
}
