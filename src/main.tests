// These tests run the real main on a simulated machine.
import server/scenarios { CommandResult, run_command }
import ./samples { header, ragged_rows }

const ragged_report: Str = embed "ragged_report.txt"

// Runs a test's commands on a machine where line.csv has these stations.
fn with_stations(rows: Str, scene: fn()) {
  scenarios.run(main, autostart: false, files: [("line.csv", "{header}\n{rows}")], scene)
}

fn expect_report(rows: Str, options: Str, report: Str) {
  with_stations(rows, () => {
    expect run_command("line.csv {options}") == CommandResult { stdout: "{report}\n" }
  })
}

fn refusal(message: Str) -> CommandResult {
  CommandResult { exit_code: 2, stderr: "bunching: {message}\n" }
}

const buses = "--capacity 200 --headway 100s --max-hold 30s --rush 1000s --mornings 64"

test "the report ranks the rules and names the stations" with scenarios {
  with_stations(ragged_rows, () => {
    expect run_command("line.csv {buses}") == CommandResult { stdout: ragged_report }
  })
}

test "riders who pull out together with a full bus aren't reported as left behind" with scenarios {
  rows = "Norte,3,200,120,2000,0\nPrado,3,90,40,600,20\nCentro,3,90,30,0,100"
  options = "--capacity 50 --headway 60s --max-hold 0s --mornings 50"
  expect_report(rows, options, """
    3 stations, and about 5,212 riders a morning.
    Every rule met the same 50 mornings. Times are in seconds for the average rider.

    Rule                        Waiting  Extra aboard  Total  Saved  Left behind  Holds at
    no holding                    158.4          37.3  195.7      -        35.7%  -
    keep to the timetable         158.4          37.3  195.7      -        35.7%  -
    keep 60% of the headway       158.4          37.3  195.7      -        35.7%  -
    keep 80% of the headway       158.4          37.3  195.7      -        35.7%  -
    keep the full headway         158.4          37.3  195.7      -        35.7%  -
    leave midway between buses    158.4          37.3  195.7      -        35.7%  -

    Holding doesn't clearly pay off at any station.

    Every rider was delivered. Fullest bus: 50 of 50. Longest hold: 0s of 0s.
    """)
}

test "with one berth, all who miss a full bus are reported as left behind" with scenarios {
  rows = "Norte,1,200,120,2000,0\nPrado,1,90,40,600,20\nCentro,1,90,30,0,100"
  options = "--capacity 50 --headway 60s --max-hold 0s --mornings 50"
  expect_report(rows, options, """
    3 stations, and about 5,212 riders a morning.
    Every rule met the same 50 mornings. Times are in seconds for the average rider.

    Rule                        Waiting  Extra aboard  Total  Saved  Left behind  Holds at
    no holding                    165.5          46.5  212.0      -        58.7%  -
    keep to the timetable         165.5          46.5  212.0      -        58.7%  -
    keep 60% of the headway       165.5          46.5  212.0      -        58.7%  -
    keep 80% of the headway       165.5          46.5  212.0      -        58.7%  -
    keep the full headway         165.5          46.5  212.0      -        58.7%  -
    leave midway between buses    165.5          46.5  212.0      -        58.7%  -

    Holding doesn't clearly pay off at any station.

    Every rider was delivered. Fullest bus: 50 of 50. Longest hold: 0s of 0s.
    """)
}

test "a station has to save as much as --least-saving" with scenarios {
  // By default the best plan also has B, which saves 1.45 seconds.
  with_stations(ragged_rows, () => {
    expect run_command("line.csv {buses} --least-saving 2s").stdout.lines()[4].ends_with("  A, C")
  })
}

test "a corridor with no riders has nothing to gain" with scenarios {
  with_stations("A,1,60,30,0,0\nB,1,60,0,0,100", () => {
    result = run_command("line.csv {buses}")
    expect result.exit_code == 0
    expect result.stdout.lines()[4].words().list().join(" ") == "no holding 0.0 0.0 0.0 - 0.0% -"
    expect result.stdout.contains("Holding doesn't clearly pay off at any station.")
  })
}

test "the advice doesn't deny a saving that the table shows to be clear" with scenarios {
  // The timetable comes first with 5.16 ± 5.18, and the midway rule second with 4.40 ± 4.05.
  with_stations("A,2,100,45,20,0\nB,2,60,0,0,100", () => {
    lines = run_command("line.csv {buses} --seed 100").stdout.lines()
    expect lines[4].contains("5.16 ± 5.18") and lines[5].contains("4.40 ± 4.05")
    expect lines[11]
      == "Holding pays off, but the top rule's saving is within its margin. "
        + "Try more --mornings."
  })
}

test "a corridor that never clears has no report" with scenarios {
  with_stations("A,1,60,0,9000,0\nB,1,60,0,0,100", () => {
    expect run_command("line.csv --capacity 1 --headway 1h --max-hold 0s") == CommandResult {
      exit_code: 1,
      stderr: "bunching: these buses can't deliver a morning's riders within 24 hours\n",
    }
  })
}

test "a morning that's no part of the study can't stop its report" with scenarios {
  // This seed's morning 8 has a drive so slow that it never clears.
  with_stations("A,1,3600,3600,5,0\nB,1,3600,3600,0,100", () => {
    study = "line.csv --capacity 40 --headway 30m --max-hold 0s --rush 12h --seed 27"
    expect run_command("{study} --mornings 4").exit_code == 0  // Mornings 0 to 7.
    expect run_command("{study} --mornings 5").exit_code == 1  // Mornings 0 to 9.
  })
}

test "an option outside its range is refused by name" with scenarios {
  (option, value) = each(
    ("--capacity", "0"),
    ("--headway", "9s"),
    ("--max-hold", "61m"),
    ("--rush", "13h"),
    ("--boarding", "61s"),
    ("--mornings", "1"),
    ("--stations", "0"),
  )
  with_stations(ragged_rows, () => {
    result = run_command("line.csv {buses} {option} {value}")
    expect result.exit_code == 2 and result.stdout == "" and result.stderr.contains("{option}")
  })
}

test "a file that's missing or wrong is refused, and the message says where" with scenarios {
  with_stations("A,1,60,0,9,0\nB,1,60,0,5,100", () => {
    expect run_command("x.csv {buses}") == refusal("x.csv: no such file or folder")
    expect run_command("line.csv {buses}")
      == refusal("line.csv: B: riders_per_hour has to be 0 at the last station")
  })
}

test "a bad row is refused with its line, and a short corridor as a whole" with scenarios {
  (rows, detail) = each(
    ("A,0,60,0,9,0\nB,1,60,0,0,100", "line 2"),
    ("A,1,60,0,9,0\nB,1,60", "line 3"),
    ("A,1,60,0,0,100", "line.csv: a corridor needs at least two stations"),
  )
  with_stations(rows, () => {
    result = run_command("line.csv {buses}")
    expect result.exit_code == 2 and result.stdout == "" and result.stderr.contains(detail)
  })
}
