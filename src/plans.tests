import ./samples { plans_csv, stations_csv, with_marks }

fn plans_of(rows: Str) -> List<Plan> {
  line = "Norte,1,60,0,9,0\nÁlamos,1,60,0,9,0\nMuseo,1,60,0,9,0\nSur,1,60,0,0,100"
  stations = with_marks(stations_csv(line), [("Álamos", "always"), ("Museo", "never")])
  parse(plans_csv(rows), Corridor.parse(stations))
}

test "rows in any order and spelling become plans, as first named and down the line" {
  // The last row has a separate accent, and a no-break space.
  rows = "Zeta, ÁLAMOS ,Midway\nAño,norte,60%\nZETA,Norte,TIMETABLE\nan\u{303}o\u{a0},Álamos,80%"
  expect plans_of(rows) == [
    Plan {
      origin: :given("Zeta"),
      posts: [Post { station: 0, rule: :timetable }, Post { station: 1, rule: :midway }],
    },
    Plan {
      origin: :given("Año"),
      posts: [Post { station: 0, rule: :gap_60 }, Post { station: 1, rule: :gap_80 }],
    },
  ]
}

fn fault_in(rows: Str) -> (Flaw, Text, Text)? {
  _ = plans_of(rows) catch InvalidPlans(fault) { return (fault.flaw, fault.plan, fault.station) }
  none
}

test fault_in {
  ""                         => (:no_rows, "", "")
  ",,\n"                     => (:no_rows, "", "")
  " ,norte,60%"              => (:blank_name, "", "Norte")
  "\u{a0},Norte,60%"         => (:blank_name, "\u{a0}", "Norte")
  "A,Alamos,60%"             => (:unknown_station, "A", "Alamos")
  "A,,60%"                   => (:unknown_station, "A", "")
  "A,Norte,60"               => (:unknown_rule, "A", "Norte")
  "A,Norte,gap_60"           => (:unknown_rule, "A", "Norte")
  "A,Norte,"                 => (:unknown_rule, "A", "Norte")
  "A,Norte,60%\na,NORTE,60%" => (:repeated_station, "A", "Norte")
  "A,Norte,60%\nB,Norte,60%" => none
  "A,Norte,60%\nA,Museo,60%" => (:never_station, "A", "Museo")
  "A,Sur,60%"                => (:last_station, "A", "Sur")
}
