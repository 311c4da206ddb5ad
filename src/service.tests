import ./samples { corridor_of, round_service }

test "the timetable adds up drives, doors and the average crowds" {
  // 20 board at A. At B, 10 get off and 10 get on. At C, those 20 get off.
  corridor = corridor_of("A,1,60,0,720,0\nB,1,30,9,360,50\nC,1,40,0,0,100")
  expect timetable(corridor, round_service) == [190_000, 245_000, 305_000]
}

test "the timetable boards no more than a bus can carry" {
  corridor = corridor_of("A,1,60,0,36000,0\nB,1,30,0,0,100")
  expect timetable(corridor, round_service) == [220_000, 285_000]
}

test "a corridor that takes over a day has no timetable" {
  rows = List.filled_by(24, at => "S{at},1,3600,0,0,100").join("\n")
  expect timetable(corridor_of(rows), round_service) fails NeverClears {}
}

test "the rush's buses cover all of it" {
  expect round_service.rush_buses() == 10
  expect Service { ..round_service, rush: 1_000_001 }.rush_buses() == 11
  expect round_service.dispatch_time(0) == 100_000
  expect round_service.dispatch_time(863) == day
  expect round_service.buses_in_a_day() == 864
}
