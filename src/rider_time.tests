import ./service { day, max_capacity }

test "the total is exact" (buses: List<(Load, Late, Load, Time)>) {
  var sum = zero, exact = 0
  for (off, docked, aboard, drive) in buses.first_items(max_buses) {
    sum.add(3, off, docked, aboard, drive)
    exact += Int(off) * Int(docked) - Int(aboard) * Int(drive)
    expect sum.total(3) == exact
  }
}

test "the largest totals are exact" {
  (off, aboard) = each((Load(max_capacity - 1), Load(0)), (Load(0), Load(max_capacity - 1)))
  var sum = zero
  for _ in 0..max_buses { sum.add(0, off, 2 * day - 1, aboard, day - 1) }
  expect sum.total(0) == max_buses * (Int(off) * (2 * day - 1) - Int(aboard) * (day - 1))
}
