fn mean_of(table: [Int]) -> F64 { F64(table.sum()) / F64(table.size) }

fn deviation_of(table: [Int]) -> F64 {
  mean = mean_of(table)
  var squares = 0.0
  for value in table { squares += (F64(value) - mean).powi(2) }
  (squares / F64(table.size)).sqrt()
}

test "the normal quantiles are the textbook's" {
  expect normal_quantile(0.5).is_near(0.0, 1e-9)
  expect normal_quantile(0.975).is_near(1.959964, 1e-6)
  expect normal_quantile(0.001).is_near(-3.090232, 1e-6)
}

test "drives have the mean and the deviation that were asked for" {
  deviation = each(0, 8000, 30_000, 80_000)
  table = lognormal(80_000, deviation)
  expect table.size == count and table.is_sorted()
  expect (mean_of(table) - 80_000.0).abs() <= 80.0
  expect (deviation_of(table) - F64(deviation)).abs() <= 0.015 * F64(deviation)
}

test "a drive can take no time" { expect lognormal(0, 0).all(time => time == 0) }

test "crowds have a variance that equals their mean" {
  mean = each(0.0, 0.1, 2.5, 40.0, 455.2)
  table = poisson(mean)
  expect table.size == count and table.is_sorted()
  expect (mean_of(table) - mean).abs() <= 0.002 * mean
  expect (deviation_of(table).powi(2) - mean).abs() <= 0.01 * mean
}
