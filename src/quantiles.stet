// Random distributions as tables of equally likely values, so that a draw is one lookup.

pub const bits = 12
pub const count = 1 << bits

const standard_normal: List<F64> = List.filled_by(count, at => normal_quantile(level(at)))

// The middle of a table entry's share of the probability.
fn level(at: Int) -> F64 { (F64(at) + 0.5) / F64(count) }

fn normal_quantile(probability: F64) -> F64 {
  var low = -8.0, high = 8.0
  for _ in 0..40 {
    middle = (low + high) / 2.0
    below = (1.0 + (middle / F64(2.0).sqrt()).erf()) / 2.0
    if below < probability { low = middle } else { high = middle }
  }

  (low + high) / 2.0
}

// A drive's time is lognormal: it's never negative, and can be much later than it can be early.
pub fn lognormal(mean: Size, deviation: Size) -> List<Int> {
  require deviation <= mean

  if deviation == 0 { return List.filled(count, Int(mean)) }
  variance = (F64(deviation) / F64(mean)).powi(2).log1p()
  standard_normal.map(z => {
    value = F64(mean) * (z * variance.sqrt() - variance / 2.0).exp()
    value.round().to_int() else panic("no entry is over 16 times the mean")
  })
}

// The number of riders who come in some period, if each comes independently of the others.
pub fn poisson(mean: F64) -> List<Int> {
  require 0.0 <= mean <= 700.0  // Above that, the chance of 0 is too small for a float.

  var table = List<Int>(), value = 0, chance = (-mean).exp(), chance_so_far = chance
  for at in 0..count {
    while chance_so_far < level(at) {
      value += 1
      chance *= mean / F64(value)
      chance_so_far += chance
    }

    table.push(value)
  }

  table
}
