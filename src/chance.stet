// Random events, at the rates that the operator's files give.
import random { Rng }
import ./fleet { Percent, units_in_whole }

pub fn happens(edit rng: Rng, percent: Percent) -> Bool {
  percent > 0 and rng.below(units_in_whole) < percent.units
}

// How many requests arrive in one second.
pub fn arrivals(edit rng: Rng, per_minute: Int) -> Int {
  per_minute / 60 + if rng.below(60) < per_minute % 60 { 1 } else { 0 }
}

test "rates come out right, and 0% and 100% are exact" {
  var rng = random.new(1), hits = 0, requests = 0
  for _ in 0..60_000 {
    expect happens(edit rng, 100) and not happens(edit rng, 0)
    if happens(edit rng, 2.5) { hits += 1 }
    requests += arrivals(edit rng, 61)
  }

  expect 1350 < hits < 1650 and 60_850 < requests < 61_150
}
