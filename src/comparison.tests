// The chance of each number of failures, from none to all, in this many requests.
fn chances(requests: Int, percent: Int) -> List<F64> {
  rate = F64(percent) / 100.0
  var ways = 1.0, by_count = List<F64>()
  for failed in 0..=requests {
    by_count.push(ways * rate.pow(F64(failed)) * (1.0 - rate).pow(F64(requests - failed)))
    ways *= F64(requests - failed) / F64(failed + 1)
  }

  by_count
}

// How the two releases really fail, and how many requests each has had.
data Sample { new_percent: Int, old_percent: Int, new_requests: Size, old_requests: Size }

// Adds up every way in which the requests could turn out.
fn Sample.chance_of_alarm(self, tolerance_percent: Int) -> F64 {
  tolerance = Percent.units(100 * tolerance_percent)
  old_chances = chances(@old_requests, @old_percent)
  var total = 0.0
  for failed, chance in chances(@new_requests, @new_percent) {
    for old_failed, old_chance in old_chances {
      trial = failing(failed, of: @new_requests)
      if is_clearly_worse(tolerance, trial, failing(old_failed, of: @old_requests)) {
        total += chance * old_chance
      }
    }
  }

  total
}

test "a release that's within the tolerance raises the alarm less than once in a million looks" {
  set_time_limit(120s)
  tolerance = each(0, 1, 10, 40)
  old_percent = each(0, 3, 50)
  sample = Sample {
    new_percent: old_percent + tolerance,
    old_percent,
    new_requests: each(1, 10, 100),
    old_requests: each(1, 10, 200),
  }

  expect sample.chance_of_alarm(tolerance) < 0.000_001
}

test "a release that's far over the tolerance nearly always raises the alarm" {
  tolerance = each(0, 1, 10, 40)
  old_percent = each(0, 10)
  new_percent = old_percent + tolerance + 50
  sample = Sample { new_percent, old_percent, new_requests: 100, old_requests: 100 }
  expect sample.chance_of_alarm(tolerance) > 0.99
}

test "one failure raises no alarm, however long the old release has gone without any" {
  expect not is_clearly_worse(1, failing(1, of: 1), failing(0, of: 10.pow(each(3..=12))))
}

test "a release that's within the tolerance of the usual failures seldom raises the alarm either" {
  tolerance = each(0, 1, 10, 40)
  usual = each(0, 3, 50)
  requests: Size = each(1, 10, 100, 500)
  var total = 0.0
  for failed, chance in chances(requests, usual + tolerance) {
    trial = failing(failed, of: requests)
    if is_clearly_above_usual(Percent.units(100 * tolerance), trial, Percent.units(100 * usual)) {
      total += chance
    }
  }

  expect total < 0.000_001
}

test "against the usual failures, the alarm comes just as the odds are reached" {
  expect not is_clearly_above_usual(1, failing(2, of: 2), 0)
  expect is_clearly_above_usual(1, failing(3, of: 3), 0)
  expect not is_clearly_above_usual(1, failing(3, of: 3), 0.01)
  expect is_clearly_above_usual(0, failing(1, of: 1000), 0)
  expect not is_clearly_above_usual(each(50, 100), failing(1000, of: 1000), 50)
  expect not is_clearly_above_usual(0, Tally {}, 0)
}
