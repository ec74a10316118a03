// Compares the new release's failures with those of the unchanged servers, or with the usual ones.
import ./fleet { Percent, units_in_whole }
import ./messages { Tally }

// The controller looks again at every poll, so it needs long odds to avoid false alarms.
const alarm_odds = 1_000_000.0

// Three failures in a row at 1% are just those odds, which rounding mustn't put out of reach.
const rounding = 0.000_000_001

// Enough to find a failure rate to 14 places, since each old request multiplies the error.
const search_steps = 80

// failed / total <= old_failed / old_total + tolerance, with the fractions multiplied out.
pub spec fn is_tolerable(
  tolerance: Percent,
  failed: Int,
  total: Int,
  old_failed: Int,
  old_total: Int,
) -> Bool {
  10_000 * failed * old_total <= 10_000 * old_failed * total + tolerance.units * total * old_total
}

pub fn is_within(tolerance: Percent, trial: Tally, baseline: Tally) -> Bool {
  claim result == is_tolerable(
    tolerance,
    trial.failed,
    trial.succeeded + trial.failed,
    baseline.failed,
    baseline.succeeded + baseline.failed,
  )

  excess = i128(trial.failed) * baseline.total() - i128(baseline.failed) * trial.total()
  excess * units_in_whole <= i128(trial.total()) * baseline.total() * tolerance.units
}

fn share_failed(tally: Tally) -> F64 { F64(tally.failed) / F64(tally.total()) }

// The log of a tally's probability, if each request fails with this chance.
fn log_likelihood(tally: Tally, rate: F64) -> F64 {
  [(tally.succeeded, 1.0 - rate), (tally.failed, rate)].sum(((count, chance)) => {
    if count == 0 { 0.0 } else { F64(count) * chance.ln() }
  })
}

// How well a trial that's over the tolerance can be explained by a release that's within it. The
// best such fit has the two rates just the tolerance apart, so this searches for the old one.
fn best_tolerable_fit(tolerance: Percent, trial: Tally, baseline: Tally) -> F64 {
  gap = F64(tolerance.units) / F64(units_in_whole)
  var low = share_failed(baseline), high = share_failed(trial) - gap
  for _ in 0..search_steps {
    third = (high - low) / 3.0
    if joint_fit(trial, baseline, low + third, gap)
        < joint_fit(trial, baseline, high - third, gap) {
      low += third
    } else {
      high -= third
    }
  }

  joint_fit(trial, baseline, (low + high) / 2.0, gap)
}

fn joint_fit(trial: Tally, baseline: Tally, old_rate: F64, gap: F64) -> F64 {
  log_likelihood(trial, old_rate + gap) + log_likelihood(baseline, old_rate)
}

// Whether the trial is over the tolerance by more than chance can explain. This is a likelihood
// ratio test, since a z-test would raise the alarm over one failure of a rare client.
pub fn is_clearly_worse(tolerance: Percent, trial: Tally, baseline: Tally) -> Bool {
  if is_within(tolerance, trial, baseline) { return false }
  best_fit = [trial, baseline].sum(tally => log_likelihood(tally, share_failed(tally)))
  best_fit - best_tolerable_fit(tolerance, trial, baseline) >= alarm_odds.ln()
}

// The same test, where the old release's failure rate is taken on trust and not measured.
pub fn is_clearly_above_usual(tolerance: Percent, trial: Tally, usual: Percent) -> Bool {
  allowed = usual.units + tolerance.units
  if i128(trial.failed) * units_in_whole <= i128(trial.total()) * allowed { return false }
  tolerable_fit = log_likelihood(trial, F64(allowed) / F64(units_in_whole))
  log_likelihood(trial, share_failed(trial)) - tolerable_fit >= alarm_odds.ln() - rounding
}

fn failing(failed: Size, of: Size) -> Tally { Tally { succeeded: of - failed, failed } }

test "the tolerance is in points, and includes its edge" {
  expect is_within(1, failing(3, of: 100), failing(20, of: 1000))
  expect not is_within(0.99, failing(3, of: 100), failing(20, of: 1000))
  expect is_within(0, failing(0, of: 100), failing(0, of: 1))
}

test "the alarm needs more than bad luck" {
  expect not is_clearly_worse(1, failing(1, of: 1), failing(0, of: 1000))
  expect is_clearly_worse(1, failing(20, of: 50), failing(0, of: 100))
}

test "trouble that both releases share, or with nothing to compare, raises no alarm" {
  expect not is_clearly_worse(1, failing(500, of: 1000), failing(490, of: 1000))
  expect not is_clearly_worse(1, failing(0, of: 1000), failing(900, of: 1000))
  expect not is_clearly_worse(1, failing(50, of: 50), Tally {})
}
