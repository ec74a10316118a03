// Compares the new release's failures with those of the unchanged servers.
import ./fleet { Percent, units_in_whole }
import ./messages { Tally }

// The controller looks again at every poll, so it needs long odds to avoid false alarms.
const alarm_odds = 1_000_000.0

// failed / total <= old_failed / old_total + tolerance, with the fractions multiplied out.
pub spec fn is_tolerable(
  tolerance: Percent,
  failed: Int,
  total: Int,
  old_failed: Int,
  old_total: Int,
) -> Bool {
  10_000 * failed * old_total <= 10_000 * old_failed * total + tolerance.units * total * old_total
}

pub fn is_within(tolerance: Percent, trial: Tally, baseline: Tally) -> Bool {
  claim result == is_tolerable(
    tolerance,
    trial.failed,
    trial.succeeded + trial.failed,
    baseline.failed,
    baseline.succeeded + baseline.failed,
  )

  excess = i128(trial.failed) * baseline.total() - i128(baseline.failed) * trial.total()
  excess * units_in_whole <= i128(trial.total()) * baseline.total() * tolerance.units
}

// The log of a tally's probability, at the failure rate that fits it best.
fn log_likelihood(tally: Tally) -> F64 {
  [tally.succeeded, tally.failed].sum(count => {
    if count == 0 { 0.0 } else { F64(count) * (F64(count) / F64(tally.total())).ln() }
  })
}

// Whether the trial is over the tolerance, and chance can't explain the gap. This is a likelihood
// ratio test, since a z-test would raise the alarm over one failure of a rare client.
pub fn is_clearly_worse(tolerance: Percent, trial: Tally, baseline: Tally) -> Bool {
  apart = log_likelihood(trial) + log_likelihood(baseline)
  together = log_likelihood(trial.plus(baseline))
  not is_within(tolerance, trial, baseline) and apart - together >= alarm_odds.ln()
}

fn failing(failed: Size, of: Size) -> Tally { Tally { succeeded: of - failed, failed } }

test "the tolerance is in points, and includes its edge" {
  expect is_within(1, failing(3, of: 100), failing(20, of: 1000))
  expect not is_within(0.99, failing(3, of: 100), failing(20, of: 1000))
  expect is_within(0, failing(0, of: 100), failing(0, of: 1))
}

test "the alarm needs more than bad luck" {
  expect not is_clearly_worse(1, failing(1, of: 1), failing(0, of: 1000))
  expect is_clearly_worse(1, failing(20, of: 50), failing(0, of: 100))
}

test "trouble that both releases share, or with nothing to compare, raises no alarm" {
  expect not is_clearly_worse(1, failing(500, of: 1000), failing(490, of: 1000))
  expect not is_clearly_worse(1, failing(0, of: 1000), failing(900, of: 1000))
  expect not is_clearly_worse(1, failing(50, of: 50), Tally {})
}
