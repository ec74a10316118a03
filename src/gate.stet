// Decides whether the evidence lets a wave pass.
import ./attendance { Attendance }
import ./comparison { is_clearly_above_usual, is_clearly_worse, is_tolerable, is_within }
import ./evidence { Evidence }
import ./fleet { Kind, Percent }
import ./messages { Tally }
import ./plan { Plan, groups_agree }

pub type Standing =
  | passed
  | short        // too few successes on the new release
  | no_baseline  // too few requests on the old release to compare with
  | doubtful     // over the tolerance, which may be chance
  | worse        // over the tolerance, beyond doubt

// How one client kind is doing.
pub data Finding {
  successes: Int,  // on the wave's witnesses
  trial: Tally,    // on all of the upgraded servers, since a fault may take time to show
  baseline: Tally,
  standing: Standing,
  counted_from: Int? = none,       // if the wave's earlier requests are left out, as too old
  is_against_usual: Bool = false,  // it's :worse than its usual failures, for want of a baseline
}

pub data Review {
  findings: List<Finding>,  // for each kind
  unconfirmed: List<Int>,  // the servers that haven't lately said that they run the release
  not_installed: List<Int>,  // those of them that last said that they run another
  uncovered: List<Int>,  // in wave 1, the required kinds with no fresh word from an old server
  absent_old: List<Int> = [],  // the absent servers that no wave has taken
  is_over_limit: Bool = false,
}

// What a rollout is to do.
pub data Rollout { plan: Plan, release: Text }

// Whether this is the same rollout, in which at most the waves after `wave` have been picked again.
pub spec fn Rollout.carries_on(self, before: Rollout, wave: Int) -> Bool {
  @release == before.release
    and @plan.agrees_with(before.plan, wave)
    and (before.plan.fleet.policy.max_absent is not none or identical(self, before))
}

// Rule 1: the kind has enough successes on this exact release, in the evidence's wave.
pub spec fn Rollout.has_enough(self, evidence: Evidence, kind: Int, needed: Int) -> Bool {
  @plan.vouching(kind, evidence.step).sum(at => evidence.successes(at, kind, @release)) >= needed
}

// Rule 3: the server has lately said that it runs this exact release.
pub spec fn Rollout.is_heard(self, evidence: Evidence, server: Int, now: Int) -> Bool {
  evidence.reports.get(server) is some(report)
    and report.release == @release
    and now - report.asked_at <= @plan.fleet.policy.fresh_seconds
}

// Rule 9: one of the kind's servers outside wave 1 has lately said that it runs the old release.
pub spec fn Rollout.is_covered(self, evidence: Evidence, kind: Int, now: Int) -> Bool {
  any server in @plan.serving_after(kind, 1) {
    evidence.reports.get(server) is some(report)
      and report.release == @plan.fleet.release
      and now - report.asked_at <= @plan.fleet.policy.fresh_seconds
  }
}

pub spec fn Rollout.is_all_covered(self, evidence: Evidence, now: Int) -> Bool {
  every kind, client in @plan.fleet.kinds {
    client.evidence == 0 or @is_covered(evidence, kind, now)
  }
}

// What the unchanged servers have reported on the old release, in the evidence's wave.
pub spec fn Rollout.old_successes(self, evidence: Evidence, kind: Int) -> Int {
  @plan.serving_after(kind, evidence.step)
    .sum(at => evidence.successes(at, kind, @plan.fleet.release))
}

pub spec fn Rollout.old_failures(self, evidence: Evidence, kind: Int) -> Int {
  @plan.serving_after(kind, evidence.step)
    .sum(at => evidence.failures(at, kind, @plan.fleet.release))
}

// Whether the kind is compared with its unchanged servers, and not with the waves before.
pub spec fn Rollout.has_control(self, kind: Int, wave: Int, absent_old: [Int]) -> Bool {
  any server in @plan.serving_after(kind, wave) { wave <= 1 or not absent_old.has(server) }
}

// Rule 5: there are enough old requests to compare with, and the new release does about as well.
pub spec fn Rollout.compares_well(
  self,
  evidence: Evidence,
  kind: Int,
  needed: Int,
  earlier: Tally,
  absent_old: [Int],
) -> Bool {
  new_servers = @plan.serving_up_to(kind, evidence.step)
  failed = new_servers.sum(at => evidence.failures(at, kind, @release))
  total = failed + new_servers.sum(at => evidence.successes(at, kind, @release))

  has_old = @has_control(kind, evidence.step, absent_old)
  old_failed = if has_old { @old_failures(evidence, kind) } else { earlier.failed }
  old_succeeded = if has_old { @old_successes(evidence, kind) } else { earlier.succeeded }
  old_total = old_failed + old_succeeded
  old_total >= needed
    and is_tolerable(@plan.fleet.policy.tolerance_percent, failed, total, old_failed, old_total)
}

pub spec fn Rollout.is_satisfied(
  self,
  evidence: Evidence,
  kind: Int,
  earlier: Tally,
  absent_old: [Int],
) -> Bool {
  client = @plan.fleet.kinds.get(kind) else return false
  needed = Int(client.evidence)
  needed == 0
    or (@has_enough(evidence, kind, needed)
      and @compares_well(evidence, kind, needed, earlier, absent_old))
}

pub spec fn Rollout.is_all_satisfied(
  self,
  evidence: Evidence,
  earlier: [Tally],
  absent_old: [Int],
) -> Bool {
  every kind in 0..@plan.fleet.kinds.size {
    earlier.get(kind) is some(baseline) and @is_satisfied(evidence, kind, baseline, absent_old)
  }
}

// All that a wave's reports have to show for it to advance.
pub spec fn Rollout.is_earned(
  self,
  evidence: Evidence,
  earlier: [Tally],
  absent_old: [Int],
  now: Int,
) -> Bool {
  @is_all_satisfied(evidence, earlier, absent_old)
    and (every server, wave in @plan.wave_of {
      wave > evidence.step or @is_heard(evidence, server, now)
    })
    and (evidence.step != 1 or @is_all_covered(evidence, now))
    and absent_old.size <= (@plan.fleet.policy.max_absent else 0)
}

// Picking the later waves again doesn't change what an earlier one earned.
pub proof fn stays_earned(
  rollout: Rollout,
  before: Rollout,
  last: Int,
  evidence: Evidence,
  earlier: [Tally],
  absent_old: [Int],
  now: Int,
) {
  require rollout.carries_on(before, last), evidence.step <= last
  require before.is_earned(evidence, earlier, absent_old, now)

  claim rollout.is_earned(evidence, earlier, absent_old, now)

  stays_satisfied(rollout, before, last, evidence, earlier, absent_old)
  if evidence.step == 1 { stays_covered(rollout, before, last, evidence, now) }
}

pub proof fn stays_satisfied(
  rollout: Rollout,
  before: Rollout,
  last: Int,
  evidence: Evidence,
  earlier: [Tally],
  absent_old: [Int],
) {
  require rollout.carries_on(before, last), evidence.step <= last
  require before.is_all_satisfied(evidence, earlier, absent_old)

  claim rollout.is_all_satisfied(evidence, earlier, absent_old)

  prove every kind in 0..rollout.plan.fleet.kinds.size {
    earlier.get(kind) is some(baseline)
      and rollout.is_satisfied(evidence, kind, baseline, absent_old)
  } by {
    groups_agree(rollout.plan, before.plan, last, kind, evidence.step)
  }
}

pub proof fn stays_covered(
  rollout: Rollout,
  before: Rollout,
  last: Int,
  evidence: Evidence,
  now: Int,
) {
  require rollout.carries_on(before, last), last >= 1, before.is_all_covered(evidence, now)

  claim rollout.is_all_covered(evidence, now)

  prove every kind, client in rollout.plan.fleet.kinds {
    client.evidence == 0 or rollout.is_covered(evidence, kind, now)
  } by {
    groups_agree(rollout.plan, before.plan, last, kind, 1)
  }
}

fn standing(
  kind: Kind,
  tolerance: Percent,
  successes: Int,
  trial: Tally,
  baseline: Tally,
) -> Standing {
  if is_clearly_worse(tolerance, trial, baseline) { return :worse }
  if not kind.is_required() { return :passed }
  if successes < kind.evidence { return :short }
  if baseline.total() < kind.evidence { return :no_baseline }
  if is_within(tolerance, trial, baseline) { :passed } else { :doubtful }
}

// `earlier` is how the old release did in the waves before. It's only used once a kind has no old
// server that's present, because trouble that's outside the release comes and goes.
fn Rollout.finding(
  self,
  evidence: Evidence,
  kind: Int,
  earlier: Tally,
  absent_old: [Int],
) -> Finding {
  claim if result.standing is :passed { @is_satisfied(evidence, kind, earlier, absent_old) }
  claim if @is_satisfied(evidence, kind, earlier, absent_old) {
    result.standing is :passed
      or (result.standing is :worse and @plan.fleet.kinds[kind].evidence == 0)
  }

  fleet = @plan.fleet
  wave = evidence.step
  successes = evidence.tally(@plan.witnesses(kind, wave), kind, @release).succeeded
  trial = evidence.tally(@plan.upgraded(kind, wave), kind, @release)
  unchanged = @plan.unchanged(kind, wave)
  baseline = if unchanged.all(server => wave > 1 and absent_old.has(server)) {
    earlier
  } else {
    evidence.tally(unchanged, kind, fleet.release)
  }

  Finding {
    successes,
    trial,
    baseline,
    standing: standing(
      fleet.kinds[kind],
      fleet.policy.tolerance_percent,
      successes,
      trial,
      baseline,
    ),
  }
}

// Whether any of the kind's old servers has a fresh report, from this wave or an earlier step.
pub fn Rollout.has_live_old_server(
  self,
  kind: Int,
  wave: Int,
  attendance: Attendance,
  now: Int,
) -> Bool {
  since = @plan.fleet.policy.fresh_since(now)
  @plan.unchanged(kind, wave).any(server => attendance.has_heard(server, since))
}

// A kind that has too few old requests, and no live old server, can't wait for a comparison. Its
// usual failures stand in, but only to show harm.
fn Rollout.check_against_usual(
  self,
  take finding: Finding,
  kind: Int,
  wave: Int,
  attendance: Attendance,
  now: Int,
) -> Finding {
  client = @plan.fleet.kinds[kind]
  tolerance = @plan.fleet.policy.tolerance_percent
  is_harmed = finding.baseline.total() < client.evidence
    and is_clearly_above_usual(tolerance, finding.trial, client.usual_failure_percent)
    and not @has_live_old_server(kind, wave, attendance, now)
  if is_harmed {
    Finding { ..finding, standing: :worse, is_against_usual: true }
  } else {
    finding
  }
}

// The required kinds that have no fresh report from a server outside wave 1.
pub fn Rollout.uncovered(self, evidence: Evidence, now: Int) -> List<Int> {
  claim result.is_empty() == @is_all_covered(evidence, now)

  fleet = @plan.fleet
  since = fleet.policy.fresh_since(now)
  fleet.required_kinds().filter(kind => {
    not @plan.unchanged(kind, 1).any(server => evidence.confirms(server, fleet.release, since))
  })
}

// Reviews the wave that the evidence is for.
pub fn Rollout.review(
  self,
  evidence: Evidence,
  earlier: [Tally],
  absent_old: [Int],
  attendance: Attendance,
  now: Int,
) -> Review {
  claim if result.passes() { @is_earned(evidence, earlier, absent_old, now) }
  claim if @is_earned(evidence, earlier, absent_old, now) { result.passes() or result.shows_harm() }
  claim result.absent_old == absent_old and result.findings.size == @plan.fleet.kinds.size

  fleet = @plan.fleet
  since = fleet.policy.fresh_since(now)
  unconfirmed = fleet.all_servers().filter(server => {
    @plan.is_upgraded(server, evidence.step) and not evidence.confirms(server, @release, since)
  })

  Review {
    findings: List.filled_by(fleet.kinds.size, kind => {
      finding = @finding(evidence, kind, earlier[kind], absent_old)
      @check_against_usual(finding, kind, evidence.step, attendance, now)
    }),
    unconfirmed,
    not_installed: unconfirmed.filter(server => {
      evidence.reports.get(server) is some(report) and report.release != @release
    }),
    uncovered: if evidence.step == 1 { @uncovered(evidence, now) } else { [] },
    absent_old,
    is_over_limit: fleet.policy.is_over_limit(absent_old),
  }
}

// Holds back each required kind that wouldn't pass on `recent` alone, which counts from `since`.
pub fn Rollout.hold_outdated(
  self,
  edit review: Review,
  recent: Evidence,
  earlier: [Tally],
  since: Int,
) {
  proved require review.findings.size == @plan.fleet.kinds.size == earlier.size

  claim review.passes()
    == ((old review).passes() and @is_all_satisfied(recent, earlier, review.absent_old))
  claim review.absent_old == old review.absent_old

  for kind, client in @plan.fleet.kinds {
    if not client.is_required() or review.findings[kind].standing is not :passed { continue }
    finding = @finding(recent, kind, earlier[kind], review.absent_old)
    if finding.standing is not :passed {
      review.findings[kind] = Finding { ..finding, counted_from: since }
    }
  }
}

// Takes on each harm that only the recent requests show. They count from `since`.
pub fn Review.add_recent_harm(edit self, recent: Review, since: Int) {
  proved require recent.findings.size == @findings.size

  claim @shows_harm() == ((old self).shows_harm() or recent.shows_harm())
  claim recent.shows_harm() or identical(self, old self)

  for kind, finding in recent.findings {
    if finding.standing is :worse and @findings[kind].standing is not :worse {
      @findings[kind] = Finding { ..finding, counted_from: since }
    }
  }
}

pub fn Review.passes(self) -> Bool {
  @unconfirmed.is_empty()
    and @uncovered.is_empty()
    and not @is_over_limit
    and @findings.all(finding => finding.standing is :passed)
}

pub fn Review.shows_harm(self) -> Bool { @findings.any(finding => finding.standing is :worse) }
