// Decides whether the evidence lets a wave pass. `Rollout.finding` says which servers' requests a
// kind is judged on and against what, and `rests_on_recent` says how far back those go.
import ./attendance { Attendance }
import ./comparison { is_clearly_above_usual, is_clearly_worse, is_tolerable, is_within }
import ./evidence { Evidence }
import ./fleet { Kind, Percent }
import ./messages { Tally }
import ./plan { Plan, groups_agree }

pub type Standing =
  | passed
  | short        // too few successes on the new release
  | no_baseline  // too few requests on the old release to compare with
  | doubtful     // over the tolerance, which may be chance
  | worse        // over the tolerance, beyond doubt

// How one client kind is doing.
pub data Finding {
  successes: Int,  // on the wave's witnesses
  trial: Tally,    // on all of the upgraded servers, since a fault may take time to show
  baseline: Tally,
  standing: Standing,
  counted_from: Int? = none,       // if the wave's earlier requests are left out, as too old
  is_against_usual: Bool = false,  // it's :worse than its usual failures, for want of a baseline
}

// What a review's findings have to show: any harm, or what keeps the wave from passing.
pub type Question = harm | passing

pub data Review {
  findings: List<Finding>,  // for each kind
  unconfirmed: List<Int>,  // the servers that haven't lately said that they run the release
  not_installed: List<Int>,  // those of them that last said that they run another
  uncovered: List<Int>,  // in wave 1, the required kinds with no fresh word from an old server
  absent_old: List<Int> = [],  // the absent servers that no wave has taken
  is_over_limit: Bool = false,
  is_held_by_recent: Bool = false,  // some required kind wouldn't pass on its recent requests alone
}

// What a rollout is to do.
pub data Rollout { plan: Plan, release: Text }

// Whether this is the same rollout, in which at most the waves after `wave` have been picked again.
pub spec fn Rollout.carries_on(self, before: Rollout, wave: Int) -> Bool {
  @release == before.release
    and @plan.agrees_with(before.plan, wave)
    and (before.plan.fleet.policy.max_absent is not none or identical(self, before))
}

// Rule 1: the kind has enough successes on this exact release, in the evidence's wave.
pub spec fn Rollout.has_enough(self, evidence: Evidence, kind: Int, needed: Int) -> Bool {
  @plan.vouching(kind, evidence.step).sum(at => evidence.successes(at, kind, @release)) >= needed
}

// Rule 3: the server has lately said that it runs this exact release.
pub spec fn Rollout.is_heard(self, evidence: Evidence, server: Int, now: Int) -> Bool {
  evidence.reports.get(server) is some(report)
    and report.release == @release
    and now - report.asked_at <= @plan.fleet.policy.fresh_seconds
}

// Rule 9: one of the kind's servers outside wave 1 has lately said that it runs the old release.
pub spec fn Rollout.is_covered(self, evidence: Evidence, kind: Int, now: Int) -> Bool {
  any server in @plan.serving_after(kind, 1) {
    evidence.reports.get(server) is some(report)
      and report.release == @plan.fleet.release
      and now - report.asked_at <= @plan.fleet.policy.fresh_seconds
  }
}

pub spec fn Rollout.is_all_covered(self, evidence: Evidence, now: Int) -> Bool {
  every kind, client in @plan.fleet.kinds {
    client.evidence == 0 or @is_covered(evidence, kind, now)
  }
}

// What the unchanged servers have reported on the old release, in the evidence's wave.
pub spec fn Rollout.old_successes(self, evidence: Evidence, kind: Int) -> Int {
  @plan.serving_after(kind, evidence.step)
    .sum(at => evidence.successes(at, kind, @plan.fleet.release))
}

pub spec fn Rollout.old_failures(self, evidence: Evidence, kind: Int) -> Int {
  @plan.serving_after(kind, evidence.step)
    .sum(at => evidence.failures(at, kind, @plan.fleet.release))
}

// Whether the kind is compared with its unchanged servers, and not with the waves before.
pub spec fn Rollout.has_control(self, kind: Int, wave: Int, absent_old: [Int]) -> Bool {
  any server in @plan.serving_after(kind, wave) { wave <= 1 or not absent_old.has(server) }
}

// Rule 5: there are enough old requests to compare with, and the new release does about as well.
pub spec fn Rollout.compares_well(
  self,
  evidence: Evidence,
  kind: Int,
  needed: Int,
  earlier: Tally,
  absent_old: [Int],
) -> Bool {
  new_servers = @plan.serving_up_to(kind, evidence.step)
  failed = new_servers.sum(at => evidence.failures(at, kind, @release))
  total = failed + new_servers.sum(at => evidence.successes(at, kind, @release))

  has_old = @has_control(kind, evidence.step, absent_old)
  old_failed = if has_old { @old_failures(evidence, kind) } else { earlier.failed }
  old_succeeded = if has_old { @old_successes(evidence, kind) } else { earlier.succeeded }
  old_total = old_failed + old_succeeded
  old_total >= needed
    and is_tolerable(@plan.fleet.policy.tolerance_percent, failed, total, old_failed, old_total)
}

pub spec fn Rollout.is_satisfied(
  self,
  evidence: Evidence,
  kind: Int,
  earlier: Tally,
  absent_old: [Int],
) -> Bool {
  client = @plan.fleet.kinds.get(kind) else return false
  needed = Int(client.evidence)
  needed == 0
    or (@has_enough(evidence, kind, needed)
      and @compares_well(evidence, kind, needed, earlier, absent_old))
}

pub spec fn Rollout.is_all_satisfied(
  self,
  evidence: Evidence,
  earlier: [Tally],
  absent_old: [Int],
) -> Bool {
  every kind in 0..@plan.fleet.kinds.size {
    earlier.get(kind) is some(baseline) and @is_satisfied(evidence, kind, baseline, absent_old)
  }
}

// All that a wave's reports have to show for it to advance.
pub spec fn Rollout.is_earned(
  self,
  evidence: Evidence,
  earlier: [Tally],
  absent_old: [Int],
  now: Int,
) -> Bool {
  @is_all_satisfied(evidence, earlier, absent_old)
    and (every server, wave in @plan.wave_of {
      wave > evidence.step or @is_heard(evidence, server, now)
    })
    and (evidence.step != 1 or @is_all_covered(evidence, now))
    and absent_old.size <= (@plan.fleet.policy.max_absent else 0)
}

// Picking the later waves again doesn't change what an earlier one earned.
pub proof fn stays_earned(
  rollout: Rollout,
  before: Rollout,
  last: Int,
  evidence: Evidence,
  earlier: [Tally],
  absent_old: [Int],
  now: Int,
) {
  require rollout.carries_on(before, last), evidence.step <= last
  require before.is_earned(evidence, earlier, absent_old, now)

  claim rollout.is_earned(evidence, earlier, absent_old, now)

  stays_satisfied(rollout, before, last, evidence, earlier, absent_old)
  if evidence.step == 1 { stays_covered(rollout, before, last, evidence, now) }
}

pub proof fn stays_satisfied(
  rollout: Rollout,
  before: Rollout,
  last: Int,
  evidence: Evidence,
  earlier: [Tally],
  absent_old: [Int],
) {
  require rollout.carries_on(before, last), evidence.step <= last
  require before.is_all_satisfied(evidence, earlier, absent_old)

  claim rollout.is_all_satisfied(evidence, earlier, absent_old)

  prove every kind in 0..rollout.plan.fleet.kinds.size {
    earlier.get(kind) is some(baseline)
      and rollout.is_satisfied(evidence, kind, baseline, absent_old)
  } by {
    groups_agree(rollout.plan, before.plan, last, kind, evidence.step)
  }
}

pub proof fn stays_covered(
  rollout: Rollout,
  before: Rollout,
  last: Int,
  evidence: Evidence,
  now: Int,
) {
  require rollout.carries_on(before, last), last >= 1, before.is_all_covered(evidence, now)

  claim rollout.is_all_covered(evidence, now)

  prove every kind, client in rollout.plan.fleet.kinds {
    client.evidence == 0 or rollout.is_covered(evidence, kind, now)
  } by {
    groups_agree(rollout.plan, before.plan, last, kind, 1)
  }
}

fn standing(
  kind: Kind,
  tolerance: Percent,
  successes: Int,
  trial: Tally,
  baseline: Tally,
) -> Standing {
  if is_clearly_worse(tolerance, trial, baseline) { return :worse }
  if not kind.is_required() { return :passed }
  if successes < kind.evidence { return :short }
  if baseline.total() < kind.evidence { return :no_baseline }
  if is_within(tolerance, trial, baseline) { :passed } else { :doubtful }
}

// Whether any of the kind's old servers has a fresh report, from this wave or an earlier step.
pub fn Rollout.has_live_old_server(
  self,
  kind: Int,
  wave: Int,
  attendance: Attendance,
  now: Int,
) -> Bool {
  since = @plan.fleet.policy.fresh_since(now)
  @plan.unchanged(kind, wave).any(server => attendance.has_heard(server, since))
}

// Judges a kind on the requests in this evidence.
// - Its successes are those of the wave's witnesses, and its trial is all of the upgraded servers.
// - Its baseline is its unchanged servers. After wave 1, if none is present, it's `earlier`, the
//   old release in the waves before. That's a last resort, as trouble from outside comes and goes.
// - If the baseline is too small and no old server is live, it can't wait for a comparison. Its
//   usual failures then stand in, but only to show harm.
fn Rollout.finding(
  self,
  evidence: Evidence,
  kind: Int,
  earlier: Tally,
  absent_old: [Int],
  attendance: Attendance,
  now: Int,
) -> Finding {
  claim if result.standing is :passed { @is_satisfied(evidence, kind, earlier, absent_old) }
  claim if @is_satisfied(evidence, kind, earlier, absent_old) {
    result.standing is :passed
      or (result.standing is :worse and @plan.fleet.kinds[kind].evidence == 0)
  }

  fleet = @plan.fleet
  client = fleet.kinds[kind]
  tolerance = fleet.policy.tolerance_percent
  wave = evidence.step
  successes = evidence.tally(@plan.witnesses(kind, wave), kind, @release).succeeded
  trial = evidence.tally(@plan.upgraded(kind, wave), kind, @release)
  unchanged = @plan.unchanged(kind, wave)
  baseline = if unchanged.all(server => wave > 1 and absent_old.has(server)) {
    earlier
  } else {
    evidence.tally(unchanged, kind, fleet.release)
  }

  is_against_usual = baseline.total() < client.evidence
    and is_clearly_above_usual(tolerance, trial, client.usual_failure_percent)
    and not @has_live_old_server(kind, wave, attendance, now)
  Finding {
    successes,
    trial,
    baseline,
    standing: if is_against_usual {
      :worse
    } else {
      standing(client, tolerance, successes, trial, baseline)
    },
    counted_from: evidence.since,
    is_against_usual,
  }
}

// Whether some kind clearly fails more, on the requests in this evidence.
pub spec fn Rollout.has_harm(
  self,
  evidence: Evidence,
  earlier: [Tally],
  absent_old: [Int],
  attendance: Attendance,
  now: Int,
) -> Bool {
  any kind in 0..@plan.fleet.kinds.size {
    earlier.get(kind) is some(carried)
      and @finding(evidence, kind, carried, absent_old, attendance, now).standing is :worse
  }
}

// A long wave judges each kind twice, on all of its requests and on the recent ones alone. The
// whole wave's finding is the one that stands, unless only the recent one is bad news.
table rests_on_recent(
  question: Question,
  is_required: Bool,
  whole: Standing,
  recent: Standing,
) -> Bool {
  :harm    | _    | :worse  | _       => false
  :harm    | _    | _       | :worse  => true
  :passing | true | :passed | :passed => false
  :passing | true | :passed | _       => true
  _        | _    | _       | _       => false
}

fn choose_findings(
  question: Question,
  kinds: [Kind],
  whole: [Finding],
  recent: [Finding],
) -> List<Finding> {
  List.filled_by(kinds.size, kind => {
    is_required = kinds[kind].is_required()
    if rests_on_recent(question, is_required, whole[kind].standing, recent[kind].standing) {
      recent[kind]
    } else {
      whole[kind]
    }
  })
}

// The required kinds that have no fresh report from a server outside wave 1.
pub fn Rollout.uncovered(self, evidence: Evidence, now: Int) -> List<Int> {
  claim result.is_empty() == @is_all_covered(evidence, now)

  fleet = @plan.fleet
  since = fleet.policy.fresh_since(now)
  fleet.required_kinds().filter(kind => {
    not @plan.unchanged(kind, 1).any(server => evidence.confirms(server, fleet.release, since))
  })
}

// Reviews the wave that the evidence is for. If the wave is so long that some of its requests are
// too old to pass on, `recent` has the others.
pub fn Rollout.review(
  self,
  question: Question,
  evidence: Evidence,
  recent: Evidence?,
  earlier: [Tally],
  absent_old: [Int],
  attendance: Attendance,
  now: Int,
) -> Review {
  spec is_earned = @is_earned(evidence, earlier, absent_old, now)
    and if recent is some(part) { @is_all_satisfied(part, earlier, absent_old) }

  claim if result.passes() { is_earned }
  claim if is_earned { result.passes() or result.shows_harm() }
  claim result.absent_old == absent_old and result.findings.size == @plan.fleet.kinds.size

  // Rule 13: a look for harm shows just the harm in the whole wave or in its recent requests alone.
  spec has_recent_harm =
    recent is some(part) and @has_harm(part, earlier, absent_old, attendance, now)
  spec has_harm = has_recent_harm or @has_harm(evidence, earlier, absent_old, attendance, now)
  claim if result.shows_harm() { has_harm }
  claim if question is :harm and has_harm { result.shows_harm() }
  claim if question is :harm and not has_recent_harm {
    every kind, shown in result.findings {
      shown == @finding(evidence, kind, earlier[kind], absent_old, attendance, now)
    }
  }

  fleet = @plan.fleet
  since = fleet.policy.fresh_since(now)
  unconfirmed = fleet.all_servers().filter(server => {
    @plan.is_upgraded(server, evidence.step) and not evidence.confirms(server, @release, since)
  })

  kinds = fleet.kinds
  whole = List.filled_by(kinds.size, kind => {
    @finding(evidence, kind, earlier[kind], absent_old, attendance, now)
  })

  lately: List<Finding>? = if recent is some(part) {
    List.filled_by(
      kinds.size,
      kind => @finding(part, kind, earlier[kind], absent_old, attendance, now),
    )
  } else {
    none
  }

  Review {
    findings: if lately is some(others) {
      choose_findings(question, kinds, whole, others)
    } else {
      whole
    },
    is_held_by_recent: lately is some(others) and any kind, client in kinds {
      client.is_required() and others[kind].standing is not :passed
    },
    unconfirmed,
    not_installed: unconfirmed.filter(server => {
      evidence.reports.get(server) is some(report) and report.release != @release
    }),
    uncovered: if evidence.step == 1 { @uncovered(evidence, now) } else { [] },
    absent_old,
    is_over_limit: fleet.policy.is_over_limit(absent_old),
  }
}

pub fn Review.passes(self) -> Bool {
  @unconfirmed.is_empty()
    and @uncovered.is_empty()
    and not @is_over_limit
    and not @is_held_by_recent
    and @findings.all(finding => finding.standing is :passed)
}

pub fn Review.shows_harm(self) -> Bool { @findings.any(finding => finding.standing is :worse) }
