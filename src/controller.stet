// The rules that the controller follows. Every few seconds it decides, saves what it decided, and
// then sends each server its order. Orders are repeated at every poll, so none needs a retry.
// It also saves each report as it comes, so a crash makes it forget nothing. But if it's down for
// more than the patience in one wave, it retreats.
// This file has what it knows and what it sends. How it decides is in the parts.
part controller/decide
part controller/roll_call
part controller/wave
part controller/wait
part controller/retreat
part controller/blame

import ./attendance { Attendance }
import ./decision { Decision, KnownCrashes, Obstacle }
import ./evidence { Evidence }
import ./fleet { Policy }
import ./gate { Question, Review, Rollout, stays_covered, stays_earned, stays_satisfied }
import ./messages { Crash, Order, Report, Tally }
import ./passing { Passing, is_carried_from, stays_carried }
import ./plan { Plan }
import ./planner
import ./search { Search }
import ./timer { Timer }

pub type Stage =
  | rolling
  | waiting  // the wave has passed, and the remaining old servers are all absent
  | finished
  | partial  // that wait ran out
  | retreating
  | retreated

pub type Controller {
  pub readonly rollout: Rollout,
  pub readonly evidence: Evidence,
  pub readonly attendance: Attendance = Attendance.new(),
  pub readonly stage: Stage = :rolling,
  pub readonly wave: Int = 0,
  pub readonly timer: Timer = Timer.new(),
  pub readonly earlier: List<Tally>,  // each kind on the old release, in the waves that passed
  earlier_at_last_pass: List<Tally>,  // the same, without the last of those waves
  pub readonly crashes: KnownCrashes = Set(),
  pub readonly opening: ProofOnly<Evidence>,  // the reports on which wave 1 began
  pub readonly past: ProofOnly<List<Passing>> = proof_only([]),
  search: Search = Search.new(),
}
  // Its evidence is from the current step alone.
  claim @evidence.step == if @stage is :retreating | :retreated { @wave + 1 } else { @wave }
  claim @wave >= 0 and @start_of(@wave) == @timer.began_at

  // Each wave that has passed earned it, with the baseline carried from the waves before it.
  claim match @stage {
    :rolling => @past.size == max(@wave - 1, 0)
    :waiting | :finished | :partial => @past.size == @wave and @wave >= 1
    :retreating | :retreated => @wave - 1 <= @past.size <= @wave
  }
  claim every at, passing in @past {
    passing.evidence.step == at + 1
      and @rollout.is_earned(passing.evidence, passing.earlier, passing.absent_old, passing.at)
      and is_carried_from(passing.earlier, @past[..at], @rollout)
  }

  claim @earlier.size == @rollout.plan.fleet.kinds.size
  claim is_carried_from(@earlier, @past, @rollout)
  claim every method except [decide, judge_wave, record_pass] { identical(@past, old @past) }

  // Only a decision moves the rollout on. Nothing changes what it's for, or a wave that has begun.
  claim every method except [
    decide,
    judge_roll_call,
    judge_wave,
    judge_wait,
    record_pass,
    move_on,
    begin_later_wave,
    begin_wave,
    retreat,
  ] { @wave == old @wave and @stage == old @stage }
  claim every method { @wave != old @wave or identical(@rollout, old @rollout) }
  claim every method { @rollout.carries_on(old @rollout, old @wave) }

  // Attendance and evidence only come from reports.
  claim every method except [receive] { identical(@attendance, old @attendance) }
  claim every method except [receive] {
    identical(@evidence, old @evidence)
      or (@evidence.reports.is_empty() and @evidence.replaced.is_empty())
  }

  // Rule 2: within a step, a report that it has seen stays seen, so a repeat is never news.
  claim every method {
    @evidence.step > old @evidence.step or @evidence.has_seen_all(old @evidence)
  }

  // Rule 8: it never forgets a crash, and once it has heard of one, no wave passes.
  claim every method {
    every crash in old @crashes { @crashes.has(crash) }
  }
  claim every method { (old @crashes).is_empty() or @past.size == old @past.size }
  claim every method except [receive] { identical(@crashes, old @crashes) }

  // Rule 9: wave 1 began on a fresh report from an old server of each required kind.
  claim if @wave == 0 {
    @opening.reports.is_empty()
  } else {
    @rollout.is_all_covered(@opening, @start_of(1))
  }

  // Rule 10: no wave passes on requests that are older than twice its patience, plus one poll.
  claim @timer.waited <= @rollout.plan.fleet.policy.patience_seconds + 5
  claim @rollout.plan.fleet.policy.soak_seconds > 0 or @timer.soak_ends_at is none
  claim if @stage is :rolling and @timer.soak_ends_at is none { @timer.accounts_for_age() }
  claim every passing in @past { passing.is_timely(@rollout) }

  // It only waits if there's a server to wait for.
  claim @stage is not :waiting | :partial or @rollout.plan.left_after(@wave).size >= 1

  // A retreat is final, and so is an ending.
  claim every method {
    if old @stage is not :rolling | :waiting {
      @wave == old @wave
        and (@stage == old @stage or (old @stage is :retreating and @stage is :retreated))
    }
  }

pub fn Controller.new(rollout: Rollout) -> Controller {
  claim result.wave == 0 and result.stage is :rolling and result.evidence.reports.is_empty()

  earlier = List.filled(rollout.plan.fleet.kinds.size, Tally {})
  Controller {
    rollout,
    evidence: Evidence.new(0),
    earlier,
    earlier_at_last_pass: earlier,
    opening: proof_only(Evidence.new(0)),
  }
}

// When a wave began, if it has.
pub spec fn Controller.start_of(self, wave: Int) -> Int {
  @past.get(wave - 1)?.began_at else @timer.began_at
}

fn Controller.policy(self) -> Policy { @rollout.plan.fleet.policy }

pub fn Controller.has_turned_back(self) -> Bool { @stage is :retreating | :retreated }

// The wave that the operator is told of, for whom the roll call is part of wave 1.
pub fn Controller.shown_wave(self) -> Int { max(@wave, 1) }

pub spec fn Controller.knows_crashes_in(self, report: Report) -> Bool {
  every crash in report.crashes {
    crash.release != @rollout.release or @crashes.has((crash.kind, report.server))
  }
}

pub fn Controller.receive(edit self, report: Report) {
  claim if report.step == @evidence.step { @evidence.has_seen(report) }
  claim if (old @evidence).has_seen(report) {
    identical(self, Controller { ..old self, crashes: @crashes, attendance: @attendance })
  }

  claim every server, held in @evidence.reports {
    identical(held, report) or identical((old @evidence.reports).get(server), held)
  }

  claim @evidence.keeps_only_from(old @evidence)

  // A report of any step shows that its server was alive, and nothing else does.
  claim @attendance.asked_at.get(report.server) is some(latest) and latest >= report.asked_at
  claim every server, asked_at in @attendance.asked_at {
    (old @attendance.asked_at).get(server) == asked_at
      or (server == report.server and asked_at == report.asked_at)
  }

  claim if (old @attendance).has_heard(report.server, report.asked_at) {
    @attendance.asked_at.get(report.server) == (old @attendance.asked_at).get(report.server)
  }

  // A crash counts whatever the report's step, and only once.
  claim @knows_crashes_in(report)
  claim every pair in @crashes {
    (old @crashes).has(pair)
      or (pair.1 == report.server
        and report.crashes.has(Crash { kind: pair.0, release: @rollout.release }))
  }

  claim if (old self).knows_crashes_in(report) { identical(@crashes, old @crashes) }

  @evidence.record(report)
  @attendance.record(report)
  for crash in report.crashes {
    if crash.release == @rollout.release { @crashes.add((crash.kind, report.server)) }
  }
}

// What a server is told to run in a step that has begun. Any step after the wave's is a retreat.
pub spec fn Controller.release_for(self, server: Int, step: Int) -> Text {
  is_new = @rollout.plan.wave_of.get(server) is some(wave) and wave <= step <= @wave
  if is_new { @rollout.release } else { @rollout.plan.fleet.release }
}

pub fn Controller.order_for(self, server: Int, now: Int) -> Order {
  claim result.step == @evidence.step and result.asked_at == now
  claim result.release
    == if @stage is not :retreating | :retreated and @rollout.plan.wave_of[server] <= @wave {
      @rollout.release
    } else {
      @rollout.plan.fleet.release
    }

  plan = @rollout.plan
  is_new = plan.is_upgraded(server, @wave) and not @has_turned_back()
  Order {
    step: @evidence.step,
    release: if is_new { @rollout.release } else { plan.fleet.release },
    asked_at: now,
  }
}

// The old servers that are absent.
pub spec fn Controller.missing(self, now: Int) -> List<Int> {
  @rollout.plan.left_after(@wave).filter(at => @attendance.lacks(at, @policy(), now))
}

// Only these count toward `max_absent`. An upgraded server that's absent holds its wave instead.
fn Controller.absent_old(self, now: Int) -> List<Int> {
  claim result == @missing(now)

  @attendance.absent(@rollout.plan.old_servers(@wave), @policy(), now)
}
