// The rules that the controller follows. Every few seconds it decides, saves what it decided, and
// then sends each server its order. Orders are repeated at every poll, so none needs a retry.
// It also saves each report as it comes, so a crash makes it forget nothing. But if it's down for
// more than the patience in one wave, it retreats.
// It starts with a roll call, as wave 0, which has no servers and so only asks for reports.
import ./attendance { Attendance }
import ./decision { Decision, KnownCrashes, Obstacle }
import ./evidence { Evidence }
import ./fleet { Policy }
import ./gate { Question, Review, Rollout, stays_covered, stays_earned, stays_satisfied }
import ./messages { Crash, Order, Report, Tally }
import ./passing { Passing, is_carried_from, stays_carried }
import ./plan { Plan }
import ./planner
import ./search { Search }
import ./timer { Timer }

pub type Stage =
  | rolling
  | waiting  // the wave has passed, and the remaining old servers are all absent
  | finished
  | partial  // that wait ran out
  | retreating
  | retreated

pub type Controller {
  pub readonly rollout: Rollout,
  pub readonly evidence: Evidence,
  pub readonly attendance: Attendance = Attendance.new(),
  pub readonly stage: Stage = :rolling,
  pub readonly wave: Int = 0,
  pub readonly timer: Timer = Timer.new(),
  pub readonly earlier: List<Tally>,  // each kind on the old release, in the waves that passed
  earlier_at_last_pass: List<Tally>,  // the same, without the last of those waves
  pub readonly crashes: KnownCrashes = Set(),
  pub readonly opening: ProofOnly<Evidence>,  // the reports on which wave 1 began
  pub readonly past: ProofOnly<List<Passing>> = proof_only([]),
  search: Search = Search.new(),
}
  // Its evidence is from the current step alone.
  claim @evidence.step == if @stage is :retreating | :retreated { @wave + 1 } else { @wave }
  claim @wave >= 0 and @start_of(@wave) == @timer.began_at

  // Each wave that has passed earned it, with the baseline carried from the waves before it.
  claim match @stage {
    :rolling => @past.size == max(@wave - 1, 0)
    :waiting | :finished | :partial => @past.size == @wave and @wave >= 1
    :retreating | :retreated => @wave - 1 <= @past.size <= @wave
  }
  claim every at, passing in @past {
    passing.evidence.step == at + 1
      and @rollout.is_earned(passing.evidence, passing.earlier, passing.absent_old, passing.at)
      and is_carried_from(passing.earlier, @past[..at], @rollout)
  }

  claim @earlier.size == @rollout.plan.fleet.kinds.size
  claim is_carried_from(@earlier, @past, @rollout)
  claim every method except [decide, judge_wave, record_pass] { identical(@past, old @past) }

  // Only a decision moves the rollout on. Nothing changes what it's for, or a wave that has begun.
  claim every method except [
    decide,
    judge_roll_call,
    judge_wave,
    judge_wait,
    record_pass,
    move_on,
    begin_later_wave,
    begin_wave,
    retreat,
  ] { @wave == old @wave and @stage == old @stage }
  claim every method { @wave != old @wave or identical(@rollout, old @rollout) }
  claim every method { @rollout.carries_on(old @rollout, old @wave) }

  // Attendance and evidence only come from reports.
  claim every method except [receive] { identical(@attendance, old @attendance) }
  claim every method except [receive] {
    identical(@evidence, old @evidence)
      or (@evidence.reports.is_empty() and @evidence.replaced.is_empty())
  }

  // Rule 2: within a step, a report that it has seen stays seen, so a repeat is never news.
  claim every method {
    @evidence.step > old @evidence.step or @evidence.has_seen_all(old @evidence)
  }

  // Rule 8: it never forgets a crash, and once it has heard of one, no wave passes.
  claim every method {
    every crash in old @crashes { @crashes.has(crash) }
  }
  claim every method { (old @crashes).is_empty() or @past.size == old @past.size }
  claim every method except [receive] { identical(@crashes, old @crashes) }

  // Rule 9: wave 1 began on a fresh report from an old server of each required kind.
  claim if @wave == 0 {
    @opening.reports.is_empty()
  } else {
    @rollout.is_all_covered(@opening, @start_of(1))
  }

  // Rule 10: no wave passes on requests that are older than twice its patience, plus one poll.
  claim @timer.waited <= @rollout.plan.fleet.policy.patience_seconds + 5
  claim @rollout.plan.fleet.policy.soak_seconds > 0 or @timer.soak_ends_at is none
  claim if @stage is :rolling and @timer.soak_ends_at is none { @timer.accounts_for_age() }
  claim every passing in @past { passing.is_timely(@rollout) }

  // It only waits if there's a server to wait for.
  claim @stage is not :waiting | :partial or @rollout.plan.left_after(@wave).size >= 1

  // A retreat is final, and so is an ending.
  claim every method {
    if old @stage is not :rolling | :waiting {
      @wave == old @wave
        and (@stage == old @stage or (old @stage is :retreating and @stage is :retreated))
    }
  }

pub fn Controller.new(rollout: Rollout) -> Controller {
  claim result.wave == 0 and result.stage is :rolling and result.evidence.reports.is_empty()

  earlier = List.filled(rollout.plan.fleet.kinds.size, Tally {})
  Controller {
    rollout,
    evidence: Evidence.new(0),
    earlier,
    earlier_at_last_pass: earlier,
    opening: proof_only(Evidence.new(0)),
  }
}

// When a wave began, if it has.
pub spec fn Controller.start_of(self, wave: Int) -> Int {
  @past.get(wave - 1)?.began_at else @timer.began_at
}

fn Controller.policy(self) -> Policy { @rollout.plan.fleet.policy }

pub fn Controller.has_turned_back(self) -> Bool { @stage is :retreating | :retreated }

// The wave that the operator is told of, for whom the roll call is part of wave 1.
pub fn Controller.shown_wave(self) -> Int { max(@wave, 1) }

pub spec fn Controller.knows_crashes_in(self, report: Report) -> Bool {
  every crash in report.crashes {
    crash.release != @rollout.release or @crashes.has((crash.kind, report.server))
  }
}

pub fn Controller.receive(edit self, report: Report) {
  claim if report.step == @evidence.step { @evidence.has_seen(report) }
  claim if (old @evidence).has_seen(report) {
    identical(self, Controller { ..old self, crashes: @crashes, attendance: @attendance })
  }

  claim every server, held in @evidence.reports {
    identical(held, report) or identical((old @evidence.reports).get(server), held)
  }

  claim @evidence.keeps_only_from(old @evidence)

  // A report of any step shows that its server was alive, and nothing else does.
  claim @attendance.asked_at.get(report.server) is some(latest) and latest >= report.asked_at
  claim every server, asked_at in @attendance.asked_at {
    (old @attendance.asked_at).get(server) == asked_at
      or (server == report.server and asked_at == report.asked_at)
  }

  claim if (old @attendance).has_heard(report.server, report.asked_at) {
    @attendance.asked_at.get(report.server) == (old @attendance.asked_at).get(report.server)
  }

  // A crash counts whatever the report's step, and only once.
  claim @knows_crashes_in(report)
  claim every pair in @crashes {
    (old @crashes).has(pair)
      or (pair.1 == report.server
        and report.crashes.has(Crash { kind: pair.0, release: @rollout.release }))
  }

  claim if (old self).knows_crashes_in(report) { identical(@crashes, old @crashes) }

  @evidence.record(report)
  @attendance.record(report)
  for crash in report.crashes {
    if crash.release == @rollout.release { @crashes.add((crash.kind, report.server)) }
  }
}

// What a server is told to run in a step that has begun. Any step after the wave's is a retreat.
pub spec fn Controller.release_for(self, server: Int, step: Int) -> Text {
  is_new = @rollout.plan.wave_of.get(server) is some(wave) and wave <= step <= @wave
  if is_new { @rollout.release } else { @rollout.plan.fleet.release }
}

pub fn Controller.order_for(self, server: Int, now: Int) -> Order {
  claim result.step == @evidence.step and result.asked_at == now
  claim result.release
    == if @stage is not :retreating | :retreated and @rollout.plan.wave_of[server] <= @wave {
      @rollout.release
    } else {
      @rollout.plan.fleet.release
    }

  plan = @rollout.plan
  is_new = plan.is_upgraded(server, @wave) and not @has_turned_back()
  Order {
    step: @evidence.step,
    release: if is_new { @rollout.release } else { plan.fleet.release },
    asked_at: now,
  }
}

// The old servers that are absent.
pub spec fn Controller.missing(self, now: Int) -> List<Int> {
  @rollout.plan.left_after(@wave).filter(at => @attendance.lacks(at, @policy(), now))
}

// Only these count toward `max_absent`. An upgraded server that's absent holds its wave instead.
fn Controller.absent_old(self, now: Int) -> List<Int> {
  claim result == @missing(now)

  @attendance.absent(@rollout.plan.old_servers(@wave), @policy(), now)
}

// A soak can make a wave so long that its first requests are too old to pass on. This is the rest.
fn Controller.recent(self, now: Int) -> Evidence? {
  since = now - @policy().max_request_age()
  if @timer.began_at < since { @evidence.counted_from(since) } else { none }
}

pub fn Controller.review(self, question: Question, recent: Evidence?, now: Int) -> Review {
  @rollout.review(question, @evidence, recent, @earlier, @absent_old(now), @attendance, now)
}

pub spec fn Controller.is_straggler(self, server: Int) -> Bool {
  @rollout.plan.wave_of.get(server) is some(wave)
    and wave <= @wave
    and not (@evidence.reports.get(server) is some(report)
      and report.release == @rollout.plan.fleet.release)
}

// During a retreat, the servers that may still have the new release. A report of any age clears
// one, since a server that has seen the retreat's step obeys no earlier order.
pub fn Controller.stragglers(self) -> List<Int> {
  claim every server: Int {
    if @is_straggler(server) { result.has(server) }
  }

  plan = @rollout.plan
  plan.fleet.all_servers().filter(server => {
    plan.is_upgraded(server, @wave) and not @evidence.confirms(server, plan.fleet.release, 0)
  })
}

fn Controller.baselines_so_far(self) -> List<Tally> {
  claim result.size == @earlier.size
  claim every kind, total in result {
    total.succeeded == @earlier[kind].succeeded + @rollout.old_successes(@evidence, kind)
      and total.failed == @earlier[kind].failed + @rollout.old_failures(@evidence, kind)
  }

  plan = @rollout.plan
  List.filled_by(@earlier.size, kind => {
    @earlier[kind].plus(
      @evidence.tally(plan.unchanged(kind, @evidence.step), kind, plan.fleet.release)
    )
  })
}

// The time at which to judge whether a report is fresh, so that its age leaves out the downtime.
// That decides who's blamed, but never whether a wave begins or passes.
fn Controller.time_for_blame(self, now: Int) -> Int {
  now - @timer.downtime.during_last(@policy().fresh_seconds, now)
}

fn Controller.begin_wave(edit self, take plan: Plan, now: Int) {
  proved require Rollout { ..@rollout, plan }.carries_on(@rollout, @wave)
  proved require @stage is :waiting
    or (@stage is :rolling
      and @wave == 0
      and Rollout { ..@rollout, plan }.is_all_covered(@evidence, now))

  // What was true of the waves so far stays true with the new plan.
  spec next = Rollout { ..@rollout, plan }
  prove every at, passing in @past {
    next.is_earned(passing.evidence, passing.earlier, passing.absent_old, passing.at)
      and is_carried_from(passing.earlier, @past[..at], next)
  } by {
    stays_earned(
      next, @rollout, @wave, passing.evidence, passing.earlier, passing.absent_old, passing.at,
    )
    stays_carried(passing.earlier, @past[..at], next, @rollout, @wave)
  }

  prove every passing in @past { passing.is_timely(next) } by {
    if passing.recent is some(recent) {
      stays_satisfied(next, @rollout, @wave, recent, passing.earlier, passing.absent_old)
    }
  }

  proof stays_carried(@earlier, @past, next, @rollout, @wave)
  prove if @wave >= 1 { next.is_all_covered(@opening, @start_of(1)) } by {
    stays_covered(next, @rollout, @wave, @opening, @start_of(1))
  }

  @opening = proof_only(if @wave == 0 { @evidence } else { @opening })
  @rollout.plan = plan
  @stage = :rolling
  @wave += 1
  @timer.begin_wave(now)
  policy = @policy()
  @evidence =
    Evidence.new(@wave, if policy.soak_seconds > 0 { policy.max_request_age() } else { 0 })
}

// Some old server has to be present.
fn Controller.later_plan(self, absent_old: [Int]) -> Plan {
  if @policy().max_absent is none { return @rollout.plan }
  planner.pick_later_wave(@rollout.plan, @wave + 1, absent_old)
}

// The plan with which wave 1 can begin, if there is one.
fn Controller.first_plan(edit self, absent_old: [Int]) -> Plan? {
  policy = @policy()
  if policy.max_absent is none { return @rollout.plan }
  if policy.is_over_limit(absent_old) {
    none
  } else {
    @search.first_wave(@rollout.plan, absent_old)
  }
}

// What can fairly be blamed for a roll call that's out of time.
fn Controller.obstacle(edit self, now: Int) -> Obstacle {
  at = @time_for_blame(now)
  policy = @policy()
  if policy.max_absent is none {
    uncovered = @rollout.uncovered(@evidence, at)
    return if uncovered.is_empty() { :downtime } else { :uncovered(uncovered) }
  }

  absent_old = @absent_old(at)
  if policy.is_over_limit(absent_old) { return :over_limit(absent_old) }
  if @search.first_wave(@rollout.plan, absent_old) is none {
    :no_first_wave(absent_old)
  } else {
    :downtime
  }
}

fn Controller.is_harmed(self, review: Review) -> Bool {
  not @crashes.is_empty() or review.shows_harm()
}

// Carries out a decision to retreat, and returns it.
fn Controller.retreat(edit self, take decision: Decision) -> Decision {
  require @stage is :rolling | :waiting

  @stage = :retreating
  @evidence = Evidence.new(@wave + 1)
  decision
}

fn Controller.judge_roll_call(edit self, now: Int) -> Decision? {
  require @stage is :rolling, @wave == 0

  absent_old = @absent_old(now)
  if @first_plan(absent_old) is some(plan)
      and Rollout { ..@rollout, plan }.uncovered(@evidence, now).is_empty() {
    @begin_wave(plan, now)
    return :began(1, absent_old)
  }

  if @timer.keep_waiting(@policy(), now) { return none }

  obstacle = @obstacle(now)
  @stage = :retreated  // no server has anything to undo
  @evidence = Evidence.new(1)
  :called_off(obstacle)
}

// What can fairly be blamed for a wave that's out of time.
fn Controller.review_for_blame(self, now: Int) -> Review {
  at = @time_for_blame(now)
  var review = @review(:passing, @recent(now), at)

  // A kind's old server may have answered the roll call lately, though not this wave.
  review.uncovered.retain(kind => not @rollout.has_live_old_server(kind, @wave, @attendance, at))
  review
}

// Whether each of the wave's own servers has reported, in this wave, that it runs the release.
pub spec fn Controller.is_installed(self) -> Bool {
  every server, wave in @rollout.plan.wave_of {
    wave != @wave
      or (@evidence.reports.get(server) is some(report) and report.release == @rollout.release)
  }
}

// A report of any age will do, since a server keeps the release for the rest of the wave.
fn Controller.start_soak_if_due(edit self, now: Int) {
  if @policy().soak_seconds == 0 or @timer.soak_ends_at is not none { return }
  if @rollout.plan.members(@wave).all(server => @evidence.runs(server, @rollout.release)) {
    @timer.start_soak(@policy(), now)
  }
}

// `review` is this poll's look for harm, which only takes the recent requests if they show some.
fn Controller.may_pass(self, review: Review, recent: Evidence?, now: Int) -> Bool {
  not @timer.is_soaking(now)
    and review.passes()
    and (recent is none or @review(:passing, recent, now).passes())
}

// Carries the wave's old requests on, and finishes the rollout or starts the wait for the next
// wave.
fn Controller.record_pass(edit self, passing: ProofOnly<Passing>, now: Int) {
  proved require @stage is :rolling and @wave >= 1 and @crashes.is_empty()
  proved require identical(passing.evidence, @evidence) and passing.earlier == @earlier
  proved require passing.began_at == @timer.began_at and passing.is_timely(@rollout)
  proved require @rollout.is_earned(@evidence, @earlier, passing.absent_old, passing.at)

  baselines = @baselines_so_far()
  @past = proof_only(@past + [passing])
  @earlier_at_last_pass = replace(edit @earlier, baselines)
  @stage = if @rollout.plan.old_servers(@wave).is_empty() { :finished } else { :waiting }
  @timer.renew_patience(now)
}

// Starts the soak if it's due, and then takes the first of these steps that applies.
fn Controller.judge_wave(edit self, now: Int) -> Decision? {
  require @stage is :rolling, @wave >= 1

  @start_soak_if_due(now)
  wave = @wave
  recent = @recent(now)
  review = @review(:harm, recent, now)
  if @is_harmed(review) { return @retreat(:harmed(wave, review, @crashes)) }
  if @timer.was_down_too_long(@policy(), now) { return @retreat(:lapsed(wave)) }
  if @may_pass(review, recent, now) {
    spec passing = Passing {
      began_at: @timer.began_at,
      at: now,
      evidence: @evidence,
      earlier: @earlier,
      absent_old: review.absent_old,
      recent,
    }

    @record_pass(proof_only(passing), now)
    return :passed(wave, review, @move_on(now))
  }

  if @timer.keep_waiting(@policy(), now) { return none }
  @retreat(:timed_out(wave, @review_for_blame(now)))
}

// What the controller does at the poll at which a wave has passed.
fn Controller.move_on(edit self, now: Int) -> Decision? {
  require @stage is :waiting | :finished

  if @stage is :finished { return none }
  @begin_later_wave(now) else :waiting(@rollout.plan.old_servers(@wave))
}

// Returns none, and goes on waiting, if the remaining old servers are all absent.
fn Controller.begin_later_wave(edit self, now: Int) -> Decision? {
  require @stage is :waiting

  absent_old = @absent_old(now)
  if absent_old.size == @rollout.plan.old_servers(@wave).size { return none }
  @begin_wave(@later_plan(absent_old), now)
  :began(@wave, absent_old)
}

fn Controller.judge_wait(edit self, now: Int) -> Decision? {
  require @stage is :waiting

  // A leftover that's just back has nothing to compare with, and mustn't hide the last wave's harm.
  leftovers = @rollout.plan.old_servers(@wave)
  review =
    @rollout.review(:harm, @evidence, none, @earlier_at_last_pass, leftovers, @attendance, now)
  if @is_harmed(review) { return @retreat(:harmed(@wave, review, @crashes)) }
  if @begin_later_wave(now) is some(began) { return began }
  if @timer.keep_waiting(@policy(), now) { return none }

  @stage = :partial
  :stopped_waiting
}

// Whether a wave that was under way has been left behind, other than by a retreat.
pub spec fn Controller.has_advanced_from(self, before: Controller) -> Bool {
  before.stage is not :waiting | :finished | :partial
    and (@wave != before.wave or @stage is :waiting | :finished | :partial)
}

// Call this at each poll, before sending the orders.
pub fn Controller.decide(edit self, now: Int) -> Decision? {
  // A wave advances, or ends the rollout, only if it has earned that. No wave is skipped.
  claim @wave == old @wave or @wave == old @wave + 1
  claim if old @wave >= 1 and @has_advanced_from(old self) {
    (old @rollout).is_earned(old @evidence, old @earlier, (old self).missing(now), now)
  }

  // Wave 1 begins at the first poll at which each required kind has an old server's fresh report.
  // With `max_absent`, it needs those reports and may have to wait for more.
  claim if old @wave == 0 and old @stage is :rolling {
    @stage is :rolling | :retreated
      and if @wave == 1 {
        @rollout.is_all_covered(old @evidence, now)
      } else {
        @policy().max_absent is not none or not @rollout.is_all_covered(old @evidence, now)
      }
  }

  // What it has noted of a wave's beginning stays as it is.
  claim @timer.began_at == if @wave == old @wave { old @timer.began_at } else { now }
  claim identical(
    @opening,
    if old @wave == 0 and @wave == 1 { old @evidence } else { old @opening },
  )
  claim every wave in 1..=old @wave { @start_of(wave) == (old self).start_of(wave) }

  // Rule 11: no wave takes a server that's absent.
  claim if @wave != old @wave {
    every server, wave in @rollout.plan.wave_of {
      wave != @wave or not @attendance.lacks(server, @policy(), now)
    }
  }

  // No wave begins or passes over the limit. World shows that a wait is within it throughout.
  claim if @has_advanced_from(old self) {
    (old self).missing(now).size <= (@policy().max_absent else 0)
  }

  // It waits, or leaves servers behind, only while the remaining old servers are all absent.
  claim if @stage is :waiting | :partial and old @stage is not :partial {
    @missing(now).size == @rollout.plan.left_after(@wave).size
  }

  // It retreats as soon as it has heard of a crash, and names each one.
  claim if old @wave >= 1 and old @stage is :rolling | :waiting and not @crashes.is_empty() {
    @stage is :retreating and result is some(:harmed(_, _, named)) and identical(named, @crashes)
  }

  // Rule 13: it retreats as soon as the wave's counts show harm, whether or not it's soaking.
  claim if old @wave >= 1
      and old @stage is :rolling
      and (old @rollout).review(
        :harm,
        old @evidence,
        none,
        old @earlier,
        (old self).absent_old(now),
        @attendance,
        now,
      ).shows_harm() {
    @stage is :retreating and result is some(:harmed(_, _, _))
  }

  // So it does if the wave is old enough to have recent requests, and they alone show it.
  claim if old @wave >= 1
      and old @stage is :rolling
      and (old self).recent(now) is some(recent)
      and (old @rollout).review(
        :harm,
        recent,
        none,
        old @earlier,
        (old self).absent_old(now),
        @attendance,
        now,
      ).shows_harm() {
    @stage is :retreating and result is some(:harmed(_, _, _))
  }

  // A soak starts at the first poll by which the wave has the release, and its end never moves.
  spec soak = (old @rollout).plan.fleet.policy.soak_seconds
  claim if @wave != old @wave {
    @timer.soak_ends_at is none
  } else if soak > 0
      and old @wave >= 1
      and old @stage is :rolling
      and old @timer.soak_ends_at is none
      and (old self).is_installed() {
    @timer.soak_ends_at == now + soak
  } else {
    @timer.soak_ends_at == old @timer.soak_ends_at
  }

  // Rule 12: no wave passes until its soak has ended. Nor does it run out of time in the soak.
  claim if soak > 0 and result is some(:passed(_, _, _)) {
    old @timer.soak_ends_at is some(end) and end <= now
  }

  claim if old @stage is :rolling and old @wave >= 1 and @timer.is_soaking(now) {
    @timer.waited == old @timer.waited and result is none | some(:harmed(_, _, _) | :lapsed(_))
  }

  // A wave that has soaked and earned it does advance, unless a crash or an optional kind raises
  // the alarm, the controller was down too long, or it takes requests that are too old.
  claim if old @wave >= 1
      and old @stage is :rolling
      and (soak == 0 or (old @timer.soak_ends_at is some(end) and end <= now))
      and (soak == 0
        or if (old self).recent(now) is some(recent) {
          (old @rollout).is_all_satisfied(recent, old @earlier, (old self).missing(now))
        })
      and (old @rollout).is_earned(old @evidence, old @earlier, (old self).missing(now), now) {
    result is some(:passed(_, _, _) | :harmed(_, _, _))
      or (result is some(:lapsed(_)) and (old @timer).was_down_too_long(@policy(), now))
  }

  claim (result is some(:passed(_, _, _))) == (old @wave >= 1 and @has_advanced_from(old self))

  claim if result is some(:passed(_, _, _)) {
    identical(
      @past,
      old @past + [
        Passing {
          began_at: old @timer.began_at,
          at: now,
          evidence: old @evidence,
          earlier: old @earlier,
          absent_old: (old self).missing(now),
          recent: @past.last()?.recent,
        },
      ],
    )
  } else {
    identical(@past, old @past)
  }

  // It finishes only after the last wave, and calls a retreat done only on each server's word.
  claim if @stage is :finished and old @stage is not :finished {
    every wave in @rollout.plan.wave_of { wave <= @wave }
  }

  claim if @stage is :retreated and old @stage is not :retreated {
    every server, wave in @rollout.plan.wave_of {
      wave > @wave
        or (@evidence.reports.get(server) is some(report)
          and report.release == @rollout.plan.fleet.release)
    }
  }

  // A wave can't wait for ever: outside its soak, each poll that decides nothing uses up some of
  // its patience.
  claim if old @stage is :rolling | :waiting and result is none and not @timer.is_soaking(now) {
    old @timer.waited < @policy().patience_seconds and @timer.waited > old @timer.waited
  }

  if @stage is :rolling {
    return if @wave == 0 { @judge_roll_call(now) } else { @judge_wave(now) }
  }

  if @stage is :waiting { return @judge_wait(now) }
  if @stage is :retreating and @stragglers().is_empty() {
    @stage = :retreated
    return :restored
  }

  none
}
