// A wave, from the poll that begins it, through its soak, to the poll that passes it or retreats.
part of controller

fn Controller.begin_wave(edit self, take plan: Plan, now: Int) {
  proved require Rollout { ..@rollout, plan }.carries_on(@rollout, @wave)
  proved require @stage is :waiting
    or (@stage is :rolling
      and @wave == 0
      and Rollout { ..@rollout, plan }.is_all_covered(@evidence, now))

  // What was true of the waves so far stays true with the new plan.
  spec next = Rollout { ..@rollout, plan }
  prove every at, passing in @past {
    next.is_earned(passing.evidence, passing.earlier, passing.absent_old, passing.at)
      and is_carried_from(passing.earlier, @past[..at], next)
  } by {
    stays_earned(
      next, @rollout, @wave, passing.evidence, passing.earlier, passing.absent_old, passing.at,
    )
    stays_carried(passing.earlier, @past[..at], next, @rollout, @wave)
  }

  prove every passing in @past { passing.is_timely(next) } by {
    if passing.recent is some(recent) {
      stays_satisfied(next, @rollout, @wave, recent, passing.earlier, passing.absent_old)
    }
  }

  proof stays_carried(@earlier, @past, next, @rollout, @wave)
  prove if @wave >= 1 { next.is_all_covered(@opening, @start_of(1)) } by {
    stays_covered(next, @rollout, @wave, @opening, @start_of(1))
  }

  policy = @policy()
  @opening = proof_only(if @wave == 0 { @evidence } else { @opening })
  @rollout.plan = plan
  @stage = :rolling
  @wave += 1
  @timer.begin_wave(now)
  @evidence =
    Evidence.new(@wave, if policy.soak_seconds > 0 { policy.max_request_age() } else { 0 })
}

// A soak can make a wave so long that its first requests are too old to pass on. This is the rest.
fn Controller.recent(self, now: Int) -> Evidence? {
  since = now - @policy().max_request_age()
  if @timer.began_at < since { @evidence.counted_from(since) } else { none }
}

pub fn Controller.review(self, question: Question, recent: Evidence?, now: Int) -> Review {
  @rollout.review(question, @evidence, recent, @earlier, @absent_old(now), @attendance, now)
}

// Whether each of the wave's own servers has reported, in this wave, that it runs the release.
pub spec fn Controller.is_installed(self) -> Bool {
  every server, wave in @rollout.plan.wave_of {
    wave != @wave
      or (@evidence.reports.get(server) is some(report) and report.release == @rollout.release)
  }
}

// A report of any age will do, since a server keeps the release for the rest of the wave.
fn Controller.start_soak_if_due(edit self, now: Int) {
  if @policy().soak_seconds == 0 or @timer.soak_ends_at is not none { return }
  if @rollout.plan.members(@wave).all(server => @evidence.runs(server, @rollout.release)) {
    @timer.start_soak(@policy(), now)
  }
}

fn Controller.baselines_so_far(self) -> List<Tally> {
  claim result.size == @earlier.size
  claim every kind, total in result {
    total.succeeded == @earlier[kind].succeeded + @rollout.old_successes(@evidence, kind)
      and total.failed == @earlier[kind].failed + @rollout.old_failures(@evidence, kind)
  }

  plan = @rollout.plan
  List.filled_by(@earlier.size, kind => {
    @earlier[kind].plus(
      @evidence.tally(plan.unchanged(kind, @evidence.step), kind, plan.fleet.release)
    )
  })
}

// Carries the wave's old requests on, and finishes the rollout or starts the wait for the next
// wave.
fn Controller.record_pass(edit self, passing: ProofOnly<Passing>, now: Int) {
  proved require @stage is :rolling and @wave >= 1 and @crashes.is_empty()
  proved require identical(passing.evidence, @evidence) and passing.earlier == @earlier
  proved require passing.began_at == @timer.began_at and passing.is_timely(@rollout)
  proved require @rollout.is_earned(@evidence, @earlier, passing.absent_old, passing.at)

  claim identical(@past, old @past + [passing])
  claim if @stage is :finished {
    every wave in @rollout.plan.wave_of { wave <= @wave }
  }

  baselines = @baselines_so_far()
  @past = proof_only(@past + [passing])
  @earlier_at_last_pass = replace(edit @earlier, baselines)
  @stage = if @rollout.plan.old_servers(@wave).is_empty() { :finished } else { :waiting }
  @timer.renew_patience(now)
}

// Starts the soak if it's due, and then takes the first of these steps that applies.
fn Controller.judge_wave(edit self, now: Int) -> Decision? {
  require @stage is :rolling, @wave >= 1

  @start_soak_if_due(now)
  wave = @wave
  recent = @recent(now)
  review = @review(:harm, recent, now)
  if @is_harmed(review) { return @retreat(:harmed(wave, review, @crashes)) }
  if @timer.was_down_too_long(@policy(), now) { return @retreat(:lapsed(wave)) }
  if not @timer.is_soaking(now) and review.passes() {
    spec passing = Passing {
      began_at: @timer.began_at,
      at: now,
      evidence: @evidence,
      earlier: @earlier,
      absent_old: review.absent_old,
      recent,
    }

    @record_pass(proof_only(passing), now)
    return :passed(wave, review, @move_on(now))
  }

  if @timer.keep_waiting(@policy(), now) { return none }
  @retreat(:timed_out(wave, @review_for_blame(now)))
}
