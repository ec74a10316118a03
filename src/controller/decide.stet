// The one decision that the controller makes at each poll, and all that is proved of it.
part of controller

// Whether a wave that was under way has been left behind, other than by a retreat.
pub spec fn Controller.has_advanced_from(self, before: Controller) -> Bool {
  before.stage is not :waiting | :finished | :partial
    and (@wave != before.wave or @stage is :waiting | :finished | :partial)
}

// Call this at each poll, before sending the orders.
pub fn Controller.decide(edit self, now: Int) -> Decision? {
  // A wave advances, or ends the rollout, only if it has earned that. No wave is skipped.
  claim @wave == old @wave or @wave == old @wave + 1
  claim if old @wave >= 1 and @has_advanced_from(old self) {
    (old @rollout).is_earned(old @evidence, old @earlier, (old self).missing(now), now)
  }

  // Wave 1 begins at the first poll at which each required kind has an old server's fresh report.
  // With `max_absent`, it needs those reports and may have to wait for more.
  claim if old @wave == 0 and old @stage is :rolling {
    @stage is :rolling | :retreated
      and if @wave == 1 {
        @rollout.is_all_covered(old @evidence, now)
      } else {
        @policy().max_absent is not none or not @rollout.is_all_covered(old @evidence, now)
      }
  }

  // What it has noted of a wave's beginning stays as it is.
  claim @timer.began_at == if @wave == old @wave { old @timer.began_at } else { now }
  claim identical(
    @opening,
    if old @wave == 0 and @wave == 1 { old @evidence } else { old @opening },
  )
  claim every wave in 1..=old @wave { @start_of(wave) == (old self).start_of(wave) }

  // Rule 11: no wave takes a server that's absent.
  claim if @wave != old @wave {
    every server, wave in @rollout.plan.wave_of {
      wave != @wave or not @attendance.lacks(server, @policy(), now)
    }
  }

  // No wave begins or passes over the limit. World shows that a wait is within it throughout.
  claim if @has_advanced_from(old self) {
    (old self).missing(now).size <= (@policy().max_absent else 0)
  }

  // It waits, or leaves servers behind, only while the remaining old servers are all absent.
  claim if @stage is :waiting | :partial and old @stage is not :partial {
    @missing(now).size == @rollout.plan.left_after(@wave).size
  }

  // It retreats as soon as it has heard of a crash, and names each one.
  claim if old @wave >= 1 and old @stage is :rolling | :waiting and not @crashes.is_empty() {
    @stage is :retreating and result is some(:harmed(_, _, named)) and identical(named, @crashes)
  }

  // Rule 13: it retreats as soon as the wave's counts show harm, whether or not it's soaking.
  claim if old @wave >= 1
      and old @stage is :rolling
      and (old @rollout).has_harm(
        old @evidence,
        old @earlier,
        (old self).absent_old(now),
        @attendance,
        now,
      ) {
    @stage is :retreating and result is some(:harmed(_, _, _))
  }

  // So it does if the wave is old enough to have recent requests, and they alone show it.
  claim if old @wave >= 1
      and old @stage is :rolling
      and (old self).recent(now) is some(recent)
      and (old @rollout).has_harm(
        recent,
        old @earlier,
        (old self).absent_old(now),
        @attendance,
        now,
      ) {
    @stage is :retreating and result is some(:harmed(_, _, _))
  }

  // A soak starts at the first poll by which the wave has the release, and its end never moves.
  spec soak = (old @rollout).plan.fleet.policy.soak_seconds
  claim if @wave != old @wave {
    @timer.soak_ends_at is none
  } else if soak > 0
      and old @wave >= 1
      and old @stage is :rolling
      and old @timer.soak_ends_at is none
      and (old self).is_installed() {
    @timer.soak_ends_at == now + soak
  } else {
    @timer.soak_ends_at == old @timer.soak_ends_at
  }

  // Rule 12: no wave passes until its soak has ended. Nor does it run out of time in the soak.
  claim if soak > 0 and result is some(:passed(_, _, _)) {
    old @timer.soak_ends_at is some(end) and end <= now
  }

  claim if old @stage is :rolling and old @wave >= 1 and @timer.is_soaking(now) {
    @timer.waited == old @timer.waited and result is none | some(:harmed(_, _, _) | :lapsed(_))
  }

  // A wave that has soaked and earned it does advance, unless a crash or an optional kind raises
  // the alarm, the controller was down too long, or it takes requests that are too old.
  claim if old @wave >= 1
      and old @stage is :rolling
      and (soak == 0 or (old @timer.soak_ends_at is some(end) and end <= now))
      and (soak == 0
        or if (old self).recent(now) is some(recent) {
          (old @rollout).is_all_satisfied(recent, old @earlier, (old self).missing(now))
        })
      and (old @rollout).is_earned(old @evidence, old @earlier, (old self).missing(now), now) {
    result is some(:passed(_, _, _) | :harmed(_, _, _))
      or (result is some(:lapsed(_)) and (old @timer).was_down_too_long(@policy(), now))
  }

  claim (result is some(:passed(_, _, _))) == (old @wave >= 1 and @has_advanced_from(old self))

  claim if result is some(:passed(_, _, _)) {
    identical(
      @past,
      old @past + [
        Passing {
          began_at: old @timer.began_at,
          at: now,
          evidence: old @evidence,
          earlier: old @earlier,
          absent_old: (old self).missing(now),
          recent: @past.last()?.recent,
        },
      ],
    )
  } else {
    identical(@past, old @past)
  }

  // It finishes only after the last wave, and calls a retreat done only on each server's word.
  claim if @stage is :finished and old @stage is not :finished {
    every wave in @rollout.plan.wave_of { wave <= @wave }
  }

  claim if @stage is :retreated and old @stage is not :retreated {
    every server, wave in @rollout.plan.wave_of {
      wave > @wave
        or (@evidence.reports.get(server) is some(report)
          and report.release == @rollout.plan.fleet.release)
    }
  }

  // A wave can't wait for ever: outside its soak, each poll that decides nothing uses up some of
  // its patience.
  claim if old @stage is :rolling | :waiting and result is none and not @timer.is_soaking(now) {
    old @timer.waited < @policy().patience_seconds and @timer.waited > old @timer.waited
  }

  if @stage is :rolling {
    return if @wave == 0 { @judge_roll_call(now) } else { @judge_wave(now) }
  }

  if @stage is :waiting { return @judge_wait(now) }
  if @stage is :retreating and @stragglers().is_empty() {
    @stage = :retreated
    return :restored
  }

  none
}
