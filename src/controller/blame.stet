// Who is to blame when the roll call or a wave runs out of time. This only chooses the reasons.
part of controller

// The time at which to judge whether a report is fresh, so that its age leaves out the downtime.
// That decides who's blamed, but never whether a wave begins or passes.
fn Controller.time_for_blame(self, now: Int) -> Int {
  now - @timer.downtime.during_last(@policy().fresh_seconds, now)
}

// What can fairly be blamed for a roll call that's out of time.
fn Controller.obstacle(edit self, now: Int) -> Obstacle {
  at = @time_for_blame(now)
  policy = @policy()
  if policy.max_absent is none {
    uncovered = @rollout.uncovered(@evidence, at)
    return if uncovered.is_empty() { :downtime } else { :uncovered(uncovered) }
  }

  absent_old = @absent_old(at)
  if policy.is_over_limit(absent_old) { return :over_limit(absent_old) }
  if @search.first_wave(@rollout.plan, absent_old) is none {
    :no_first_wave(absent_old)
  } else {
    :downtime
  }
}

// What can fairly be blamed for a wave that's out of time.
fn Controller.review_for_blame(self, now: Int) -> Review {
  at = @time_for_blame(now)
  var review = @review(:passing, @recent(now), at)

  // A kind's old server may have answered the roll call lately, though not this wave.
  review.uncovered.retain(kind => not @rollout.has_live_old_server(kind, @wave, @attendance, at))
  review
}
