// What follows a pass. The next wave begins as soon as an old server is present, which is at once
// unless `max_absent` has let the waves go around all that are left.
part of controller

// Some old server has to be present.
fn Controller.later_plan(self, absent_old: [Int]) -> Plan {
  if @policy().max_absent is none { return @rollout.plan }
  planner.pick_later_wave(@rollout.plan, @wave + 1, absent_old)
}

// Whether the next wave has just begun, with no absent server in it. If not, nothing has changed,
// and no old server is present.
spec fn Controller.has_moved_on_if_able(self, before: Controller, now: Int) -> Bool {
  if @wave == before.wave {
    identical(self, before)
      and (@stage is :finished or @missing(now).size == @rollout.plan.left_after(@wave).size)
  } else {
    @wave == before.wave + 1
      and @stage is :rolling
      and @timer.began_at == now
      and @timer.soak_ends_at is none
      and identical(@opening, before.opening)
      and identical(@past, before.past)
      and every server, wave in @rollout.plan.wave_of {
        wave != @wave or not @attendance.lacks(server, @policy(), now)
      }
  }
}

// Returns none, and goes on waiting, if the remaining old servers are all absent.
fn Controller.begin_later_wave(edit self, now: Int) -> Decision? {
  require @stage is :waiting

  claim @has_moved_on_if_able(old self, now)
  claim if @wave == old @wave {
    result is none
  } else {
    result is some(:began(wave, _)) and wave == @wave
  }

  absent_old = @absent_old(now)
  if absent_old.size == @rollout.plan.old_servers(@wave).size { return none }
  @begin_wave(@later_plan(absent_old), now)
  :began(@wave, absent_old)
}

// What the controller does at the poll at which a wave has passed.
fn Controller.move_on(edit self, now: Int) -> Decision? {
  require @stage is :waiting | :finished

  claim @has_moved_on_if_able(old self, now)

  if @stage is :finished { return none }
  @begin_later_wave(now) else :waiting(@rollout.plan.old_servers(@wave))
}

fn Controller.judge_wait(edit self, now: Int) -> Decision? {
  require @stage is :waiting

  // A leftover that's just back has nothing to compare with, and mustn't hide the last wave's harm.
  leftovers = @rollout.plan.old_servers(@wave)
  review =
    @rollout.review(:harm, @evidence, none, @earlier_at_last_pass, leftovers, @attendance, now)
  if @is_harmed(review) { return @retreat(:harmed(@wave, review, @crashes)) }
  if @begin_later_wave(now) is some(began) { return began }
  if @timer.keep_waiting(@policy(), now) { return none }

  @stage = :partial
  :stopped_waiting
}
