// The roll call comes before wave 1, as wave 0. It has no servers, and so only asks for reports.
part of controller

// The plan with which wave 1 can begin, if there is one.
fn Controller.first_plan(edit self, absent_old: [Int]) -> Plan? {
  policy = @policy()
  if policy.max_absent is none { return @rollout.plan }
  if policy.is_over_limit(absent_old) {
    none
  } else {
    @search.first_wave(@rollout.plan, absent_old)
  }
}

fn Controller.judge_roll_call(edit self, now: Int) -> Decision? {
  require @stage is :rolling, @wave == 0

  absent_old = @absent_old(now)
  if @first_plan(absent_old) is some(plan)
      and Rollout { ..@rollout, plan }.uncovered(@evidence, now).is_empty() {
    @begin_wave(plan, now)
    return :began(1, absent_old)
  }

  if @timer.keep_waiting(@policy(), now) { return none }

  obstacle = @obstacle(now)
  @stage = :retreated  // no server has anything to undo
  @evidence = Evidence.new(1)
  :called_off(obstacle)
}
