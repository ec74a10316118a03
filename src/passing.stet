// What the proofs keep of each wave that has passed. The running program keeps none of it.
import ./evidence { Evidence }
import ./gate { Rollout }
import ./messages { Tally }
import ./plan { groups_agree }

// When a wave began and passed, and on what.
pub data Passing {
  began_at: Int,
  at: Int,
  evidence: Evidence,
  earlier: List<Tally>,
  absent_old: List<Int>,
  recent: Evidence?,  // the part that wasn't too old, if the wave lasted so long that some might be
}

// Rule 10: the wave was short enough, or else its recent requests alone would have passed it.
pub spec fn Passing.is_timely(self, rollout: Rollout) -> Bool {
  policy = rollout.plan.fleet.policy
  oldest = @at - (2 * policy.patience_seconds + 5)
  recent = @recent else return @began_at >= oldest
  policy.soak_seconds > 0
    and recent.is_recent_part_of(@evidence, oldest)
    and rollout.is_all_satisfied(recent, @earlier, @absent_old)
}

// Whether the totals are just what the unchanged servers reported in these waves.
pub spec fn is_carried_from(totals: [Tally], past: [Passing], rollout: Rollout) -> Bool {
  every kind, total in totals {
    total.succeeded == past.sum(passing => rollout.old_successes(passing.evidence, kind))
      and total.failed == past.sum(passing => rollout.old_failures(passing.evidence, kind))
  }
}

pub proof fn stays_carried(
  totals: [Tally],
  past: [Passing],
  rollout: Rollout,
  before: Rollout,
  last: Int,
) {
  require rollout.carries_on(before, last), is_carried_from(totals, past, before)
  require every passing in past { passing.evidence.step <= last }

  claim is_carried_from(totals, past, rollout)

  prove every kind, total in totals {
    total.succeeded == past.sum(passing => rollout.old_successes(passing.evidence, kind))
      and total.failed == past.sum(passing => rollout.old_failures(passing.evidence, kind))
  } by {
    prove every passing in past {
      rollout.old_successes(passing.evidence, kind) == before.old_successes(passing.evidence, kind)
        and rollout.old_failures(passing.evidence, kind)
          == before.old_failures(passing.evidence, kind)
    } by {
      groups_agree(rollout.plan, before.plan, last, kind, passing.evidence.step)
    }
  }
}
