// What stays true between the controller, the servers and every message that was ever sent,
// whatever crashes and whatever the network does. A World always keeps it. None of this is built.
import ./controller { Controller }
import ./evidence { Evidence }
import ./messages { Message, Order, Report }
import ./network { Sent }
import ./server { Server }

// If the step is a wave, whether it had begun by this time.
pub spec fn had_begun(controller: Controller, step: Int, at: Int) -> Bool {
  not 1 <= step <= controller.wave or controller.start_of(step) <= at
}

// Whether the server joined each wave, and counted requests for it, only after it had begun.
pub spec fn is_never_early(server: Server, controller: Controller) -> Bool {
  had_begun(controller, server.saved.step, server.saved.asked_at)
    and every request in server.history.saved {
      had_begun(controller, request.step, request.asked_at)
    }
}

// Whether the controller has given this order, by `now`.
pub spec fn is_real_order(order: Order, server: Int, controller: Controller, now: Int) -> Bool {
  0 <= order.step <= controller.evidence.step
    and order.release == controller.release_for(server, order.step)
    and order.asked_at <= now
    and had_begun(controller, order.step, order.asked_at)
}

// Whether the server has done only what the controller told it to.
pub spec fn follows(server: Server, at: Int, controller: Controller, now: Int) -> Bool {
  rollout = controller.rollout
  server.saved.server == at
    and server.saved.step <= controller.evidence.step
    and server.saved.asked_at <= now
    and not server.has_left(server.saved.step, controller.release_for(at, server.saved.step))
    and (server.saved.release == rollout.plan.fleet.release
      or (rollout.plan.wave_of.get(at) is some(wave) and wave <= controller.wave))
}

// Once the rollout has ended, the server has its final release, and no late order can change that.
// During the wait for the leftovers, it's ready for such an ending.
pub spec fn is_settled(server: Server, wave: Int, controller: Controller) -> Bool {
  rollout = controller.rollout
  is_current = server.saved.step == controller.evidence.step
  match controller.stage {
    :finished => server.saved.release == rollout.release and is_current and wave <= controller.wave
    :retreated =>
      server.saved.release == rollout.plan.fleet.release and (is_current or wave > controller.wave)
    :waiting | :partial =>
      wave > controller.wave or (server.saved.release == rollout.release and is_current)
    :rolling | :retreating => true
  }
}

// Whether its server made this report. A server that has said that it runs a step's release still
// does, for as long as it's in that step.
pub spec fn is_real_report(report: Report, servers: [Server], controller: Controller) -> Bool {
  server = servers.get(report.server) else return false
  was_obeyed = report.release == controller.release_for(report.server, report.step)
  server.bears_out(report)
    and (every crash in report.crashes { server.saved.crashes.has(crash) })
    and report.step <= server.saved.step
    and (not was_obeyed
      or report.step < server.saved.step
      or server.saved.release == report.release)
}

pub spec fn is_real(sent: Sent<Message>, servers: [Server], controller: Controller) -> Bool {
  match sent.message {
    :order(server, order) => is_real_order(order, server, controller, sent.at)
    :report(report) => is_real_report(report, servers, controller) and report.asked_at <= sent.at
    :steering(_) => true
  }
}

pub spec fn was_sent(report: Report, log: [Sent<Message>], until: Int) -> Bool {
  any sent in log {
    sent.message is :report(its) and identical(its, report) and sent.at <= until
  }
}

pub spec fn was_all_sent(evidence: Evidence, log: [Sent<Message>], until: Int) -> Bool {
  (every _, report in evidence.reports { was_sent(report, log, until) })
    and every _, kept in evidence.replaced {
      every report in kept { was_sent(report, log, until) }
    }
}

// Whether the server really sent a report between these times.
pub spec fn spoke_between(server: Int, log: [Sent<Message>], from: Int, until: Int) -> Bool {
  any sent in log {
    sent.message is :report(report) and report.server == server and from <= sent.at <= until
  }
}

// Rule 11: each server that a wave has taken had really reported shortly before that wave began.
pub spec fn took_only_present(controller: Controller, log: [Sent<Message>]) -> Bool {
  policy = controller.rollout.plan.fleet.policy
  every server, wave in controller.rollout.plan.wave_of {
    policy.max_absent is none
      or wave > controller.wave
      or spoke_between(
        server,
        log,
        controller.start_of(wave) - policy.fresh_seconds,
        controller.start_of(wave),
      )
  }
}

// A decision keeps that true, if any wave that it begins takes no absent server.
pub proof fn keeps_taking_only_present(
  controller: Controller,
  before: Controller,
  log: [Sent<Message>],
  now: Int,
) {
  spec plan = controller.rollout.plan

  require took_only_present(before, log), plan.agrees_with(before.rollout.plan, before.wave)
  require every wave in 1..=before.wave { controller.start_of(wave) == before.start_of(wave) }
  require every server, asked_at in before.attendance.asked_at {
    spoke_between(server, log, asked_at, now)
  }

  require controller.wave == before.wave
    or (controller.wave == before.wave + 1
      and controller.timer.began_at == now
      and every server, wave in plan.wave_of {
        wave != controller.wave or not before.attendance.lacks(server, plan.fleet.policy, now)
      })

  claim took_only_present(controller, log)
}

// Whether the server had really sent word, by this time, that it ran the release.
pub spec fn ran_by(server: Int, release: Str, log: [Sent<Message>], until: Int) -> Bool {
  any sent in log {
    sent.message is :report(report)
      and report.server == server
      and report.release == release
      and sent.at <= until
  }
}

// Rule 12: each server had the release for a whole soak before its wave passed, or can pass.
pub spec fn soaked_in_full(controller: Controller, log: [Sent<Message>]) -> Bool {
  rollout = controller.rollout
  soak = rollout.plan.fleet.policy.soak_seconds
  every server, wave in rollout.plan.wave_of {
    (if soak > 0 and controller.past.get(wave - 1) is some(passing) {
      ran_by(server, rollout.release, log, passing.at - soak)
    })
      and if wave == controller.wave and controller.timer.soak_ends_at is some(end) {
        ran_by(server, rollout.release, log, end - soak)
      }
  }
}
