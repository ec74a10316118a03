// The rules of NOTES.md, proved of the whole simulation at any moment. They follow from the claims
// on World, and are about what the servers really run and serve.
import ./agreement { ran_by, was_all_sent, was_sent }
import ./evidence { Evidence }
import ./messages { Report }
import ./server { History, Request, failures, successes }
import ./world { World }

spec fn served_by(world: World, server: Int) -> List<Request> {
  if world.servers.get(server) is some(found) { found.history.served() } else { [] }
}

// What the server had served when it made the report that's in the evidence, less what crashes had
// lost. It's nothing if there's no report on this release.
spec fn reported_by(world: World, server: Int, evidence: Evidence, release: Str) -> List<Request> {
  report = evidence.reports.get(server) else return []
  sender = world.servers.get(server) else return []
  if report.release == release { sender.history.saved_by(report.serial) } else { [] }
}

// Rules 2, 3 and 5: each number on which a wave passed is an exact count of real requests. So
// repeats and silence added nothing, and no failure was left out of the comparison or the carried
// baseline.
pub proof fn counts_are_real(world: World, wave: Int, server: Int, kind: Int, release: Str) {
  require 1 <= wave <= world.controller.past.size

  spec evidence = world.controller.past[wave - 1].evidence
  spec requests = reported_by(world, server, evidence, release)
  claim evidence.successes(server, kind, release) == successes(requests, wave, release, kind)
  claim evidence.failures(server, kind, release) == failures(requests, wave, release, kind)

  spec served = served_by(world, server)
  claim evidence.successes(server, kind, release) <= successes(served, wave, release, kind)
  claim evidence.failures(server, kind, release) <= failures(served, wave, release, kind)
}

spec fn real_successes(world: World, servers: [Int], wave: Int, release: Str, kind: Int) -> Int {
  servers.sum(at => successes(served_by(world, at), wave, release, kind))
}

spec fn real_failures(world: World, servers: [Int], wave: Int, release: Str, kind: Int) -> Int {
  servers.sum(at => failures(served_by(world, at), wave, release, kind))
}

proof fn totals_are_real(world: World, servers: [Int], wave: Int, release: Str, kind: Int) {
  require 1 <= wave <= world.controller.past.size

  spec evidence = world.controller.past[wave - 1].evidence
  claim servers.sum(at => evidence.successes(at, kind, release))
    <= real_successes(world, servers, wave, release, kind)
  claim servers.sum(at => evidence.failures(at, kind, release))
    <= real_failures(world, servers, wave, release, kind)

  if servers.last() is some(last) {
    counts_are_real(world, wave, last, kind, release)
    totals_are_real(world, servers[..servers.size - 1], wave, release, kind)
  }
}

proof fn was_satisfied(world: World, wave: Int, kind: Int) {
  spec rollout = world.controller.rollout

  require 1 <= wave <= world.controller.past.size, 0 <= kind < rollout.plan.fleet.kinds.size

  spec passing = world.controller.past[wave - 1]
  claim passing.evidence.step == wave
  claim passing.earlier.get(kind) is some(earlier)
    and rollout.is_satisfied(passing.evidence, kind, earlier, passing.absent_old)
}

// Rule 1: a wave that passed had enough successes that its witnesses really served, in that wave
// and on that exact release.
pub proof fn had_enough_successes(world: World, wave: Int, kind: Int) {
  spec rollout = world.controller.rollout

  require 1 <= wave <= world.controller.past.size, 0 <= kind < rollout.plan.fleet.kinds.size

  spec witnesses = rollout.plan.vouching(kind, wave)
  spec needed = rollout.plan.fleet.kinds[kind].evidence
  claim real_successes(world, witnesses, wave, rollout.release, kind) >= needed

  was_satisfied(world, wave, kind)
  totals_are_real(world, witnesses, wave, rollout.release, kind)
}

// Rule 3: shortly before a wave passed, each upgraded server really sent word that it ran the
// release.
pub proof fn was_heard_lately(world: World, wave: Int, server: Int) {
  spec rollout = world.controller.rollout

  require 1 <= wave <= world.controller.past.size
  require 0 <= server < world.servers.size and rollout.plan.wave_of[server] <= wave

  spec passed_at = world.controller.past[wave - 1].at
  claim any sent in world.network.log {
    0 <= passed_at - sent.at <= rollout.plan.fleet.policy.fresh_seconds
      and sent.message is :report(report)
      and report.server == server
      and report.step == wave
      and report.release == rollout.release
  }
}

// No server runs ahead of its wave.
pub proof fn later_waves_are_untouched(world: World) {
  spec plan = world.controller.rollout.plan
  claim every at, server in world.servers {
    plan.wave_of[at] <= world.controller.wave or server.saved.release == plan.fleet.release
  }
}

// Rule 4. It doesn't say that the old server is up.
pub proof fn keeps_an_old_server(world: World, kind: Int) {
  spec fleet = world.controller.rollout.plan.fleet

  require 0 <= kind < fleet.kinds.size and fleet.kinds[kind].evidence > 0

  claim world.controller.wave > 1 or any at in 0..world.servers.size {
    fleet.hosts[at].traffic.has(kind) and world.servers[at].saved.release == fleet.release
  }
}

// But a wave that leaves a kind some old servers doesn't pass unless they really answered it, or
// it's after wave 1 and they're all absent.
pub proof fn old_servers_answered(world: World, wave: Int, kind: Int) {
  spec plan = world.controller.rollout.plan
  spec release = plan.fleet.release

  require 1 <= wave <= world.controller.past.size, 0 <= kind < plan.fleet.kinds.size

  spec unchanged = plan.serving_after(kind, wave)
  spec answered = real_successes(world, unchanged, wave, release, kind)
    + real_failures(world, unchanged, wave, release, kind)
  spec absent_old = world.controller.past[wave - 1].absent_old
  claim answered >= plan.fleet.kinds[kind].evidence
    or every server in unchanged { wave > 1 and absent_old.has(server) }
  claim absent_old.size <= (plan.fleet.policy.max_absent else 0)

  was_satisfied(world, wave, kind)
  totals_are_real(world, unchanged, wave, release, kind)
}

// Rule 9: no server has left the old release unless, shortly before wave 1 began, one of the kind's
// servers outside that wave really sent word that it ran the old release.
pub proof fn old_server_was_heard_first(world: World, kind: Int) {
  spec plan = world.controller.rollout.plan

  require 0 <= kind < plan.fleet.kinds.size and plan.fleet.kinds[kind].evidence > 0
  require any server in world.servers { server.saved.release != plan.fleet.release }

  claim old_server_sent_word(world, kind, world.controller.start_of(1))
}

// The same goes for when wave 1 passed.
pub proof fn old_server_was_heard_again(world: World, kind: Int) {
  spec plan = world.controller.rollout.plan

  require 0 <= kind < plan.fleet.kinds.size and plan.fleet.kinds[kind].evidence > 0
  require world.controller.past.size >= 1

  claim old_server_sent_word(world, kind, world.controller.past[0].at)

  // Wave 1 passed on such a report, and every report on which a wave passed was really sent.
  spec passing = world.controller.past[0]
  prove passing.evidence.step == 1
  prove world.controller.rollout.is_covered(passing.evidence, kind, passing.at)
  prove was_all_sent(passing.evidence, world.network.log, passing.at)
}

spec fn old_server_sent_word(world: World, kind: Int, at: Int) -> Bool {
  plan = world.controller.rollout.plan
  any sent in world.network.log {
    0 <= at - sent.at <= plan.fleet.policy.fresh_seconds
      and sent.message is :report(report)
      and plan.serving_after(kind, 1).has(report.server)
      and report.release == plan.fleet.release
  }
}

// Rule 10: each request that a wave counted when it passed was served after its server had got an
// order that was then no older than twice the patience, plus one poll. A wave that soaked for
// longer than that is covered below.
pub proof fn evidence_was_recent(world: World, wave: Int, server: Int, release: Str) {
  require 1 <= wave <= world.controller.past.size
  require world.controller.rollout.plan.fleet.policy.soak_seconds == 0
    or world.controller.past[wave - 1].recent is none

  spec passing = world.controller.past[wave - 1]
  spec patience = world.controller.rollout.plan.fleet.policy.patience_seconds
  claim every request in reported_by(world, server, passing.evidence, release) {
    request.step != wave or passing.at - request.asked_at <= 2 * patience + 5
  }
}

// The successes that a server had really served on a release during a wave, and reported in time
// for it, after getting an order that was no older than rule 10 allows when the wave passed.
spec fn recent_successes(world: World, wave: Int, server: Int, release: Str, kind: Int) -> Int {
  passing = world.controller.past.get(wave - 1) else return 0
  oldest = passing.at - (2 * world.controller.rollout.plan.fleet.policy.patience_seconds + 5)
  reported_by(world, server, passing.evidence, release).count(request => {
    request.is_of(wave, release, kind) and request.answer is :success and request.asked_at >= oldest
  })
}

// Rule 10, however long the soak: each count of successes on which a wave passed has only requests
// that were that recent.
pub proof fn successes_were_recent(world: World, wave: Int, server: Int, release: Str, kind: Int) {
  require 1 <= wave <= world.controller.past.size

  spec passing = world.controller.past[wave - 1]
  spec counted = passing.recent else passing.evidence
  claim counted.successes(server, kind, release)
    <= recent_successes(world, wave, server, release, kind)

  counts_are_real(world, wave, server, kind, release)
  if passing.recent is none {
    evidence_was_recent(world, wave, server, release)
  } else if counted.reports.get(server) is some(part) and part.release == release {
    spec oldest = passing.at - (2 * world.controller.rollout.plan.fleet.policy.patience_seconds + 5)
    spec latest = passing.evidence.reports[server]
    prove every first: Report {
      if passing.evidence.can_count_from(first, latest, oldest) {
        latest.tally(kind).succeeded - first.tally(kind).succeeded
          <= recent_successes(world, wave, server, release, kind)
      }
    } by {
      if passing.evidence.can_count_from(first, latest, oldest) and not identical(first, latest) {
        prove was_sent(first, world.network.log, passing.at)
        prove world.servers[server].bears_out(first)
        only_recent_are_added(
          world.servers[server].history,
          first.serial,
          latest.serial,
          oldest,
          wave,
          release,
          kind,
        )
      }
    }
  }
}

proof fn only_recent_are_added(
  history: History,
  first: Int,
  last: Int,
  oldest: Int,
  wave: Int,
  release: Str,
  kind: Int,
) {
  require every request in history.saved { request.serial < first or request.asked_at >= oldest }
  decreases history.saved.size

  claim successes(history.saved_by(last), wave, release, kind)
      - successes(history.saved_by(first), wave, release, kind)
    <= history.saved_by(last).count(request => {
      request.is_of(wave, release, kind)
        and request.answer is :success
        and request.asked_at >= oldest
    })

  if history.saved.size > 0 {
    spec shorter = History { ..history, saved: history.saved[..history.saved.size - 1] }
    only_recent_are_added(shorter, first, last, oldest, wave, release, kind)
  }
}

// So a wave's witnesses had enough successes without the older ones.
pub proof fn had_enough_recent_successes(world: World, wave: Int, kind: Int) {
  spec rollout = world.controller.rollout

  require 1 <= wave <= world.controller.past.size, 0 <= kind < rollout.plan.fleet.kinds.size

  spec witnesses = rollout.plan.vouching(kind, wave)
  claim witnesses.sum(at => recent_successes(world, wave, at, rollout.release, kind))
    >= rollout.plan.fleet.kinds[kind].evidence

  spec passing = world.controller.past[wave - 1]
  spec counted = passing.recent else passing.evidence
  prove counted.step == wave
    and rollout.is_all_satisfied(counted, passing.earlier, passing.absent_old)
  prove every at in witnesses {
    counted.successes(at, kind, rollout.release)
      <= recent_successes(world, wave, at, rollout.release, kind)
  } by {
    successes_were_recent(world, wave, at, rollout.release, kind)
  }
}

// Rule 12: a whole soak before a wave passed, each of its servers already ran the new release.
pub proof fn ran_for_the_soak(world: World, wave: Int, server: Int) {
  spec rollout = world.controller.rollout

  require 1 <= wave <= world.controller.past.size
  require 0 <= server < world.servers.size and rollout.plan.wave_of[server] == wave

  spec latest = world.controller.past[wave - 1].at - rollout.plan.fleet.policy.soak_seconds
  claim ran_by(server, rollout.release, world.network.log, latest)

  was_heard_lately(world, wave, server)
}
