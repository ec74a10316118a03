// The rules of NOTES.md, proved of the whole simulation at any moment. They follow from the claims
// on World, and are about what the servers really run and serve.
import ./world { World }

// No server runs ahead of its wave.
pub proof fn later_waves_are_untouched(world: World) {
  spec plan = world.controller.rollout.plan
  claim every at, server in world.servers {
    plan.wave_of[at] <= world.controller.wave or server.saved.release == plan.fleet.release
  }
}

// Rule 4. It doesn't say that the old server is up.
pub proof fn keeps_an_old_server(world: World, kind: Int) {
  spec fleet = world.controller.rollout.plan.fleet

  require 0 <= kind < fleet.kinds.size and fleet.kinds[kind].evidence > 0

  claim world.controller.wave > 1 or any at in 0..world.servers.size {
    fleet.hosts[at].traffic.has(kind) and world.servers[at].saved.release == fleet.release
  }
}
