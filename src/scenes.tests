// Audits scenes: a few fixed fleets, under each mix of weather, flaws and crashes. The rollouts in
// drawn.tests vary the fleet and the policy too.
import ./auditor { audit }
import ./fleet { Fleet, Percent }
import ./network { Weather }
import ./release { Effect, Fault }
import ./samples { fleet_of, world_of }
import ./trouble { Crashes, Outage, Trouble, all_nodes }
import ./world { World }

table Layout | servers: Str {
  pair       | "ab ab"
  rare       | "Ab a a ab a"
  split      | "a a b b"
  chain      | "ab bc ca c b"
}

table Sky | loss: Int | repeats: Int | late: Int {
  calm    | 0         | 0            | 0
  echoing | 0         | 100          | 30
  stormy  | 40        | 40           | 20
  cut_off | 100       | 0            | 0
}

table Flaw | percent: Int | after_seconds: u32 {
  sound    | 0            | 0
  fatal    | 100          | 0
  flaky    | 10           | 0
  slow     | 100          | 40
}

data Scene {
  layout: Layout,
  sky: Sky,
  flaw: Flaw,
  effect: Effect,
  is_crashy: Bool,
  has_bad_installs: Bool,
  outage: (u8, u8, u8?)?,  // which node, when and for how long
  seed: u32,
}

fn percent(whole: Int) -> Percent { Percent.units(100 * whole) }

fn Scene.trouble(self, servers: Fleet) -> Trouble {
  var trouble = Trouble {
    network: Weather {
      loss_percent: percent(@sky.loss),
      repeat_percent: percent(@sky.repeats),
      late_percent: percent(@sky.late),
      max_delay_seconds: 8,
      max_late_seconds: 120,
    },
    crashes: Crashes { per_hour: if @is_crashy { 40 } else { 0 }, max_seconds: 30 },
    failed_install_percent: if @has_bad_installs { 60 } else { 0 },
  }

  if @outage is some((index, at_second, length)) {
    nodes = all_nodes(servers)
    node = nodes[Int(index) % nodes.size]
    seconds: u32? = if length is some(n) {
      u32(n) + 1
    } else if node is :controller {
      500
    } else {
      none
    }

    trouble.outages.push(Outage { node, at_second, seconds })
  }

  trouble
}

fn Scene.world(self) -> World {
  servers = fleet_of(@layout.servers)
  fault = Fault {
    client: "kind1",
    percent: percent(@flaw.percent),
    effect: @effect,
    after_seconds: @flaw.after_seconds,
  }

  world_of(servers, [fault], @trouble(servers), @seed)
}

test "the rules hold, whatever crashes and whatever the network does" (scene: Scene) {
  set_time_limit(120s)
  var world = scene.world()
  outcome = audit(edit world)
  if scene.flaw is :fatal or scene.sky is :cut_off {
    expect outcome != :finished and world.controller.shown_wave() == 1
  }
}

test "a sound release finishes despite lost, late and repeated messages, and crashes" {
  var world = Scene {
    layout: each(Layout.all),
    sky: each(:echoing, :stormy),
    flaw: :sound,
    effect: :error,
    is_crashy: true,
    has_bad_installs: true,
    outage: none,
    seed: u32(each(1..=5)),
  }.world()

  expect audit(edit world) == :finished
}
