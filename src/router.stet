// The rules that the router follows. It sends each request to a server that serves its kind.
import random { Rng }
import ./fleet { Fleet }
import ./messages { Route, Steering }

// Routes lapse unless they're renewed, so that a dead controller leaves no traffic steered.
const lease_seconds = 60

// One kind's servers, and the running total of their usual rates.
data Mix { servers: List<Int>, totals: List<Int> }

pub type Router {
  mixes: List<Mix>,
  issued_at: Int = -1,  // on disk, so that old routes can't come back after a crash
  routes: Map<Int, Route> = Map(),
  lapses_at: Int = 0,
}

pub fn Router.new(fleet: Fleet) -> Router {
  Router {
    mixes: fleet.all_kinds().map(kind => {
      var mix = Mix { servers: fleet.servers_of(kind), totals: [] }, total = 0
      for server in mix.servers {
        total += fleet.hosts[server].rate(kind)
        mix.totals.push(total)
      }

      mix
    }),
  }
}

pub fn Router.obey(edit self, steering: Steering, now: Int) {
  if steering.issued_at <= @issued_at { return }
  @issued_at = steering.issued_at
  @routes = steering.routes
  @lapses_at = now + lease_seconds
}

pub fn Router.crash(edit self) { @routes.clear() }

fn Router.steer(self, kind: Int, now: Int, edit rng: Rng) -> Int? {
  if now >= @lapses_at { return none }
  route = try @routes.get(kind)
  draw = rng.below(100)
  if draw < route.percent { return rng.choice(route.trial) }
  if draw < 2 * route.percent { rng.choice(route.control) } else { none }
}

pub fn Router.route(self, kind: Int, now: Int, edit rng: Rng) -> Int {
  if @steer(kind, now, edit rng) is some(server) { return server }
  mix = @mixes[kind]
  draw = rng.below(mix.totals.last() else panic("a kind that sends requests has a server"))
  mix.servers[mix.totals.partition_point(total => total <= draw)]
}
