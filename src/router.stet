// The rules that the router follows. It sends each request to a server that serves its kind.
import random { Rng }
import ./fleet { Fleet }
import ./messages { Route, Steering }

// Routes lapse unless they're renewed, so that a dead controller leaves no traffic steered.
const lease_seconds = 60

// One kind's servers, their rates, and the running total of those.
data Mix { servers: List<Int>, rates: List<Int>, totals: List<Int> }

fn Mix.new(servers: [Int], rates: [Int]) -> Mix {
  var totals = List<Int>()
  for rate in rates { totals.push((totals.last() else 0) + rate) }
  Mix { servers, rates, totals }
}

// Shares the absent servers' traffic among the others. It's none if the usual mix stands.
fn Mix.without(self, absent: Set<Int>) -> Mix? {
  var servers = List<Int>(), rates = List<Int>()
  for at, server in @servers {
    if absent.has(server) { continue }
    servers.push(server)
    rates.push(@rates[at])
  }

  if servers.is_empty() or servers.size == @servers.size { return none }
  Mix.new(servers, if rates.all(rate => rate == 0) { List.filled(servers.size, 1) } else { rates })
}

pub type Router {
  mixes: List<Mix>,
  issued_at: Int = -1,  // on disk, so that old routes can't come back after a crash
  routes: Map<Int, Route> = Map(),
  detours: Map<Int, Mix> = Map(),  // for each kind that has an absent server to go around
  lapses_at: Int = 0,
}

pub fn Router.new(fleet: Fleet) -> Router {
  Router {
    mixes: fleet.all_kinds().map(kind => {
      servers = fleet.servers_of(kind)
      Mix.new(servers, servers.map(server => fleet.hosts[server].rate(kind)))
    }),
  }
}

pub fn Router.obey(edit self, steering: Steering, now: Int) {
  if steering.issued_at <= @issued_at { return }
  @issued_at = steering.issued_at
  @routes = steering.routes
  @lapses_at = now + lease_seconds

  @detours.clear()
  if steering.absent.is_empty() { return }
  absent = Set.of(steering.absent)
  for kind, mix in @mixes {
    if mix.without(absent) is some(detour) { @detours[kind] = detour }
  }
}

pub fn Router.crash(edit self) {
  @routes.clear()
  @detours.clear()
}

fn Router.steer(self, kind: Int, now: Int, edit rng: Rng) -> Int? {
  if now >= @lapses_at { return none }
  route = try @routes.get(kind)
  draw = rng.below(100)
  if draw < route.percent { return rng.choice(route.trial) }
  if draw < 2 * route.percent { rng.choice(route.control) } else { none }
}

pub fn Router.route(self, kind: Int, now: Int, edit rng: Rng) -> Int {
  if @steer(kind, now, edit rng) is some(server) { return server }
  mix = if now < @lapses_at and @detours.get(kind) is some(detour) { detour } else { @mixes[kind] }
  draw = rng.below(mix.totals.last() else panic("a kind that sends requests has a server"))
  mix.servers[mix.totals.partition_point(total => total <= draw)]
}
