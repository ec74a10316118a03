// The rules that the router follows. It sends each request to a server that serves its kind.
import random { Rng }
import ./fleet { Fleet }

// One kind's servers, and the running total of their usual rates.
data Mix { servers: List<Int>, totals: List<Int> }

pub type Router { mixes: List<Mix> }

pub fn Router.new(fleet: Fleet) -> Router {
  Router {
    mixes: fleet.all_kinds().map(kind => {
      var mix = Mix { servers: fleet.servers_of(kind), totals: [] }, total = 0
      for server in mix.servers {
        total += fleet.hosts[server].rate(kind)
        mix.totals.push(total)
      }

      mix
    }),
  }
}

pub fn Router.route(self, kind: Int, edit rng: Rng) -> Int {
  mix = @mixes[kind]
  draw = rng.below(mix.totals.last() else panic("a kind that sends requests has a server"))
  mix.servers[mix.totals.partition_point(total => total <= draw)]
}
