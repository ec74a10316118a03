// What goes wrong around a rollout, apart from the release itself.
import json { Json }
import ./fleet { Fleet, Invalid, Name, Percent, Positive }
import ./network { Weather }

pub type Node = controller | router | server(Int)

// These strike every node at random.
pub data Crashes is Json {
  per_hour: u32 where it <= 3600 = 0,  // the simulation moves a second at a time
  max_seconds: Positive = 60,
}

// A node that has no `seconds` never comes back.
pub data Outage { node: Node, at_second: u32, seconds: Positive? }

pub data Trouble {
  network: Weather = Weather {},
  crashes: Crashes = Crashes {},
  outages: List<Outage> = [],
  failed_install_percent: Percent = 0,
}

data OutageEntry is Json { node: Name, at_second: u32, seconds: Positive? }

data TroubleFile is Json {
  network: Weather = Weather {},
  crashes: Crashes = Crashes {},
  outages: List<OutageEntry> = [],
  failed_install_percent: Percent = 0,
}

pub fn all_nodes(fleet: Fleet) -> List<Node> {
  [Node.controller, Node.router][..] + fleet.all_servers().map(server => Node.server(server))
}

pub fn Node.label(self, fleet: Fleet) -> Text {
  match self {
    :controller => "controller"
    :router => "router"
    :server(server) => fleet.hosts[server].name
  }
}

fn OutageEntry.resolve(self, fleet: Fleet) -> Outage {
  [node] = all_nodes(fleet).filter(node => node.label(fleet) == @node)
    else fail Invalid { message: "an outage has to name exactly one node, and {@node} doesn't" }
  if node is :controller and @seconds is none {
    fail Invalid { message: "the controller has to come back, so its outage needs seconds" }
  }

  Outage { node, at_second: @at_second, seconds: @seconds }
}

pub fn Trouble.parse(source: [u8], fleet: Fleet) -> Trouble {
  file = json.decode_strict<TroubleFile>(source)
  Trouble {
    network: file.network,
    crashes: file.crashes,
    outages: file.outages.map(entry => entry.resolve(fleet)),
    failed_install_percent: file.failed_install_percent,
  }
}
