import ./samples { fleet_of }

fn outage_of(node: Str) -> Outage {
  source = `{"outages": [{"node": "NODE", "at_second": 3}]}`.replace("NODE", node)
  Trouble.parse(source, fleet_of("a a")).outages[0]
}

test "an outage names a node, and only the controller has to come back" {
  expect outage_of("server1") == Outage { node: :server(1), at_second: 3, seconds: none }
  expect outage_of("router").node == :router
  expect outage_of(each("controller", "server2")) fails Invalid { .. }
}
