// Writes fleet files for the tests that run main. It has its own types, and not the program's, so
// that it can leave a field out or give it a value that has to be refused.
import json { Json }

// A field that's none is left out of the file.
pub data Policy is Json {
  max_wave: Int = 1,
  tolerance_percent: Int? = none,
  patience_seconds: Int? = none,
  fresh_seconds: Int? = none,
  max_absent: Int? = none,
  soak_seconds: Int? = none,
}

pub data Client is Json { name: Text, evidence: Int, usual_failure_percent: Int? = none }

data Server is Json { name: Text, traffic: Map<Text, Int> }
data File is Json { release: Text, policy: Policy, clients: List<Client>, servers: List<Server> }

// The servers are named a, b, c and so on. Each has a row of `rates`, with its requests a minute
// from each client in turn. If the row stops short, the server can't serve the other clients.
pub fn fleet_file(
  policy: Policy,
  clients: [Client],
  rates: [List<Int>],
  release: Str = "4.1",
) -> Text {
  var servers = List<Server>()
  for at, row in rates {
    var traffic = Map<Text, Int>()
    for kind, rate in row { traffic[clients[kind].name] = rate }
    servers.push(Server { name: "{Char('a' + u8(at))}", traffic })
  }

  json.encode(File { release, policy, clients, servers })
}

pub const web = Client { name: "web", evidence: 10 }
pub const bot = Client { name: "bot", evidence: 0 }

// It tolerates any failure rate, and soon gives up.
pub const brisk = Policy { tolerance_percent: 100, patience_seconds: 60, fresh_seconds: 20 }

// Every server gets so many requests from each client that it has its evidence within a second.
pub fn busy_fleet(servers: Size, policy: Policy = brisk, clients: [Client] = [web]) -> Text {
  fleet_file(policy, clients, List.filled(servers, List.filled(clients.size, 6000)))
}
