// Puts plans, decisions and their reasons into words.
import unicode
import ./fleet { Fleet }
import ./plan { Plan }
import ./planner { Refusal }

fn server_names(fleet: Fleet, servers: [Int]) -> Text {
  servers.map(server => fleet.hosts[server].name).join(", ")
}

fn kind_names(fleet: Fleet, kinds: [Int]) -> Text {
  if kinds.is_empty() { "-" } else { kinds.map(kind => fleet.kinds[kind].name).join(", ") }
}

pub fn describe_plan(plan: Plan) -> Text {
  fleet = plan.fleet
  var rows: List<List<Text>> = [["wave", "servers", "client kinds", "takes the last old server of"]]
  for wave in 1..=plan.last_wave() {
    members = plan.members(wave)
    kinds = fleet.all_kinds().filter(kind => members.any(at => fleet.hosts[at].serves(kind)))
    closed = kinds.filter(kind => plan.unchanged(kind, wave).is_empty())
    rows.push([
      "{wave}",
      server_names(fleet, members),
      if kinds.size == fleet.kinds.size { "all" } else { kind_names(fleet, kinds) },
      kind_names(fleet, closed),
    ])
  }

  unicode.format_table(rows, [])
}

pub fn describe_refusal(fleet: Fleet, refusal: Refusal) -> Text {
  most = Int(fleet.policy.max_wave).with_noun("server", "servers")
  match refusal {
    :no_traffic(kind) => "{fleet.kinds[kind].name} sends no requests, so it can give no evidence"
    :one_server(kind) => "{fleet.kinds[kind].name} has only one server, and needs one to try the "
      + "release and another to keep the old one"
    :no_first_wave => "no wave of at most {most} reaches every required client kind "
      + "and leaves each an old server"
    :search_too_long =>
      "the search for a first wave of at most {most} took too long, " + "though there may be one"
  }
}
