// When the controller last knew each server to be alive, from its reports of any step. For what a
// server has said of its release and its requests in the current step, ask the Evidence.
import ./fleet { Policy }
import ./messages { Report }

pub type Attendance { pub readonly asked_at: Map<Int, Int> }

pub fn Attendance.new() -> Attendance {
  claim result.asked_at.is_empty()

  Attendance { asked_at: Map() }
}

pub fn Attendance.record(edit self, report: Report) {
  claim @asked_at.get(report.server)
    == max(report.asked_at, (old @asked_at).get(report.server) else report.asked_at)
  claim every other: Int {
    other == report.server or @asked_at.get(other) == (old @asked_at).get(other)
  }

  edit latest = @asked_at.get_or_insert(report.server, report.asked_at)
  latest = max(latest, report.asked_at)
}

// Whether the server has answered an order from `since` or later, with or without `max_absent`.
pub fn Attendance.has_heard(self, server: Int, since: Int) -> Bool {
  @asked_at.get(server) is some(asked_at) and asked_at >= since
}

// Without `max_absent`, nobody counts as absent.
pub spec fn Attendance.lacks(self, server: Int, policy: Policy, now: Int) -> Bool {
  policy.max_absent is not none
    and not (@asked_at.get(server) is some(asked_at) and now - asked_at <= policy.fresh_seconds)
}

pub fn Attendance.absent(self, servers: [Int], policy: Policy, now: Int) -> List<Int> {
  claim result == servers.filter(server => @lacks(server, policy, now))

  if policy.max_absent is none { return [] }
  since = policy.fresh_since(now)
  servers.filter(server => not @has_heard(server, since))
}
