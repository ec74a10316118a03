// What the controller has heard during one step: the latest report from each server, and in a wave
// that soaks, enough earlier ones to tell which requests are recent.
import ./messages { Report, Tally }

pub type Evidence {
  pub readonly step: Int,
  pub readonly reports: Map<Int, Report>,
  pub readonly replaced: Map<Int, Deque<Report>>,  // each server's earlier reports, oldest first
  pub readonly since: Int? = none,  // the cutoff, if the requests before one have been left out
  keeps_seconds: Int,  // how far back those go
}
  claim every server, report in @reports { report.server == server and report.step == @step }
  claim every server, kept in @replaced {
    every report in kept {
      report.server == server
        and report.step == @step
        and @reports.get(server) is some(latest)
        and report.serial < latest.serial
    }
  }

pub fn Evidence.new(step: Int, keeps_seconds: Int = 0) -> Evidence {
  claim result.step == step and result.reports.is_empty() and result.replaced.is_empty()

  Evidence { step, reports: Map(), replaced: Map(), keeps_seconds }
}

// Whether this report, or a later one from its server, is already in.
pub spec fn Evidence.has_seen(self, report: Report) -> Bool {
  @reports.get(report.server) is some(held) and held.serial >= report.serial
}

pub spec fn Evidence.has_seen_all(self, other: Evidence) -> Bool {
  every _, report in other.reports { @has_seen(report) }
}

pub spec fn Evidence.holds(self, report: Report) -> Bool {
  identical(@reports.get(report.server), report)
    or (@replaced.get(report.server) is some(kept) and any its in kept { identical(its, report) })
}

pub spec fn Evidence.keeps_only_from(self, before: Evidence) -> Bool {
  every _, kept in @replaced {
    every report in kept { before.holds(report) }
  }
}

pub fn Evidence.record(edit self, report: Report) {
  // A report that has been seen stays seen, and changes nothing when it comes again.
  claim if report.step == @step { @has_seen(report) }
  claim every other: Report {
    if (old self).has_seen(other) { @has_seen(other) }
  }

  claim if (old self).has_seen(report) or report.step != @step { identical(self, old self) }

  // Any other report takes the place of its server's last one, and isn't added to it.
  claim if not (old self).has_seen(report) and report.step == @step {
    identical(@reports[report.server], report)
  }

  claim every other: Int {
    other == report.server or identical(@reports.get(other), (old @reports).get(other))
  }

  claim @step == old @step
  claim @keeps_only_from(old self)

  if report.step != @step { return }
  if @reports.get(report.server) is some(held) {
    if held.serial >= report.serial { return }
    if @keeps_seconds > 0 {
      edit kept = @replaced.get_or_insert(report.server, Deque())
      kept.push_back(held)
      while kept.first() is some(first) and report.asked_at - first.asked_at > @keeps_seconds {
        kept.pop_front()
      }
    }
  }

  @reports[report.server] = report
}

// Whether the requests between these reports are all from `since` or later, and on one release.
pub spec fn Evidence.can_count_from(self, first: Report, latest: Report, since: Int) -> Bool {
  identical(first, latest)
    or (@holds(first)
      and first.server == latest.server
      and first.release == latest.release
      and first.asked_at >= since)
}

pub spec fn Evidence.is_recent_part_of(self, whole: Evidence, since: Int) -> Bool {
  @step == whole.step and every server, part in @reports {
    whole.reports.get(server) is some(latest)
      and part.release == latest.release
      and any first: Report {
        whole.can_count_from(first, latest, since) and part.is_between(first, latest)
      }
  }
}

// The earliest report after which all of this one's requests are known to be from `since` or later.
// If there's no other, it's this one, which leaves no requests.
fn Evidence.starting_point(self, latest: Report, since: Int) -> read Report {
  claim @can_count_from(result, latest, since)

  if @replaced.get(latest.server) is some(kept) {
    for report in kept {
      if report.asked_at >= since and report.release == latest.release { return report }
    }
  }

  latest
}

// The same reports, less any request that may be from before this second.
pub fn Evidence.counted_from(self, since: Int) -> Evidence {
  claim result.is_recent_part_of(self, since) and result.since == since

  var recent = Evidence.new(@step)
  recent.since = since
  for server, report in @reports {
    recent.reports[server] = report.after(@starting_point(report, since))
  }

  recent
}

// What a server has reported on this exact release. Silence is nothing at all.
pub spec fn Evidence.successes(self, server: Int, kind: Int, release: Str) -> Int {
  if @reports.get(server) is some(report)
      and report.release == release
      and report.tallies.get(kind) is some(tally) {
    tally.succeeded
  } else {
    0
  }
}

pub spec fn Evidence.failures(self, server: Int, kind: Int, release: Str) -> Int {
  if @reports.get(server) is some(report)
      and report.release == release
      and report.tallies.get(kind) is some(tally) {
    tally.failed
  } else {
    0
  }
}

pub fn Evidence.tally(self, servers: [Int], kind: Int, release: Str) -> Tally {
  claim result.succeeded == servers.sum(server => @successes(server, kind, release))
  claim result.failed == servers.sum(server => @failures(server, kind, release))

  var total = Tally {}
  for at, server in servers {
    invariant total.succeeded == servers[..at].sum(each => @successes(each, kind, release))
    invariant total.failed == servers[..at].sum(each => @failures(each, kind, release))

    if @reports.get(server) is some(report) and report.release == release {
      total.succeeded += report.tally(kind).succeeded
      total.failed += report.tally(kind).failed
    }
  }

  total
}

// Whether the server has said, at any time in this step, that it runs this release.
pub fn Evidence.runs(self, server: Int, release: Str) -> Bool {
  @reports.get(server) is some(report) and report.release == release
}

// Whether the server has answered an order from `since` or later, and runs this release.
pub fn Evidence.confirms(self, server: Int, release: Str, since: Int) -> Bool {
  @reports.get(server) is some(report) and report.release == release and report.asked_at >= since
}
