// All that the nodes say to each other. Any message may be lost, repeated, delayed or reordered.
// Times are seconds on the controller's clock, which the others only hand back or compare.

pub data Tally { succeeded: Size = 0, failed: Size = 0 }

// From the controller to a server: run this release, and report. Each wave is a step, and so are
// the roll call before them and a retreat. Steps only go up, so a server can tell that an order is
// out of date.
pub data Order { step: Int, release: Text, asked_at: Int }

// A request of this client kind crashed a server that ran this release.
pub data Crash { kind: Int, release: Text }

// A server's running totals for one step and one release. They're totals and not increments, so a
// later report replaces an earlier one, and a lost one doesn't matter.
pub data Report {
  server: Size,
  serial: Int,  // goes up with each of this server's reports
  step: Int,
  release: Text,              // what the server really runs, which may not be what it was told to
  asked_at: Int,              // the server was alive at some time after this
  tallies: Map<Int, Tally>,   // by client kind
  crashes: List<Crash> = [],  // from every step, since a wave may pass before one is heard of
}

// Sends `percent` of a kind's requests to the trial servers, and as many to the control servers, if
// there are any. The rest go where they usually do.
pub data Route { percent: Int where 0 <= it <= 50, trial: List<Int>, control: List<Int> }

// From the controller to the router: all the routes, by client kind, and the servers to go around.
// Those are all of the absent ones, old or upgraded.
pub data Steering { issued_at: Int, routes: Map<Int, Route>, absent: List<Int> = [] }

pub type Message = order(server: Int, Order) | report(Report) | steering(Steering)

pub fn Tally.total(self) -> Int { @succeeded + @failed }

pub fn Tally.plus(self, other: Tally) -> Tally {
  Tally { succeeded: @succeeded + other.succeeded, failed: @failed + other.failed }
}

pub fn Report.tally(self, kind: Int) -> Tally { @tallies.get(kind) else Tally {} }

// Whether this report counts just what came between the other two.
pub spec fn Report.is_between(self, first: Report, last: Report) -> Bool {
  every kind: Int {
    @tally(kind).succeeded == last.tally(kind).succeeded - first.tally(kind).succeeded
      and @tally(kind).failed == last.tally(kind).failed - first.tally(kind).failed
  }
}

// Counts only the requests since an earlier report of the same server, step and release.
pub fn Report.after(self, earlier: Report) -> Report {
  claim identical(result, Report { ..self, tallies: result.tallies })
  claim result.is_between(earlier, self)

  var later = self
  for kind, tally in earlier.tallies {
    invariant every other: Int {
      taken = if _rest.has(other) { Tally {} } else { earlier.tally(other) }
      later.tally(other).succeeded == @tally(other).succeeded - taken.succeeded
        and later.tally(other).failed == @tally(other).failed - taken.failed
    }

    edit rest = later.tallies.get_or_insert(kind, Tally {})
    rest.succeeded -= tally.succeeded
    rest.failed -= tally.failed
  }

  later
}
