import ./attendance { Attendance }
import ./messages { Report, Tally }
import ./plan { Plan }
import ./samples { fleet_of, report_of }

// The first wave is server 0, which gets 60 of the second kind's 660 requests a minute.
fn routes_after(reports: [Report], needed: u32, now: Int = 0) -> Map<Int, Route> {
  var fleet = fleet_of("Ab AB"), evidence = Evidence.new(1)
  fleet.kinds[1].evidence = needed
  for report in reports { evidence.record(report) }
  rollout = Rollout { plan: Plan.of(fleet, [1, 2]) else panic("that's safe"), release: "new" }
  review = rollout.review(evidence, [Tally {}, Tally {}], [], Attendance.new(), now)
  routes(rollout, evidence, review, now)
}

fn both_report(succeeded: Size) -> List<Report> {
  [report_of(0, 1, "new", succeeded), report_of(1, 1, "old", succeeded)]
}

test "only a scarce kind is steered, as much as it needs and never over half" {
  expect routes_after(both_report(0), needed: 75).is_empty()
  expect routes_after(both_report(0), needed: 165)
    == Map.of_pairs([(1, Route { percent: 20, trial: [0], control: [1] })])
  expect routes_after(both_report(0), needed: 9000)[1].percent == 50
}

test "steering stops once the kind has passed" {
  expect routes_after(both_report(165), needed: 165).is_empty()
}

test "nothing is steered to a server that's silent, or lacks the release" {
  expect routes_after([], needed: 165).is_empty()
  expect routes_after([report_of(0, 1, "old", 0)], needed: 165).is_empty()
  expect routes_after(both_report(0), needed: 165, now: 61).is_empty()
}
