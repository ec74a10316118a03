import ./controller { Controller }
import ./messages { Report }
import ./plan { Plan }
import ./samples { fleet_of, report_of }

// The first wave is server 0, which gets 60 of the second kind's 660 requests a minute.
fn routes_after(reports: [Report], needed: u32, now: Int = 0, soak: Size = 0) -> Map<Int, Route> {
  var fleet = fleet_of("Ab AB")
  fleet.kinds[1].evidence = needed
  fleet.policy.soak_seconds = soak
  plan = Plan.of(fleet, [1, 2]) else panic("that's safe")
  var controller = Controller.new(Rollout { plan, release: "new" })
  controller.receive(report_of(1, 0, "old", 0))
  expect controller.decide(0) is some(:began(1, []))
  for report in reports { controller.receive(report) }
  controller.steering(now).routes
}

fn both_report(succeeded: Size) -> List<Report> {
  [report_of(0, 1, "new", succeeded), report_of(1, 1, "old", succeeded)]
}

test "only a scarce kind is steered, as much as it needs and never over half" {
  expect routes_after(both_report(0), needed: 75).is_empty()
  expect routes_after(both_report(0), needed: 165)
    == Map.of_pairs([(1, Route { percent: 20, trial: [0], control: [1] })])
  expect routes_after(both_report(0), needed: 9000)[1].percent == 50
}

test "steering stops once the kind has passed" {
  expect routes_after(both_report(165), needed: 165).is_empty()
}

test "with a soak, a scarce kind is steered just the same once it has passed" {
  expect routes_after(both_report(165), needed: 165, soak: 1)
    == routes_after(both_report(0), needed: 165)
}

test "nothing is steered to a server that's silent, or lacks the release" {
  expect routes_after([], needed: 165).is_empty()
  expect routes_after([report_of(0, 1, "old", 0)], needed: 165).is_empty()
  expect routes_after(both_report(0), needed: 165, now: 61).is_empty()
}
