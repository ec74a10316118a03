import ./fleet { Kind, Percent }
import ./messages { Report }
import ./plan { Plan }
import ./samples { fleet_of, report_of }

// The first wave is server 0, which gets 60 of the second kind's 660 requests a minute.
fn routes_after(reports: [Report], needed: u32, now: Int = 0, soak: Size = 0) -> Map<Int, Route> {
  var fleet = fleet_of("Ab AB")
  fleet.kinds[1].evidence = needed
  fleet.policy.soak_seconds = soak
  plan = Plan.of(fleet, [1, 2]) else panic("that's safe")
  var controller = Controller.new(Rollout { plan, release: "new" })
  controller.receive(report_of(1, 0, "old", 0))
  expect controller.decide(0) is some(:began(1, []))
  for report in reports { controller.receive(report) }
  steering_from(controller, now).routes
}

fn both_report(succeeded: Size) -> List<Report> {
  [report_of(0, 1, "new", succeeded), report_of(1, 1, "old", succeeded)]
}

test "only a scarce kind is steered, as much as it needs and never over half" {
  expect routes_after(both_report(0), needed: 75).is_empty()
  expect routes_after(both_report(0), needed: 165)
    == Map.of_pairs([(1, Route { percent: 20, trial: [0], control: [1] })])
  expect routes_after(both_report(0), needed: 9000)[1].percent == 50
}

test "steering stops once the kind has passed" {
  expect routes_after(both_report(165), needed: 165).is_empty()
}

test "with a soak, a scarce kind is steered just the same once it has passed" {
  expect routes_after(both_report(165), needed: 165, soak: 1)
    == routes_after(both_report(0), needed: 165)
}

test "nothing is steered to a server that's silent, or lacks the release" {
  expect routes_after([], needed: 165).is_empty()
  expect routes_after([report_of(0, 1, "old", 0)], needed: 165).is_empty()
  expect routes_after(both_report(0), needed: 165, now: 61).is_empty()
}

// Server 0 is in wave 1, and server 1 is unchanged. The patience is 300 seconds.
test "steering makes up the wave's successes and the old requests, as far as half allows" {
  new_rate = each(0, 1, 14, 60, 67, 100, 600)
  old_rate = each(1, 15, 60, 600, 9000)
  needed = each(0, 1, 10, 17, 100)
  usual = each(0, 1, 30, 80, 95, 100)

  var fleet = fleet_of("a a"), evidence = Evidence.new(1)
  fleet.kinds[0].evidence = u32(needed)
  fleet.kinds[0].usual_failure_percent = Percent.units(100 * usual)
  fleet.kinds.push(Kind { name: "other", evidence: 1 })
  for at, rate in [new_rate, old_rate] {
    fleet.hosts[at].traffic = Map.of_pairs([(0, u32(rate)), (1, 600)])
  }

  for report in both_report(0) { evidence.record(report) }
  rollout = Rollout { plan: Plan.of(fleet, [1, 2]) else panic("that's safe"), release: "new" }
  percent = routes(rollout, evidence, fleet.required_kinds(), 0).get(0)?.percent else 0

  // These rates are for 100 minutes, and a quarter of the patience is an 80th of that.
  total = 100 * (new_rate + old_rate)
  to_new = percent * total / 100 + (100 - 2 * percent) * new_rate
  to_old = total - to_new
  expect to_new * (100 - usual) >= 80 * 100 * needed or 2 * to_new >= total
  expect to_old >= 80 * needed or 2 * to_old >= total

  // Nothing is steered without need, and the wave only loses traffic that the old server lacks.
  has_old_requests = 100 * old_rate >= 80 * needed
  if has_old_requests and new_rate * (100 - usual) >= 80 * needed { expect percent == 0 }
  if has_old_requests { expect to_new >= 100 * new_rate }
}
