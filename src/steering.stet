// Decides which kinds of traffic are too scarce to wait for, and where to send more of them.
import ./controller { Controller }
import ./evidence { Evidence }
import ./fleet { Fleet, units_in_whole }
import ./gate { Rollout }
import ./messages { Route, Steering }

// Steering aims to have the evidence in a quarter of the patience, which leaves time for crashes.
const haste = 4

const max_percent = 50

// How much of a kind to steer to servers that usually get `rate` requests a minute, or none if
// that's enough for its evidence. `useful` is how many of each `units_in_whole` requests count.
fn percent_wanted(fleet: Fleet, kind: Int, rate: Int, useful: Int) -> Int? {
  if useful == 0 { return max_percent }  // no rate is enough
  wanted = (Int(fleet.kinds[kind].evidence) * 60 * haste * units_in_whole).ceil_div(
    fleet.policy.patience_seconds * useful
  )
  if rate >= wanted { none } else { min((100 * wanted).ceil_div(fleet.rate(kind)), max_percent) }
}

// The wave needs successes, and the unchanged servers need as many requests of any outcome.
fn percent_for(fleet: Fleet, kind: Int, trial: [Int], control: [Int]) -> Int? {
  trial_rate = trial.sum(at => fleet.hosts[at].rate(kind))
  succeeding = units_in_whole - fleet.kinds[kind].usual_failure_percent.units
  for_wave = percent_wanted(fleet, kind, trial_rate, succeeding)
  if control.is_empty() { return for_wave }

  // Both get the same share, so a wave that has over half of the kind could only lose by it.
  if for_wave is not none and 2 * trial_rate <= fleet.rate(kind) { return for_wave }
  percent_wanted(fleet, kind, control.sum(at => fleet.hosts[at].rate(kind)), units_in_whole)
}

fn route_for(rollout: Rollout, evidence: Evidence, kind: Int, now: Int) -> Route? {
  plan = rollout.plan
  fleet = plan.fleet

  // Clients are only sent to servers that are known to be up, and on the right release.
  since = fleet.policy.fresh_since(now)
  trial =
    plan.witnesses(kind, evidence.step).filter(at => evidence.confirms(at, rollout.release, since))
  control =
    plan.unchanged(kind, evidence.step).filter(at => evidence.confirms(at, fleet.release, since))
  if trial.is_empty() { return none }
  Route { percent: try percent_for(fleet, kind, trial, control), trial, control }
}

// A route for each of these required kinds that's scarce.
fn routes(rollout: Rollout, evidence: Evidence, kinds: [Int], now: Int) -> Map<Int, Route> {
  var by_kind = Map<Int, Route>()
  for kind in kinds {
    if route_for(rollout, evidence, kind, now) is some(route) { by_kind[kind] = route }
  }

  by_kind
}

// A kind is steered only until it has passed, so no more of its clients are put at risk than need
// be. With a soak, its evidence could go stale, so it's steered until the whole wave passes.
fn kinds_to_steer(controller: Controller, now: Int) -> List<Int> {
  fleet = controller.rollout.plan.fleet
  if fleet.policy.soak_seconds > 0 { return fleet.required_kinds() }
  review = controller.review(:passing, recent: none, now)
  fleet.required_kinds().filter(kind => review.findings[kind].standing is not :passed | :worse)
}

// What the controller tells the router at each poll.
pub fn steering_from(controller: Controller, now: Int) -> Steering {
  fleet = controller.rollout.plan.fleet
  absent = controller.attendance.absent(fleet.all_servers(), fleet.policy, now)
  if controller.stage is not :rolling { return Steering { issued_at: now, routes: Map(), absent } }
  Steering {
    issued_at: now,
    routes: routes(controller.rollout, controller.evidence, kinds_to_steer(controller, now), now),
    absent,
  }
}
