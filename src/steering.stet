// Decides which kinds of traffic are too scarce to wait for, and where to send more of them.
import ./evidence { Evidence }
import ./fleet { Fleet }
import ./gate { Rollout }
import ./messages { Route }

// Steering aims to have the evidence in a quarter of the patience, which leaves time for crashes.
const haste = 4

// The requests a minute that the wave needs from a kind. The unchanged servers need as many.
fn wanted_rate(fleet: Fleet, kind: Int) -> Int {
  (Int(fleet.kinds[kind].evidence) * 60 * haste).ceil_div(fleet.policy.patience_seconds)
}

fn route_for(rollout: Rollout, evidence: Evidence, kind: Int, now: Int) -> Route? {
  plan = rollout.plan
  fleet = plan.fleet
  wanted = wanted_rate(fleet, kind)

  // Clients are only sent to servers that are known to be up, and on the right release.
  since = now - fleet.policy.fresh_seconds
  trial =
    plan.witnesses(kind, evidence.step).filter(at => evidence.confirms(at, rollout.release, since))
  control =
    plan.unchanged(kind, evidence.step).filter(at => evidence.confirms(at, fleet.release, since))
  is_scarce = [trial, control].any(group => {
    not group.is_empty() and group.sum(at => fleet.hosts[at].rate(kind)) < wanted
  })

  if trial.is_empty() or not is_scarce { return none }
  Route { percent: min((100 * wanted).ceil_div(fleet.rate(kind)), 50), trial, control }
}

// A route for each of these required kinds that's scarce.
pub fn routes(rollout: Rollout, evidence: Evidence, kinds: [Int], now: Int) -> Map<Int, Route> {
  var by_kind = Map<Int, Route>()
  for kind in kinds {
    if route_for(rollout, evidence, kind, now) is some(route) { by_kind[kind] = route }
  }

  by_kind
}
