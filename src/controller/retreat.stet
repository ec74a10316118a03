// A retreat takes back every wave, and lasts until each upgraded server has confirmed it.
part of controller

fn Controller.is_harmed(self, review: Review) -> Bool {
  not @crashes.is_empty() or review.shows_harm()
}

// Carries out a decision to retreat, and returns it.
fn Controller.retreat(edit self, take decision: Decision) -> Decision {
  require @stage is :rolling | :waiting

  @stage = :retreating
  @evidence = Evidence.new(@wave + 1)
  decision
}

pub spec fn Controller.is_straggler(self, server: Int) -> Bool {
  @rollout.plan.wave_of.get(server) is some(wave)
    and wave <= @wave
    and not (@evidence.reports.get(server) is some(report)
      and report.release == @rollout.plan.fleet.release)
}

// During a retreat, the servers that may still have the new release. A report of any age clears
// one, since a server that has seen the retreat's step obeys no earlier order.
pub fn Controller.stragglers(self) -> List<Int> {
  claim every server: Int {
    if @is_straggler(server) { result.has(server) }
  }

  plan = @rollout.plan
  plan.fleet.all_servers().filter(server => {
    plan.is_upgraded(server, @wave) and not @evidence.confirms(server, plan.fleet.release, 0)
  })
}
