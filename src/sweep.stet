// Runs one rollout with many seeds, to show how often it ends in each way.
import ./plan { Plan }
import ./release { Release }
import ./trouble { Trouble }
import ./world { Outcome, World }

// The runs that ended the same way, in the same wave.
pub data Group { outcome: Outcome, wave: Int, first_seed: Int, seconds: List<Int> }

pub fn sweep(plan: Plan, release: Release, trouble: Trouble, runs: Int) -> List<Group> {
  var groups = Map<(Outcome, Int), Group>()
  for seed in 1..=runs {
    var world = World.new(plan, release, trouble, seed)
    outcome = world.run()
    wave = world.controller.shown_wave()
    edit group =
      groups.get_or_insert((outcome, wave), Group { outcome, wave, first_seed: seed, seconds: [] })
    group.seconds.push(world.ended_at())
  }

  groups.values().sorted_by(group => (group.outcome.name, group.wave))
}
