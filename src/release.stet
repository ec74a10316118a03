// A made-up release. Only the simulation sees its faults: the controller is told just its name.
import json { Json }
import random { Rng }
import ./chance { happens }
import ./fleet { Fleet, Invalid, Name, Percent }

pub type Effect = error | crash

pub data Fault is Json {
  client: Name,
  percent: Percent,
  effect: Effect = :error,
  after_seconds: u32 = 0,  // how long a server runs the release before this starts
}

data ReleaseFile is Json { name: Name, faults: List<Fault> = [] }

// `faults` has a list for each client kind.
pub data Release { name: Name, faults: List<List<Fault>> }

pub fn Release.of(fleet: Fleet, name: Name, faults: [Fault]) -> Release {
  if name == fleet.release { fail Invalid { message: "the fleet already runs {name}" } }
  var by_kind = List.filled(fleet.kinds.size, List<Fault>())
  for fault in faults { by_kind[fleet.kind_named(fault.client)].push(fault) }
  Release { name, faults: by_kind }
}

pub fn Release.parse(source: [u8], fleet: Fleet) -> Release {
  file = json.decode_strict<ReleaseFile>(source)
  Release.of(fleet, file.name, file.faults)
}

// What goes wrong with one request, on a server that installed the release `age` seconds ago.
pub fn Release.strike(self, kind: Int, age: Int, edit rng: Rng) -> Effect? {
  var worst: Effect? = none
  for fault in @faults[kind] {
    is_hit = age >= fault.after_seconds and happens(edit rng, fault.percent)
    if is_hit and worst is not some(:crash) { worst = fault.effect }
  }

  worst
}
