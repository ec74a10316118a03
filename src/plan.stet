// Which servers take the release in which wave. Waves are numbered from 1.
import ./fleet { Fleet }

pub type Plan {
  pub readonly fleet: Fleet,
  pub readonly wave_of: List<Int>,
  servers_of: List<List<Int>>,  // for each kind, since every poll asks for them
}
  claim @wave_of.size == @fleet.hosts.size
  claim every wave in @wave_of { wave >= 1 }
  claim every kind, servers in @servers_of { servers == @fleet.serving(kind) }

  // The first wave starts with no evidence, so it leaves every required kind an old server.
  claim every kind in 0..@fleet.kinds.size {
    if @fleet.kinds[kind].evidence > 0 {
      any server in 0..@wave_of.size {
        @fleet.hosts[server].traffic.has(kind) and @wave_of[server] > 1
      }
    }
  }

// Returns none if the first wave would take a required kind's last old server.
pub fn Plan.of(fleet: Fleet, wave_of: [Int]) -> Plan? {
  require wave_of.size == fleet.hosts.size, every wave in wave_of { wave >= 1 }

  claim if result is some(plan) { identical(plan.fleet, fleet) and plan.wave_of == wave_of }

  is_safe = every kind in 0..fleet.kinds.size {
    not fleet.kinds[kind].is_required()
      or any server in 0..wave_of.size { fleet.hosts[server].serves(kind) and wave_of[server] > 1 }
  }

  if not is_safe { return none }
  Plan {
    fleet,
    wave_of,
    servers_of: List.filled_by(fleet.kinds.size, kind => fleet.servers_of(kind)),
  }
}

// Whether the two plans have the same servers in each wave up to this one.
pub spec fn Plan.agrees_with(self, other: Plan, wave: Int) -> Bool {
  identical(@fleet, other.fleet)
    and @wave_of.size == other.wave_of.size
    and every server, its in @wave_of { min(its, wave + 1) == min(other.wave_of[server], wave + 1) }
}

// Keeps the earlier waves, and gives this one to `members`. The other old servers are put down for
// the next wave, until that's picked in turn.
pub fn Plan.with_wave(self, wave: Int, members: [Int]) -> Plan {
  require wave >= 1

  claim result.agrees_with(self, wave - 1)
  claim every server, its in result.wave_of { its != wave or members.has(server) }

  taken = Set.of(members)
  wave_of = List.filled_by(@wave_of.size, server => {
    if @wave_of[server] < wave {
      @wave_of[server]
    } else if taken.has(server) {
      wave
    } else {
      wave + 1
    }
  })

  Plan.of(@fleet, wave_of) else panic("the first wave only takes servers that can be spared")
}

pub fn Plan.last_wave(self) -> Int { @wave_of.max() else 0 }

pub fn Plan.members(self, wave: Int) -> List<Int> {
  @fleet.all_servers().filter(server => @wave_of[server] == wave)
}

// Whether this server has been told to run the new release, once `wave` has begun.
pub fn Plan.is_upgraded(self, server: Int, wave: Int) -> Bool { @wave_of[server] <= wave }

pub spec fn Plan.left_after(self, wave: Int) -> List<Int> {
  range_list(0, @wave_of.size).filter(at => @wave_of.get(at) is some(its) and its > wave)
}

// The servers that neither this wave nor an earlier one takes.
pub fn Plan.old_servers(self, wave: Int) -> List<Int> {
  claim result == @left_after(wave)

  @fleet.all_servers().filter(server => not @is_upgraded(server, wave))
}

pub spec fn Plan.serving_in(self, kind: Int, wave: Int) -> List<Int> {
  @fleet.serving(kind).filter(at => @wave_of.get(at) is some(its) and its == wave)
}

pub spec fn Plan.serving_up_to(self, kind: Int, wave: Int) -> List<Int> {
  @fleet.serving(kind).filter(at => @wave_of.get(at) is some(its) and its <= wave)
}

pub spec fn Plan.serving_after(self, kind: Int, wave: Int) -> List<Int> {
  @fleet.serving(kind).filter(at => @wave_of.get(at) is some(its) and its > wave)
}

pub spec fn Plan.vouching(self, kind: Int, wave: Int) -> List<Int> {
  if @serving_in(kind, wave).size > 0 {
    @serving_in(kind, wave)
  } else {
    @serving_up_to(kind, wave)
  }
}

pub fn Plan.upgraded(self, kind: Int, wave: Int) -> List<Int> {
  claim result == @serving_up_to(kind, wave)

  @servers_of[kind].filter(server => @is_upgraded(server, wave))
}

pub fn Plan.unchanged(self, kind: Int, wave: Int) -> List<Int> {
  claim result == @serving_after(kind, wave)

  @servers_of[kind].filter(server => not @is_upgraded(server, wave))
}

// The servers whose successes count as a kind's evidence. Those are the wave's own, so that earlier
// waves can't vouch for it, unless none of them serves the kind.
pub fn Plan.witnesses(self, kind: Int, wave: Int) -> List<Int> {
  claim result == @vouching(kind, wave)

  own = @servers_of[kind].filter(server => @wave_of[server] == wave)
  if own.is_empty() { @upgraded(kind, wave) } else { own }
}

// Picking the later waves again leaves an earlier one its trial and control servers.
pub proof fn groups_agree(plan: Plan, other: Plan, last: Int, kind: Int, wave: Int) {
  require plan.agrees_with(other, last), wave <= last

  claim plan.serving_in(kind, wave) == other.serving_in(kind, wave)
  claim plan.serving_up_to(kind, wave) == other.serving_up_to(kind, wave)
  claim plan.serving_after(kind, wave) == other.serving_after(kind, wave)

  // Each group is a filter of the same servers, by a test on which the two plans agree.
  spec servers = plan.fleet.serving(kind)
  filter_same(
    servers,
    at => plan.wave_of.get(at) is some(its) and its == wave,
    at => other.wave_of.get(at) is some(its) and its == wave,
  )
  filter_same(
    servers,
    at => plan.wave_of.get(at) is some(its) and its <= wave,
    at => other.wave_of.get(at) is some(its) and its <= wave,
  )
  filter_same(
    servers,
    at => plan.wave_of.get(at) is some(its) and its > wave,
    at => other.wave_of.get(at) is some(its) and its > wave,
  )
}
