// The burns of one flight, each at its exact moment.
import ./space
import ./tour { Tour }

// The puffs at one moment, added up, so that one can be taken back by its opposite.
pub data Burn { x: Int = 0, y: Int = 0 }

pub fn Burn.puffs(self) -> Int { @x.abs() + @y.abs() }

// Each burn is kept under its tick.
pub type Plan { pub readonly burns: Map<Int, Burn> = Map() }
  // A burn that comes to nothing leaves the plan.
  claim every _, burn in @burns { burn != Burn {} }

pub fn Plan.new() -> Plan { Plan {} }

// At a tick that has no burn, this is one of no puffs.
pub fn Plan.burn_at(self, tick: Int) -> Burn { @burns.get(tick) else Burn {} }

// Returns the ticks that have a burn, in order.
pub fn Plan.ticks(self) -> List<Int> { @burns.keys().sorted() }

// Returns the tick of the latest burn before `now`.
pub fn Plan.tick_before(self, now: Int) -> Int? { @burns.keys().filter(tick => tick < now).max() }

// Returns the tick of the earliest burn after `now`.
pub fn Plan.tick_after(self, now: Int) -> Int? { @burns.keys().filter(tick => tick > now).min() }

pub spec fn Plan.total_puffs(self) -> Int {
  @burns.values().sum(burn => burn.x.abs() + burn.y.abs())
}

// Says that it has no more puffs than the tour allows, and no burn outside the tour's days.
pub spec fn Plan.fits(self, tour: Tour) -> Bool {
  @total_puffs() <= tour.puffs
    and every tick, _ in @burns { 0 <= tick < tour.days * space.ticks_per_day }
}

// The order in which the burns were made doesn't matter.
pub proof fn same_burns_same_plan(one: Plan, other: Plan) {
  require every at: Int { one.burn_at(at) == other.burn_at(at) }
  claim one == other and one.total_puffs() == other.total_puffs()

  permutation_of_equal_maps(one.burns, other.burns)
}

pub fn Plan.puffs(self) -> Int {
  claim result == @total_puffs()

  @burns.values().sum(burn => burn.puffs())
}

pub fn Plan.is_allowed_on(self, tour: Tour) -> Bool {
  claim result == @fits(tour)

  @puffs() <= tour.puffs and @burns.all((tick, _) => 0 <= tick < tour.last_tick())
}

pub fn Plan.set(edit self, tick: Int, burn: Burn) {
  claim every at: Int {
    @burn_at(at) == if at == tick { burn } else { (old self).burn_at(at) }
  }

  if burn == Burn {} { _ = @burns.swap_remove(tick) } else { @burns[tick] = burn }
}

pub fn Plan.drop_from(edit self, first: Int) {
  claim every at: Int {
    @burn_at(at) == if at < first { (old self).burn_at(at) } else { Burn {} }
  }

  @burns.retain((tick, _) => tick < first)
}

// Returns the burns that `drop_from` would drop.
pub fn Plan.burns_from(self, first: Int) -> Plan {
  claim every at: Int {
    result.burn_at(at) == if at < first { Burn {} } else { @burn_at(at) }
  }

  Plan { burns: @burns.filter((tick, _) => tick >= first) }
}

// Returns this plan with another's burns too. Where both have one at a tick, the other's is kept.
pub fn Plan.overlaid_with(take self, other: Plan) -> Plan {
  claim every at: Int {
    result.burn_at(at)
      == if other.burns.has(at) { other.burn_at(at) } else { (old self).burn_at(at) }
  }

  for tick, burn in other.burns { @set(tick, burn) }
  self
}
