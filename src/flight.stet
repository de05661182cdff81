// One flight through a tour: the string of bodies, the plan and the clock. Nothing here is random,
// so the same plan always gives the same flight.
part flight_terms

import vectors { vec2 }
import ./body { Body }
import ./plan { Burn, Plan }
import ./space { Motion, Planet, Ring, Vector }
import ./tour { Tour }

// The change in velocity from one puff.
const puff_speed = 0.125

// The way that a puff pushes the leader.
pub table Direction | x: Int | y: Int {
  left              | -1     | 0
  right             | 1      | 0
  up                | 0      | -1
  down              | 0      | 1
}

pub type Flight {
  pub readonly tour: Tour,
  // Every body that there has been, in the order of the string. One that has split is followed by
  // its pieces.
  pub readonly bodies: List<Body>,
  pub readonly tick: Int = 0,
  // The burns before `tick` have fired, and the rest are still to come.
  pub readonly plan: Plan,
  // Where the leader was at each burn that has fired, in order.
  burn_sites: List<Vector> = [],
}
  // No ice appears or vanishes.
  claim total_mass(@bodies) == @tour.mass

  // Nothing that's flying is under more tide than it can stand.
  claim every each in @bodies { not each.must_split(@tour.planets) }

  // The plan never has more puffs than the tour allows, or a burn outside its days.
  claim @plan.fits(@tour)

  // The bodies, with their prizes and trails, depend only on the tour, the plan and the time.
  claim bodies_at(@tour, @plan, @tick) is some(planned) and identical(planned, @bodies)

  // It never runs past the tour's last day.
  claim 0 <= @tick <= @tour.days * space.ticks_per_day

  // A prize, once won, is kept.
  claim every method { keeps_prizes(old @bodies, @bodies) }

  // The tour stays the same, time never goes back, and a burn that has fired never changes.
  claim every method {
    identical(@tour, old @tour)
      and @tick >= old @tick
      and every past in 0..old @tick { @plan.burn_at(past) == (old @plan).burn_at(past) }
  }

pub fn Flight.new(take tour: Tour, take plan: Plan = Plan.new()) -> Flight {
  require plan.is_allowed_on(tour)
  claim identical(result.tour, old tour) and result.tick == 0
  claim identical(result.plan, old plan)
  claim every ring: Int { count_scorers(result.bodies, ring) == 0 }

  var bodies: List<Body> = [Body.comet(tour.mass, tour.start)]
  break_up(edit bodies, tour.planets)
  Flight { tour, bodies, plan }
}

fn find_leader(bodies: [Body]) -> Size? { bodies.find_where(each => each.is_flying()) }

// Returns the position in `bodies` of the one that steers.
pub fn Flight.leader(self) -> Size? {
  claim match result {
    some(at) => is_first_flying(@bodies, at)
    none => every each in @bodies { not each.is_flying() }
  }

  find_leader(@bodies)
}

// Returns the burn at the present moment, which the next tick fires.
pub fn Flight.burn(self) -> Burn { @plan.burn_at(@tick) }

// Returns where the present burn fires, if there is one.
fn Flight.burn_site(self) -> Vector? {
  if @burn() == Burn {} { return none }
  @bodies[try @leader()].motion.position
}

// Returns where the burns fire from `earlier` up to now, including both. This flight must have come
// from that one, as a forecast does. Time only adds sites at the end, so `earlier`'s are then the
// first of these, and the rest are the new ones.
pub fn Flight.burn_sites_since(self, earlier: Flight) -> List<Vector> {
  var sites = copy @burn_sites[earlier.burn_sites.size..]
  if @burn_site() is some(site) { sites.push(site) }
  sites
}

// Returns the puffs that no burn uses, past or future.
pub fn Flight.puffs_left(self) -> Int {
  claim result == @tour.puffs - @plan.total_puffs() and result >= 0

  @tour.puffs - @plan.puffs()
}

pub fn Flight.flying_count(self) -> Int { @bodies.count(each => each.is_flying()) }

pub fn Flight.crash_count(self) -> Int { @bodies.count(each => each.fate is :crashed) }

pub fn Flight.score(self) -> Int {
  claim result == total_points(@bodies, @tour.rings)

  // It's also each ring's prize times the number of bodies that have scored there.
  claim result == range_list(0, @tour.rings.size)
    .sum(ring => body.prize_at(@tour.rings, ring) * count_scorers(@bodies, ring))

  proof adds_up_by_rings(@bodies, @tour.rings)
  @bodies.sum(each => each.score(@tour.rings))
}

// Returns how many bodies have scored at a ring.
pub fn Flight.scorers(self, ring: Size) -> Int {
  claim result == count_scorers(@bodies, ring)

  @bodies.count(each => each.scored.has(ring))
}

// Returns the positions in `bodies` of those that the results list. One that split before it scored
// is left out, since its pieces stand for it.
pub fn Flight.scorecard(self) -> List<Size> {
  // Every body that has scored or hasn't split is listed, and none is listed twice.
  claim every at, each in @bodies {
    result.has(at) == (each.fate is not :split or not each.scored.is_empty())
  }

  claim not result.is_empty()
  claim every entry in 1..result.size { result[entry - 1] < result[entry] }

  // Its entries add up to the score.
  claim every at in result { at < @bodies.size }
  claim listed_points(result, @bodies, @tour.rings) == total_points(@bodies, @tour.rings)

  var listed = List<Size>()
  for at, each in @bodies {
    invariant listed_points(listed, @bodies, @tour.rings)
      == total_points(@bodies[..at], @tour.rings)

    if each.fate is not :split or not each.scored.is_empty() { listed.push(at) }
  }

  listed
}

pub fn Flight.is_over(self) -> Bool {
  claim result
    == (@tick == @tour.days * space.ticks_per_day or every each in @bodies { not each.is_flying() })

  @tick >= @tour.last_tick() or @leader() is none
}

// Adds a puff to the plan's burn at this moment, which fires only when time moves on. A puff that
// opposes the burn takes one back instead, so it works even when none are left.
pub fn Flight.add_puff(edit self, direction: Direction) {
  claim identical(self, Flight { ..old self, plan: @plan })
  claim every other: Int {
    if other != @tick { @plan.burn_at(other) == (old @plan).burn_at(other) }
  }

  claim if old @puffs_left() > 0 and not old @is_over() {
    @burn().x == old @burn().x + direction.x and @burn().y == old @burn().y + direction.y
  }

  // It adds that puff or nothing.
  claim @burn() == old @burn()
    or (@burn().x == old @burn().x + direction.x and @burn().y == old @burn().y + direction.y)

  burn = Burn { x: @burn().x + direction.x, y: @burn().y + direction.y }
  if not @is_over() and burn.puffs() - @burn().puffs() <= @puffs_left() { @plan.set(@tick, burn) }
  proof later_burns_change_nothing(@tour, old @plan, @plan, @tick)
}

// Drops the present burn and all later ones.
pub fn Flight.drop_burns(edit self) {
  claim identical(self, Flight { ..old self, plan: @plan })
  claim every tick, _ in @plan.burns { tick < @tick }

  @plan.drop_from(@tick)
  proof later_burns_change_nothing(@tour, old @plan, @plan, @tick)
}

// Returns this flight as it is at another tick, or at its end if that comes first. Nothing is ever
// undone: the way back is to fly the plan again from day 0.
pub fn Flight.at(take self, tick: Size) -> Flight {
  claim identical(result.tour, old @tour) and identical(result.plan, old @plan)
  claim result.tick == tick or (result.tick < tick and result.is_over())

  var moved = if tick < @tick { Flight.new(@tour, @plan) } else { self }
  moved.advance(tick - moved.tick)
  moved
}

// Moves on by this many ticks, or to the end of the tour if that comes first.
pub fn Flight.advance(edit self, ticks: Size) {
  claim terminates
  claim @tick == old @tick + ticks or (@tick < old @tick + ticks and @is_over())
  claim (old self).leads_to(self) and identical(@plan, old @plan)

  for done in 0..ticks {
    invariant @tick == old @tick + done

    if @is_over() { return }
    @step()
  }
}

pub fn Flight.coast_to_end(edit self) {
  // Every tour ends.
  claim terminates
  claim @is_over() and (old self).leads_to(self) and identical(@plan, old @plan)

  while not @is_over() {
    decreases @tour.days * space.ticks_per_day - @tick

    @step()
  }
}

fn Flight.step(edit self) {
  proved require not @is_over()
  claim @tick == old @tick + 1

  // The burn that pushes the leader below stays paid for. Its tick is now past, so it fires once.
  claim identical(@plan, old @plan)

  // Every flying body moves and gets its prizes, and every other stays as it was.
  claim every at, before in old @bodies {
    any after in @bodies {
      is_next(after, before, steered_motion(old @bodies, at, old @burn()), @tour)
    }
  }

  // Nothing else gets a prize, so a new piece has none.
  claim every ring in 0..@tour.rings.size {
    count_scorers(@bodies, ring) == range_list(0, old @bodies.size)
      .count(at => has_prize_next(old @bodies, at, old @burn(), @tour, ring))
  }

  if @burn_site() is some(site) { @burn_sites.push(site) }
  steer(edit @bodies, @burn())
  fly_all(edit @bodies, @tour)
  prove every ring in 0..@tour.rings.size {
    every at, each in @bodies {
      each.has_scored(ring) == has_prize_next(old @bodies, at, old @burn(), @tour, ring)
    }
  }

  prove every ring in 0..@tour.rings.size {
    count_scorers(@bodies, ring) == range_list(0, old @bodies.size)
      .count(at => has_prize_next(old @bodies, at, old @burn(), @tour, ring))
  }

  break_up(edit @bodies, @tour.planets)
  @tick += 1
}

fn steer(edit bodies: List<Body>, burn: Burn) {
  claim total_mass(bodies) == total_mass(old bodies) and bodies.size == old bodies.size

  // Only the first body that's flying can change, and only in its velocity.
  claim every at, before in old bodies {
    bodies[at].is_pushed(before, steered_motion(old bodies, at, burn))
  }

  leader = find_leader(bodies) else return
  bodies[leader].push(vec2(F64(burn.x), F64(burn.y)) * puff_speed)
}

fn fly_all(edit bodies: List<Body>, tour: Tour) {
  claim total_mass(bodies) == total_mass(old bodies) and bodies.size == old bodies.size
  claim every at, before in old bodies { is_next(bodies[at], before, before.motion, tour) }

  for edit each in bodies {
    if each.is_flying() { each.fly(tour.planets, tour.rings) }
  }
}

// Splits each body that the tide is too strong for, and then any such pieces of it.
fn break_up(edit bodies: List<Body>, planets: [Planet]) {
  claim terminates
  claim total_mass(bodies) == total_mass(old bodies)
  claim every each in bodies { not each.must_split(planets) }
  claim every before in old bodies {
    any after in bodies { after.is_same_or_split(before) }
  }

  claim every ring: Int {
    count_scorers(bodies, ring) == count_scorers(old bodies, ring)
  }

  var at = 0
  while at < bodies.size {
    decreases most_bodies(bodies[at..])
    invariant total_mass(bodies) == total_mass(old bodies)
    invariant every before in old bodies {
      any after in bodies { after.is_same_or_split(before) }
    }

    invariant every ring: Int {
      count_scorers(bodies, ring) == count_scorers(old bodies, ring)
    }

    invariant every done in 0..at { not bodies[done].must_split(planets) }

    if bodies[at].must_split(planets) {
      pieces = bodies[at].split(planets)
      behind = bodies.split_off(at + 1)
      bodies.append(pieces + behind)
    }

    at += 1
  }
}
