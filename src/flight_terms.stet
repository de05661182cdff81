// The terms that a flight's claims are stated in, and the lemmas about them. The game runs none of
// it.
part of flight

// A body that has split has given its mass to its pieces.
spec fn total_mass(bodies: [Body]) -> Int {
  bodies.sum(each => if each.fate is :split { 0 } else { each.mass })
}

// Returns the most bodies that these could ever amount to, counting those that split on the way. A
// body of mass m ends as m grains at most, after m - 1 splits at most.
spec fn most_bodies(bodies: [Body]) -> Int { bodies.sum(each => 2 * each.mass - 1) }

spec fn is_first_flying(bodies: [Body], at: Int) -> Bool {
  0 <= at < bodies.size
    and bodies[at].is_flying()
    and every ahead in 0..at { not bodies[ahead].is_flying() }
}

// Returns the motion that a body sets out with. The burn pushes only the first that's flying.
spec fn steered_motion(bodies: [Body], at: Int, burn: Burn) -> Motion {
  require 0 <= at < bodies.size

  motion = bodies[at].motion
  if not is_first_flying(bodies, at) { return motion }
  Motion { ..motion, velocity: motion.velocity + vec2(F64(burn.x), F64(burn.y)) * puff_speed }
}

// Says that `after` is what one tick makes of `before`.
spec fn is_next(after: Body, before: Body, start: Motion, tour: Tour) -> Bool {
  if before.is_flying() {
    after.has_flown(before, start, tour.planets, tour.rings)
  } else {
    identical(after, before)
  }
}

// Says that a body has already scored at a ring, or will go through it in the next tick.
spec fn has_prize_next(bodies: [Body], at: Int, burn: Burn, tour: Tour, ring: Int) -> Bool {
  if not (0 <= at < bodies.size and 0 <= ring < tour.rings.size) { return false }
  start = steered_motion(bodies, at, burn)
  bodies[at].scored.has(ring)
    or (bodies[at].is_flying()
      and tour.rings[ring].is_crossed(start.position, start.after_tick(tour.planets).position))
}

spec fn keeps_prizes(earlier: [Body], later: [Body]) -> Bool {
  every before in earlier {
    any after in later { after.keeps_prizes_of(before) }
  }
}

spec fn count_scorers(bodies: [Body], ring: Int) -> Int {
  bodies.count(each => each.has_scored(ring))
}

spec fn total_points(bodies: [Body], rings: [Ring]) -> Int {
  bodies.sum(each => each.points(rings))
}

spec fn listed_points(listed: [Size], bodies: [Body], rings: [Ring]) -> Int {
  listed.sum(at => if at < bodies.size { bodies[at].points(rings) } else { 0 })
}

proof fn adds_up_by_rings(bodies: [Body], rings: [Ring]) {
  claim total_points(bodies, rings) == range_list(0, rings.size)
    .sum(ring => body.prize_at(rings, ring) * count_scorers(bodies, ring))

  sum_by_rows_or_columns(
    bodies,
    range_list(0, rings.size),
    (each, ring) => if each.has_scored(ring) { body.prize_at(rings, ring) } else { 0 },
    each => each.points(rings),
    ring => body.prize_at(rings, ring) * count_scorers(bodies, ring),
  )
}

// Only claims use this, since they can't call a function that edits. It's none once the tour is
// over.
fn after_tick(flight: Flight) -> Flight? {
  if flight.is_over() { return none }
  var next = flight
  next.step()
  next
}

spec fn after_coasting(flight: Flight, ticks: Int) -> Flight? {
  if ticks <= 0 { return flight }
  after_tick(try after_coasting(flight, ticks - 1))
}

// Says that if the plan is left alone, this flight will be exactly `later` when that tick comes.
pub spec fn Flight.leads_to(self, later: Flight) -> Bool {
  @tick <= later.tick
    and after_coasting(self, later.tick - @tick) is some(reached)
    and identical(reached, later)
}

proof fn coasting_adds_up(flight: Flight, first: Int, second: Int) {
  require first >= 0, second >= 0
  claim if after_coasting(flight, first) is some(between) {
    identical(after_coasting(between, second), after_coasting(flight, first + second))
  }

  if second > 0 { coasting_adds_up(flight, first, second - 1) }
}

// A flight has only one future, however its ticks are divided into beats.
pub proof fn has_one_future(start: Flight, sooner: Flight, later: Flight) {
  require start.leads_to(sooner), sooner.tick <= later.tick
  claim sooner.leads_to(later) == start.leads_to(later)

  coasting_adds_up(start, sooner.tick - start.tick, later.tick - sooner.tick)
}

// Like `after_tick`, this and `next_bodies` are only for claims.
fn first_bodies(tour: Tour) -> List<Body>? {
  var bodies: List<Body> = [Body.comet(tour.mass, tour.start)]
  break_up(edit bodies, tour.planets)
  bodies
}

// It's none once nothing is flying.
fn next_bodies(bodies: List<Body>, burn: Burn, tour: Tour) -> List<Body>? {
  if find_leader(bodies) is none { return none }
  var next = bodies
  steer(edit next, burn)
  fly_all(edit next, tour)
  break_up(edit next, tour.planets)
  next
}

// Returns the bodies at a tick, if the plan is flown straight there from day 0.
spec fn bodies_at(tour: Tour, plan: Plan, tick: Int) -> List<Body>? {
  if tick <= 0 { return first_bodies(tour) }
  next_bodies(try bodies_at(tour, plan, tick - 1), plan.burn_at(tick - 1), tour)
}

proof fn later_burns_change_nothing(tour: Tour, one: Plan, other: Plan, tick: Int) {
  require every past in 0..tick { one.burn_at(past) == other.burn_at(past) }
  claim identical(bodies_at(tour, one, tick), bodies_at(tour, other, tick))

  if tick > 0 { later_burns_change_nothing(tour, one, other, tick - 1) }
}

proof fn stays_ended(tour: Tour, plan: Plan, sooner: Int, later: Int) {
  require 0 <= sooner <= later, bodies_at(tour, plan, sooner) is none
  claim bodies_at(tour, plan, later) is none

  if sooner < later { stays_ended(tour, plan, sooner, later - 1) }
}

// Two flights with one plan are alike at each tick, and end alike, however each got there.
pub proof fn same_plan_same_flight(one: Flight, other: Flight) {
  require identical(one.tour, other.tour), identical(one.plan, other.plan)
  claim if one.tick == other.tick or (one.is_over() and other.is_over()) {
    one.tick == other.tick and identical(one.bodies, other.bodies)
  }

  (sooner, later) = (min(one.tick, other.tick), max(one.tick, other.tick))
  if sooner < later and bodies_at(one.tour, one.plan, sooner + 1) is none {
    stays_ended(one.tour, one.plan, sooner + 1, later)
  }
}
