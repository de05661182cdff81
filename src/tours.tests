import ./flight { Flight }
import ./play { Play }
import ./samples { Outing, puffs_for }

// Puffs to the right and downward, fired at a tick.
type Firing { tick: Int, x: Int, y: Int }

// The best flight that's known for each tour, and its score.
const records: List<(List<Firing>, Int)> = [
  ([at(0, 0, -14), at(720, 7, -5), at(780, -3, -1)], 1380),
  ([at(0, 6, 18), at(360, -1, -5), at(540, 0, 4)], 1590),
  ([at(0, 7, -6), at(240, 6, 0), at(1260, -10, 6)], 2040),
  ([at(0, -10, 3), at(360, 2, -6), at(780, -16, 0)], 1690),
]

fn at(tick: Int, x: Int, y: Int) -> Firing { Firing { tick, x, y } }

// Flies as a player could. Fast forward goes a tenth of a day at a time, as `.` does, so this also
// checks that each burn is at a moment that's easy to stop at.
fn fly(tour: Tour, plan: [Firing]) -> Flight {
  var current = Play.new(Flight.new(tour))
  current.is_fast = true
  for firing in plan {
    while current.flight.tick < firing.tick and not current.flight.is_over() { current.run_beat() }
    for direction in puffs_for(firing.x, firing.y) { current.add_puff(direction) }
    expect current.flight.tick == firing.tick
    expect current.flight.burn().x == firing.x and current.flight.burn().y == firing.y
  }

  var flight = current.flight
  flight.coast_to_end()
  flight
}

test "gold can be won on every tour" {
  index = each(0..all.size)
  (plan, score) = records[index]
  expect fly(all[index], plan).score() == score and all[index].targets.won(score) == :gold
}

test "no medal is won by doing nothing, or by a comet that stays whole" {
  tour = all[each(0..all.size)]
  expect tour.targets.won(fly(tour, []).score()) is none
  expect tour.targets.won(tour.rings.sum(ring => ring.prize)) is none
}

// The proof that a tour ends doesn't rule out a panic, as at a tide that isn't a number.
test "a real tour reaches its end with no panic, whatever is fired" (outing: Outing) {
  flight = outing.fly(_ => {})
  expect flight.is_over()
  expect flight.scorecard().sum(entry => flight.bodies[entry].score(flight.tour.rings))
    == flight.score()
}

// Splitting moves a piece by up to its parent's radius, and that hop scores nothing. So nothing may
// split that close to a ring. The whole comet is both the widest body and the weakest.
test "every ring is too far from the planets for a piece to hop over it in a split" {
  tour = all[each(0..all.size)]
  hop = 0.05 * F64(tour.mass).cbrt()
  for ring in tour.rings {
    for step in 0..=100 {
      on_ring = ring.from.mix(ring.to, F64(step) / 100.0)
      for planet in tour.planets {
        position = on_ring + (planet.center - on_ring).normalize_or_zero() * hop
        expect Flight.new(Tour { ..tour, start: Motion { ..tour.start, position } }).bodies.size
          == 1
      }
    }
  }
}

test "a piece can't hop over the tip of the ring that's nearest to a planet" {
  ring = figure_of_eight.rings[1]

  // This is just inside the distance at which the comet splits, on the side toward the ring.
  start = Motion { position: vec2(-32.09, -6.91), velocity: vec2(10.0, 30.0) }
  pieces = Flight.new(Tour { ..figure_of_eight, start }).bodies[1..]
  expect pieces.size == 3
  expect pieces.all(piece => not ring.is_crossed(start.position, piece.motion.position))
}

test "a tour's rings all have different prizes, since the legend names them by those" {
  rings = all[each(0..all.size)].rings
  expect Set.of(rings.map(ring => ring.prize)).size == rings.size
}
