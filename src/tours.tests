import ./flight { Flight }

// Puffs to the right and downward, fired at a tick.
type Firing { tick: Int, x: Int, y: Int }

// The best flight that's known for each tour, and its score.
const records: List<(List<Firing>, Int)> = [
  ([at(0, 0, -14), at(720, 7, -5), at(780, -3, -1)], 1380),
  ([at(0, 6, 18), at(360, -1, -5), at(540, 0, 4)], 1590),
  ([at(0, 7, -6), at(240, 6, 0), at(1260, -10, 6)], 2040),
  ([at(0, -10, 3), at(360, 2, -6), at(780, -16, 0)], 1690),
]

fn at(tick: Int, x: Int, y: Int) -> Firing { Firing { tick, x, y } }

fn fly(tour: Tour, plan: [Firing]) -> Flight {
  var flight = Flight.new(tour)
  for firing in plan {
    flight.advance(firing.tick - flight.tick)
    for _ in 0..firing.x.abs() {
      flight.fire(if firing.x < 0 { :left } else { :right })
    }

    for _ in 0..firing.y.abs() {
      flight.fire(if firing.y < 0 { :up } else { :down })
    }
  }

  flight.coast_to_end()
  flight
}

test "gold can be won on every tour" {
  index = each(0..all.size)
  (plan, score) = records[index]
  expect fly(all[index], plan).score() == score and all[index].targets.won(score) == :gold
}

test "no medal is won by doing nothing, or by a comet that stays whole" {
  tour = all[each(0..all.size)]
  expect tour.targets.won(fly(tour, []).score()) is none
  expect tour.targets.won(tour.rings.sum(ring => ring.prize)) is none
}

// Splitting moves the pieces a little, so one could jump over a ring where that happens.
test "every ring is too far from the planets for anything to split there" {
  tour = all[each(0..all.size)]
  for ring in tour.rings {
    for step in 0..=20 {
      motion = Motion { ..tour.start, position: ring.from.mix(ring.to, F64(step) / 20.0) }
      expect Flight.new(Tour { ..tour, start: motion }).bodies.size == 1
    }
  }
}
