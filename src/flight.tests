import ./samples { add_puffs, dive, sample_tour }

const day = space.ticks_per_day

type Puffs = Int where 0 <= it <= 31
type Wait = Int where 0 <= it <= 300
type Move = add_puffs(Direction, Puffs) | wait(Wait)

fn Flight.make(edit self, move: Move) {
  match move {
    :add_puffs(direction, puffs) => add_puffs(edit self, direction.x * puffs, direction.y * puffs)
    :wait(ticks) => @advance(ticks)
  }
}

fn flying_names(flight: Flight) -> List<Text> {
  flight.bodies.filter(each => each.is_flying()).map(each => Text(each.name()))
}

test "a whole comet gets one prize from each ring, and the tour ends on time" {
  flight = dive(0, days: 99)
  expect flying_names(flight) == ["Comet"] and flight.score() == 35
  expect flight.is_over() and flight.tick == 20 * day
}

test "a closer pass makes more pieces, and each gets its own prizes" {
  expect flying_names(dive(3, days: 20)) == ["A", "B", "C"]
  expect dive(3, days: 20).score() == 3 * 35
  expect dive(10, days: 8).flying_count() == 9
  expect dive(19, days: 8).flying_count() == 24
}

test "the nearer pieces pull ahead, and the string spreads" {
  gaps = [8, 10, 12].map(days => {
    pieces = dive(3, days).bodies
    (pieces[1].motion.position - pieces[3].motion.position).length()
  })

  expect gaps[0] < gaps[1] < gaps[2]

  // A is the first back to ring 2.
  var flight = dive(3, days: 8)
  while flight.bodies.all(each => not each.scored.has(1)) { flight.advance(1) }
  expect flight.bodies.filter(each => each.scored.has(1)).map(each => Text(each.name())) == ["A"]
}

test "the tour ends early if everything crashes" {
  flight = dive(30, days: 20)
  expect flight.is_over() and flight.tick < 6 * day and flight.leader() is none
}

test "the jets move only the leader" (direction: Direction) {
  var coasting = dive(10, days: 8), steered = copy coasting
  steered.add_puff(direction)
  coasting.advance(1)
  steered.advance(1)

  for at, each in steered.bodies {
    change = each.motion.velocity - coasting.bodies[at].motion.velocity
    if each.name() == "A1" {
      expect (change - vec2(F64(direction.x), F64(direction.y)) * 0.125).length() < 0.001
    } else {
      expect each == coasting.bodies[at]
    }
  }
}

test "each puff that's paid for adds an eighth to the leader's velocity, and only once" {
  start = space.Motion { position: vec2(0.0, 0.0), velocity: vec2(0.0, 0.0) }
  var flight = Flight.new(Tour { ..sample_tour(), planets: [], start })
  add_puffs(edit flight, x: 8)
  add_puffs(edit flight, y: -99)
  flight.advance(day)
  expect flight.puffs_left() == 0 and flight.bodies[0].motion.velocity == vec2(1.0, -2.75)
}

test "the next piece takes over when the leader crashes" {
  var flight = dive(3, days: 11)
  add_puffs(edit flight, y: -27)
  while flight.bodies.any(each => each.name().starts_with("A") and each.is_flying()) {
    expect not flight.is_over()
    flight.advance(1)
  }

  expect flight.leader() is some(at) and flight.bodies[at].name() == "B"
}

test "a puff can be taken back until time moves on" {
  var flight = Flight.new(sample_tour())
  add_puffs(edit flight, y: -99)
  expect flight.puffs_left() == 0 and flight.burn() == Burn { y: -30 }
  add_puffs(edit flight, y: 30)
  expect flight == Flight.new(sample_tour())

  flight.add_puff(:up)
  flight.advance(1)
  flight.add_puff(:down)
  expect flight.puffs_left() == 28
}

test "a flight keeps each burn with its moment, but not one that comes to nothing" {
  var flight = dive(3, days: 1)
  flight.add_puff(:left)
  flight.add_puff(:right)
  flight.advance(7)
  add_puffs(edit flight, x: 2)
  flight.coast_to_end()
  expect flight.plan.burns == Map.of_pairs([(0, Burn { y: -3 }), (day + 7, Burn { x: 2 })])
}

test "the puffs of a later burn can't be used now" {
  var planned = dive(0, days: 1)
  add_puffs(edit planned, x: -28)

  var flight = Flight.new(planned.tour, planned.plan)
  add_puffs(edit flight, y: -5)
  expect flight.burn() == Burn { y: -2 } and flight.puffs_left() == 0
  flight.add_puff(:down)
  expect flight.burn() == Burn { y: -1 } and flight.puffs_left() == 1
}

test "a flight's plan flies it again" (brake: Puffs, moves: List<Move>) {
  var flight = dive(brake, days: 3)
  for move in moves.first_items(20) { flight.make(move) }

  var again = Flight.new(flight.tour, flight.plan)
  again.advance(flight.tick)
  expect again == flight
}

test "a comet that starts too near a planet is split at once" {
  start = space.Motion { position: vec2(-23.0, 0.0), velocity: vec2(0.0, 40.0) }
  expect Flight.new(Tour { ..sample_tour(), start }).flying_count() == 24
}

test "the rules hold whatever the player does" (brake: Puffs, moves: List<Move>) {
  var flight = dive(brake, days: 3), score = 0
  for move in moves.first_items(20) {
    flight.make(move)
    expect flight.score() >= score and flight.puffs_left() >= 0
    score = flight.score()

    var mass = 0
    for each in flight.bodies {
      is_strained = each.mass > 1 and each.tide(flight.tour.planets) > 75 + 360 / each.mass
      if each.fate is not :crashed { expect is_strained == (each.fate is :split) }
      if each.fate is not :split { mass += each.mass }
      expect Set.of(each.scored).size == each.scored.size
    }

    expect mass == 24

    // A body's pieces take its place in the string, so their names stay in order, and are distinct.
    names = flight.bodies[1..].map(each => Text(each.name()))
    expect names.is_sorted() and Set.of(names).size == names.size
  }
}
