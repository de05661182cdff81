import vectors { vec2 }
import ./samples { dive, opening }

const planets = [Planet { center: vec2(0.0, 0.0), radius: 6.0, pull: 10_000.0 }]

// Its pull breaks anything that can break.
const crushers = [Planet { center: vec2(0.0, 0.0), radius: 6.0, pull: 1e7 }]

type Breakable = Int where 2 <= it <= 1000

fn body_at(mass: Mass, x: F64, speed: F64 = 0.0) -> Body {
  Body.comet(mass, Motion { position: vec2(x, 0.0), velocity: vec2(0.0, speed) })
}

test "a body holds at its strength, and splits above it" {
  expect strength(24) == 90
  expect body_at(24, 14.76).tide(planets) == 90 and not body_at(24, 14.76).must_split(planets)
  expect body_at(24, 14.72).tide(planets) == 91 and body_at(24, 14.72).must_split(planets)
}

test "a smaller piece needs a closer pass, and one of mass 1 never splits" {
  expect not body_at(8, 12.0).must_split(planets) and body_at(8, 11.0).must_split(planets)
  expect not body_at(1, 7.0).must_split(crushers)
}

test "the pieces lie in a line, nearest first, and keep the mass and momentum" (mass: Breakable) {
  var parent = body_at(mass, 10.0, speed: 30.0)
  pieces = parent.split(crushers)
  expect parent.fate is :split and pieces.sum(piece => piece.mass) == mass
  expect pieces.all(piece => piece.motion.velocity == vec2(0.0, 30.0))
  expect pieces.all(piece => piece.motion.position.y == 0.0)
  for at in 1..pieces.size {
    expect pieces[at - 1].motion.position.x < pieces[at].motion.position.x
  }

  var moment = 0.0
  for piece in pieces { moment += F64(piece.mass) * piece.motion.position.x }
  expect (moment / F64(mass)).is_near(10.0, 1e-9)
}

test "fragments are named after their parents" {
  var body = body_at(24, 10.0), names = List<Text>()
  while body.must_split(crushers) {
    names.push(body.name())
    body = copy body.split(crushers)[1]
  }

  expect names == ["Comet", "B", "B2"] and body.name() == "B2b"
}

test "a fragment comes from its parent, and not from its siblings" {
  var comet = body_at(24, 10.0)
  pieces = comet.split(crushers)
  expect pieces[0].comes_from(comet) and pieces[0].comes_from(pieces[0])
  expect not pieces[0].comes_from(pieces[1]) and not comet.comes_from(pieces[0])
}

test "a body that laps a ring scores there once, and its pieces start afresh" {
  rings = [
    Ring { from: vec2(0.0, 20.0), to: vec2(0.0, 30.0), prize: 10 },
    Ring { from: vec2(0.0, 30.0), to: vec2(0.0, 40.0), prize: 99 },
    Ring { from: vec2(-20.0, 0.0), to: vec2(-30.0, 0.0), prize: 5 },
  ]

  // This is a circular orbit, which takes 8 days.
  var body = body_at(24, 25.0, speed: 20.0)
  for _ in 0..30 * space.ticks_per_day { body.fly(planets, rings) }
  expect body.scored == [0, 2] and body.score(rings) == 15

  expect body.split(crushers).all(piece => piece.scored.is_empty())
  expect body.score(rings) == 15
}

test "a body that falls onto a planet crashes at its surface" {
  var body = body_at(1, 20.0)
  while body.is_flying() { body.fly(planets, []) }
  expect body.fate is :crashed and 5.5 < body.motion.position.x < 6.0
  expect body.trail.first() == vec2(20.0, 0.0) and body.trail.size > 10
}

test "pieces that have just split off still have a tail" {
  var flight = dive(3, days: 6)
  while flight.bodies.size == 1 { flight.advance(1) }
  expect flight.bodies.all(each => (each.tail()[0] - each.motion.position).length() > 8.0)
}

test "a piece's trail doesn't go through a ring that only its parent crossed" {
  var flight = opening("Three Sisters", 3, -20)
  flight.coast_to_end()
  (comet, piece) = (flight.bodies[0], flight.bodies[1])
  expect not comet.scored.is_empty() and piece.scored.is_empty()

  for at in 1..piece.trail.size {
    expect not flight.tour.rings.any(ring => ring.is_crossed(piece.trail[at - 1], piece.trail[at]))
  }
}
