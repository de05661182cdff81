const planet = Planet { center: vec2(0.0, 0.0), radius: 6.0, pull: 10_000.0 }
const ring = Ring { from: vec2(0.0, -5.0), to: vec2(0.0, 5.0), prize: 10 }

type Coordinate = Int where -9 <= it <= 9

fn energy(motion: Motion) -> F64 {
  motion.velocity.length_squared() / 2.0 - 10_000.0 / motion.position.length()
}

test "gravity follows the inverse square, and adds up over planets" {
  expect gravity([planet], vec2(10.0, 0.0)).x.is_near(-100.0, 1e-9)
  expect gravity([planet], vec2(0.0, -20.0)).y.is_near(25.0, 1e-9)

  twin = Planet { ..planet, center: vec2(40.0, 0.0) }
  expect gravity([planet, twin], vec2(20.0, 0.0)).length() < 1e-9
}

test "the tide is the difference in gravity across a body, rounded up" {
  // 50 * (10000 / 9.9² - 10000 / 10.1²) is 200.04.
  expect tide([planet], vec2(10.0, 0.0), 0.1) == 201
  expect tide([planet], vec2(0.0, 20.0), 0.1) == 26
}

test "there's no tide in empty space, or at a planet's very center" {
  expect tide([], vec2(1.0, 2.0), 0.1) == 0
  expect tide([planet], planet.center, 0.1) == 0
}

test "a small planet nearby stretches more than a large one that pulls harder" {
  moon = Planet { center: vec2(40.0, 10.0), radius: 2.0, pull: 500.0 }
  expect stretch_axis([planet, moon], vec2(40.0, 0.0)) == vec2(0.0, 1.0)
}

test "an orbit that skims the planet keeps its energy" {
  start = Motion { position: vec2(90.0, 0.0), velocity: vec2(0.0, 4.0) }
  var motion = start, closest = 90.0
  for _ in 0..100 * ticks_per_day {
    motion = motion.after_tick([planet])
    closest = min(closest, motion.position.length())
    expect (energy(motion) / energy(start) - 1.0).abs() < 0.01
  }

  expect (closest - 6.98).abs() < 0.05
}

test "a ring is crossed through its opening, either way" {
  expect ring.is_crossed(vec2(-1.0, 4.0), vec2(1.0, 4.0))
  expect ring.is_crossed(vec2(1.0, 4.0), vec2(-1.0, 4.0))
  expect not ring.is_crossed(vec2(-1.0, 6.0), vec2(1.0, 6.0))
  expect not ring.is_crossed(vec2(-2.0, 0.0), vec2(-1.0, 0.0))
  expect not ring.is_crossed(vec2(0.0, -9.0), vec2(0.0, 9.0))
}

test "a path that stops in the opening crosses once" {
  middle = vec2(0.0, 0.0)
  expect ring.is_crossed(vec2(-1.0, 0.0), middle) != ring.is_crossed(middle, vec2(1.0, 0.0))
}

test "a move crosses if it meets the ring's line between the rims" (
  x0: Coordinate,
  y0: Coordinate,
  x1: Coordinate,
  y1: Coordinate,
) {
  // It meets x = 0 at y = (y0 * x1 - y1 * x0) / (x1 - x0).
  expected = (x0 < 0) != (x1 < 0) and (y0 * x1 - y1 * x0).abs() <= 5 * (x1 - x0).abs()
  expect ring.is_crossed(vec2(F64(x0), F64(y0)), vec2(F64(x1), F64(y1))) == expected
}
