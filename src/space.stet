// The geometry and physics of the sky: gravity, tides, motion and rings.
//
// Time is in days. x grows to the right and y grows downward, as on the screen.
import vectors { Vec2, vec2 }

pub type Vector = Vec2<F64>

pub const ticks_per_day = 120
const tick_days = 1.0 / F64(ticks_per_day)

// Scales a difference in acceleration to the whole numbers that the player sees.
const tide_units = 50.0

// Planets stand still. `pull` is the acceleration that one causes at a distance of 1.
pub data Planet { center: Vector, radius: F64, pull: F64 }

// A ring is seen edge on, so its opening is the line between two points on its rim. Its label
// goes beside `to`.
pub data Ring { from: Vector, to: Vector, prize: Size }

pub data Motion { position: Vector, velocity: Vector }

pub fn Planet.contains(self, point: Vector) -> Bool { (point - @center).length() < @radius }

// Below the surface gravity fades toward the center, as in a uniform ball, so it's always finite.
fn Planet.gravity_per_distance(self, point: Vector) -> F64 {
  distance = max((@center - point).length(), @radius)
  @pull / (distance * distance * distance)
}

pub fn gravity(planets: [Planet], point: Vector) -> Vector {
  var total = vec2(0.0, 0.0)
  for planet in planets {
    total += (planet.center - point) * planet.gravity_per_distance(point)
  }

  total
}

// Returns the direction of the planet that stretches things most here, with a length of 1. It's
// zero where nothing stretches.
pub fn stretch_axis(planets: [Planet], point: Vector) -> Vector {
  strongest =
    planets.max_by(planet => planet.gravity_per_distance(point)) else return vec2(0.0, 0.0)

  (strongest.center - point).normalize_or_zero()
}

// Returns the difference in gravity between the near and far sides of a body. It's rounded up, so
// it's over a whole-number strength just when the exact difference is.
pub fn tide(planets: [Planet], center: Vector, radius: F64) -> Int {
  reach = stretch_axis(planets, center) * radius
  difference = gravity(planets, center + reach) - gravity(planets, center - reach)
  (difference.length() * tide_units).ceil().to_int() else panic("gravity is finite")
}

// Moves on by one tick. This is the leapfrog method, whose orbits don't gain or lose energy.
pub fn Motion.after_tick(self, planets: [Planet]) -> Motion {
  halfway = @position + @velocity * (tick_days / 2.0)
  velocity = @velocity + gravity(planets, halfway) * tick_days
  Motion { position: halfway + velocity * (tick_days / 2.0), velocity }
}

// Returns whether a straight move goes through the ring, in either direction. A point that's
// exactly in the opening belongs to one side, so a path that stops there still crosses exactly
// once.
pub fn Ring.is_crossed(self, start: Vector, end: Vector) -> Bool {
  opening = @to - @from
  changes_side = (opening.cross(start - @from) > 0.0) != (opening.cross(end - @from) > 0.0)
  path = end - start
  changes_side and path.cross(@from - start) * path.cross(@to - start) <= 0.0
}
