// The game's colors. It paints its own night sky, so they look the same on a light terminal.
import vectors { Vec3, vec3 }
import extra/tui { Color, Style }

// Red, green and blue, each from 0 to 255.
pub type Tint = Vec3<F64>

pub const night: Color = :rgb(8, 10, 22)
pub const ice = vec3(235.0, 245.0, 255.0)
pub const ring = vec3(255.0, 205.0, 90.0)
pub const danger = vec3(255.0, 95.0, 85.0)

const planets = [vec3(235.0, 160.0, 105.0), vec3(110.0, 165.0, 240.0), vec3(150.0, 210.0, 160.0)]

const rainbow = [
  vec3(90.0, 255.0, 190.0),
  vec3(80.0, 200.0, 255.0),
  vec3(150.0, 140.0, 255.0),
  vec3(255.0, 120.0, 200.0),
]

pub fn planet(index: Size) -> Tint { planets[index % planets.size] }

// Returns the tint of a fragment, from 0 at the head of the string to just under 1 at its end.
pub fn along_string(place: F64) -> Tint {
  scaled = place * F64(rainbow.size - 1)
  index = scaled.floor().to_int(0, rainbow.size - 2) else panic("a place is within the string")
  rainbow[index].mix(rainbow[index + 1], scaled - F64(index))
}

pub fn color(tint: Tint, brightness: F64 = 1.0) -> Color {
  lit = tint * brightness
  :rgb(channel(lit.x), channel(lit.y), channel(lit.z))
}

fn channel(level: F64) -> u8 { u8(level.to_int_clamped(0, 255)) }

pub fn style(tint: Tint, brightness: F64 = 1.0, bold: Bool = false) -> Style {
  Style { color: color(tint, brightness), background: night, bold }
}
