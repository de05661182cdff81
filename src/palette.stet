// The game's colors. It paints its own night sky, so they look the same on a light terminal.
import vectors { Vec3, vec3 }
import extra/tui { Color, Style }
import ./tour { Medal }

// Red, green and blue, each from 0 to 255.
pub type Tint = Vec3<F64>

pub const night: Color = :rgb(8, 10, 22)
pub const ice = vec3(235.0, 245.0, 255.0)
pub const ring = vec3(255.0, 205.0, 90.0)
pub const danger = vec3(255.0, 95.0, 85.0)
pub const jets = vec3(90.0, 235.0, 255.0)

const planets = [vec3(235.0, 160.0, 105.0), vec3(110.0, 165.0, 240.0), vec3(150.0, 210.0, 160.0)]

const rainbow = [
  vec3(170.0, 255.0, 130.0),
  vec3(80.0, 250.0, 180.0),
  vec3(70.0, 215.0, 250.0),
  vec3(100.0, 160.0, 255.0),
  vec3(165.0, 130.0, 255.0),
  vec3(230.0, 120.0, 240.0),
  vec3(255.0, 120.0, 175.0),
]

pub fn planet(index: Size) -> Tint { planets[index % planets.size] }

// Fragments run from green at the head of the string to pink at its end.
pub fn fragment(lag: Int) -> Tint { rainbow[(rainbow.size / 2 + lag).clamp(0, rainbow.size - 1)] }

pub table medal(won: Medal) -> Tint {
  :bronze => vec3(215.0, 140.0, 85.0)
  :silver => vec3(200.0, 210.0, 225.0)
  :gold   => vec3(255.0, 220.0, 70.0)
}

pub fn color(tint: Tint, brightness: F64 = 1.0) -> Color {
  lit = tint * brightness
  :rgb(channel(lit.x), channel(lit.y), channel(lit.z))
}

fn channel(level: F64) -> u8 { u8(level.to_int_clamped(0, 255)) }

pub fn style(tint: Tint, brightness: F64 = 1.0, bold: Bool = false) -> Style {
  Style { color: color(tint, brightness), background: night, bold }
}
