// The tours that the player can choose from.
import vectors { vec2 }
import ./space { Motion, Planet, Ring }
import ./tour { Tour }

pub const all: List<Tour> = [first_skim]

const first_skim = Tour {
  title: "First Skim",
  planets: [Planet { center: vec2(-45.0, 0.0), radius: 6.0, pull: 10_000.0 }],
  rings: [
    Ring { from: vec2(-10.0, -18.0), to: vec2(-10.0, -31.0), prize: 10 },
    Ring { from: vec2(26.0, 0.0), to: vec2(52.0, 0.0), prize: 20 },
    Ring { from: vec2(5.0, 20.0), to: vec2(5.0, 29.0), prize: 30 },
  ],
  mass: 24,
  start: Motion { position: vec2(35.0, 14.0), velocity: vec2(-5.2, 5.7) },
  puffs: 30,
  days: 27,
}
