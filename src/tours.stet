// The tours that the player can choose from.
import vectors { vec2 }
import ./space { Motion, Planet, Ring }
import ./tour { Targets, Tour }

pub const all: List<Tour> = [first_skim, figure_of_eight, needles_eye, three_sisters]

const first_skim = Tour {
  title: "First Skim",
  planets: [Planet { center: vec2(-45.0, 0.0), radius: 6.0, pull: 10_000.0 }],
  rings: [
    Ring { from: vec2(-10.0, -18.0), to: vec2(-10.0, -31.0), prize: 10 },
    Ring { from: vec2(26.0, 0.0), to: vec2(52.0, 0.0), prize: 20 },
    Ring { from: vec2(5.0, 20.0), to: vec2(5.0, 29.0), prize: 30 },
  ],
  mass: 24,
  start: Motion { position: vec2(35.0, 14.0), velocity: vec2(-5.2, 5.7) },
  puffs: 30,
  days: 27,
  targets: Targets { bronze: 300, silver: 900, gold: 1200 },
}

const figure_of_eight = Tour {
  title: "Figure of Eight",
  planets: [
    Planet { center: vec2(-42.0, 4.0), radius: 6.0, pull: 10_000.0 },
    Planet { center: vec2(42.0, -4.0), radius: 5.0, pull: 7_000.0 },
  ],
  rings: [
    Ring { from: vec2(-6.0, 26.0), to: vec2(4.0, 13.0), prize: 10 },
    Ring { from: vec2(-32.0, -7.1), to: vec2(-32.0, -20.0), prize: 20 },
    Ring { from: vec2(-22.0, 27.0), to: vec2(-22.0, 39.0), prize: 30 },
    Ring { from: vec2(28.0, -18.0), to: vec2(28.0, -33.0), prize: 40 },
  ],
  mass: 24,
  start: Motion { position: vec2(0.0, 32.0), velocity: vec2(6.75, -7.6) },
  puffs: 36,
  days: 24,
  targets: Targets { bronze: 400, silver: 1100, gold: 1500 },
}

const needles_eye = Tour {
  title: "Needle's Eye",
  planets: [
    Planet { center: vec2(-45.0, 10.0), radius: 8.0, pull: 16_000.0 },
    Planet { center: vec2(38.0, -14.0), radius: 3.0, pull: 1_800.0 },
  ],
  rings: [
    Ring { from: vec2(30.0, -7.0), to: vec2(26.0, 1.0), prize: 10 },
    Ring { from: vec2(-13.0, -24.0), to: vec2(-13.0, -37.0), prize: 20 },
    Ring { from: vec2(-24.0, 28.0), to: vec2(-24.0, 39.0), prize: 30 },
    Ring { from: vec2(19.0, -25.0), to: vec2(30.0, -25.0), prize: 40 },
  ],
  mass: 24,
  start: Motion { position: vec2(20.0, 30.0), velocity: vec2(8.2, 0.7) },
  puffs: 36,
  days: 27,
  targets: Targets { bronze: 400, silver: 1200, gold: 1900 },
}

const three_sisters = Tour {
  title: "Three Sisters",
  planets: [
    Planet { center: vec2(-50.0, 14.0), radius: 5.0, pull: 6_000.0 },
    Planet { center: vec2(0.0, -16.0), radius: 5.0, pull: 6_000.0 },
    Planet { center: vec2(50.0, 14.0), radius: 5.0, pull: 6_000.0 },
  ],
  rings: [
    Ring { from: vec2(-26.0, 0.0), to: vec2(-15.0, 0.0), prize: 10 },
    Ring { from: vec2(-47.0, 1.0), to: vec2(-47.0, -10.0), prize: 20 },
    Ring { from: vec2(-6.0, 12.0), to: vec2(-6.0, 27.0), prize: 30 },
    Ring { from: vec2(48.0, 1.0), to: vec2(48.0, -10.0), prize: 50 },
  ],
  mass: 24,
  start: Motion { position: vec2(0.0, 32.0), velocity: vec2(3.0, 3.9) },
  puffs: 40,
  days: 24,
  targets: Targets { bronze: 400, silver: 1100, gold: 1550 },
}
