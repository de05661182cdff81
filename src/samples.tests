// A small tour for tests, which stays the same when the real ones are tuned.
import vectors { vec2 }
import ./flight { Flight }
import ./space { Motion, Planet, Ring }
import ./tour { Targets, Tour }

// The comet falls from the right, and swings under the planet and through ring 1, then ring 2. Left
// alone, it just misses being split, and each puff upward takes it closer.
pub fn sample_tour() -> Tour {
  Tour {
    title: "Sample",
    planets: [Planet { center: vec2(-30.0, 0.0), radius: 6.0, pull: 10_000.0 }],
    rings: [
      Ring { from: vec2(-10.0, -38.0), to: vec2(-10.0, -12.0), prize: 10 },
      Ring { from: vec2(10.0, 0.0), to: vec2(50.0, 0.0), prize: 25 },
    ],
    mass: 24,
    start: Motion { position: vec2(30.0, 0.5), velocity: vec2(0.0, 8.25) },
    puffs: 30,
    days: 20,
    targets: Targets { bronze: 100, silver: 200, gold: 300 },
  }
}

// Brakes by this many puffs at the start, and then coasts.
pub fn dive(puffs: Int, days: Int) -> Flight {
  var flight = Flight.new(sample_tour())
  for _ in 0..puffs { flight.fire(:up) }
  flight.advance(days * space.ticks_per_day)
  flight
}
