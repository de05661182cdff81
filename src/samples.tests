// Flights for tests to share. The sample tour stays the same when the real ones are tuned.
import vectors { vec2 }
import ./flight { Direction, Flight }
import ./space { Motion, Planet, Ring }
import ./tour { Targets, Tour }
import ./tours

// The comet falls from the right, and swings under the planet and through ring 1, then ring 2. Left
// alone, it just misses being split, and each puff upward takes it closer.
pub fn sample_tour() -> Tour {
  Tour {
    title: "Sample",
    planets: [Planet { center: vec2(-30.0, 0.0), radius: 6.0, pull: 10_000.0 }],
    rings: [
      Ring { from: vec2(-10.0, -38.0), to: vec2(-10.0, -12.0), prize: 10 },
      Ring { from: vec2(10.0, 0.0), to: vec2(50.0, 0.0), prize: 25 },
    ],
    mass: 24,
    start: Motion { position: vec2(30.0, 0.5), velocity: vec2(0.0, 8.25) },
    puffs: 30,
    days: 20,
    targets: Targets { bronze: 100, silver: 200, gold: 300 },
  }
}

// Returns the puffs of a burn to the right and downward, or the other way for a number below 0.
pub fn puffs_for(x: Int, y: Int) -> List<Direction> {
  across: Direction = if x < 0 { :left } else { :right }
  upright: Direction = if y < 0 { :up } else { :down }
  List.filled(x.abs(), across) + List.filled(y.abs(), upright)
}

pub fn add_puffs(edit flight: Flight, x: Int = 0, y: Int = 0) {
  for direction in puffs_for(x, y) { flight.add_puff(direction) }
}

// Brakes by this many puffs at the start, and then coasts.
pub fn dive(puffs: Int, days: Int) -> Flight {
  var flight = Flight.new(sample_tour())
  add_puffs(edit flight, y: -puffs)
  flight.advance(days * space.ticks_per_day)
  flight
}

// Starts the real tour that has this title, with this burn on day 0.
pub fn opening(title: Str, x: Int, y: Int) -> Flight {
  tour = tours.all.first_where(each => each.title == title) else panic("there's such a tour")
  var flight = Flight.new(tour)
  add_puffs(edit flight, x, y)
  flight
}

type TourIndex = Int where 0 <= it < tours.all.size
type Puffs = Int where -20 <= it <= 20

// A burn, and then a wait of some ticks.
type Leg { x: Puffs, y: Puffs, wait: u8 }

// A flight on a real tour, for a test to generate.
pub type Outing { tour: TourIndex, legs: List<Leg> }

// Flies to the end of the tour, and looks at the flight after each tick.
pub fn Outing.fly(self, look: fn(Flight)) -> Flight {
  var flight = Flight.new(tours.all[@tour])
  for leg in @legs {
    add_puffs(edit flight, leg.x, leg.y)
    coast(edit flight, leg.wait, look)
  }

  coast(edit flight, flight.tour.days * space.ticks_per_day, look)
  flight
}

fn coast(edit flight: Flight, ticks: Int, look: fn(Flight)) {
  for _ in 0..ticks {
    if flight.is_over() { return }
    flight.advance(1)
    look(flight)
  }
}
