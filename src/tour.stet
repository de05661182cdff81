// The setting for one flight.
import ./body { Mass }
import ./space { Motion, Planet, Ring }

pub type Days = Int where 1 <= it <= 1000

pub data Tour {
  title: Text,
  planets: List<Planet>,
  rings: List<Ring>,
  // The comet, as it sets out.
  mass: Mass,
  start: Motion,
  // How many times the jets can fire.
  puffs: Size,
  days: Days,
}
