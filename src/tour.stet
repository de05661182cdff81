// The setting for one flight.
import ./body { Mass }
import ./space { Motion, Planet, Ring }

pub type Days = Int where 1 <= it <= 1000

pub type Medal = bronze | silver | gold

// The least score for each medal.
pub data Targets { bronze: Size, silver: Size, gold: Size } where bronze < silver < gold

pub fn Targets.score_for(self, medal: Medal) -> Size {
  match medal {
    :bronze => @bronze
    :silver => @silver
    :gold => @gold
  }
}

pub fn Targets.won(self, score: Int) -> Medal? {
  Medal.all.last_where(medal => score >= @score_for(medal))
}

// Returns the lowest medal that this score falls short of.
pub fn Targets.next(self, score: Int) -> Medal? {
  Medal.all.first_where(medal => score < @score_for(medal))
}

pub data Tour {
  title: Text,
  planets: List<Planet>,
  rings: List<Ring>,
  // The comet, as it sets out.
  mass: Mass,
  start: Motion,
  // How many times the jets can fire.
  puffs: Size,
  days: Days,
  targets: Targets,
}

// Returns the tick at which its days run out.
pub fn Tour.last_tick(self) -> Int { @days * space.ticks_per_day }

test "a score that equals a target wins that medal" {
  targets = Targets { bronze: 10, silver: 20, gold: 30 }
  expect targets.won(9) is none and targets.next(9) == :bronze
  expect targets.won(10) == :bronze and targets.next(10) == :silver
  expect targets.won(29) == :silver and targets.next(29) == :gold
  expect targets.won(30) == :gold and targets.next(30) is none
}
