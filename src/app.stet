// The state of the whole game. This module knows nothing about how it's drawn.
import ./flight { Flight }
import ./play { Play }
import ./tours

// `selected` is a position in the flight's scorecard.
pub data Results { flight: Flight, selected: Size = 0, shows_scorecard: Bool = true }

pub type Stage = playing(Play) | ended(Results)

pub type App { pub stage: Stage }

pub fn App.new() -> App { App { stage: :playing(Play.new(tours.all[0])) } }

// Starts the tour from its beginning.
pub fn App.launch(edit self) { @stage = :playing(Play.new(tours.all[0])) }

// Lets the string coast through any time that's left, and shows the results.
pub fn App.finish(edit self) {
  :playing(current) = @stage else return
  var flight = current.flight
  flight.coast_to_end()
  @stage = :ended(Results { flight })
}
