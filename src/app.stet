// The state of the whole game. This module knows nothing about the screen.
import ./play { Play }
import ./tours

pub type App { pub play: Play }

pub fn App.new() -> App { App { play: Play.new(tours.all[0]) } }

// Starts the tour from its beginning.
pub fn App.launch(edit self) { @play = Play.new(tours.all[0]) }
