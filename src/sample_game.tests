// The whole game with no terminal, for tests to type into. A test file that uses it provides a fake
// disk for the logbook.
import extra/term_ui as ui
import extra/tui { Frame }
import ./app { App, Stage }
import ./logbook_file { LogbookFile }
import ./plan { Burn }
import ./play
import ./view

pub const up = "\x1b[A"
pub const down = "\x1b[B"
pub const right = "\x1b[C"
pub const left = "\x1b[D"

// For each tour, keys that shatter the comet and send more pieces through some rings than others.
pub const opening_burns: List<Text> = [
  "w".repeat(16) + "ddd",
  "d".repeat(6) + "s".repeat(18),
  "d".repeat(7) + "w".repeat(6),
  "a".repeat(10) + "sss",
]

// The keys for First Skim's gold flight, which leave it at day 6.5.
pub const gold_keys: Text =
  up.repeat(14) + ">>>>>>" + right.repeat(7) + up.repeat(5) + "....." + left.repeat(3) + up

pub const gold_heading = "First Skim   Final score 1380 = 10×24 + 20×21 + 30×24"

// These plan a burn for day 12, and then one at day 0 that crashes everything during day 6.4.
pub const doomed_keys: Text = ">".repeat(12) + right.repeat(4) + "r" + up.repeat(20)

pub data Game { app: App, session: ui.Session }

// The games in one test share a logbook.
pub fn Game.new(take stage: Stage = :menu) -> Game {
  var opened = App.open(LogbookFile { path: "book" })
  opened.stage = stage
  Game { app: opened, session: ui.Session.new((80, 24)) }
}

// Starts the first tour.
pub fn flying() -> Game {
  var game = Game.new()
  _ = game.press("\r")
  game
}

// Has the first tour paused at day 0, with its gold flight planned.
pub fn planned() -> Game {
  var game = flying()
  _ = game.press(gold_keys + "r")
  game
}

pub fn Game.render(edit self) -> Frame {
  @session.render((edit provider) => with ui.View = edit provider { view.show(edit @app) })
}

// Returns the text on the screen after these keys are typed.
pub fn Game.press(edit self, keys: Str) -> Text {
  @session.send_keys(keys)
  @render().text()
}

pub fn Game.wait(edit self, beats: Int) -> Text {
  for _ in 0..beats {
    @session.advance(play.beat)
    _ = @press("")
  }

  @press("")
}

pub fn Game.tick(self) -> Int {
  :playing(current) = @app.stage else panic("it isn't flying")
  current.flight.tick
}

pub fn Game.burns(self) -> Map<Int, Burn> {
  :playing(current) = @app.stage else panic("it isn't flying")
  current.flight.plan.burns
}
