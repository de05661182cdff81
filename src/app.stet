// The state of the whole game. This module knows nothing about how it's drawn.
import io
import ./flight { Flight }
import ./logbook { Logbook }
import ./logbook_file { Damage, LogbookFile }
import ./plan { Plan }
import ./play { Play }
import ./timeline { Jump }
import ./tours

// `selected` is a position in the flight's scorecard. `page_turns` counts how often the list of
// burns has been paged on, and it starts again after its last page.
pub data Results {
  // Its flight is over. It carries on if the player goes back.
  play: Play,
  selected: Size = 0,
  page_turns: Size = 0,
  shows_scorecard: Bool = true,
  save_failure: Text? = none,
}

pub type Stage = menu | playing(Play) | ended(Results)

spec fn Stage.plan(self) -> Plan? {
  match self {
    :menu => none
    :playing(current) => current.flight.plan
    :ended(results) => results.play.flight.plan
  }
}

pub type App {
  pub stage: Stage = :menu,
  // A position in `tours.all`.
  pub chosen: Size = 0,
  // The bests that this game has read or saved, which the file may since have lost.
  pub readonly logbook: Logbook,
  file: LogbookFile,
}
  // Only a higher score replaces a best that it has listed, whatever happens to the file.
  claim every method { @logbook.keeps_bests_of(old @logbook) }

pub fn App.open(take file: LogbookFile) -> App { App { logbook: file.load(), file } }

// Starts the chosen tour from its beginning, with no plan.
pub fn App.launch(edit self) { @stage = :playing(Play.new(Flight.new(tours.all[@chosen]))) }

// Starts the chosen tour with its best plan, if it has one.
pub fn App.open_best(edit self) {
  best = @logbook.bests.get(@chosen) else return
  @stage = :playing(Play.new(Flight.new(tours.all[@chosen], best.plan)))
}

// Goes back to day 0, and keeps the plan.
pub fn App.rewind(edit self) {
  claim identical(@stage.plan(), (old @stage).plan())

  @leave_results()
  if edit @stage is :playing(current) { current.rewind() }
}

// Moves in time. From the results, the only way is back.
pub fn App.jump(edit self, jump: Jump) {
  claim identical(@stage.plan(), (old @stage).plan())

  if jump is :previous(_) { @leave_results() }
  if edit @stage is :playing(current) { current.jump(jump) }
}

fn App.leave_results(edit self) {
  if @stage is :ended(results) { @stage = :playing(results.play) }
}

// Flies the rest of the plan, saves it if it's a new best, and shows the results.
pub fn App.finish(edit self) {
  claim identical(@stage.plan(), (old @stage).plan())
  claim if old @stage is :playing(played) {
    @stage is :ended(results)
      and results.play.flight.is_over()
      and played.flight.leads_to(results.play.flight)
  }

  :playing(current) = @stage else return
  var results = Results { play: current }
  results.play.finish()
  @file.save(edit @logbook, @chosen, results.play.flight.plan) catch e {
    results.save_failure = match e {
      Damage(damage) => "{damage.message}"
      io.Error(failure) => "{failure.reason}"
    }
  }

  @stage = :ended(results)
}
