// The state of the whole game. This module knows nothing about how it's drawn.
import io
import ./flight { Flight }
import ./logbook { Logbook }
import ./logbook_file { Damage, LogbookFile }
import ./plan { Plan }
import ./play { Play }
import ./timeline { Jump }
import ./tours

// `selected` is a position in the flight's scorecard. `page_turns` counts how often the list of
// burns has been paged on, and it starts again after its last page.
pub data Results {
  flight: Flight,
  // The dropped burns are kept for when the player goes back.
  dropped: Plan = Plan.new(),
  selected: Size = 0,
  page_turns: Size = 0,
  shows_scorecard: Bool = true,
  save_failure: Text? = none,
}

pub type Stage = menu | playing(Play) | ended(Results)

spec fn Stage.plan(self) -> Plan? {
  match self {
    :menu => none
    :playing(current) => current.flight.plan
    :ended(results) => results.flight.plan
  }
}

pub type App {
  pub stage: Stage = :menu,
  // A position in `tours.all`.
  pub chosen: Size = 0,
  // The bests that this game has read or saved, which the file may since have lost.
  pub readonly logbook: Logbook,
  file: LogbookFile,
}
  // Only a higher score replaces a best that it has listed, whatever happens to the file.
  claim every method { @logbook.keeps_bests_of(old @logbook) }

pub fn App.open(take file: LogbookFile) -> App { App { logbook: file.load(), file } }

// Starts the chosen tour from its beginning, with no plan.
pub fn App.launch(edit self) { @stage = :playing(Play.new(Flight.new(tours.all[@chosen]))) }

// Starts the chosen tour with its best plan, if it has one.
pub fn App.open_best(edit self) {
  best = @logbook.bests.get(@chosen) else return
  @stage = :playing(Play.new(Flight.new(tours.all[@chosen], best.plan)))
}

// Goes back to day 0, and keeps the plan.
pub fn App.rewind(edit self) {
  claim identical(@stage.plan(), (old @stage).plan())

  start = match @stage {
    :menu => return
    :playing(current) => Play.new(current.flight.at(0), current.dropped)
    :ended(results) => Play.new(results.flight.at(0), results.dropped)
  }

  @stage = :playing(start)
}

// Moves in time. From the results, the only way is back.
pub fn App.jump(edit self, jump: Jump) {
  claim identical(@stage.plan(), (old @stage).plan())

  if @stage is :ended(results) and jump is :previous(_) {
    @stage = :playing(Play.new(results.flight, results.dropped))
  }

  if edit @stage is :playing(current) { current.jump(jump) }
}

// Flies the rest of the plan, saves it if it's a new best, and shows the results.
pub fn App.finish(edit self) {
  claim identical(@stage.plan(), (old @stage).plan())
  claim if old @stage is :playing(played) {
    @stage is :ended(results)
      and results.flight.is_over()
      and played.flight.leads_to(results.flight)
  }

  :playing(current) = @stage else return
  var results = fly_to_results(current)
  @file.save(edit @logbook, @chosen, results.flight.plan) catch e {
    results.save_failure = match e {
      Damage(damage) => "{damage.message}"
      io.Error(failure) => "{failure.reason}"
    }
  }

  @stage = :ended(results)
}

fn fly_to_results(current: Play) -> Results {
  claim terminates

  var flight = current.flight
  flight.coast_to_end()
  Results { flight, dropped: current.dropped }
}
