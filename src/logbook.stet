// The best plan for each tour that has been finished.
import ./flight { Flight }
import ./plan { Plan }
import ./tour { Tour }
import ./tours

pub data Best { plan: Plan, score: Int }

// Each best is kept under its tour's position in `tours.all`.
pub type Logbook { pub readonly bests: Map<Size, Best> = Map() }

pub fn Logbook.new() -> Logbook { Logbook {} }

fn final_score(tour: Tour, plan: Plan) -> Int {
  var flight = Flight.new(tour, plan)
  flight.coast_to_end()
  flight.score()
}

// Keeps a plan if it's the tour's first or beats its best, and returns whether it did. It flies the
// plan for itself, so it takes nobody's word for a score.
pub fn Logbook.record(edit self, tour: Size, plan: Plan) -> Bool {
  score = final_score(tours.all[tour], plan)
  if @bests.get(tour) is some(best) and score <= best.score { return false }
  @bests[tour] = Best { plan, score }
  true
}
