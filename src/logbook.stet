// The best plan for each tour that has been finished.
import ./flight { Flight }
import ./plan { Plan }
import ./tour { Tour }
import ./tours

pub data Best { plan: Plan, score: Int }

// Each best is kept under its tour's position in `tours.all`.
pub type Logbook { pub readonly bests: Map<Size, Best> = Map() }
  // Each plan keeps to its tour's rules, and any flight of it ends with just the score that's
  // listed.
  claim every tour, best in @bests { tour < tours.all.size and best.is_true_of(tours.all[tour]) }

  claim every method { @keeps_bests_of(old self) }

// Says that no best has been lost, and that only a higher score has replaced one.
pub spec fn Logbook.keeps_bests_of(self, before: Logbook) -> Bool {
  every tour, was in before.bests {
    @bests.get(tour) is some(now) and (identical(now, was) or now.score > was.score)
  }
}

spec fn Best.is_true_of(self, tour: Tour) -> Bool {
  @plan.fits(tour) and every flown: Flight {
    if identical(flown.tour, tour) and identical(flown.plan, @plan) and flown.is_over() {
      flown.bodies.sum(each => each.points(tour.rings)) == @score
    }
  }
}

pub fn Logbook.new() -> Logbook { Logbook {} }

fn fly_through(tour: Tour, plan: Plan) -> Flight {
  claim identical(result.tour, tour) and identical(result.plan, plan) and result.is_over()

  var flown = Flight.new(tour, plan)
  flown.coast_to_end()
  flown
}

// Keeps a plan if it's the tour's first or beats its best, and returns whether it did. It flies the
// plan for itself, so it takes nobody's word for a score.
pub fn Logbook.record(edit self, tour: Size, plan: Plan) -> Bool {
  claim result
    == ((old @bests).get(tour) is none
      or fly_through(tours.all[tour], plan).score() > (old @bests)[tour].score)
  claim if result {
    @bests.get(tour) is some(best) and identical(best.plan, plan)
  }

  ended = fly_through(tours.all[tour], plan)
  score = ended.score()
  prove every flown: Flight {
    if identical(flown.tour, ended.tour) and identical(flown.plan, plan) and flown.is_over() {
      identical(flown.bodies, ended.bodies)
    }
  } by {
    flight.same_plan_same_flight(flown, ended)
  }

  if @bests.get(tour) is some(best) and score <= best.score { return false }
  @bests[tour] = Best { plan, score }
  true
}

// Takes each of another logbook's bests that this one lacks or has a lower score for, and returns
// whether there were any.
pub fn Logbook.merge(edit self, other: Logbook) -> Bool {
  claim every tour, offered in other.bests {
    @bests.get(tour) is some(best) and best.score >= offered.score
  }

  var has_changed = false
  for tour, offered in other.bests {
    if @bests.get(tour) is some(best) and offered.score <= best.score { continue }
    @bests[tour] = offered
    has_changed = true
  }

  has_changed
}
