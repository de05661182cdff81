// The best plan for each tour that has been finished.
import ./flight { Flight }
import ./plan { Plan }
import ./tour { Tour }
import ./tours

pub data Best { plan: Plan, score: Int }

// Each best is kept under its tour's position in `tours.all`.
pub type Logbook { pub readonly bests: Map<Size, Best> = Map() }
  // Each plan keeps to its tour's rules, and any flight of it ends with just the score that's
  // listed.
  claim every tour, best in @bests { tour < tours.all.size and best.is_true_of(tours.all[tour]) }

  claim every method { @keeps_bests_of(old self) }

// Says that no best has been lost, and that only a higher score has replaced one.
pub spec fn Logbook.keeps_bests_of(self, before: Logbook) -> Bool {
  every tour, was in before.bests {
    @bests.get(tour) is some(now) and (identical(now, was) or now.score > was.score)
  }
}

pub spec fn Best.is_true_of(self, tour: Tour) -> Bool {
  @plan.fits(tour) and every flown: Flight {
    if identical(flown.tour, tour) and identical(flown.plan, @plan) and flown.is_over() {
      flown.bodies.sum(each => each.points(tour.rings)) == @score
    }
  }
}

// Flies a plan to the end of a tour, to find its score.
pub fn Best.from_plan(tour: Tour, plan: Plan) -> Best {
  claim identical(result.plan, plan) and result.is_true_of(tour)
  claim result.score == fly_through(tour, plan).score()

  ended = fly_through(tour, plan)
  prove every flown: Flight {
    if identical(flown.tour, ended.tour) and identical(flown.plan, plan) and flown.is_over() {
      identical(flown.bodies, ended.bodies)
    }
  } by {
    flight.same_plan_same_flight(flown, ended)
  }

  Best { plan, score: ended.score() }
}

fn fly_through(tour: Tour, plan: Plan) -> Flight {
  claim identical(result.tour, tour) and identical(result.plan, plan) and result.is_over()

  var flown = Flight.new(tour, plan)
  flown.coast_to_end()
  flown
}

pub fn Logbook.new() -> Logbook { Logbook {} }

// Only a tour's first best or a higher score is kept. So on a tie, a logbook keeps what it has.
pub fn Logbook.would_keep(self, tour: Size, offered: Best) -> Bool {
  claim result == (@bests.get(tour) is none or offered.score > @bests[tour].score)

  held = @bests.get(tour) else return true
  offered.score > held.score
}

pub fn Logbook.would_keep_any(self, other: Logbook) -> Bool {
  other.bests.any((tour, offered) => @would_keep(tour, offered))
}

// The caller has to prove that the score is true, as that of `Best.from_plan` is.
pub fn Logbook.offer(edit self, tour: Size, offered: Best) {
  proved require tour < tours.all.size and offered.is_true_of(tours.all[tour])
  claim if old @would_keep(tour, offered) {
    @bests.get(tour) is some(best) and identical(best, offered)
  } else {
    identical(self, old self)
  }

  if @would_keep(tour, offered) { @bests[tour] = offered }
}

// Offers it each of another logbook's bests.
pub fn Logbook.merge(edit self, other: Logbook) {
  claim every tour, offered in other.bests {
    @bests.get(tour) is some(best) and best.score >= offered.score
  }

  for tour, offered in other.bests { @offer(tour, offered) }
}
