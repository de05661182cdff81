// A flight as the player sees it: paused or running, and at what pace.
import ./flight { Direction, Flight }
import ./plan { Burn, Plan }
import ./space
import ./timeline { Jump }

// The real time between two frames.
pub const beat = 33ms

table Pace | ticks_per_beat: Int {
  slow     | 1
  normal   | 3
  fast     | 12
}

// A close pass is over in a moment, so time slows down while the leader feels this much tide.
const slow_motion_tide = 45

// The forecast stops well short of a tour's end, which leaves the rest to the player's judgment.
pub const forecast_days = 12

pub type Play {
  pub readonly flight: Flight,
  // The flight as it will be if the plan is left alone.
  pub readonly forecast: Flight,
  // The burns that were last dropped, until they're put back.
  pub readonly dropped: Plan = Plan.new(),
  // If putting them back was just refused, this is how far over the tour's allowance the plan would
  // have been. Otherwise it's 0.
  pub readonly excess_puffs: Size = 0,
  pub is_paused: Bool = true,
  pub is_fast: Bool = false,
  pub is_close_up: Bool = false,
}
  // The forecast is never out of date.
  claim identical(@forecast, look_ahead(@flight))

  // It's what the flight will come to if the plan is left alone.
  claim @flight.leads_to(@forecast)

fn look_ahead(flight: Flight) -> Flight {
  claim flight.leads_to(result)

  // It looks just that far ahead, and stops short only at the end of the tour.
  claim result.tick <= flight.tick + forecast_days * space.ticks_per_day
  claim result.tick == flight.tick + forecast_days * space.ticks_per_day or result.is_over()

  var future = flight
  future.advance(forecast_days * space.ticks_per_day)
  future
}

// Takes up a flight where it is, paused.
pub fn Play.new(take flight: Flight) -> Play { Play { forecast: look_ahead(flight), flight } }

fn Play.pace(self) -> Pace {
  if @is_fast { return :fast }
  leader = @flight.leader() else return :normal
  tide = @flight.bodies[leader].tide(@flight.tour.planets)
  if tide >= slow_motion_tide { :slow } else { :normal }
}

pub fn Play.add_puff(edit self, direction: Direction) {
  @flight.add_puff(direction)
  @forecast = look_ahead(@flight)
}

pub fn Play.drop_burns(edit self) {
  // It remembers just the burns that it drops. If there are none, nothing changes.
  claim if any tick, _ in old @flight.plan.burns { tick >= old @flight.tick } {
    every tick: Int {
      @dropped.burn_at(tick)
        == if tick < old @flight.tick { Burn {} } else { (old @flight.plan).burn_at(tick) }
    }
  } else {
    identical(self, old self)
  }

  // The earlier burns stay.
  claim identical(@flight.tour, old @flight.tour)
  claim every tick: Int {
    @flight.plan.burn_at(tick)
      == if tick < old @flight.tick { (old @flight.plan).burn_at(tick) } else { Burn {} }
  }

  dropped = @flight.plan.burns_from(@flight.tick)
  if dropped.burns.is_empty() { return }

  @dropped = dropped
  @flight.drop_burns()
  @forecast = look_ahead(@flight)
}

// Puts back all the dropped burns. If the plan would then have too many puffs, it puts back none,
// and notes how many too many.
pub fn Play.put_back_burns(edit self) {
  // It never changes a burn at a moment where none was dropped.
  claim every tick: Int {
    if not (old @dropped).burns.has(tick) {
      @flight.plan.burn_at(tick) == (old @flight.plan).burn_at(tick)
    }
  }

  claim @excess_puffs
    == max((old @flight.plan).overlaid_with(old @dropped).total_puffs() - @flight.tour.puffs, 0)

  // If they fit, each goes back to its own moment and is forgotten. If not, nothing else changes.
  claim if (old @flight.plan).overlaid_with(old @dropped).fits(old @flight.tour) {
    @dropped.burns.is_empty() and every tick: Int {
      if (old @dropped).burns.has(tick) {
        @flight.plan.burn_at(tick) == (old @dropped).burn_at(tick)
      }
    }
  } else {
    identical(self, Play { ..old self, excess_puffs: @excess_puffs })
  }

  // The clock stays where it is, unless the flight now ends before that.
  claim @flight.tick == old @flight.tick or (@flight.tick < old @flight.tick and @flight.is_over())
  claim identical(@flight.tour, old @flight.tour)
  claim identical(self, Play {
    ..old self,
    flight: @flight,
    forecast: @forecast,
    dropped: @dropped,
    excess_puffs: @excess_puffs,
  })

  plan = @flight.plan.overlaid_with(@dropped)
  @excess_puffs = max(plan.puffs() - @flight.tour.puffs, 0)
  if @dropped.burns.is_empty() or not plan.is_allowed_on(@flight.tour) { return }

  // Some may be in the past by now, so the plan is flown again from day 0. It may end sooner.
  @flight = Flight.new(@flight.tour, plan).at(@flight.tick)
  @forecast = look_ahead(@flight)
  @dropped = Plan.new()
}

pub fn Play.forget_refusal(edit self) { @excess_puffs = 0 }

// Dropping burns and at once putting them back leaves the plan just as it was. Only the prover uses
// this, which isn't a lemma since those can't call a function that edits.
pub fn put_back_undoes_drop(current: Play) -> Bool {
  require any tick, _ in current.flight.plan.burns { tick >= current.flight.tick }
  claim result

  var next = current
  next.drop_burns()
  proof plan.same_burns_same_plan(next.flight.plan.overlaid_with(next.dropped), current.flight.plan)
  next.put_back_burns()
  proof plan.same_burns_same_plan(next.flight.plan, current.flight.plan)
  next.flight.plan == current.flight.plan
}

pub fn Play.jump(edit self, jump: Jump) {
  claim identical(@flight.tour, old @flight.tour) and identical(@flight.plan, old @flight.plan)
  claim @is_paused

  @flight = @flight.at(jump.target(@flight.tick, @flight.plan))
  @forecast = look_ahead(@flight)
  @is_paused = true
}

// Goes back to day 0, and keeps the plan.
pub fn Play.rewind(edit self) { @take_up(@flight.at(0)) }

// Flies the rest of the plan.
pub fn Play.finish(edit self) {
  claim terminates

  var ended = @flight
  ended.coast_to_end()
  @take_up(ended)
}

// Starts afresh from this flight, so it's paused with no fast forward or zoom. Only the dropped
// burns are carried over.
fn Play.take_up(edit self, take flight: Flight) {
  self = Play { ..Play.new(flight), dropped: @dropped }
}

pub fn Play.run_beat(edit self) {
  // At any pace, each beat brings the end nearer.
  claim terminates
  claim @flight.is_over() or @flight.tick > old @flight.tick

  claim identical(@flight.plan, old @flight.plan)

  // The pace never changes where anything goes. So by `flight.has_one_future`, every forecast since
  // the last puff stays true.
  claim (old @flight).leads_to(@flight)
  claim if @flight.tick <= old @forecast.tick { @flight.leads_to(old @forecast) } by {
    flight.has_one_future(old @flight, @flight, old @forecast)
  }

  @flight.advance(@pace().ticks_per_beat)
  @forecast = look_ahead(@flight)
}
