import ./plan { Burn }
import ./samples { Outing, sample_tour }

test "the forecast comes true" {
  var current = Play.new(Flight.new(sample_tour()))
  for _ in 0..each(0, 10, 19, 30) { current.add_puff(:up) }
  current.is_fast = true
  current.run_beat()
  current.add_puff(:left)

  promised = copy current.forecast
  while current.flight.tick < promised.tick { current.run_beat() }
  expect current.flight == promised
  expect promised.tick == 12 + 12 * space.ticks_per_day or promised.flying_count() == 0
}

test "time slows just while the leader's tide is 45 or more" {
  var tides = Set<Int>()
  for puffs in [0, 3] {
    var current = Play.new(Flight.new(sample_tour()))
    for _ in 0..puffs { current.add_puff(:up) }
    while current.flight.tick < 9 * space.ticks_per_day {
      before = copy current.flight
      leader = before.bodies.first_where(each => each.is_flying()) else panic("nothing crashes")
      tide = leader.tide(before.tour.planets)
      current.run_beat()
      expect current.flight.tick - before.tick == if tide >= 45 { 1 } else { 3 }
      tides.add(tide)
    }
  }

  // Between them, the two passes land on both sides of the limit.
  expect tides.has(44) and tides.has(45)
}

type Action = add_puff(Direction) | drop_burns | put_back_burns | jump(Jump) | beat(is_fast: Bool)

fn Play.act(edit self, action: Action) {
  match action {
    :add_puff(direction) => @add_puff(direction)
    :drop_burns => @drop_burns()
    :put_back_burns => @put_back_burns()
    :jump(jump) => @jump(jump)
    :beat(is_fast) => {
      @is_fast = is_fast
      @run_beat()
    }
  }
}

test "however the player goes back and forth, it's the flight that its plan gives in one go" (
  outing: Outing,
  start: u16,
  actions: List<Action>,
) {
  set_time_limit(120s)
  ended = outing.fly(_ => {})
  var current = Play.new(ended.at(start % (ended.tick + 1)))
  for action in actions.first_items(12) {
    before = copy current.flight
    current.act(action)

    plan = current.flight.plan
    if action is :jump(_) | :beat(_) { expect plan == before.plan }
    expect plan.burns.values().sum(burn => burn.x.abs() + burn.y.abs()) <= ended.tour.puffs
  }

  var straight = Flight.new(ended.tour, current.flight.plan)
  straight.advance(current.flight.tick)
  expect current.flight == straight
}

type Puffs = Int where 0 <= it <= 20

// It spends many puffs at a time, so that the dropped burns often no longer fit.
type Detour { jump: Jump, direction: Direction, puffs: Puffs, then: Action }

fn Detour.actions(self) -> List<Action> {
  [Action.jump(@jump)] + List.filled(@puffs, Action.add_puff(@direction)) + [@then]
}

test "u gives the plan that a plain model does, whatever came between it and x" (
  outing: Outing,
  start: u8,
  detours: List<Detour>,
) {
  set_time_limit(120s)
  ended = outing.fly(_ => {})
  var current = Play.new(ended.at(start)), remembered = List<(Int, Burn)>()
  between = detours.first_items(3).flat_map(detour => detour.actions())
  for action in [Action.drop_burns] + between + [Action.put_back_burns] {
    before = copy current.flight
    current.act(action)
    if action is :drop_burns {
      lost = before.plan.burns.map((tick, burn) => (tick, burn)).filter(at => at.0 >= before.tick)
      if not lost.is_empty() { remembered = lost }
    }

    if action is not :put_back_burns { continue }
    var burns = copy before.plan.burns
    for (tick, burn) in remembered { burns[tick] = burn }
    if burns.values().sum(burn => burn.x.abs() + burn.y.abs()) > ended.tour.puffs {
      expect current.flight == before
      continue
    }

    remembered.clear()
    expect current.flight.plan.burns == burns
    expect current.flight.tick == before.tick or current.flight.flying_count() == 0
  }
}
