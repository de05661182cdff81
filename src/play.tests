import ./samples { sample_tour }

test "the forecast comes true" {
  var current = Play.new(sample_tour())
  for _ in 0..each(0, 10, 19, 30) { current.fire(:up) }
  current.is_fast = true
  current.run_beat()
  current.fire(:left)

  promised = copy current.forecast
  while current.flight.tick < promised.tick { current.run_beat() }
  expect current.flight == promised
  expect promised.tick == 12 + 12 * space.ticks_per_day or promised.flying_count() == 0
}

test "time slows just while the leader's tide is 45 or more" {
  var tides = Set<Int>()
  for puffs in [0, 3] {
    var current = Play.new(sample_tour())
    for _ in 0..puffs { current.fire(:up) }
    while current.flight.tick < 9 * space.ticks_per_day {
      before = copy current.flight
      leader = before.bodies.first_where(each => each.is_flying()) else panic("nothing crashes")
      tide = leader.tide(before.tour.planets)
      current.run_beat()
      expect current.flight.tick - before.tick == if tide >= 45 { 1 } else { 3 }
      tides.add(tide)
    }
  }

  // Between them, the two passes land on both sides of the limit.
  expect tides.has(44) and tides.has(45)
}
