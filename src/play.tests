import ./samples { sample_tour }

test "the forecast comes true" {
  var current = Play.new(sample_tour())
  for _ in 0..each(0, 10, 19, 30) { current.fire(:up) }
  current.is_fast = true
  current.run_beat()
  current.fire(:left)

  promised = copy current.forecast
  while current.flight.tick < promised.tick { current.run_beat() }
  expect current.flight == promised
  expect promised.tick == 12 + 12 * space.ticks_per_day or promised.flying_count() == 0
}
