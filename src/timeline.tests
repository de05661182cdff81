import ./plan { Burn }

test "a jump goes to the nearest landmark on its side, from any tick" {
  var burns = Plan.new()
  for tick in [250, 7, 120] { burns.set(tick, Burn { x: 1 }) }

  landmark = each(Landmark.all)
  marks = List.filled_by(500, tick => tick).filter(tick => match landmark {
    :tenth => tick % 12 == 0
    :day => tick % 120 == 0
    :burn => tick is 7 | 120 | 250
  })

  for now in 0..300 {
    expect Jump.previous(landmark).target(now, burns) == (marks.last_where(at => at < now) else 0)
    expect Jump.next(landmark).target(now, burns) == (marks.first_where(at => at > now) else now)
  }
}
