import ./samples { dive, sample_tour }
import ./space { Motion }
import ./tour { Tour }

type Side = Int where 0 <= it <= 12

fn picture(flight: Flight, size: (Int, Int) = (80, 20), is_close_up: Bool = false) -> Text {
  var frame = Frame.new(size)
  draw_flight(edit frame, flight, flight, is_close_up)
  frame.text()
}

fn char_at(text: Str, column: Size, row: Size) -> Char { text.lines()[row].char_list()[column] }

test "the comet, the planet and the rings' prizes are where the tour puts them" {
  sky = picture(dive(0, days: 0))
  expect char_at(sky, 54, 10) == '@' and char_at(sky, 25, 10) == '⣿'
  expect sky.lines()[7].contains("10") and sky.lines()[10].contains("25")
}

test "followers are beads, and a ring counts those that have scored" {
  sky = picture(dive(3, days: 12))
  expect sky.count("@") == 1 and sky.count("●") == 2 and sky.contains("10×3")
}

test "a close-up has the leader in the middle" {
  expect char_at(picture(dive(3, days: 12), is_close_up: true), 40, 10) == '@'
}

test "a crash leaves a mark" { expect picture(dive(30, days: 20)).contains("×") }

test "an arrow at the edge points to a leader that's out of sight" {
  start = Motion { position: vec2(500.0, 0.0), velocity: vec2(0.0, 0.0) }
  expect char_at(picture(Flight.new(Tour { ..sample_tour(), start })), 79, 10) == '→'
}

test "pieces that have just split off still have a tail" {
  var flight = dive(3, days: 6)
  while flight.bodies.size == 1 { flight.advance(1) }
  expect flight.bodies.all(each => (each.tail()[0] - each.motion.position).length() > 8.0)
}

test "the tints follow the order in which the string spreads" {
  flight = dive(19, days: 9)
  pieces = flight.bodies.filter(each => each.is_flying())
  by_distance = pieces.sorted_by(each => (each.motion.position - vec2(-30.0, 0.0)).length())
  expect tint_of(by_distance[0]) == palette.fragment(-3)
  expect tint_of(by_distance[23]) == palette.fragment(3)
}

test "a chart can be drawn at any small size" (columns: Side, rows: Side, is_close_up: Bool) {
  sky = picture(dive(10, days: 9), (columns, rows), is_close_up)
  expect sky.lines().all(line => line.char_count() <= columns)
}

test "the forecast marks where the comet will split or crash, but not where it has" {
  marks = [(0, 0), (3, 0), (3, 9), (30, 0)].map(((puffs, day)) => {
    var frame = Frame.new((80, 20))
    draw_flight(edit frame, dive(puffs, day), dive(puffs, days: 12), false)
    (frame.text().contains("*"), frame.text().replace("10×", "").contains("×"))
  })

  expect marks == [(false, false), (true, false), (false, false), (true, true)]
}

test "the final picture zooms out for trails that stray, up to a limit" {
  zooms = [0.0, 100.0, 900.0].map(x => {
    start = Motion { position: vec2(x, 0.0), velocity: vec2(0.0, 0.0) }
    zoom_to_fit(Flight.new(Tour { ..sample_tour(), start }))
  })

  expect zooms == [1.0, 0.8, 0.7]
}
