// The marks on a chart. These also use the helpers of chart.tests.
import ./samples { Outing, dive, opening, sample_tour }
import ./space { Motion }
import ./tour { Tour }

type Columns = Int where 30 <= it <= 100

// Returns the cells that have this mark, with a forecast of 12 days.
fn marked_cells(flight: Flight, mark: Char) -> List<Cell> {
  forecast = flight.at(flight.tick + 12 * space.ticks_per_day)
  shown = drawn((edit frame) => draw_flight(edit frame, flight, forecast, false))
  shown.keys().filter(cell => shown[cell].0 == mark)
}

// A comet that drifts to the right by 10 a day, with nothing to pull on it.
fn drifter(x: F64, rings: List<Ring>) -> Flight {
  start = Motion { position: vec2(x, 1.0), velocity: vec2(10.0, 0.0) }
  Flight.new(Tour { ..sample_tour(), planets: [], rings, start, days: 3 })
}

// Flies on for twice `lead` ticks, with one more puff halfway. Returns where that ends, and where
// the leader was at each burn on the way.
fn try_burn(take flight: Flight, lead: Size) -> (Flight, List<Vector>) {
  var sites = List<Vector>()
  for step in 0..=2 * lead {
    if step > 0 { flight.advance(1) }
    if step == lead { flight.add_puff(:left) }
    if flight.plan.burns.has(flight.tick) and flight.leader() is some(leader) {
      sites.push(flight.bodies[leader].motion.position)
    }
  }

  (flight, sites)
}

fn glyph_rows(frame: Frame) -> List<List<Char>> {
  frame.runs().map(runs => runs.flat_map(run => run.text.char_list()))
}

// Checks the marks of the burns by what the picture shows, and not by what's meant to be on it.
fn expect_burns_marked(flight: Flight, lead: Size, size: (Int, Int), is_close_up: Bool) {
  (forecast, sites) = try_burn(flight, lead)
  var frame = Frame.new(size)
  draw_flight(edit frame, flight, forecast, is_close_up)
  sky = glyph_rows(frame)

  leader = flight.bodies[flight.leader() else return].motion.position
  chart = if is_close_up {
    Chart.new(frame, leader, 4.0)
  } else {
    Chart.new(frame, vec2(0.0, 0.0), 1.0)
  }

  var allowed = Set<Cell>()
  for site in sites {
    (column, row) = chart.to_cell(site)
    if not (0 <= column < size.0 and 0 <= row < size.1) { continue }

    // It looks to the left, and then to the right, for the first cell that has nothing to keep.
    leftward = List.filled_by(column + 1, step => column - step)
    rightward = List.filled_by(size.0 - column, step => column + step)
    free = (leftward + rightward).filter(at => {
      sky[row][at] is not '*' | '×' | '0'..='9' | '←' | '→' | '↑' | '↓'
    })

    expect sky[row][free[0]] is '◆' | '@' | '•' | '●'

    // A body may be covering the mark, or something that the mark stepped aside for.
    if free.first_where(at => sky[row][at] is not '@' | '•' | '●') is some(at) {
      allowed.add((at, row))
    }
  }

  for row, glyphs in sky {
    for column, glyph in glyphs { expect glyph != '◆' or allowed.has((column, row)) }
  }
}

// Flies to the end, and on the way tries one more burn at a time, `lead` ticks ahead. With many at
// once, a neighbor's mark could stand in for one that's missing.
fn expect_each_burn_marked(take flight: Flight, lead: Size, size: (Int, Int)) {
  while not flight.is_over() {
    for is_close_up in [false, true] { expect_burns_marked(flight, lead, size, is_close_up) }
    flight.advance(12)
  }
}

// Bodies and labels

test "followers are beads, and a ring counts those that have scored" {
  sky = picture(dive(3, days: 12))
  expect sky.count("@") == 1 and sky.count("●") == 2 and sky.contains("10×3")
}

test "a crash leaves a mark" { expect picture(dive(30, days: 20)).contains("×") }

test "an arrow at the edge points to a leader that's out of sight" {
  (x, y, column, row, arrow) = each(
    (500.0, 0.0, 79, 10, '→'),
    (-500.0, 0.0, 0, 10, '←'),
    (0.0, -500.0, 40, 0, '↑'),
    (0.0, 500.0, 40, 19, '↓'),
  )

  start = Motion { position: vec2(x, y), velocity: vec2(0.0, 0.0) }
  expect char_at(picture(Flight.new(Tour { ..sample_tour(), start })), column, row) == arrow
}

// Splits and crashes that are still to come

test "the forecast marks where the comet will split or crash, but not where it has" {
  marks = [(0, 0), (3, 0), (3, 9), (30, 0)].map(((puffs, day)) => {
    var frame = Frame.new((80, 20))
    draw_flight(edit frame, dive(puffs, day), dive(puffs, days: 12), false)
    (frame.text().contains("*"), frame.text().replace("10×", "").contains("×"))
  })

  expect marks == [(false, false), (true, false), (false, false), (true, true)]
}

test "the forecast marks a split that's beside a ring" {
  flight = opening("Needle's Eye", 15, 6)
  var forecast = copy flight, frame = Frame.new((80, 19))
  forecast.advance(12 * space.ticks_per_day)
  draw_flight(edit frame, flight, forecast, false)
  expect forecast.bodies[0].fate is :split and frame.text().contains("*")
}

test "on any flight, only a body or a label can cover the mark of a coming split or crash" (
  outing: Outing,
) {
  ended = outing.fly(_ => {})
  _ = outing.fly(flight => {
    if flight.tick % 60 != 0 or flight.is_over() { return }

    // The end of the tour stands in for the forecast, so that there are as many marks as can be.
    var frame = Frame.new((80, 19))
    draw_flight(edit frame, flight, ended, false)
    (sky, chart) = (frame.text(), Chart.new(frame, vec2(0.0, 0.0), 1.0))
    for future in ended.bodies {
      has_happened =
        flight.bodies.any(each => each.name() == future.name() and not each.is_flying())
      if future.is_flying() or has_happened { continue }

      (column, row) = chart.to_cell(future.motion.position)
      glyph = char_at(sky, column, row)
      is_marked = glyph == '×' or (glyph == '*' and future.fate is :split)
      expect is_marked or glyph is '@' | '•' | '●' | '0'..='9'
    }
  })
}

// Burns

test "a burn is marked where the leader will be, from 12 days before it until it has fired" {
  var flight = dive(3, days: 13)
  site = cell_of(flight.bodies[1].motion.position)
  flight.add_puff(:left)

  day = space.ticks_per_day
  for tick in [day, 12 * day] { expect marked_cells(flight.at(tick), '◆') == [site] }
  for tick in [day - 1, 14 * day] { expect marked_cells(flight.at(tick), '◆').is_empty() }
}

test "a burn at a split hides neither mark" {
  var flight = dive(3, days: 6)
  while flight.bodies.size == 1 { flight.advance(1) }
  flight.add_puff(:left)

  (column, row) = cell_of(flight.bodies[0].motion.position)
  expect marked_cells(flight.at(0), '*') == [(column, row)]
  expect marked_cells(flight.at(0), '◆') == [(column - 1, row)]
}

test "a burn is marked under any part of a label, wherever the label is" {
  // The labels go from beyond the left edge to beyond the right one.
  x = F64(each(-88, -85, -84, -83, -82, 0, 74, 76, 78))
  rings: List<Ring> = [Ring { from: vec2(x, 9.0), to: vec2(x, 0.0), prize: 25 }]
  expect_each_burn_marked(drifter(x - 10.5, rings), each(24, 120), (160, 42))
}

test "the arrow to a leader that's out of sight doesn't hide a burn where it comes back" {
  var flight = drifter(-89.5, [])
  flight.advance(space.ticks_per_day)
  flight.add_puff(:left)
  expect marked_cells(flight.at(0), '←') == [(0, 21)]
  expect marked_cells(flight.at(0), '◆') == [(1, 21)]
}

test "on any flight, every burn in the picture is marked, unless a flying body covers the mark" (
  outing: Outing,
  lead: u8,
  columns: Columns,
) {
  set_time_limit(120s)
  ended = outing.fly(_ => {})
  with_spare_puff = Tour { ..ended.tour, puffs: ended.tour.puffs + 1 }
  expect_each_burn_marked(Flight.new(with_spare_puff, ended.plan), 30 + lead, (columns, 18))
}
