import ./samples { Outing, dive, opening, sample_tour }
import ./space { Motion }
import ./tour { Tour }
import ./tours

type Side = Int where 0 <= it <= 12

fn picture(flight: Flight, size: (Int, Int) = (80, 20), is_close_up: Bool = false) -> Text {
  var frame = Frame.new(size)
  draw_flight(edit frame, flight, flight, is_close_up)
  frame.text()
}

fn char_at(text: Str, column: Size, row: Size) -> Char { text.lines()[row].char_list()[column] }

test "the comet, the planet and the rings' prizes are where the tour puts them" {
  sky = picture(dive(0, days: 0))
  expect char_at(sky, 54, 10) == '@' and char_at(sky, 25, 10) == '⣿'
  expect sky.lines()[7].contains("10") and sky.lines()[10].contains("25")
}

test "followers are beads, and a ring counts those that have scored" {
  sky = picture(dive(3, days: 12))
  expect sky.count("@") == 1 and sky.count("●") == 2 and sky.contains("10×3")
}

test "a close-up has the leader in the middle" {
  expect char_at(picture(dive(3, days: 12), is_close_up: true), 40, 10) == '@'
}

test "a crash leaves a mark" { expect picture(dive(30, days: 20)).contains("×") }

test "an arrow at the edge points to a leader that's out of sight" {
  (x, y, column, row, arrow) = each(
    (500.0, 0.0, 79, 10, '→'),
    (-500.0, 0.0, 0, 10, '←'),
    (0.0, -500.0, 40, 0, '↑'),
    (0.0, 500.0, 40, 19, '↓'),
  )

  start = Motion { position: vec2(x, y), velocity: vec2(0.0, 0.0) }
  expect char_at(picture(Flight.new(Tour { ..sample_tour(), start })), column, row) == arrow
}

test "pieces that have just split off still have a tail" {
  var flight = dive(3, days: 6)
  while flight.bodies.size == 1 { flight.advance(1) }
  expect flight.bodies.all(each => (each.tail()[0] - each.motion.position).length() > 8.0)
}

test "the tints follow the order in which the string spreads" {
  flight = dive(19, days: 9)
  pieces = flight.bodies.filter(each => each.is_flying())
  by_distance = pieces.sorted_by(each => (each.motion.position - vec2(-30.0, 0.0)).length())
  expect tint_of(by_distance[0]) == palette.fragment(-3)
  expect tint_of(by_distance[23]) == palette.fragment(3)
}

test "a chart can be drawn at any small size" (columns: Side, rows: Side, is_close_up: Bool) {
  sky = picture(dive(10, days: 9), (columns, rows), is_close_up)
  expect sky.lines().all(line => line.char_count() <= columns)
}

test "the forecast marks where the comet will split or crash, but not where it has" {
  marks = [(0, 0), (3, 0), (3, 9), (30, 0)].map(((puffs, day)) => {
    var frame = Frame.new((80, 20))
    draw_flight(edit frame, dive(puffs, day), dive(puffs, days: 12), false)
    (frame.text().contains("*"), frame.text().replace("10×", "").contains("×"))
  })

  expect marks == [(false, false), (true, false), (false, false), (true, true)]
}

test "the final picture zooms out for trails that stray, up to a limit" {
  zooms = [0.0, 100.0, 900.0].map(x => {
    start = Motion { position: vec2(x, 0.0), velocity: vec2(0.0, 0.0) }
    zoom_to_fit(Flight.new(Tour { ..sample_tour(), start }))
  })

  expect zooms == [1.0, 1.0 / (100.0 / 79.0), 0.7]
}

// At this size the whole sky just fits, and a cell is 1 across and 2 down.
const full_size = (160, 41)

fn cell_of(point: Vector) -> Cell {
  ((point.x + 80.0).floor().to_int_clamped(), ((point.y + 41.0) / 2.0).floor().to_int_clamped())
}

// Returns each cell that isn't blank, with its character and its color.
fn drawn(draw: fn(edit Frame)) -> Map<Cell, (Char, Color)> {
  var frame = Frame.new(full_size), cells = Map<Cell, (Char, Color)>()
  draw(edit frame)
  for row, runs in frame.runs() {
    var column = 0
    for run in runs {
      for glyph in run.text.chars {
        if glyph != ' ' { cells[(column, row)] = (glyph, run.style.color) }
        column += 1
      }
    }
  }

  cells
}

fn cells_in(cells: Map<Cell, (Char, Color)>, color: Color) -> List<Cell> {
  cells.keys().filter(cell => cells[cell].1 == color)
}

fn is_near_any(cell: Cell, others: [Cell], reach: Int) -> Bool {
  others.any(other => (other.0 - cell.0).abs() <= reach and (other.1 - cell.1).abs() <= reach)
}

// Flies on to this tick, and returns the cells on the screen that the chosen bodies go through.
fn cells_flown(edit flight: Flight, last_tick: Int, is_chosen: fn(Body) -> Bool) -> List<Cell> {
  var cells = Set<Cell>()
  while flight.tick < last_tick and not flight.is_over() {
    flight.advance(1)
    for each in flight.bodies {
      (column, row) = cell_of(each.motion.position)
      if is_chosen(each) and 0 <= column < 160 and 0 <= row < 41 { cells.add((column, row)) }
    }
  }

  cells.keys()
}

test "the forecast's dots and marks are where the bodies then go, split and crash" {
  puffs = each(0, 3, 10, 22)
  var flight = dive(puffs, days: 0)
  bare = drawn((edit frame) => draw_flight(edit frame, flight, flight, false))
  shown = drawn((edit frame) => draw_flight(edit frame, flight, dive(puffs, days: 12), false))
  forecast = shown.keys().filter(cell => bare.get(cell) != shown[cell])

  // The dots are spaced out, and a ring can cover a few.
  flown = cells_flown(edit flight, 12 * space.ticks_per_day, _ => true)
  expect forecast.all(cell => flown.has(cell))
  expect flown.all(cell => is_near_any(cell, forecast, 4))

  // Where there's both a split and a crash, the crash is what matters.
  ends = [body.Fate.split, :crashed].map(fate => {
    Set.of(
      flight.bodies.filter(each => each.fate == fate).map(each => cell_of(each.motion.position))
    )
  })

  expect Set.of(forecast.filter(cell => shown[cell].0 == '*')) == ends[0].difference(ends[1])
  expect Set.of(forecast.filter(cell => shown[cell].0 == '×')) == ends[1]
}

test "a ring is drawn from rim to rim, and a planet out to its surface" {
  flight = dive(0, days: 0)
  shown = drawn((edit frame) => draw_trails(edit frame, flight, none))

  // The rings run from (-10, -38) to (-10, -12), and from (10, 0) to (50, 0).
  rims = cells_in(shown, palette.color(palette.ring)).filter(cell => not shown[cell].0.is_digit())
  rows = rims.filter(cell => cell.0 < 80).map(cell => cell.1)
  columns = rims.filter(cell => cell.0 >= 80).map(cell => cell.0)
  expect rows.min() == 1 and rows.max() == 14
  expect columns.min() == 90 and columns.max() == 130

  // The planet runs from (-36, 0) to (-24, 0).
  solid = shown.keys().filter(cell => cell.1 == 20 and shown[cell].0 == '⣿').map(cell => cell.0)
  expect solid.min() == 44 and solid.max() == 55
}

test "the final picture has every body's trail, and the chosen one's is white" {
  var flight = dive(each(3, 22), days: 0), again = copy flight
  flown = cells_flown(edit flight, 11 * space.ticks_per_day, _ => true)
  expect zoom_to_fit(flight) == 1.0

  shown = drawn((edit frame) => draw_trails(edit frame, flight, none))
  expect flown.all(cell => is_near_any(cell, shown.keys(), 1))

  at = flight.bodies.find_last_where(each => each.is_flying()) else panic("some pieces survive")
  chosen = flight.bodies[at]
  own = cells_flown(edit again, flight.tick, each => each.name() == chosen.name())
  marked = drawn((edit frame) => draw_trails(edit frame, flight, at))
  white = cells_in(marked, palette.color(palette.ice))
  expect own.all(cell => is_near_any(cell, white, 4))
  expect white.all(cell => is_near_any(cell, own, 1))
}

test "a piece's trail doesn't go through a ring that only its parent crossed" {
  var flight = opening("Three Sisters", 3, -20)
  flight.coast_to_end()
  (comet, piece) = (flight.bodies[0], flight.bodies[1])
  expect not comet.scored.is_empty() and piece.scored.is_empty()

  for at in 1..piece.trail.size {
    expect not flight.tour.rings.any(ring => ring.is_crossed(piece.trail[at - 1], piece.trail[at]))
  }
}

test "on any flight, the white trail is only where the chosen body has been" (
  outing: Outing,
  pick: u8,
) {
  ended = outing.fly(_ => {})
  at = pick % ended.bodies.size
  name = ended.bodies[at].name()
  zoom = zoom_to_fit(ended)

  var visited = Set<Cell>()
  _ = outing.fly(flight => {
    if flight.bodies.first_where(each => each.name() == name) is some(chosen) {
      visited.add(cell_of(chosen.motion.position * zoom))
    }
  })

  own = visited.keys()
  shown = drawn((edit frame) => draw_trails(edit frame, ended, at))
  expect cells_in(shown, palette.color(palette.ice)).all(cell => is_near_any(cell, own, 1))
}

test "the forecast marks a split that's beside a ring" {
  flight = opening("Needle's Eye", 15, 6)
  var forecast = copy flight, frame = Frame.new((80, 19))
  forecast.advance(12 * space.ticks_per_day)
  draw_flight(edit frame, flight, forecast, false)
  expect forecast.bodies[0].fate is :split and frame.text().contains("*")
}

test "on any flight, only a body or a label can cover the mark of a coming split or crash" (
  outing: Outing,
) {
  ended = outing.fly(_ => {})
  _ = outing.fly(flight => {
    if flight.tick % 60 != 0 or flight.is_over() { return }

    // The end of the tour stands in for the forecast, so that there are as many marks as can be.
    var frame = Frame.new((80, 19))
    draw_flight(edit frame, flight, ended, false)
    (sky, chart) = (frame.text(), Chart.new(frame, vec2(0.0, 0.0), 1.0))
    for future in ended.bodies {
      has_happened =
        flight.bodies.any(each => each.name() == future.name() and not each.is_flying())
      if future.is_flying() or has_happened { continue }

      (column, row) = chart.to_cell(future.motion.position)
      glyph = char_at(sky, column, row)
      is_marked = glyph == '×' or (glyph == '*' and future.fate is :split)
      expect is_marked or glyph is '@' | '•' | '●' | '0'..='9'
    }
  })
}

test "the final picture has room for the piece that ends farthest out" {
  var flight = opening("Needle's Eye", -12, -19)
  flight.coast_to_end()
  zoom = zoom_to_fit(flight)
  expect zoom > widest_zoom

  shown = drawn((edit frame) => draw_trails(edit frame, flight, none))
  for each in flight.bodies {
    if each.is_flying() {
      expect shown.get(cell_of(each.motion.position * zoom))?.0 is some('•' | '●')
    }
  }
}

test "on any flight, the final picture has everywhere that a body went, unless it strayed far" (
  outing: Outing,
) {
  ended = outing.fly(_ => {})
  zoom = zoom_to_fit(ended)

  var visited = Set<Cell>()
  _ = outing.fly(flight => {
    for each in flight.bodies {
      place = each.motion.position
      if place.x.abs() < 114.0 and place.y.abs() < 58.0 { visited.add(cell_of(place * zoom)) }
    }
  })

  shown = drawn((edit frame) => draw_trails(edit frame, ended, none)).keys()
  for (column, row) in visited {
    expect 0 <= column < full_size.0 and 0 <= row < full_size.1
    expect is_near_any((column, row), shown, 1)
  }
}

// Returns the cells that have this mark, with a forecast of 12 days.
fn marked_cells(flight: Flight, mark: Char) -> List<Cell> {
  forecast = flight.at(flight.tick + 12 * space.ticks_per_day)
  shown = drawn((edit frame) => draw_flight(edit frame, flight, forecast, false))
  shown.keys().filter(cell => shown[cell].0 == mark)
}

test "a burn is marked where the leader will be, from 12 days before it until it has fired" {
  var flight = dive(3, days: 13)
  site = cell_of(flight.bodies[1].motion.position)
  flight.add_puff(:left)

  day = space.ticks_per_day
  for tick in [day, 12 * day] { expect marked_cells(flight.at(tick), '◆') == [site] }
  for tick in [day - 1, 14 * day] { expect marked_cells(flight.at(tick), '◆').is_empty() }
}

test "a burn at a split hides neither mark" {
  var flight = dive(3, days: 6)
  while flight.bodies.size == 1 { flight.advance(1) }
  flight.add_puff(:left)

  (column, row) = cell_of(flight.bodies[0].motion.position)
  expect marked_cells(flight.at(0), '*') == [(column, row)]
  expect marked_cells(flight.at(0), '◆') == [(column - 1, row)]
}

// Flies on for twice `lead` ticks, with one more puff halfway. Returns where that ends, and where
// the leader was at each burn on the way.
fn try_burn(take flight: Flight, lead: Size) -> (Flight, List<Vector>) {
  var sites = List<Vector>()
  for step in 0..=2 * lead {
    if step > 0 { flight.advance(1) }
    if step == lead { flight.add_puff(:left) }
    if flight.plan.burns.has(flight.tick) and flight.leader() is some(leader) {
      sites.push(flight.bodies[leader].motion.position)
    }
  }

  (flight, sites)
}

fn glyph_rows(frame: Frame) -> List<List<Char>> {
  frame.runs().map(runs => runs.flat_map(run => run.text.char_list()))
}

// Checks the marks of the burns by what the picture shows, and not by what's meant to be on it.
fn expect_burns_marked(flight: Flight, lead: Size, size: (Int, Int), is_close_up: Bool) {
  (forecast, sites) = try_burn(flight, lead)
  var frame = Frame.new(size)
  draw_flight(edit frame, flight, forecast, is_close_up)
  sky = glyph_rows(frame)

  leader = flight.bodies[flight.leader() else return].motion.position
  chart = if is_close_up {
    Chart.new(frame, leader, 4.0)
  } else {
    Chart.new(frame, vec2(0.0, 0.0), 1.0)
  }

  var allowed = Set<Cell>()
  for site in sites {
    (column, row) = chart.to_cell(site)
    if not (0 <= column < size.0 and 0 <= row < size.1) { continue }

    // It looks to the left, and then to the right, for the first cell that has nothing to keep.
    leftward = List.filled_by(column + 1, step => column - step)
    rightward = List.filled_by(size.0 - column, step => column + step)
    free = (leftward + rightward).filter(at => {
      sky[row][at] is not '*' | '×' | '0'..='9' | '←' | '→' | '↑' | '↓'
    })

    expect sky[row][free[0]] is '◆' | '@' | '•' | '●'

    // A body may be covering the mark, or something that the mark stepped aside for.
    if free.first_where(at => sky[row][at] is not '@' | '•' | '●') is some(at) {
      allowed.add((at, row))
    }
  }

  for row, glyphs in sky {
    for column, glyph in glyphs { expect glyph != '◆' or allowed.has((column, row)) }
  }
}

// Flies to the end, and on the way tries one more burn at a time, `lead` ticks ahead. With many at
// once, a neighbor's mark could stand in for one that's missing.
fn expect_each_burn_marked(take flight: Flight, lead: Size, size: (Int, Int)) {
  while not flight.is_over() {
    for is_close_up in [false, true] { expect_burns_marked(flight, lead, size, is_close_up) }
    flight.advance(12)
  }
}

type Columns = Int where 30 <= it <= 100

test "on any flight, every burn in the picture is marked, unless a flying body covers the mark" (
  outing: Outing,
  lead: u8,
  columns: Columns,
) {
  set_time_limit(120s)
  ended = outing.fly(_ => {})
  with_spare_puff = Tour { ..ended.tour, puffs: ended.tour.puffs + 1 }
  expect_each_burn_marked(Flight.new(with_spare_puff, ended.plan), 30 + lead, (columns, 18))
}

// A comet that drifts to the right by 10 a day, with nothing to pull on it.
fn drifter(x: F64, rings: List<Ring>) -> Flight {
  start = Motion { position: vec2(x, 1.0), velocity: vec2(10.0, 0.0) }
  Flight.new(Tour { ..sample_tour(), planets: [], rings, start, days: 3 })
}

test "a burn is marked under any part of a label, wherever the label is" {
  // The labels go from beyond the left edge to beyond the right one.
  x = F64(each(-88, -85, -84, -83, -82, 0, 74, 76, 78))
  rings: List<Ring> = [Ring { from: vec2(x, 9.0), to: vec2(x, 0.0), prize: 25 }]
  expect_each_burn_marked(drifter(x - 10.5, rings), each(24, 120), (160, 42))
}

test "the arrow to a leader that's out of sight doesn't hide a burn where it comes back" {
  var flight = drifter(-89.5, [])
  flight.advance(space.ticks_per_day)
  flight.add_puff(:left)
  expect marked_cells(flight.at(0), '←') == [(0, 21)]
  expect marked_cells(flight.at(0), '◆') == [(1, 21)]
}

// Returns how many dots are set in each row of some braille, leaving out the empty rows.
fn row_widths(braille: Str) -> List<Int> {
  var widths = List<Int>()
  for line in braille.lines() {
    glyphs = line.char_list().filter(glyph => glyph != ' ')
    for bits in [[0x01, 0x08], [0x02, 0x10], [0x04, 0x20], [0x40, 0x80]] {
      widths.push(glyphs.sum(glyph => bits.count(bit => (Int(glyph) & bit) != 0)))
    }
  }

  widths.filter(width => width > 0)
}

test "First Skim's planet is round in the results, though the trails skim it" {
  var flight = opening("First Skim", 0, -14), frame = Frame.new((80, 14)), planet = ""
  flight.coast_to_end()
  draw_trails(edit frame, flight, none)
  for runs in frame.runs() {
    for run in runs {
      is_orange = run.style.color is :rgb(red, green, blue) and red > green > blue
      if is_orange and run.style.color != palette.color(palette.ring) { planet += run.text }
    }

    planet += "\n"
  }

  expect row_widths(planet) == [4, 6, 8, 8, 8, 8, 6, 4]
}

test "at any scale, a planet is as tall as it's wide, is symmetric, and has no corners" {
  for planet in tours.all.flat_map(tour => tour.planets) {
    for rows in 13..=21 {
      for percent in 70..=100 {
        var frame = Frame.new((80, rows))
        var chart = Chart.new(frame, vec2(0.0, 0.0), F64(percent) / 100.0)
        chart.draw_planet(planet, palette.ice)
        chart.paint_layer(edit frame)

        // A disc fills 79% of its square.
        widths = row_widths(frame.text())
        expect widths.max() == widths.size and widths == widths.reversed()
        expect widths.sum() * 100 <= 84 * widths.size * widths.size
      }
    }
  }
}
