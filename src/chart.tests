import ./samples { Outing, dive, opening, sample_tour }
import ./space { Motion }
import ./tour { Tour }
import ./tours

type Side = Int where 0 <= it <= 12

fn picture(flight: Flight, size: (Int, Int) = (80, 20), is_close_up: Bool = false) -> Text {
  var frame = Frame.new(size)
  draw_flight(edit frame, flight, flight, is_close_up)
  frame.text()
}

fn char_at(text: Str, column: Size, row: Size) -> Char { text.lines()[row].char_list()[column] }

// At this size the whole sky just fits, and a cell is 1 across and 2 down.
const full_size = (160, 41)

fn cell_of(point: Vector) -> Cell {
  ((point.x + 80.0).floor().to_int_clamped(), ((point.y + 41.0) / 2.0).floor().to_int_clamped())
}

// Returns each cell that isn't blank, with its character and its color.
fn drawn(draw: fn(edit Frame)) -> Map<Cell, (Char, Color)> {
  var frame = Frame.new(full_size), cells = Map<Cell, (Char, Color)>()
  draw(edit frame)
  for row, runs in frame.runs() {
    var column = 0
    for run in runs {
      for glyph in run.text.chars {
        if glyph != ' ' { cells[(column, row)] = (glyph, run.style.color) }
        column += 1
      }
    }
  }

  cells
}

fn cells_in(cells: Map<Cell, (Char, Color)>, color: Color) -> List<Cell> {
  cells.keys().filter(cell => cells[cell].1 == color)
}

fn is_near_any(cell: Cell, others: [Cell], reach: Int) -> Bool {
  others.any(other => (other.0 - cell.0).abs() <= reach and (other.1 - cell.1).abs() <= reach)
}

// Flies on to this tick, and returns the cells on the screen that the chosen bodies go through.
fn cells_flown(edit flight: Flight, last_tick: Int, is_chosen: fn(Body) -> Bool) -> List<Cell> {
  var cells = Set<Cell>()
  while flight.tick < last_tick and not flight.is_over() {
    flight.advance(1)
    for each in flight.bodies {
      (column, row) = cell_of(each.motion.position)
      if is_chosen(each) and 0 <= column < 160 and 0 <= row < 41 { cells.add((column, row)) }
    }
  }

  cells.keys()
}

// Returns how many dots are set in each row of some braille, leaving out the empty rows.
fn row_widths(braille: Str) -> List<Int> {
  var widths = List<Int>()
  for line in braille.lines() {
    glyphs = line.char_list().filter(glyph => glyph != ' ')
    for bits in [[0x01, 0x08], [0x02, 0x10], [0x04, 0x20], [0x40, 0x80]] {
      widths.push(glyphs.sum(glyph => bits.count(bit => (Int(glyph) & bit) != 0)))
    }
  }

  widths.filter(width => width > 0)
}

// Where things go

test "the comet, the planet and the rings' prizes are where the tour puts them" {
  sky = picture(dive(0, days: 0))
  expect char_at(sky, 54, 10) == '@' and char_at(sky, 25, 10) == '⣿'
  expect sky.lines()[7].contains("10") and sky.lines()[10].contains("25")
}

test "a close-up has the leader in the middle" {
  expect char_at(picture(dive(3, days: 12), is_close_up: true), 40, 10) == '@'
}

test "a chart can be drawn at any small size" (columns: Side, rows: Side, is_close_up: Bool) {
  sky = picture(dive(10, days: 9), (columns, rows), is_close_up)
  expect sky.lines().all(line => line.char_count() <= columns)
}

test "the forecast's dots and marks are where the bodies then go, split and crash" {
  puffs = each(0, 3, 10, 22)
  var flight = dive(puffs, days: 0)
  bare = drawn((edit frame) => draw_flight(edit frame, flight, flight, false))
  shown = drawn((edit frame) => draw_flight(edit frame, flight, dive(puffs, days: 12), false))
  forecast = shown.keys().filter(cell => bare.get(cell) != shown[cell])

  // The dots are spaced out, and a ring can cover a few.
  flown = cells_flown(edit flight, 12 * space.ticks_per_day, _ => true)
  expect forecast.all(cell => flown.has(cell))
  expect flown.all(cell => is_near_any(cell, forecast, 4))

  // Where there's both a split and a crash, the crash is what matters.
  ends = [body.Fate.split, :crashed].map(fate => {
    Set.of(
      flight.bodies.filter(each => each.fate == fate).map(each => cell_of(each.motion.position))
    )
  })

  expect Set.of(forecast.filter(cell => shown[cell].0 == '*')) == ends[0].difference(ends[1])
  expect Set.of(forecast.filter(cell => shown[cell].0 == '×')) == ends[1]
}

// Planets and rings

test "a ring is drawn from rim to rim, and a planet out to its surface" {
  flight = dive(0, days: 0)
  shown = drawn((edit frame) => draw_trails(edit frame, flight, none))

  // The rings run from (-10, -38) to (-10, -12), and from (10, 0) to (50, 0).
  rims = cells_in(shown, palette.color(palette.ring)).filter(cell => not shown[cell].0.is_digit())
  rows = rims.filter(cell => cell.0 < 80).map(cell => cell.1)
  columns = rims.filter(cell => cell.0 >= 80).map(cell => cell.0)
  expect rows.min() == 1 and rows.max() == 14
  expect columns.min() == 90 and columns.max() == 130

  // The planet runs from (-36, 0) to (-24, 0).
  solid = shown.keys().filter(cell => cell.1 == 20 and shown[cell].0 == '⣿').map(cell => cell.0)
  expect solid.min() == 44 and solid.max() == 55
}

test "First Skim's planet is round in the results, though the trails skim it" {
  var flight = opening("First Skim", 0, -14), frame = Frame.new((80, 14)), planet = ""
  flight.coast_to_end()
  draw_trails(edit frame, flight, none)
  for runs in frame.runs() {
    for run in runs {
      is_orange = run.style.color is :rgb(red, green, blue) and red > green > blue
      if is_orange and run.style.color != palette.color(palette.ring) { planet += run.text }
    }

    planet += "\n"
  }

  expect row_widths(planet) == [4, 6, 8, 8, 8, 8, 6, 4]
}

test "at any scale, a planet is as tall as it's wide, is symmetric, and has no corners" {
  for planet in tours.all.flat_map(tour => tour.planets) {
    for rows in 13..=21 {
      for percent in 70..=100 {
        var frame = Frame.new((80, rows))
        var chart = Chart.new(frame, vec2(0.0, 0.0), F64(percent) / 100.0)
        chart.draw_planet(planet, palette.ice)
        chart.paint_layer(edit frame)

        // A disc fills 79% of its square.
        widths = row_widths(frame.text())
        expect widths.max() == widths.size and widths == widths.reversed()
        expect widths.sum() * 100 <= 84 * widths.size * widths.size
      }
    }
  }
}

// The final picture

test "the final picture has every body's trail, and the chosen one's is white" {
  var flight = dive(each(3, 22), days: 0), again = copy flight
  flown = cells_flown(edit flight, 11 * space.ticks_per_day, _ => true)
  expect zoom_to_fit(flight) == 1.0

  shown = drawn((edit frame) => draw_trails(edit frame, flight, none))
  expect flown.all(cell => is_near_any(cell, shown.keys(), 1))

  at = flight.bodies.find_last_where(each => each.is_flying()) else panic("some pieces survive")
  chosen = flight.bodies[at]
  own = cells_flown(edit again, flight.tick, each => each.name() == chosen.name())
  marked = drawn((edit frame) => draw_trails(edit frame, flight, at))
  white = cells_in(marked, palette.color(palette.ice))
  expect own.all(cell => is_near_any(cell, white, 4))
  expect white.all(cell => is_near_any(cell, own, 1))
}

test "the tints follow the order in which the string spreads" {
  flight = dive(19, days: 9)
  pieces = flight.bodies.filter(each => each.is_flying())
  by_distance = pieces.sorted_by(each => (each.motion.position - vec2(-30.0, 0.0)).length())
  expect tint_of(by_distance[0]) == palette.fragment(-3)
  expect tint_of(by_distance[23]) == palette.fragment(3)
}

test "on any flight, the white trail is only where the chosen body has been" (
  outing: Outing,
  pick: u8,
) {
  ended = outing.fly(_ => {})
  at = pick % ended.bodies.size
  name = ended.bodies[at].name()
  zoom = zoom_to_fit(ended)

  var visited = Set<Cell>()
  _ = outing.fly(flight => {
    if flight.bodies.first_where(each => each.name() == name) is some(chosen) {
      visited.add(cell_of(chosen.motion.position * zoom))
    }
  })

  own = visited.keys()
  shown = drawn((edit frame) => draw_trails(edit frame, ended, at))
  expect cells_in(shown, palette.color(palette.ice)).all(cell => is_near_any(cell, own, 1))
}

test "the final picture zooms out for trails that stray, up to a limit" {
  zooms = [0.0, 100.0, 900.0].map(x => {
    start = Motion { position: vec2(x, 0.0), velocity: vec2(0.0, 0.0) }
    zoom_to_fit(Flight.new(Tour { ..sample_tour(), start }))
  })

  expect zooms == [1.0, 1.0 / (100.0 / 79.0), 0.7]
}

test "the final picture has room for the piece that ends farthest out" {
  var flight = opening("Needle's Eye", -12, -19)
  flight.coast_to_end()
  zoom = zoom_to_fit(flight)
  expect zoom > widest_zoom

  shown = drawn((edit frame) => draw_trails(edit frame, flight, none))
  for each in flight.bodies {
    if each.is_flying() {
      expect shown.get(cell_of(each.motion.position * zoom))?.0 is some('•' | '●')
    }
  }
}

test "on any flight, the final picture has everywhere that a body went, unless it strayed far" (
  outing: Outing,
) {
  ended = outing.fly(_ => {})
  zoom = zoom_to_fit(ended)

  var visited = Set<Cell>()
  _ = outing.fly(flight => {
    for each in flight.bodies {
      place = each.motion.position
      if place.x.abs() < 114.0 and place.y.abs() < 58.0 { visited.add(cell_of(place * zoom)) }
    }
  })

  shown = drawn((edit frame) => draw_trails(edit frame, ended, none)).keys()
  for (column, row) in visited {
    expect 0 <= column < full_size.0 and 0 <= row < full_size.1
    expect is_near_any((column, row), shown, 1)
  }
}
