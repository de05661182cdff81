// Draws the sky, in layers. Each covers those that are listed before it:
//
// 1. The stars.
// 2. The forecast's dots and then the tails, or in the results the trails and then the chosen one.
// 3. The planets, so that a close pass takes no cells out of a rim.
// 4. The rings.
// 5. The forecast's `*` for a split, and then its `×` for a crash.
// 6. The burns' `◆`, which step aside for all of 5 to 9 except a flying body.
// 7. The bodies.
// 8. The rings' labels, since a bead over a digit would leave a wrong number.
// 9. The leader, or the arrow to it.
// 10. A notice to the player.
part chart_marks

import math { tau }
import random
import vectors { vec2 }
import extra/tui { Color, Frame, Run, Style }
import ./body { Body, Fate }
import ./flight { Flight }
import ./palette { Tint }
import ./sketch { Sketch, dots_across, dots_down }
import ./space { Planet, Ring, Vector }

// The part of the sky that tours are laid out in, which is centered on the origin.
const sky_size = vec2(160.0, 82.0)
const close_up_zoom = 4.0

// The final picture zooms out to fit the trails, but not so far that one stray shrinks the rest.
const widest_zoom = 0.7

// The room that it leaves around the trails, since a point on the very edge would be outside it.
const margin = vec2(1.0, 1.0)

const star_count = 60

// A forecast is dotted, with one dot for this many points of a trail.
const forecast_spacing = 2

// Half the thickness that a ring is drawn with, as if it were turned a little toward the viewer.
const ring_depth = 1.7

// A planet is drawn this many dots short of its radius, which takes the corners off a small one.
const rim_trim = 0.1

// A column and a row of the frame.
type Cell = (Int, Int)

// `focus` is the point of the sky that's in the middle, and `scale` is dots for each unit of
// length.
type Chart { sketch: Sketch, size: Vector, focus: Vector, scale: F64 }

fn Chart.new(frame: Frame, focus: Vector, zoom: F64) -> Chart {
  size = vec2(F64(frame.columns * dots_across), F64(frame.rows * dots_down))
  scale = zoom * min(size.x / sky_size.x, size.y / sky_size.y)
  Chart { sketch: Sketch.new(frame.columns, frame.rows), size, focus, scale }
}

// Draws a flight in progress, and the paths that lead to its forecast. A close-up follows the
// leader.
pub fn draw_flight(
  edit frame: Frame,
  flight: Flight,
  forecast: Flight,
  is_close_up: Bool,
  notice: Run? = none,
) {
  var chart = if is_close_up and flight.leader() is some(leader) {
    Chart.new(frame, flight.bodies[leader].motion.position, close_up_zoom)
  } else {
    Chart.new(frame, vec2(0.0, 0.0), 1.0)
  }

  chart.draw_backdrop(edit frame)
  chart.draw_forecast(edit frame, flight, forecast)
  chart.draw_tails(edit frame, flight)
  chart.draw_planets(edit frame, flight)
  chart.draw_rings(edit frame, flight)

  var marks = chart.fate_marks(flight, forecast, :split)
  marks += chart.fate_marks(flight, forecast, :crashed)
  marks += chart.body_marks(flight)
  marks += chart.label_marks(flight)
  if chart.leader_mark(frame, flight) is some(mark) { marks.push(mark) }

  // These come last because they depend on the others. They share no cell with any of them.
  burns = chart.burn_marks(frame, forecast.burn_sites_since(flight), marks)
  put_marks(edit frame, marks + burns)
  if notice is some(run) { put_notice(edit frame, run, burns) }
}

// Draws every body's whole trail. The body at `highlighted` is drawn in white, over the others.
pub fn draw_trails(edit frame: Frame, flight: Flight, highlighted: Size?) {
  var chart = Chart.new(frame, vec2(0.0, 0.0), zoom_to_fit(flight))
  chart.draw_backdrop(edit frame)

  // Most pieces have a middling lag, so the rare tints go on last.
  for each in flight.bodies.sorted_by(each => each.lag.abs()) {
    chart.draw_trail(each, palette.color(tint_of(each), 0.8))
  }

  chart.paint_layer(edit frame)
  if highlighted is some(at) {
    chart.draw_trail(flight.bodies[at], palette.color(palette.ice))
  }

  chart.paint_layer(edit frame)
  chart.draw_planets(edit frame, flight)
  chart.draw_rings(edit frame, flight)
  put_marks(edit frame, chart.body_marks(flight) + chart.label_marks(flight))
}

fn zoom_to_fit(flight: Flight) -> F64 {
  var reach = 1.0
  for each in flight.bodies {
    for point in each.path() {
      reach = max(reach, point.over(sky_size / 2.0 - margin).max_abs_component())
    }
  }

  max(1.0 / reach, widest_zoom)
}

pub fn tint_of(tinted: Body) -> Tint {
  if tinted.is_whole() { palette.ice } else { palette.fragment(tinted.lag) }
}

// A cell has only one color, so each layer's cells replace those below and don't mix with them.
fn Chart.paint_layer(edit self, edit frame: Frame) {
  @sketch.paint(edit frame, palette.night)
  @sketch = Sketch.new(frame.columns, frame.rows)
}

fn Chart.draw_backdrop(edit self, edit frame: Frame) {
  for row in 0..frame.rows {
    frame.put(0, row, " ".repeat(frame.columns), palette.style(palette.ice))
  }

  @draw_stars()
  @paint_layer(edit frame)
}

fn Chart.draw_tails(edit self, edit frame: Frame, flight: Flight) {
  for each in flight.bodies {
    if each.is_flying() { @draw_tail(each) }
  }

  @paint_layer(edit frame)
}

fn Chart.draw_planets(edit self, edit frame: Frame, flight: Flight) {
  for index, planet in flight.tour.planets { @draw_planet(planet, palette.planet(index)) }
  @paint_layer(edit frame)
}

fn Chart.draw_rings(edit self, edit frame: Frame, flight: Flight) {
  for ring in flight.tour.rings { @draw_ring(ring) }
  @paint_layer(edit frame)
}

// Returns whether a body of the forecast is still flying, or hasn't yet split off.
fn is_to_come(future: Body, flight: Flight) -> Bool {
  flight.bodies.all(each => each.is_flying() or each.name() != future.name())
}

// The paths that the jets can still change are the brightest, and go on top.
fn Chart.draw_forecast(edit self, edit frame: Frame, flight: Flight, forecast: Flight) {
  leader = flight.bodies[flight.leader() else return]
  for future in forecast.bodies.reversed() {
    if not is_to_come(future, flight) { continue }

    brightness = if future.comes_from(leader) { 0.65 } else { 0.28 }
    color = palette.color(tint_of(future), brightness)

    // Rounding keeps the dots still as the body moves along them.
    present = flight.bodies.first_where(each => each.name() == future.name())
    first = (present?.trail.size else 0).round_up(forecast_spacing)
    for at in first..future.trail.size by forecast_spacing {
      @sketch.dot(@to_dots(future.trail[at]), color)
    }
  }

  @paint_layer(edit frame)
}

fn Chart.to_dots(self, point: Vector) -> Vector { (point - @focus) * @scale + @size / 2.0 }

fn Chart.to_cell(self, point: Vector) -> Cell {
  cell = @to_dots(point).over(vec2(F64(dots_across), F64(dots_down)))
  (cell.x.floor().to_int_clamped(), cell.y.floor().to_int_clamped())
}

fn Chart.line(edit self, from: Vector, to: Vector, color: Color) {
  @sketch.line(@to_dots(from), @to_dots(to), color)
}

fn Chart.draw_stars(edit self) {
  var rng = random.new(9)
  for _ in 0..star_count {
    point = vec2(rng.float() - 0.5, rng.float() - 0.5).times(sky_size) * 1.2
    @sketch.dot(@to_dots(point), palette.color(palette.ice, 0.15 + 0.2 * rng.float()))
  }
}

// A planet has bands of cloud, and is lit from the upper left.
fn Chart.draw_planet(edit self, planet: Planet, tint: Tint) {
  // A small disc is only round if it's a whole number of dots across, and lines up with them.
  across = max((2.0 * planet.radius * @scale).round(), 1.0)
  radius = across / 2.0
  corner = (@to_dots(planet.center) - vec2(radius, radius)).map(F64.round)
  center = corner + vec2(radius, radius)
  for y in 0..across.to_int_clamped() {
    for x in 0..across.to_int_clamped() {
      dot = corner + vec2(F64(x) + 0.5, F64(y) + 0.5)
      offset = (dot - center) / (radius - rim_trim)
      if offset.length() > 1.0 { continue }
      brightness = 0.8 - 0.2 * (offset.x + offset.y) + 0.07 * (offset.y * 11.0).sin()
      @sketch.dot(dot, palette.color(tint, brightness))
    }
  }
}

fn Chart.draw_ring(edit self, ring: Ring) {
  center = ring.from.mix(ring.to, 0.5)
  along = ring.to - center
  across = along.perpendicular().normalize_or_zero() * ring_depth
  sides = 24
  rim = List.filled_by(sides + 1, corner => {
    angle = tau * F64(corner) / F64(sides)
    center + along * angle.cos() + across * angle.sin()
  })

  for corner in 0..sides {
    @line(rim[corner], rim[corner + 1], palette.color(palette.ring))
  }
}

fn Chart.draw_tail(edit self, flying: Body) {
  points = flying.tail()
  for at in 1..points.size {
    brightness = 0.25 + 0.65 * F64(at) / F64(points.size)
    @line(points[at - 1], points[at], palette.color(tint_of(flying), brightness))
  }
}

fn Chart.draw_trail(edit self, traced: Body, color: Color) {
  points = traced.path()
  for at in 1..points.size { @line(points[at - 1], points[at], color) }
}
