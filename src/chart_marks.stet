// The characters that go over a chart's dots. Each is first listed as a `Mark`, and the same list
// is then both drawn and consulted by the burns' marks, which keep out of its way.
part of chart

// A burn's mark steps aside for any other, except a flying body's, which will soon move on.
type Mark { cell: Cell, glyph: Char, style: Style, is_flying_body: Bool = false }

fn put_marks(edit frame: Frame, marks: [Mark]) {
  for mark in marks {
    frame.put(mark.cell.0, mark.cell.1, "{mark.glyph}", mark.style)
  }
}

// Marks each body of the forecast that's still to meet this fate, at the place where it does.
fn Chart.fate_marks(self, flight: Flight, forecast: Flight, fate: Fate) -> List<Mark> {
  (glyph, tint) = if fate is :split { ('*', palette.ice) } else { ('×', palette.danger) }
  var marks = List<Mark>()
  for future in forecast.bodies {
    if future.fate != fate or not is_to_come(future, flight) { continue }
    cell = @to_cell(future.motion.position)
    marks.push(Mark { cell, glyph, style: palette.style(tint, 0.8) })
  }

  marks
}

fn Chart.body_marks(self, flight: Flight) -> List<Mark> {
  flight.bodies.filter_map(each => {
    cell = @to_cell(each.motion.position)
    match each.fate {
      :flying => {
        glyph = if each.mass > 3 { '●' } else { '•' }
        Mark { cell, glyph, style: palette.style(tint_of(each)), is_flying_body: true }
      }
      :crashed => Mark { cell, glyph: '×', style: palette.style(palette.danger) }
      :split => none
    }
  })
}

// A ring's label has its prize, and how many bodies have collected it.
fn Chart.label_marks(self, flight: Flight) -> List<Mark> {
  var marks = List<Mark>()
  for index, ring in flight.tour.rings {
    scorers = flight.scorers(index)
    label = if scorers == 0 { "{ring.prize}" } else { "{ring.prize}×{scorers}" }
    style = palette.style(palette.ring, bold: scorers > 0)
    (column, row) = @to_cell(ring.to + vec2(ring_depth, 0.0))
    for at, glyph in label.char_list() {
      marks.push(Mark { cell: (column + 1 + at, row), glyph, style })
    }
  }

  marks
}

// A leader that's out of sight is shown by an arrow at the edge.
fn Chart.leader_mark(self, frame: Frame, flight: Flight) -> Mark? {
  (column, row) = @to_cell(flight.bodies[try flight.leader()].motion.position)
  cell = try nearest_cell(frame, (column, row))
  glyph = if column < 0 {
    '←'
  } else if column >= frame.columns {
    '→'
  } else if row < 0 {
    '↑'
  } else if row >= frame.rows {
    '↓'
  } else {
    '@'
  }

  Mark { cell, glyph, style: palette.style(palette.ice, bold: true), is_flying_body: glyph == '@' }
}

// Returns just the marks that are in sight, given the `others` on the picture. So there's one for
// burns that share a cell, and none for a burn that's outside the picture or behind a flying body.
fn Chart.burn_marks(self, frame: Frame, sites: [Vector], others: [Mark]) -> List<Mark> {
  var avoided = Set<Cell>(), covered = Set<Cell>()
  for other in others {
    if other.is_flying_body { covered.add(other.cell) } else { avoided.add(other.cell) }
  }

  cells = Set.of(sites.filter_map(site => step_aside(frame, @to_cell(site), avoided)))
  style = palette.style(palette.jets)
  cells.difference(covered).map(cell => Mark { cell, glyph: '◆', style })
}

// Returns the first free cell from `wanted` to the frame's left edge, or else to its right edge.
fn step_aside(frame: Frame, wanted: Cell, avoided: Set<Cell>) -> Cell? {
  if not is_within(frame, wanted) { return none }
  (start, row) = wanted
  for column in reverse 0..=start {
    if not avoided.has((column, row)) { return (column, row) }
  }

  for column in start + 1..frame.columns {
    if not avoided.has((column, row)) { return (column, row) }
  }

  none
}

// A notice goes on the lowest of the rows that have the fewest burns' marks.
fn put_notice(edit frame: Frame, notice: Run, burns: [Mark]) {
  counts = List.filled_by(frame.rows, row => burns.count(mark => mark.cell.1 == row))
  fewest = counts.min()
  row = counts.find_last_where(count => count == fewest) else return
  frame.put_row(0, row, [notice])
}

fn is_within(frame: Frame, cell: Cell) -> Bool {
  0 <= cell.0 < frame.columns and 0 <= cell.1 < frame.rows
}

// Returns the frame's nearest cell to this one, unless it has no cells.
fn nearest_cell(frame: Frame, cell: Cell) -> Cell? {
  if frame.columns == 0 or frame.rows == 0 { return none }
  (cell.0.clamp(0, frame.columns - 1), cell.1.clamp(0, frame.rows - 1))
}
