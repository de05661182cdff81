import vectors { vec2 }

fn Sketch.lines(self) -> List<Text> {
  var frame = Frame.new((@columns, @rows))
  @paint(edit frame, :usual)
  frame.text().lines().map(line => Text(line))
}

test "each dot has its place in a cell" {
  var sketch = Sketch.new(8, 1)
  for at in 0..8 { sketch.dot(vec2(F64(2 * at + at / 4), F64(at % 4)), :red) }
  expect sketch.lines() == ["⠁⠂⠄⡀⠈⠐⠠⢀"]
}

test "a line has no gaps, and includes both ends" {
  var sketch = Sketch.new(4, 2)
  sketch.line(vec2(0.5, 0.5), vec2(7.5, 7.5), :red)
  expect sketch.lines() == ["⠑⢄", "  ⠑⢄"]
}

test "what's outside is left out, and doesn't wrap around" {
  var sketch = Sketch.new(2, 1)
  sketch.line(vec2(-9.5, 0.5), vec2(9.5, 0.5), :red)
  for point in [vec2(-0.5, 2.0), vec2(4.0, 2.0), vec2(1.0, 4.0), vec2(1e300, 2.0)] {
    sketch.dot(point, :red)
  }

  expect sketch.lines() == ["⠉⠉"]
}
