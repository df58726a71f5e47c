fn picture(curve: Curve, stroke: Stroke) -> List<Text> {
  var sketch = Sketch.new(4, 2), frame = Frame.new((4, 2))
  sketch.draw(curve, Pen { stroke, color: :red })
  sketch.paint(edit frame, (_, _) => :usual)
  frame.text().lines().map(line => copy line.trim_end())
}

test "a line that's mostly out of sight is drawn from edge to edge" {
  line = Curve.between(cell_center(-20_000, 0), cell_center(20_000, 0), 0.0)
  expect picture(line, :thin)[0] == "⠤⠤⠤⠤"
  expect picture(line, :thick)[0] == "⠶⠶⠶⠶"
}

test "a curve bends to the side, and its arrow points along it" {
  curve = Curve.between(cell_center(0, 0), cell_center(10, 0), 4.0)
  expect curve.middle().cell() == (5, 1) and curve.arrow() == "→"
  expect Curve.between(cell_center(4, 0), cell_center(0, 2), 0.0).arrow() == "↙"
  expect Curve.between(cell_center(0, 9), cell_center(1, 0), 0.0).arrow() == "↑"
}

test "any curve can be drawn" (x: i16, y: i16, bend: i8, stroke: Stroke) {
  _ = picture(Curve.between(Point { x: 0.5, y: 0.5 }, cell_center(x, y), F64(bend)), stroke)
}
