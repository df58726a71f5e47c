fn center(column: Int, row: Int) -> Point { Cell { column, row }.center() }

fn picture(curve: Curve, stroke: Stroke) -> List<Text> {
  var sketch = Sketch.new(4, 2), frame = Frame.new((4, 2))
  sketch.draw(curve, Pen { stroke, color: :red })
  sketch.paint(edit frame, _ => :usual)
  frame.text().lines().map(line => copy line.trim_end())
}

test "a line that's mostly out of sight is drawn from edge to edge" {
  line = Curve.between(center(-20_000, 0), center(20_000, 0), 0.0)
  expect picture(line, :thin)[0] == "⠤⠤⠤⠤"
  expect picture(line, :thick)[0] == "⠶⠶⠶⠶"
}

test "a curve bends to the side, and its arrow points along it" {
  curve = Curve.between(center(0, 0), center(10, 0), 4.0)
  expect curve.middle().cell() == Cell { column: 5, row: 1 } and curve.arrow() == "→"
  expect Curve.between(center(4, 0), center(0, 2), 0.0).arrow() == "↙"
  expect Curve.between(center(0, 9), center(1, 0), 0.0).arrow() == "↑"
}

test "any curve can be drawn" (x: i16, y: i16, bend: i8, stroke: Stroke) {
  _ = picture(Curve.between(Point { x: 0.5, y: 0.5 }, center(x, y), F64(bend)), stroke)
}
