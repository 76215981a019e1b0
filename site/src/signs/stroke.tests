fn points_of(stroke: Stroke) -> List<(i16, i16)> { stroke.lit(:pink).points.map(p => (p.x, p.y)) }

test "a closed path comes back to where it began" {
  expect points_of(path("M0 0 L10 0 L10 -2.5 Z")) == [(0, 0), (100, 0), (100, -25), (0, 0)]
}

test "a curve is pulled toward its controls, and ends at its last spot" {
  bow = points_of(path("M0 0 Q10 20 20 0"))
  expect (bow[6], bow[12]) == ((100, 100), (200, 0))
  expect points_of(path("M0 0 C0 40 20 40 20 0"))[6] == (100, 300)
}

test "strokes are turned and flipped about their origin" {
  tick = path("M0 0 L3 1")
  expect points_of(tick.turned(90.0).at(10.0, 0.0)) == [(100, 0), (90, 30)]
  expect points_of(tick.mirrored())[1] == (-30, 10)
  expect points_of(tick.upended().scaled(2.0))[1] == (60, -20)
}

test "an arc runs clockwise from three o'clock" {
  quarter = points_of(arc(10.0, 0.0, 90.0))
  expect (quarter[0], quarter[32]) == ((100, 0), (0, 100))
}

test "a stroke can be scaled to a length" {
  expect points_of(path("M0 0 L3 4 L3 9").with_length(20)) == [(0, 0), (60, 80), (60, 180)]
}
