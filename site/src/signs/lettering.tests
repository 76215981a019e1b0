test "a word is centered, and as tall as was asked" {
  points = word("H H", 100.0, -20.0, 50.0, :red).flat_map(tube => tube.points)
  (xs, ys) = (points.map(point => Int(point.x)), points.map(point => Int(point.y)))
  expect xs.min() == 410 and xs.max() == 1590
  expect ys.min() == -450 and ys.max() == 50
}
