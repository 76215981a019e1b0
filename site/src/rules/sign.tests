import ./samples { bar }

test "a tube's glow is its length times its color's brightness" {
  points: List<Point> = [Point { x: 0, y: 0 }, Point { x: 30, y: 40 }, Point { x: 30, y: 140 }]
  expect Color.green.brightness() == 204
  expect Tube { color: :green, points }.glow() == 150 * 204
}

test "a sign's glow is that of all its tubes" {
  sign = Sign { tubes: [bar(0, 0, length: 10, color: :green), bar(0, 20, length: 20, color: :red)] }
  expect sign.glow() == 100 * 204 + 200 * 101
}

test "a tube that has moved or changed color is another tube" {
  ours = Sign { tubes: [bar(0, 0), bar(0, 20), bar(0, 40)] }
  theirs = Sign { tubes: [bar(0, 40, color: :cyan), bar(0, 30), bar(0, 0)] }
  expect ours.tubes_not_in(theirs) == [bar(0, 20), bar(0, 40)]
}
