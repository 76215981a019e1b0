import ./night { deal_round }
import ./samples { bar }

test "clarity is measured from one end of a tube to the other" {
  expect probes_along(bar(0, 5, length: 160))
    == List.filled_by(16, i => Point { x: i16(100 * i), y: 50 })
  corner = Point { x: 800, y: 0 }
  bent = Tube { color: :pink, points: [Point { x: 0, y: 0 }, corner, Point { x: 800, y: -800 }] }
  expect probes_along(bent)[7..10] == [Point { x: 700, y: 0 }, corner, Point { x: 800, y: -100 }]
}

test "a tube is wholly clear in still water, and half clear when it's thrown by 7 pixels" {
  water = deal_round(1, 0).water
  dot = bar(100, -60, length: 0)
  expect clarity_at(dot, Water { ..water, strength: 0 }, 100) == full_clarity

  // The dot is reflected at (580, 260), and the throw is in proportion to the water's strength.
  shift = water.at(1.0).shift(580, 260)
  strength = water.strength * 7.0 / shift.x.hypot(shift.y)
  expect clarity_at(dot, Water { ..water, strength }, 100) is 4999 | 5000
}
