import random
import ./samples { bar, square_puddle }

test "the reflection is upside down, and not back to front" {
  upper_right = Point { x: 1000, y: -500 }
  expect (column_of(upper_right), row_of(upper_right)) == (580, 250)
}

test "a tube is reflected only if all of its glass is clear of the shore" {
  puddle = square_puddle()
  expect puddle.reflects(bar(-197, 0)) and not puddle.reflects(bar(-198, 0))
  expect puddle.reflects(bar(156, 0)) and not puddle.reflects(bar(157, 0))
  expect puddle.reflects(bar(0, -96)) and not puddle.reflects(bar(0, -97))
  expect puddle.reflects(bar(0, 47)) and not puddle.reflects(bar(0, 48))
}

test "a tube with both ends in the water may still cross dry road" {
  var puddle = square_puddle()
  puddle.columns[500] = Span { top: 250, bottom: 300 }
  expect not puddle.reflects(bar(0, 0))
}

test "a poured puddle is wet in the middle, and stops short of the pool's edges" (seed: u32) {
  var rng = random.new(seed)
  puddle = pour(edit rng)
  expect puddle.reflects(bar(-250, 0, length: 500))
  for x in 0..pool_width { expect not puddle.is_wet(x, 0) and not puddle.is_wet(x, 399) }
  for y in 0..pool_height { expect not puddle.is_wet(0, y) and not puddle.is_wet(959, y) }
}
