// The shape of a puddle, and the part of the sign that it reflects when it's calm.
import math { pi, tau }
import random { Rng }
import ./sign { Point, Tube, tenths, tube_radius }

// The pool is the rectangle of road that a puddle lies in, measured in pixels.
pub const pool_width = 960
pub const pool_height = 400

// The rows of one column that are under water. The bottom one isn't included.
pub data Span { top: Int, bottom: Int } where 0 <= top and bottom <= pool_height

pub data Puddle { columns: List<Span> } where columns.size == pool_width

pub fn Puddle.is_wet(self, x: Int, y: Int) -> Bool {
  // No water lies outside the pool, which is all that gets painted.
  claim if result { 0 <= x < pool_width and 0 <= y < pool_height }

  0 <= x < pool_width and @columns[x].top <= y < @columns[x].bottom
}

// Calm water shows a point of the sign at this pixel. Up and down swap, but left and right don't.
pub fn column_of(point: Point) -> Int { pool_width / 2 + Int(point.x).floor_div(tenths) }
pub fn row_of(point: Point) -> Int { pool_height / 2 - Int(point.y).floor_div(tenths) }

// The sign's middle is at the pool's, and the reflection is as large as the sign.
pub proof fn the_reflection_is_upside_down(point: Point) {
  claim 0 <= Int(point.x) - 10 * (column_of(point) - 480) < 10
  claim 0 <= Int(point.y) - 10 * (200 - row_of(point)) < 10
}

// Every pixel of the box round a straight piece of tube is under water, out to the glass's edge.
pub spec fn is_under_water(puddle: Puddle, a: Point, b: Point) -> Bool {
  left = min(column_of(a), column_of(b)) - tube_radius
  right = max(column_of(a), column_of(b)) + tube_radius
  top = min(row_of(a), row_of(b)) - tube_radius
  bottom = max(row_of(a), row_of(b)) + tube_radius
  every x in left..=right {
    every y in top..=bottom { puddle.is_wet(x, y) }
  }
}

// Whether calm water shows the whole of this tube.
pub fn Puddle.reflects(self, tube: Tube) -> Bool {
  claim result
    == every i in 1..tube.points.size { is_under_water(self, tube.points[i - 1], tube.points[i]) }

  for i in 1..tube.points.size {
    if not @covers(tube.points[i - 1], tube.points[i]) { return false }
  }

  true
}

fn Puddle.covers(self, a: Point, b: Point) -> Bool {
  claim result == is_under_water(self, a, b)

  left = min(column_of(a), column_of(b)) - tube_radius
  right = max(column_of(a), column_of(b)) + tube_radius
  top = min(row_of(a), row_of(b)) - tube_radius
  bottom = max(row_of(a), row_of(b)) + tube_radius
  for x in left..=right {
    if not (@is_wet(x, top) and @is_wet(x, bottom)) { return false }
  }

  true
}

// A rounded pool whose far and near shores each wander in their own way.
pub fn pour(edit rng: Rng) -> Puddle {
  far_phase = rng.float() * tau
  near_phase = rng.float() * tau
  middle = F64(pool_width) / 2.0 + F64(rng.between(-25, 25))
  half_width = F64(rng.between(400, 445))
  columns = List.filled_by(pool_width, x => {
    across = (F64(x) - middle) / half_width
    fullness = max(1.0 - across.abs().pow(2.8), 0.0).sqrt()
    waist = F64(pool_height) / 2.0 + 34.0 * across * (far_phase - near_phase).sin() * across.abs()
    Span {
      top: (waist - fullness * shore(across, far_phase)).to_int_clamped(0, pool_height),
      bottom: (waist + fullness * shore(across, near_phase)).to_int_clamped(0, pool_height),
    }
  })

  Puddle { columns }
}

// How far a shore is from the puddle's waist, where `across` runs from -1 to 1.
fn shore(across: F64, phase: F64) -> F64 {
  bays = 15.0 * (1.7 * pi * across + phase).sin() + 8.0 * (4.1 * pi * across + 3.0 * phase).sin()
  nicks = 2.5 * (9.7 * pi * across + 5.0 * phase).sin()
  170.0 + bays + nicks
}
