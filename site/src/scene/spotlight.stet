// Two ways to point out the deciding detail: a ring in the picture, and a close-up.
import browser
import math { tau }
import ../rules/puddle { column_of, pool_height, pool_width, row_of }
import ../rules/sign { Tube }
import ../water/mirror
import ./frame { Pen, frame_height, frame_width, new_layer, pool_left, pool_top }
import ./painter { Scene, put_pool }

// A circle in the pool.
data Ring { x: F64, y: F64, radius: F64 }

fn ring_round(tube: Tube) -> Ring {
  (left, right) = extent(tube.points.map(point => column_of(point)))
  (top, bottom) = extent(tube.points.map(point => row_of(point)))
  radius = (right - left).hypot(bottom - top) / 2.0 + 12.0
  Ring { x: (left + right) / 2.0, y: (top + bottom) / 2.0, radius: max(radius, 50.0) }
}

fn extent(values: [Int]) -> (F64, F64) {
  sorted = values.sorted()
  (F64(sorted[0]), F64(sorted[sorted.size - 1]))
}

// Dims everything but the detail.
pub fn draw_spotlight(pen: Pen, detail: Tube) {
  ring = ring_round(detail)
  hole = Path2D()
  hole.arc(pool_left + ring.x, pool_top + ring.y, ring.radius, 0, tau)
  shade = Path2D(hole)
  shade.rect(0, 0, frame_width, frame_height)
  pen.fill_style = "rgb(7 7 14 / 0.45)"
  pen.fill(shade, :evenodd)
  pen.stroke_style = "#fff"
  pen.line_width = 2
  pen.stroke(hole)
}

// Fills a square canvas with the water round the detail, as it was at one instant.
pub fn draw_close_up(pen: Pen, scene: Scene, detail: Tube, seconds: F64) {
  pool = new_layer(F64(pool_width), F64(pool_height))
  put_pool(pool, mirror.prepare(scene.sign, scene.puddle, scene.water), seconds)
  Ring { x, y, radius } = ring_round(detail)
  size = pen.canvas.width
  pen.draw_image(pool.canvas, x - radius, y - radius, 2.0 * radius, 2.0 * radius, 0, 0, size, size)
}
