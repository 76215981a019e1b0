// Small signs and puddles whose measurements are easy to work out by hand.
import ./puddle { Puddle, Span, pool_width }
import ./sign { Color, Point, Tube }

// A level tube that starts at (x, y). All three measurements are in pixels.
pub fn bar(x: Int, y: Int, length: Int = 40, color: Color = :pink) -> Tube {
  start = Point { x: i16(x * 10), y: i16(y * 10) }
  Tube { color, points: [start, Point { ..start, x: i16((x + length) * 10) }] }
}

// It reflects the sign from x = -200 to 199, and from y = -99 down to 50.
pub fn square_puddle() -> Puddle {
  columns = List.filled_by(pool_width, x => {
    if 280 <= x < 680 { Span { top: 150, bottom: 300 } } else { Span { top: 0, bottom: 0 } }
  })

  Puddle { columns }
}
