// A light rain. Each drop's place follows from the time, so it freezes when the replay does.
import browser
import math { tau }
import ./frame { Pen, frame_height, frame_width, scatter }

const drops = 46

pub fn draw_rain(pen: Pen, seconds: F64) {
  pen.line_width = 1
  for drop in 0..drops {
    cycles = seconds * (0.8 + 0.4 * scatter(drop, 21)) + scatter(drop, 22)
    count = cycles.floor().to_int_clamped()
    x = scatter(drop, count) * frame_width
    y = 150.0 + scatter(drop + drops, count) * (frame_height - 150.0)

    // A drop falls for the first half of its cycle, and spreads in a ring for the second.
    part = 2.0 * (cycles - cycles.floor())
    if part < 1.0 { draw_streak(pen, x, y, 1.0 - part) } else { draw_ring(pen, x, y, part - 1.0) }
  }
}

fn draw_streak(pen: Pen, x: F64, y: F64, height: F64) {
  pen.stroke_style = "rgb(190 205 255 / 0.2)"
  pen.begin_path()
  pen.move_to(x + 70.0 * height, y - 560.0 * height)
  pen.line_to(x + 70.0 * height + 3.5, y - 560.0 * height - 28.0)
  pen.stroke()
}

fn draw_ring(pen: Pen, x: F64, y: F64, growth: F64) {
  pen.stroke_style = "rgb(190 205 255 / {0.24 * (1.0 - growth)})"
  pen.begin_path()
  pen.ellipse(x, y, 15.0 * growth, 6.0 * growth, 0, 0, tau)
  pen.stroke()
}
