// A taxi, and the spray that it throws up.
import browser
import math { tau }
import ../water/ripples { Taxi }
import ./frame { Glow, Pen, fill_box, fill_disc, pool_left, pool_top, scatter }

// In pixels a second.
const speed = 1150.0

// A taxi is in sight for this long on either side of its splash.
pub const approach_seconds = 1.3

const wheelbase = 270.0
const wheel_radius = 35.0

// The outlines face right, from the place where the front wheel meets the road.
const body = "M-358 -34L-360 -78Q-356 -94 -330 -96L-272 -100"
  + "L-236 -146Q-230 -153 -216 -153L-108 -153Q-96 -153 -88 -145"
  + "L-44 -100L48 -92Q72 -88 76 -70L78 -34Q78 -27 68 -27L-350 -27Z"

const windows = "M-254 -102L-225 -141L-166 -141L-166 -102ZM-156 -102L-156 -141L-101 -141L-63 -102Z"
const roof_light = "M-190 -153L-185 -172L-139 -172L-134 -153Z"

pub fn draw_taxi(pen: Pen, taxi: Taxi, seconds: F64) {
  age = seconds - taxi.hits_at
  if age.abs() > approach_seconds { return }

  pen.save()
  pen.translate(pool_left + taxi.x, pool_top + taxi.y + 10.0)
  pen.scale(taxi.heading, 1)
  pen.save()
  pen.translate(age * speed, 0)
  draw_lamps(pen)
  draw_body(pen)
  draw_trim(pen, taxi.heading)
  for x in [0.0, -wheelbase] { draw_wheel(pen, x, age * speed / wheel_radius) }
  pen.restore()
  draw_spray(pen, age, 0)
  draw_spray(pen, age - wheelbase / speed, 1000)
  pen.restore()
}

fn draw_lamps(pen: Pen) {
  Glow { x: 290, y: -14, across: 330, down: 46 }.cast(pen, "255 236 190", 0.34)
  Glow { x: 130, y: -68, across: 170, down: 34 }.cast(pen, "255 244 214", 0.5)
  Glow { x: -400, y: -72, across: 130, down: 22 }.cast(pen, "255 40 40", 0.6)
  Glow { x: -162, y: -162, across: 70, down: 40 }.cast(pen, "255 230 150", 0.5)
  pen.fill_style = "rgb(0 0 0 / 0.55)"
  pen.begin_path()
  pen.ellipse(-140, -4, 235, 11, 0, 0, tau)
  pen.fill()
}

fn draw_body(pen: Pen) {
  paint = pen.create_linear_gradient(0, -153, 0, -27)
  paint.add_color_stop(0, "#ffd45e")
  paint.add_color_stop(0.5, "#e3a018")
  paint.add_color_stop(1, "#6b4210")
  pen.fill_style = paint
  pen.fill(Path2D(body))
  pen.fill_style = "#12142a"
  pen.fill(Path2D(windows))
  fill_disc(pen, -122, -124, 10, "#04040a")
  fill_box(pen, -136, -113, 27, 11, "#04040a")
  pen.fill_style = "#fff4c9"
  pen.fill(Path2D(roof_light))
}

fn draw_trim(pen: Pen, heading: F64) {
  fill_box(pen, -340, -90, 376, 12, "#f3ead2")
  for square in 0..62 {
    fill_box(pen, -340.0 + F64(square) * 6.06, -90.0 + F64(square % 2 * 6), 6, 6, "#15121a")
  }

  for seam in [-161.0, -56.0] { fill_box(pen, seam, -100, 1.5, 70, "rgb(0 0 0 / 0.35)") }
  fill_box(pen, 64, -78, 13, 16, "#fffbe8")
  fill_box(pen, -362, -82, 8, 20, "#ff3b30")
  for bumper in [48.0, -366.0] { fill_box(pen, bumper, -44, 36, 10, "#9aa0b8") }

  // The lettering is turned back, so that it reads properly whichever way the taxi faces.
  pen.save()
  pen.translate(-162, -157)
  pen.scale(heading, 1)
  pen.font = "bold 14px sans-serif"
  pen.text_align = :center
  pen.fill_style = "#2b1c05"
  pen.fill_text("TAXI", 0, 0)
  pen.restore()
}

fn draw_wheel(pen: Pen, x: F64, turn: F64) {
  y = -wheel_radius
  fill_disc(pen, x, y, wheel_radius, "#07070c")
  fill_disc(pen, x, y, 21, "#c9c6bd")
  fill_disc(pen, x, y, 16, "#4a4e63")
  for bolt in 0..5 {
    angle = turn + F64(bolt) * tau / 5.0
    fill_disc(pen, x + 10.0 * angle.cos(), y + 10.0 * angle.sin(), 2.4, "#b9bfd6")
  }
}

const gravity = 1100.0
const spray_seconds = 0.85

// Each drop is a streak from where it was a moment ago. `salt` gives each wheel its own drops.
fn draw_spray(pen: Pen, age: F64, salt: Int) {
  if not (0.0 < age < spray_seconds) { return }

  pen.stroke_style = "rgb(205 222 255 / {0.75 * (1.0 - age / spray_seconds)})"
  pen.line_width = 2.2
  pen.line_cap = :round
  pen.begin_path()
  for drop in salt..salt + 90 {
    across = 640.0 * scatter(drop, 11) - 240.0
    up = 140.0 + 360.0 * scatter(drop, 12)
    start = 70.0 * scatter(drop, 13) - 20.0
    earlier = max(age - 0.022, 0.0)
    if fall(up, age) > 24.0 { continue }
    pen.move_to(start + across * earlier, fall(up, earlier))
    pen.line_to(start + across * age, fall(up, age))
  }

  pen.stroke()
}

fn fall(up: F64, age: F64) -> F64 { gravity * age * age / 2.0 - up * age }
