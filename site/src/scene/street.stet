// The parts of the picture that keep still: the wall, the sidewalk and the road.
import browser
import ../rules/puddle { Puddle }
import ../rules/sign { Color }
import ./frame {
  Glow, Pen, channels, fill_box, frame_height, frame_width, pool_left, pool_top, scatter,
}

const wall_foot = 84.0
const curb_top = 124.0
const curb_foot = 140.0

pub fn draw_street(pen: Pen, puddle: Puddle) {
  draw_wall(pen)
  draw_sidewalk(pen)
  draw_shopfront(pen)
  draw_road(pen)
  draw_damp(pen, puddle)
  draw_hydrant(pen, 1075)
  Glow { x: 110, y: 130, across: 380, down: 190 }.cast(pen, "255 190 120", 0.13)
}

// The sign is just above the picture, so its light falls down the wall and out across the road.
pub fn draw_spill(pen: Pen, color: Color) {
  middle = frame_width / 2.0
  Glow { x: middle, y: -16, across: 560, down: 170 }.cast(pen, channels(color), 0.62)
  Glow { x: middle, y: -8, across: 300, down: 34 }.cast(pen, "255 255 255", 0.3)
  Glow { x: middle, y: curb_top, across: 460, down: 9 }.cast(pen, channels(color), 0.4)
  Glow { x: middle, y: 300, across: 760, down: 330 }.cast(pen, channels(color), 0.2)
}

fn draw_wall(pen: Pen) {
  fill_box(pen, 0, 0, frame_width, wall_foot, "#0a0912")
  for row in 0..6 {
    for brick in 0..36 {
      lightness = 9.0 + 5.0 * scatter(row * 36 + brick, 1)
      x = F64(brick * 42 - row % 2 * 21)
      fill_box(pen, x, F64(row * 14), 40, 12, "hsl(285 17% {lightness}%)")
    }
  }
}

// A door between two shuttered windows.
fn draw_shopfront(pen: Pen) {
  for left in [410.0, 810.0] {
    fill_box(pen, left - 6.0, 0, 232, 56, "#07060d")
    for slat in 0..7 { fill_box(pen, left, F64(slat * 7), 220, 5, "#1b1b2b") }
    fill_box(pen, left - 12.0, 52, 244, 6, "#2a2738")
  }

  fill_box(pen, 668, 0, 104, wall_foot, "#06050b")
  fill_box(pen, 676, 0, 88, wall_foot - 3.0, "#171425")
  for left in [684.0, 724.0] { fill_box(pen, left, 22, 32, 48, "#0e0c19") }
  fill_box(pen, 750, 4, 7, 7, "#8d7546")
  fill_box(pen, 676, wall_foot - 3.0, 88, 2, "#e9b25f")
  Glow { x: 720, y: wall_foot + 4.0, across: 90, down: 22 }.cast(pen, "255 190 100", 0.3)
}

fn draw_sidewalk(pen: Pen) {
  fill_box(pen, 0, wall_foot, frame_width, curb_top - wall_foot, "#171826")
  fill_box(pen, 0, curb_top, frame_width, curb_foot - curb_top, "#101019")
  fill_box(pen, 0, curb_top - 2.0, frame_width, 3, "#33354a")
  pen.stroke_style = "#090911"
  pen.line_width = 2
  pen.begin_path()
  for slab in -6..=6 {
    // The joints fan out toward the viewer.
    x = frame_width / 2.0 + (F64(slab) + 0.5) * 150.0
    spread = (x - frame_width / 2.0) * 0.1
    pen.move_to(x - spread, wall_foot)
    pen.line_to(x, curb_top)
    pen.line_to(x, curb_foot)
  }

  pen.stroke()
}

fn draw_road(pen: Pen) {
  depth = frame_height - curb_foot
  fill_box(pen, 0, curb_foot, frame_width, depth, "#14151f")
  for stone in 0..9000 {
    nearness = scatter(stone, 2)
    size = 1.0 + 2.6 * nearness * scatter(stone, 3)
    (x, y) = (scatter(stone, 4) * frame_width, curb_foot + nearness * depth)
    fill_box(pen, x, y, size * 1.7, size, stone_color(stone))
  }

  fill_box(pen, 0, curb_foot, frame_width, 5, "rgb(0 0 0 / 0.55)")
  fill_box(pen, 0, curb_foot + 13.0, frame_width, 4, "rgb(214 170 60 / 0.22)")
  fill_box(pen, 250, curb_foot + 2.0, 104, 24, "#23242f")
  for slot in 0..9 {
    fill_box(pen, 256.0 + F64(slot) * 10.6, curb_foot + 5.0, 6, 18, "#030307")
  }
}

// Half of the stones are dark, and a few glint.
fn stone_color(stone: Int) -> Str {
  if stone % 2 == 0 { return "rgb(0 0 6 / 0.5)" }
  if stone % 31 == 0 { "rgb(190 200 255 / 0.3)" } else { "rgb(150 160 210 / 0.1)" }
}

// The road darkens toward the shore.
fn draw_damp(pen: Pen, puddle: Puddle) {
  pen.begin_path()
  for x, span in puddle.columns {
    if span.top < span.bottom { pen.line_to(pool_left + F64(x), pool_top + F64(span.top)) }
  }

  for x, span in reverse puddle.columns {
    if span.top < span.bottom { pen.line_to(pool_left + F64(x), pool_top + F64(span.bottom)) }
  }

  pen.close_path()
  pen.line_join = :round
  pen.stroke_style = "rgb(0 0 5 / 0.16)"
  for width in [70, 52, 38, 26, 16] {
    pen.line_width = width
    pen.stroke()
  }
}

fn draw_hydrant(pen: Pen, x: F64) {
  pen.save()
  pen.translate(x, 112)
  pen.fill_style = "#5c1c27"
  pen.fill(Path2D("M-12 0V-46Q-12 -64 0 -64T12 -46V0ZM-20 -38h40v12h-40ZM-3 -69h6v6h-6Z"))
  fill_box(pen, -16, -4, 32, 6, "#40131c")
  fill_box(pen, -15, -49, 30, 4, "#7c2c38")
  fill_box(pen, -9, -43, 3, 38, "rgb(255 200 210 / 0.2)")
  pen.restore()
}
