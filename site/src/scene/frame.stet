// Where things are in the picture, and a few ways to draw them.
import browser
import math { tau }
import ../rules/puddle { pool_height, pool_width }
import ../rules/sign { Color }

pub const frame_width = 1440.0
pub const frame_height = 560.0

// The pool is centered at the bottom, with the sidewalk and the wall above it.
pub const pool_left = (frame_width - F64(pool_width)) / 2.0
pub const pool_top = frame_height - F64(pool_height)

pub type Pen = CanvasRenderingContext2D

// When the browser resets its graphics, each canvas comes back blank, in its own time and with its
// pen as new. This counts those, in sight or not. A <canvas> has it in its key, to start afresh.
pub var canvases_restored = 0

pub fn pen_of(canvas: HTMLCanvasElement) -> Pen {
  canvas.on_contextrestored(_ => @canvases_restored += 1)
  canvas.get_context("2d") else panic("nothing else has taken this canvas")
}

// A canvas that's drawn on out of sight.
pub fn new_layer(width: F64, height: F64) -> Pen {
  canvas = document.create_element("canvas")
  canvas.width = width
  canvas.height = height
  pen_of(canvas)
}

// The first three numbers of a CSS color.
pub fn channels(color: Color) -> Text { "{color.r} {color.g} {color.b}" }

pub fn fill_disc(pen: Pen, x: F64, y: F64, radius: F64, style: Str) {
  pen.fill_style = style
  pen.begin_path()
  pen.arc(x, y, radius, 0, tau)
  pen.fill()
}

pub fn fill_box(pen: Pen, x: F64, y: F64, width: F64, height: F64, style: Str) {
  pen.fill_style = style
  pen.fill_rect(x, y, width, height)
}

// An oval of light that fades out toward its edge.
pub data Glow { x: F64, y: F64, across: F64, down: F64 }

pub fn Glow.cast(self, pen: Pen, rgb: Str, strength: F64) {
  pen.save()
  pen.global_composite_operation = :lighter
  pen.transform(@across, 0, 0, @down, @x, @y)
  light = pen.create_radial_gradient(0, 0, 0, 0, 0, 1)
  light.add_color_stop(0, "rgb({rgb} / {strength})")
  light.add_color_stop(0.45, "rgb({rgb} / {strength * 0.35})")
  light.add_color_stop(1, "rgb({rgb} / 0)")
  pen.fill_style = light
  pen.fill_rect(-1, -1, 2, 2)
  pen.restore()
}

// A number from 0 to 1 that looks random, and is always the same for the same arguments.
pub fn scatter(index: Int, salt: Int) -> F64 {
  mixed = (u32.wrap(index) *% 0x9e3779b1) ^ (u32.wrap(salt) *% 0x85ebca6b)
  stirred = (mixed ^ (mixed >> 15)) *% 0x2c1b3c6d
  F64(((stirred ^ (stirred >> 13)) *% 0x297a2d39) >> 8) / 16777216.0
}
