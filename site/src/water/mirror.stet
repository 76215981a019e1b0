// Paints the puddle a pixel at a time. This runs as Wasm, where a Mirror stays between frames.
import ../rules/puddle { Puddle, pool_height, pool_width }
import ../rules/sign { Sign }
import ./neon { Light }
import ./ripples { Shift, Water, ease }

pub unique type Mirror { water: Water, lit: List<Light>, unlit: List<Light>, opacity: List<u8> }

export fn prepare(sign: Sign, puddle: Puddle, water: Water) -> Mirror {
  opacity =
    List.filled_by(pool_width * pool_height, i => wetness(puddle, i % pool_width, i / pool_width))
  Mirror { water, lit: neon.lit(sign), unlit: neon.unlit(), opacity }
}

// The road is damp for this many pixels past the shore.
const fringe = 7

// Water is opaque, and the damp fringe lets more and more of the road show through.
fn wetness(puddle: Puddle, x: Int, y: Int) -> u8 {
  if puddle.is_wet(x, y) { return 255 }

  var squared = fringe * fringe
  for column in max(x - fringe, 0)..min(x + fringe + 1, pool_width) {
    span = puddle.columns[column]
    gap = max(max(span.top - y, y - span.bottom + 1), 0)
    if span.top < span.bottom {
      squared = min(squared, gap * gap + (column - x) * (column - x))
    }
  }

  u8((255.0 * ease(1.0 - F64(squared).sqrt() / F64(fringe))).to_int_clamped(0, 255))
}

// The water's shift is worked out at the corners of square cells, and blended in between.
const cell = 4
const corners_across = pool_width / cell + 1
const corners_down = pool_height / cell + 1

// The pool at one instant, as four bytes for each pixel: red, green, blue and opacity.
export fn paint(mirror: Mirror, seconds: F64, is_lit: Bool) -> List<u8> {
  surface = mirror.water.at(seconds)
  corners = List.filled_by(corners_across * corners_down, i => {
    surface.shift(F64(i % corners_across * cell), F64(i / corners_across * cell))
  })

  lights = if is_lit { mirror.lit[..] } else { mirror.unlit[..] }
  var bytes = List.filled(4 * pool_width * pool_height, u8(0))
  for y in 0..pool_height {
    for column in 0..corners_across - 1 {
      corner = y / cell * corners_across + column
      down = F64(y % cell) / F64(cell)
      left = between(corners[corner], corners[corner + corners_across], down)
      right = between(corners[corner + 1], corners[corner + 1 + corners_across], down)
      for step in 0..cell {
        x = column * cell + step
        at = y * pool_width + x
        if mirror.opacity[at] == 0 { continue }
        shift = between(left, right, F64(step) / F64(cell))
        light = with_sheen(sample(lights, F64(x) + shift.x, F64(y) + shift.y), shift)
        bytes.store_le32(4 * at, light | (u32(mirror.opacity[at]) << 24))
      }
    }
  }

  bytes
}

fn between(from: Shift, to: Shift, share: F64) -> Shift {
  Shift { x: from.x + (to.x - from.x) * share, y: from.y + (to.y - from.y) * share }
}

// The light at a place between pixels, blended from the four round it.
fn sample(lights: [Light], x: F64, y: F64) -> Light {
  fine_x = (x * 256.0).to_int_clamped(0, 256 * (pool_width - 1) - 1)
  fine_y = (y * 256.0).to_int_clamped(0, 256 * (pool_height - 1) - 1)
  at = (fine_y >> 8) * pool_width + (fine_x >> 8)
  upper = blend(lights[at], lights[at + 1], u32(fine_x & 255))
  lower = blend(lights[at + pool_width], lights[at + pool_width + 1], u32(fine_x & 255))
  blend(upper, lower, u32(fine_y & 255))
}

// Takes `share` parts in 256 from `to`. Red and blue are far enough apart to be blended together.
fn blend(from: Light, to: Light, share: u32) -> Light {
  rest = 256 -% share
  red_and_blue = (from & 0xff00ff) *% rest +% (to & 0xff00ff) *% share
  green = (from & 0x00ff00) *% rest +% (to & 0x00ff00) *% share
  ((red_and_blue >> 8) & 0xff00ff) | ((green >> 8) & 0x00ff00)
}

const streetlight: Light = 0xffb496

// The side of a ripple that tilts toward the sky catches a little of the streetlight.
fn with_sheen(light: Light, shift: Shift) -> Light {
  blend(
    light,
    streetlight,
    u32((shift.y * shift.y.abs() * 0.035 + shift.y * 0.5).to_int_clamped(0, 44)),
  )
}
