// What the puddle would show if it were a perfect mirror that filled the pool.
import ../rules/puddle { pool_height, pool_width }
import ../rules/sign { Color, Point, Sign, Tube, tenths, tube_radius }
import ./ripples { ease }

// A pixel of the pool, with red in its lowest byte, and then green and blue.
pub type Light = u32

data Shade { r: F64, g: F64, b: F64 }

fn Shade.plus(self, color: Color, amount: F64, white: F64 = 0.0) -> Shade {
  Shade {
    r: @r + F64(color.r) * amount + white,
    g: @g + F64(color.g) * amount + white,
    b: @b + F64(color.b) * amount + white,
  }
}

fn Shade.packed(self) -> Light { channel(@r) | (channel(@g) << 8) | (channel(@b) << 16) }

fn channel(level: F64) -> u32 { u32(level.to_int_clamped(0, 255)) }

// The night sky and the wall, with the sign switched off.
pub fn unlit() -> List<Light> { backdrop().map(shade => shade.packed()) }

// The same, with the sign shining upside down in front of them.
pub fn lit(sign: Sign) -> List<Light> {
  var shades = backdrop()
  for color in Color.all {
    if not sign.shows(color) { continue }
    for i, squared in squared_distances(sign.tubes.filter(tube => tube.color == color)) {
      if squared < reach * reach { shades[i] = shine(shades[i], color, squared.sqrt()) }
    }
  }

  shades.map(shade => shade.packed())
}

// A tube's halo ends this many pixels from its middle.
const reach = 36.0

// A white-hot core, in colored glass, in a halo.
fn shine(shade: Shade, color: Color, distance: F64) -> Shade {
  fade = 1.0 - distance / reach
  halo = fade * fade * (0.16 + 1.3 / (2.0 + distance))
  glass = ease((F64(tube_radius) + 1.0 - distance) / 2.0)
  shade.plus(color, halo + 0.6 * glass, white: 120.0 * ease(1.0 - distance / 2.4))
}

// The wall's foot is at the top of the pool, and the city's glow on the clouds is at the bottom.
fn backdrop() -> List<Shade> {
  List.filled_by(pool_width * pool_height, i => {
    (x, y) = (i % pool_width, i / pool_width)
    sky = ease(F64(y) / F64(pool_height))
    is_mortar = y % 22 < 2 or (x + y / 22 * 32) % 64 < 2
    brick = (1.0 - sky) * if is_mortar { 0.0 } else { 8.0 }
    Shade {
      r: 8.0 + 9.0 * sky + brick,
      g: 9.0 + 11.0 * sky + 0.6 * brick,
      b: 20.0 + 22.0 * sky + brick,
    }
  })
}

// For each pixel within reach, the square of its distance from the nearest of the tubes.
fn squared_distances(tubes: [Tube]) -> List<F64> {
  var nearest = List.filled(pool_width * pool_height, reach * reach)
  for tube in tubes {
    for i in 1..tube.points.size {
      mark_piece(edit nearest, reflected(tube.points[i - 1]), reflected(tube.points[i]))
    }
  }

  nearest
}

// This is `column_of` and `row_of`, without their rounding.
fn reflected(point: Point) -> (F64, F64) {
  x = F64(pool_width / 2) + F64(point.x) / F64(tenths)
  y = F64(pool_height / 2) - F64(point.y) / F64(tenths)
  (x, y)
}

fn mark_piece(edit nearest: [F64], start: (F64, F64), end: (F64, F64)) {
  (across, down) = (end.0 - start.0, end.1 - start.1)
  squared_length = max(across * across + down * down, 0.001)
  left = (min(start.0, end.0) - reach).to_int_clamped(0, pool_width)
  right = (max(start.0, end.0) + reach).to_int_clamped(0, pool_width)
  top = (min(start.1, end.1) - reach).to_int_clamped(0, pool_height)
  bottom = (max(start.1, end.1) + reach).to_int_clamped(0, pool_height)
  for y in top..bottom {
    for x in left..right {
      (from_x, from_y) = (F64(x) - start.0, F64(y) - start.1)
      along = ((from_x * across + from_y * down) / squared_length).clamp(0.0, 1.0)
      (off_x, off_y) = (from_x - along * across, from_y - along * down)
      squared = off_x * off_x + off_y * off_y
      if squared < nearest[y * pool_width + x] { nearest[y * pool_width + x] = squared }
    }
  }
}
