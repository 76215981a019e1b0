// How clearly the water shows a tube.
import ../water/ripples { Surface, Water }
import ./puddle { column_of, row_of }
import ./sign { Point, Tube }
import ./traffic { Tick, last_splash, seconds_of }

// A tube's clarity at one instant.
pub fn clarity_at(tube: Tube, water: Water, tick: Tick) -> Int {
  clarity_of(water.at(seconds_of(tick)), probes_along(tube))
}

// The same for every tick, with the probes placed just once.
pub fn clarities_of(tube: Tube, water: Water) -> List<Int> {
  probes = probes_along(tube)
  List.filled_by(last_splash, tick => clarity_of(water.at(seconds_of(tick)), probes))
}

const probe_count = 16

// Places that are spread along a tube, even one that has only a few corners.
fn probes_along(tube: Tube) -> List<Point> {
  List.filled_by(probe_count, i => {
    progress = i * (tube.points.size - 1)
    (from, to) = (tube.points[progress / probe_count], tube.points[progress / probe_count + 1])
    share = progress % probe_count
    Point {
      x: i16(from.x + (Int(to.x) - from.x) * share / probe_count),
      y: i16(from.y + (Int(to.y) - from.y) * share / probe_count),
    }
  })
}

// The clarity of a detail in perfectly still water.
pub const full_clarity = 10_000

// A clue can be read only while it's at least this clear.
pub const clear_enough = 7_500

// A detail is half clear when the water throws it by this many pixels.
const half_clear_shift = 7.0

fn clarity_of(surface: Surface, probes: [Point]) -> Int {
  var squares = 0.0
  for point in probes {
    shift = surface.shift(F64(column_of(point)), F64(row_of(point)))
    squares += shift.x * shift.x + shift.y * shift.y
  }

  blur = squares / F64(probes.size) / (half_clear_shift * half_clear_shift)
  (F64(full_clarity) / (1.0 + blur)).to_int_clamped(0, full_clarity)
}
