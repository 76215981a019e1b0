// The glass bender's bench: lines and curves that can be moved about, and then lit as tubes.
import ../rules/sign { Color, Point, Tube, tenths }

// A place in pixels, where y grows downward.
pub data Spot { x: F64, y: F64 }

fn Spot.toward(self, other: Spot, share: F64) -> Spot {
  Spot { x: @x + (other.x - @x) * share, y: @y + (other.y - @y) * share }
}

pub data Stroke { spots: List<Spot> }

const steps_in_a_curve = 12

// Reads SVG's notation for one unbroken line, as in "M0 0 L10 0 Q20 0 20 10 Z". It has only the
// commands M, L, Q, C and Z, and each needs a space before it.
pub fn path(text: Str) -> Stroke {
  var spots = List<Spot>()
  for command in commands_in(text) {
    match (command.letter, command.spots[..]) {
      ('M' | 'L', [end]) => spots.push(end)
      ('Q' | 'C', [_, _, ..]) => spots.append(curve([spots[spots.size - 1]] + command.spots))
      ('Z', []) => spots.push(spots[0])
      else => panic("can't bend a tube along {text}")
    }
  }

  Stroke { spots }
}

data Command { letter: u8, spots: List<Spot> }

fn commands_in(text: Str) -> List<Command> {
  var commands = List<Command>(), pending_x: F64? = none
  for word in text.words() {
    starts_command = word[0] is 'A'..='Z'
    if starts_command { commands.push(Command { letter: word[0], spots: [] }) }
    number = (if starts_command { word[1..] } else { word }).to_float() else continue
    if pending_x.take() is some(x) {
      commands[commands.size - 1].spots.push(Spot { x, y: number })
    } else {
      pending_x = number
    }
  }

  commands
}

// The spots along a Bézier curve, after its first.
fn curve(controls: [Spot]) -> List<Spot> {
  List.filled_by(steps_in_a_curve, step => {
    share = F64(step + 1) / F64(steps_in_a_curve)
    var spots = controls.list()
    while spots.size > 1 {
      spots = List.filled_by(spots.size - 1, i => spots[i].toward(spots[i + 1], share))
    }

    spots[0]
  })
}

// Angles are in degrees, clockwise from three o'clock.
pub fn polar(radius: F64, degrees: F64) -> Spot {
  Spot { x: radius * degrees.to_radians().cos(), y: radius * degrees.to_radians().sin() }
}

pub fn arc(radius: F64, from: F64, to: F64) -> Stroke {
  Stroke { spots: List.filled_by(33, i => polar(radius, from + (to - from) * F64(i) / 32.0)) }
}

pub fn circle(radius: F64) -> Stroke { arc(radius, 0.0, 360.0) }

// Moves the stroke so that its origin is at (x, y).
pub fn Stroke.at(self, x: F64, y: F64) -> Stroke {
  Stroke { spots: @spots.map(spot => Spot { x: spot.x + x, y: spot.y + y }) }
}

pub fn Stroke.stretched(self, across: F64, down: F64) -> Stroke {
  Stroke { spots: @spots.map(spot => Spot { x: spot.x * across, y: spot.y * down }) }
}

pub fn Stroke.scaled(self, factor: F64) -> Stroke { @stretched(factor, factor) }
pub fn Stroke.mirrored(self) -> Stroke { @stretched(-1.0, 1.0) }
pub fn Stroke.upended(self) -> Stroke { @stretched(1.0, -1.0) }

// Scales the stroke so that it takes this many pixels of glass.
pub fn Stroke.with_length(self, wanted: F64) -> Stroke {
  var length = 0.0
  for i in 1..@spots.size {
    length += (@spots[i].x - @spots[i - 1].x).hypot(@spots[i].y - @spots[i - 1].y)
  }

  @scaled(wanted / length)
}

pub fn Stroke.turned(self, degrees: F64) -> Stroke {
  turn = polar(1.0, degrees)
  spots = @spots.map(spot => {
    Spot { x: spot.x * turn.x - spot.y * turn.y, y: spot.x * turn.y + spot.y * turn.x }
  })

  Stroke { spots }
}

pub fn Stroke.lit(self, color: Color) -> Tube {
  Tube { color, points: @spots.map(spot => Point { x: in_tenths(spot.x), y: in_tenths(spot.y) }) }
}

fn in_tenths(pixels: F64) -> i16 {
  i16((pixels * F64(tenths)).round().to_int() else panic("a sign's measurements are finite"))
}
