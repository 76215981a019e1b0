// A neon sign is a set of bent glass tubes.

// Signs are measured in tenths of a pixel, so that curves are smooth and the rules stay exact.
pub const tenths = 10

// Half of a tube's thickness, in pixels.
pub const tube_radius = 3

pub table Color | r: u8 | g: u8 | b: u8 {
  pink          | 255   | 56    | 150
  red           | 255   | 62    | 48
  amber         | 255   | 168   | 36
  green         | 60    | 255   | 120
  cyan          | 36    | 214   | 255
  violet        | 160   | 96    | 255
}

// How bright the color looks, from 0 to 255. The eye is most sensitive to green.
pub fn Color.brightness(self) -> Int { (21 * Int(@r) + 72 * Int(@g) + 7 * Int(@b)) / 100 }

// The middle of the sign is at (0, 0), and y grows downward.
pub data Point { x: i16, y: i16 }

fn Point.distance_to(self, other: Point) -> Int {
  // It's Pythagoras's distance, rounded down.
  spec squared =
    (Int(other.x) - @x) * (Int(other.x) - @x) + (Int(other.y) - @y) * (Int(other.y) - @y)
  claim result >= 0 and result * result <= squared < (result + 1) * (result + 1)

  across = Int(other.x) - @x
  down = Int(other.y) - @y
  (across * across + down * down).isqrt()
}

// One unbroken piece of glass, which runs straight from each of its points to the next.
pub data Tube { color: Color, points: List<Point> } where points.size >= 2

// The light that a tube gives off is its length times the brightness of its color.
pub fn Tube.glow(self) -> Int {
  claim result >= 0
  claim result
    == @color.brightness()
      * range_list(1, @points.size).sum(i => @points[i - 1].distance_to(@points[i]))

  var length = 0
  for i in 1..@points.size { length += @points[i - 1].distance_to(@points[i]) }
  length * @color.brightness()
}

pub data Sign { tubes: List<Tube> }

pub fn Sign.glow(self) -> Int {
  claim result >= 0

  @tubes.sum(tube => tube.glow())
}

// No tube is left out of the glow, whatever its color.
pub proof fn every_tube_counts(sign: Sign, tube: Tube, larger: Sign) {
  require larger.tubes == sign.tubes + [tube]
  claim tube.color.brightness() >= 100
  claim larger.glow() == sign.glow() + tube.glow()
}

pub fn Sign.shows(self, color: Color) -> Bool { @tubes.any(tube => tube.color == color) }

// The tubes that this sign has and the other one lacks.
pub fn Sign.tubes_not_in(self, other: Sign) -> List<Tube> {
  @tubes.filter(tube => not other.tubes.has(tube))
}
