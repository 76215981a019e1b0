// Capital letters in bent glass.
import ../rules/sign { Color, Tube }
import ./stroke { path }

// A letter fills a box of 60 by 100, and the next one begins this far along.
const letter_width = 60.0
const advance = 88.0

// The strokes of each letter that the signs use.
fn strokes_of(letter: u8) -> List<Text> {
  match letter {
    'A' => ["M0 100 L30 0 L60 100", "M12 68 L48 68"]
    'B' => ["M14 47 L28 47 C66 47 66 0 26 0 L0 0 L0 100 L28 100 C70 100 70 47 28 47"]
    'C' => ["M58 14 C40 -12 0 -4 0 50 C0 104 40 112 58 86"]
    'D' => ["M0 0 L0 100 L18 100 C74 100 74 0 18 0 Z"]
    'E' => ["M56 0 L0 0 L0 100 L56 100", "M10 49 L44 49"]
    'F' => ["M56 0 L0 0 L0 100", "M10 49 L44 49"]
    'H' => ["M0 0 L0 100", "M60 0 L60 100", "M9 49 L51 49"]
    'I' => ["M30 9 L30 91", "M8 0 L52 0", "M8 100 L52 100"]
    'J' => ["M22 0 L54 0 L54 70 C54 110 2 110 2 72"]
    'K' => ["M0 0 L0 100", "M56 0 L12 50 L58 100"]
    'L' => ["M2 0 L2 100 L56 100"]
    'M' => ["M-2 100 L-2 0 L30 62 L62 0 L62 100"]
    'N' => ["M0 100 L0 0 L60 100 L60 0"]
    'O' => ["M30 0 C72 0 72 100 30 100 C-12 100 -12 0 30 0"]
    'P' => ["M0 100 L0 0 L26 0 C70 0 70 56 26 56 L10 56"]
    'R' => ["M0 100 L0 0 L26 0 C68 0 68 54 22 54 L58 100"]
    'S' => ["M56 12 C36 -10 2 0 4 25 C6 52 58 44 58 74 C58 104 16 108 0 84"]
    'T' => ["M0 0 L60 0", "M30 9 L30 100"]
    'U' => ["M0 0 L0 66 C0 112 60 112 60 66 L60 0"]
    'Y' => ["M0 0 L30 52 L60 0", "M30 60 L30 100"]
    'Z' => ["M2 0 L58 0 L2 100 L58 100"]
    ' ' => []
    else => panic("there's no letter {Char(letter)} yet")
  }
}

// The tubes of a word that's centered on (x, y).
pub fn word(text: Str, x: F64, y: F64, height: F64, color: Color) -> List<Tube> {
  width = F64(text.size - 1) * advance + letter_width
  var tubes = List<Tube>()
  for i, letter in text.bytes {
    for line in strokes_of(letter) {
      centered = path(line).at(F64(i) * advance - width / 2.0, -50.0)
      tubes.push(centered.scaled(height / 100.0).at(x, y).lit(color))
    }
  }

  tubes
}
