// The signs on this street. Each fits in a box of 580 by 330 pixels.
//
// Most details change their shape and stay where they are, so a blur of color doesn't give them
// away. A detail's versions all take the same length of glass, and so give the same glow.
import ../rules/sign { Color, Tube }
import ./charms { Charm, bolt, crown, diamond, heart, minnow, moon, note, star, swirl }
import ./design { Design, Detail, Version }
import ./lettering { word }
import ./stroke { Stroke, arc, circle, path }

pub const designs: List<Design> = [
  cocktail_bar(), cafe(), jazz_club(), sushi_counter(), motel(), noodle_shop(), arcade(),
  pizzeria(),
]

const arrow = path("M-62 0 L58 0 L26 -26 L26 26 L58 0")
const steam = path("M0 36 C-76 6 76 -6 0 -36")
const drop = path("M0 -32 C46 28 12 28 0 28 C-12 28 -46 28 0 -32")

fn tubes(color: Color, strokes: [Stroke]) -> List<Tube> { strokes.map(stroke => stroke.lit(color)) }

fn detail(name: Str, color: Color, strokes: [Stroke]) -> Detail {
  Detail { versions: strokes.map(stroke => Version { name, tube: stroke.lit(color) }) }
}

// A place on the sign where any one of several charms may hang.
fn one_of(choices: [Charm], color: Color, x: F64, y: F64) -> Detail {
  versions =
    choices.map(charm => Version { name: charm.name, tube: charm.shape.at(x, y).lit(color) })
  Detail { versions }
}

// A shape that may face either way.
fn facing(shape: Stroke, x: F64, y: F64) -> List<Stroke> {
  [shape.at(x, y), shape.mirrored().at(x, y)]
}

// A shape that may be either way up.
fn tumbling(shape: Stroke, x: F64, y: F64) -> List<Stroke> {
  [shape.at(x, y), shape.upended().at(x, y)]
}

fn cocktail_bar() -> Design {
  glass = path("M-150 24 L-262 -98 L-38 -98 L-150 24 L-150 140")
  foot = path("M-208 148 L-92 148")
  Design {
    name: "The Dry Martini",
    fixed: word("BAR", 135, 0, 92, :pink) + tubes(:cyan, [glass, foot]),
    details: [
      detail("olive", :green, [circle(17).at(-176, -64), circle(17).at(-124, -64)]),
      one_of([star, diamond, note], :amber, 75, -96),
      one_of([heart, moon, swirl], :violet, 185, -94),
      detail("arrow", :amber, facing(arrow, 135, 92)),
      one_of([heart, bolt, note], :pink, -72, 76),
    ],
  }
}

fn cafe() -> Design {
  cup = path("M-214 -22 L-66 -22 C-62 70 -92 104 -140 104 C-188 104 -218 70 -214 -22")
  handle = path("M-222 -4 C-286 -22 -280 66 -208 62")
  saucer = path("M-250 116 Q-140 166 -30 116")
  Design {
    name: "The All-Night Cafe",
    fixed: word("CAFE", 120, 0, 82, :amber) + tubes(:cyan, [cup, handle, saucer]),
    details: [
      detail("left curl of steam", :violet, facing(steam, -176, -76)),
      detail("right curl of steam", :violet, facing(steam, -104, -76)),
      detail("heart", :pink, tumbling(heart.shape, -140, 38)),
      one_of([moon, star, diamond], :cyan, 120, -94),
      detail("arrow", :pink, facing(arrow, 120, 90)),
    ],
  }
}

fn jazz_club() -> Design {
  ears = path("M-200 -70 L-204 -152 L-164 -122 Q-140 -128 -116 -122 L-76 -152 L-80 -70")
  chin = path("M-200 -70 Q-192 -22 -140 -22 Q-88 -22 -80 -70")
  body = path("M-176 -18 C-230 60 -214 140 -140 140 C-66 140 -50 60 -104 -18")
  tail = path("M-212 104 C-276 110 -224 30 -262 12")
  face = [circle(12).at(-166, -88), circle(12).at(-114, -88)]
  Design {
    name: "The Blue Cat",
    fixed: word("JAZZ", 120, 0, 82, :pink)
      + tubes(:cyan, [ears, chin, body, tail])
      + tubes(:green, face),
    details: [
      detail("mouth", :pink, tumbling(path("M-28 -10 Q0 28 28 -10"), -140, -50)),
      one_of([heart, minnow, swirl], :pink, -140, 66),
      detail("note", :amber, facing(note.shape.turned(16), 60, -100)),
      one_of([heart, star, moon], :amber, 175, -94),
      one_of([diamond, crown, moon], :violet, 120, 97),
    ],
  }
}

fn sushi_counter() -> Design {
  fish = path("M-180 -32 C-110 -122 50 -112 130 -32 L196 -84 L196 20 L130 -32")
  belly = path("M130 -32 C50 48 -110 58 -180 -32")
  stripe = path("M-18 -32 L18 0 L-18 32")
  Design {
    name: "The Lucky Fish",
    fixed: word("SUSHI", 0, 108, 72, :red) + tubes(:cyan, [fish, belly, circle(9).at(-130, -40)]),
    details: [
      detail("gill", :pink, facing(path("M-16 -38 Q44 0 -16 38"), -74, -33)),
      detail("stripe", :green, facing(stripe, 24, -33)),
      detail("fin", :amber, facing(path("M-38 6 L32 -32 L34 6"), -20, -110)),
      one_of([swirl, heart, diamond], :violet, -238, -30),
      one_of([star, minnow, moon], :amber, 215, 76),
    ],
  }
}

fn motel() -> Design {
  trunk = path("M-216 152 Q-236 40 -202 -60")
  fronds = path("M-286 -34 Q-260 -96 -204 -70 Q-156 -100 -126 -54")
  shoots = path("M-268 -128 Q-216 -134 -204 -80 Q-186 -140 -136 -126")
  Design {
    name: "The Palms Motel",
    fixed: word("MOTEL", 78, 4, 86, :pink) + tubes(:green, [fronds, shoots]) + [trunk.lit(:amber)],
    details: [
      detail("coconut", :amber, [circle(16).at(-240, -36), circle(16).at(-180, -36)]),
      detail("moon", :cyan, facing(moon.shape, 0, -94)),
      one_of([star, heart, diamond], :amber, 140, -92),
      detail("arrow", :cyan, facing(arrow, 140, 94)),
      one_of([minnow, swirl, bolt], :violet, -50, 98),
    ],
  }
}

fn noodle_shop() -> Design {
  bowl = path("M-112 116 C-80 104 -40 70 -40 0 L-270 0 C-270 70 -230 104 -198 116")
  foot = path("M-198 116 L-198 140 L-112 140 L-112 116")
  chopsticks = path("M-52 -30 L36 42 L48 34 L-18 -48")
  Design {
    name: "Midnight Ramen",
    fixed: word("RAMEN", 130, 0, 70, :green) + tubes(:red, [bowl, foot]),
    details: [
      detail("pair of chopsticks", :amber, facing(chopsticks, -155, -62)),
      one_of([swirl, minnow, heart], :pink, -155, 54),
      detail("curl of steam", :cyan, facing(steam, 60, -88)),
      one_of([moon, diamond, crown], :violet, 175, -86),
      detail("arrow", :amber, facing(arrow, 130, 84)),
    ],
  }
}

fn arcade() -> Design {
  hull = path("M-160 -156 C-98 -100 -100 0 -120 66 L-200 66 C-220 0 -222 -100 -160 -156")
  fins = facing(path("M54 0 L94 52 L94 96 L48 66"), -160, 0)
  flame = path("M-26 -26 Q-22 22 38 30 Q8 6 24 -26")
  Design {
    name: "The Rocket Arcade",
    fixed: word("PLAY", 120, 0, 84, :green) + [hull.lit(:violet)] + tubes(:pink, fins),
    details: [
      detail("porthole", :cyan, [circle(20).at(-160, -60), circle(20).at(-160, -10)]),
      detail("flame", :amber, facing(flame, -160, 102)),
      detail("moon", :cyan, facing(moon.shape, 20, -96)),
      one_of([star, diamond, note], :amber, 160, -94),
      one_of([bolt, heart, diamond], :pink, 110, 94),
    ],
  }
}

fn pizzeria() -> Design {
  slice = path("M-268 -84 L-160 152 L-52 -84 Q-160 -132 -268 -84")
  crust = path("M-278 -108 Q-160 -164 -42 -108")
  Design {
    name: "One More Slice",
    fixed: word("PIZZA", 120, 4, 76, :red) + tubes(:amber, [slice, crust]),
    details: [
      detail("pepperoni", :red, [circle(20).at(-188, -64), circle(20).at(-132, -64)]),
      detail("basil leaf", :green, tumbling(drop, -160, 12)),
      detail("onion ring", :violet, tumbling(arc(36, 170, 370).at(0, 15), 50, -88)),
      one_of([heart, crown, moon], :pink, 175, -86),
      detail("arrow", :green, facing(arrow, 120, 90)),
    ],
  }
}
