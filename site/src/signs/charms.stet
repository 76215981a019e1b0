// Small shapes that can stand in for each other, since each takes the same length of glass.
import ./stroke { Stroke, path, polar }

pub data Charm { name: Text, shape: Stroke }

fn charm(name: Str, shape: Stroke) -> Charm { Charm { name, shape: shape.with_length(200) } }

pub const star = charm("star", five_pointed())
pub const swirl = charm("swirl", spiral())
pub const heart = charm("heart", path("M0 24 C-52 -12 -14 -40 0 -12 C14 -40 52 -12 0 24"))
pub const moon = charm("moon", path("M18 -30 C-38 -32 -38 32 18 30 C-10 20 -10 -20 18 -30"))
pub const bolt = charm("bolt", path("M14 -36 L-18 6 L0 6 L-10 38 L22 -8 L4 -8 Z"))
pub const note = charm("note", path("M0 18 C-36 0 -42 44 -14 37 Q0 34 0 18 L0 -36 Q6 -16 30 -12"))
pub const diamond = charm("diamond", path("M0 -36 L30 0 L0 36 L-30 0 Z"))
pub const crown = charm("crown", path("M-26 20 L-32 -18 L-14 0 L0 -24 L14 0 L32 -18 L26 20 Z"))
pub const minnow = charm("minnow", path("M-40 0 Q-8 -44 38 18 L38 -18 Q-8 44 -40 0"))

fn five_pointed() -> Stroke {
  spots = List.filled_by(11, i => polar(if i % 2 == 0 { 30 } else { 13 }, F64(36 * i - 90)))
  Stroke { spots }
}

fn spiral() -> Stroke {
  Stroke { spots: List.filled_by(49, i => polar(3.0 + 0.5 * F64(i), 13.0 * F64(i))) }
}
