// Strokes and paints for tests to generate. They're made for a small canvas, so that they keep
// crossing each other and the edges.

import /fingerpaint { SpongeStroke, Stroke, TubeStroke }
import /src/colors { paints, pairs }
import /src/paint { Dry, Wet }
import /src/tube { Depths }
import ./easel { Easel, move, rope, rub }

// Returns that canvas, with a finger dipped in each primary.
pub fn small_easel(ground: Wet, crust: Dry = Dry {}) -> Easel {
  var easel = Easel(13, 10, radii: [0, 2, 5], ground: ground, crust: crust)
  for i, edit tip in easel.fingers { tip.dip(paints(20_000)[i]) }
  easel
}

pub type Near = i32 where -6 <= it <= 18
pub type Small = u8 where it <= 6
pub type Hand = u32 where it < 3

// A finger's stroke.
pub data Move { finger: Hand, x0: Near, y0: Near, x1: Near, y1: Near, radius: Small? }

pub fn Move.stroke(self) -> Stroke {
  move(@x0, @y0, @x1, @y1, @finger, @radius.map(radius => u8(radius)))
}

// A tube's stroke, or a sponge's.
pub data Sweep { x0: Near, y0: Near, x1: Near, y1: Near, radius: Small }

pub fn Sweep.rope(self, mixture: Mixture) -> TubeStroke {
  Wet { red, yellow, blue } = mixture.wet()
  rope(@x0, @y0, @x1, @y1, @radius, Depths { red, yellow, blue })
}

pub fn Sweep.rub(self) -> SpongeStroke { rub(@x0, @y0, @x1, @y1, @radius) }

// These are near a trace's limit, at a tube's center or toward its rim.
const levels: [u16; 8] = [0, 30, 80, 81, 200, 640, 3000, 65_535]
pub type Level = Int where 0 <= it < 8
pub type Pair = Int where 0 <= it < 3
pub data Mixture { pair: Pair, first: Level, second: Level }

pub fn Mixture.wet(self) -> Wet { pairs(levels[@first], levels[@second])[@pair] }
