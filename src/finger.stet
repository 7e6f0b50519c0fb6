// A fingertip, and what it does to the paint under it.

part finger/drag, finger/pace, proofs/drag
part finger/resize, finger/stretch, finger/streaks, finger/weights

import ./canvas { canvas_total }
import ./grid { Grid, Heading, Line, Point, Region, comes_before, passes_near_point, rim }
import ./paint {
  Amounts, Dry, Primary, Share, Wet, dries_as_needed, lacks, stays_put, wet_total, whole,
}
import ./spare { Dab, is_stowable, spare_total, stow }

// A finger's load is a square of spots, 2 * radius + 1 on a side, stored row by row. Each spot
// has paint of its own, which is why a smear has streaks. Only the circle inside the square touches
// the canvas. `spare` has the rest of the finger's paint, and is empty unless its size has changed.
// `pace` carries a wide finger's drag from one stroke to the next, and the game can leave it alone.
pub data Finger { radius: u8, load: List<Wet>, spare: List<Dab> = [], pace: Pace? = none }
  where load.size == span(radius) * span(radius) and every dab in spare { dab.spot < load.size }

fn span(radius: u8) -> Int { 2 * Int(radius) + 1 }

// How much of a primary is on the finger, with its spare paint.
pub spec fn Finger.amount(self, primary: Primary) -> Int {
  wet_total(@load, primary) + spare_total(@spare, primary)
}

pub spec fn Finger.lacks(self, primary: Primary) -> Bool {
  lacks(@load, primary) and every dab in @spare { dab.amount(primary) == 0 }
}

// Returns a clean finger, which covers 2 * radius + 1 cells across.
export fn Finger.new(radius: u8) -> Finger {
  Finger { radius, load: List.filled(span(radius) * span(radius), Wet {}) }
}

// Wipes the finger, and coats it with this paint. Each spot gets the whole coat, or half of it in a
// groove of the fingerprint. About 50,000 in all makes a thick trail, and a coat of 0 just wipes
// it.
export fn Finger.dip(edit self, coat: Wet) {
  @spare.clear()
  thin_coat = Wet { red: coat.red / 2, yellow: coat.yellow / 2, blue: coat.blue / 2 }
  radius = Int(@radius)
  for down in -radius..=radius {
    for across in -radius..=radius {
      edit spot = @load[spot_at(@radius, across, down)]
      spot = if across * across + down * down >= rim(@radius) {
        Wet {}
      } else if is_in_groove(i16(across), i16(down)) {
        thin_coat
      } else {
        coat
      }
    }
  }
}

// The grooves are ovals, one inside another. They show in a tap, and draw out into streaks.
fn is_in_groove(across: i16, down: i16) -> Bool {
  (3 * Int(across) * across + 2 * Int(down) * down).isqrt() % 10 >= 6
}

fn spot_at(radius: u8, across: Int, down: Int) -> Int {
  proved require -Int(radius) <= across <= radius, -Int(radius) <= down <= radius
  claim 0 <= result < span(radius) * span(radius)
  claim result % span(radius) == across + radius and result / span(radius) == down + radius

  (down + radius) * span(radius) + across + radius
}
