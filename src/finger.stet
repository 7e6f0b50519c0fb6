// A fingertip, and what it does to the paint under it.

part finger/drag, proofs/drag
part finger/resize, finger/stretch, finger/streaks, finger/weights

import ./grid { Grid, Heading, Line, Point, Region, comes_before, passes_near_point, rim }
import ./paint {
  Amounts, Dry, Primary, Share, Wet, dries_as_needed, dry_total, lacks, stays_put, wet_total, whole,
}
import ./spare { Dab, is_stowable, spare_total, stow }

// A finger's load is a square of spots, 2 * radius + 1 on a side, stored row by row. Each spot
// has paint of its own, which is why a smear has streaks. Only the circle inside the square touches
// the canvas. `spare` has the rest of the finger's paint, and is empty unless its size has changed.
pub data Finger { radius: u8, load: List<Wet>, spare: List<Dab> = [], pace: Pace? = none }
  where load.size == span(radius) * span(radius) and every dab in spare { dab.spot < load.size }

// A finger with a radius over 20 doesn't press at every cell. This is where its drag has got to,
// and how many cells it has moved across and down since it last pressed. The game can leave it
// alone.
pub data Pace { at: Point, across: u8 = 0, down: u8 = 0 }

fn span(radius: u8) -> Int { 2 * Int(radius) + 1 }

// How much of a primary is on the finger, with its spare paint.
pub spec fn Finger.amount(self, primary: Primary) -> Int {
  wet_total(@load, primary) + spare_total(@spare, primary)
}

pub spec fn Finger.lacks(self, primary: Primary) -> Bool {
  lacks(@load, primary) and every dab in @spare { dab.amount(primary) == 0 }
}

spec fn total(load: [Wet], wet: [Wet], dry: [Dry], primary: Primary) -> Int {
  wet_total(load, primary) + wet_total(wet, primary) + dry_total(dry, primary)
}

// The most times that a cell is pressed as a finger passes over it. Amounts are whole numbers, so
// with more presses, each one's share of thin paint would be lost in the rounding.
const most_presses = 41

// The share of a cell's paint that the middle of a finger takes in one press.
type Grip = Share where it >= whole / most_presses

// Returns a clean finger, which covers 2 * radius + 1 cells across.
export fn Finger.new(radius: u8) -> Finger {
  Finger { radius, load: List.filled(span(radius) * span(radius), Wet {}) }
}

// Wipes the finger, and coats it with this paint. Each spot gets the whole coat, or half of it in a
// groove of the fingerprint. About 50,000 in all makes a thick trail, and a coat of 0 just wipes
// it.
export fn Finger.dip(edit self, coat: Wet) {
  @spare.clear()
  thin_coat = Wet { red: coat.red / 2, yellow: coat.yellow / 2, blue: coat.blue / 2 }
  radius = Int(@radius)
  for down in -radius..=radius {
    for across in -radius..=radius {
      edit spot = @load[spot_at(@radius, across, down)]
      spot = if across * across + down * down >= rim(@radius) {
        Wet {}
      } else if is_in_groove(i16(across), i16(down)) {
        thin_coat
      } else {
        coat
      }
    }
  }
}

// The grooves are ovals, one inside another. They show in a tap, and draw out into streaks.
fn is_in_groove(across: i16, down: i16) -> Bool {
  (3 * Int(across) * across + 2 * Int(down) * down).isqrt() % 10 >= 6
}

fn spot_at(radius: u8, across: Int, down: Int) -> Int {
  proved require -Int(radius) <= across <= radius, -Int(radius) <= down <= radius
  claim 0 <= result < span(radius) * span(radius)
  claim result % span(radius) == across + radius and result / span(radius) == down + radius

  (down + radius) * span(radius) + across + radius
}

// Moves a finger on by one cell. Returns its grip if it presses there, which it does at the first
// step of a drag, and then whenever it has moved a stride across or down.
fn advance(edit pace: Pace?, move: Line, radius: u8, heading: Heading) -> Grip? {
  stride = stride_for(radius)
  before = pace.take()
  if stride == 1 { return grip_for(radius, heading) }

  pace = Pace { at: move.to }
  if before is some(last) and last.at == move.from {
    across = Int(last.across) + if move.to.x == move.from.x { 0 } else { 1 }
    down = Int(last.down) + if move.to.y == move.from.y { 0 } else { 1 }
    if max(across, down) < stride {
      pace = Pace { at: move.to, across: u8(across), down: u8(down) }
      return none
    }

    // A slow diagonal comes as moves across and moves down, so the grip goes by the whole stride.
    whole_stride = Line { from: Point { x: 0, y: 0 }, to: Point { x: i32(across), y: i32(down) } }
    return grip_for(radius, whole_stride.heading())
  }

  grip_for(radius, heading)
}

// Returns how many steps a moving finger takes from one press to the next.
fn stride_for(radius: u8) -> Int { span(radius).ceil_div(most_presses) }

// Returns the share of a cell's paint that a moving finger takes at each press. A cell is pressed
// more times by a finger that's more strides wide, and fewer on a diagonal, where they're longer.
fn grip_for(radius: u8, heading: Heading) -> Grip {
  presses_in_256ths = span(radius) * max(heading.x.abs(), heading.y.abs()) / stride_for(radius)
  if presses_in_256ths <= 256 { whole } else { whole * 256 / presses_in_256ths }
}
