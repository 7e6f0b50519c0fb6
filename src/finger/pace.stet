// How often a moving finger presses, and how hard.

part of finger

// A finger with a radius over 20 doesn't press at every cell. This is where its drag has got to,
// and how many cells it has moved across and down since it last pressed.
pub data Pace { at: Point, across: u8 = 0, down: u8 = 0 }

// The most times that a cell is pressed as a finger passes over it. Amounts are whole numbers, so
// with more presses, each one's share of thin paint would be lost in the rounding.
const most_presses = 41

// The share of a cell's paint that the middle of a finger takes in one press.
type Grip = Share where it >= whole / most_presses

// Returns how many steps a moving finger takes from one press to the next.
fn stride_for(radius: u8) -> u8 { u8(span(radius).ceil_div(most_presses)) }

// Moves a finger's pace on by one cell. If it presses there, returns the way that it's going. It
// does at the first step of a drag, and then after each stride.
fn advance(edit pace: Pace?, move: Line, stride: u8, heading: Heading) -> Heading? {
  if stride > 1 and edit pace is some(last) and last.at == move.from {
    return last.carry_on(move, stride)
  }

  // A drag starts here, or else the finger presses at every cell, and needs no pace.
  pace = if stride > 1 { Pace { at: move.to } } else { none }
  heading
}

// Adds a move to the stride. If that completes it, starts another, and returns the way that it
// went.
fn Pace.carry_on(edit self, move: Line, stride: u8) -> Heading? {
  proved require stride > 1

  across = Int(@across) + if move.to.x == move.from.x { 0 } else { 1 }
  down = Int(@down) + if move.to.y == move.from.y { 0 } else { 1 }
  if max(across, down) < stride {
    self = Pace { at: move.to, across: u8(across), down: u8(down) }
    return none
  }

  // A slow diagonal comes as moves across and moves down, so this goes by the whole stride.
  self = Pace { at: move.to }
  Line { from: Point { x: 0, y: 0 }, to: Point { x: i32(across), y: i32(down) } }.heading()
}

// Returns the share of a cell's paint that a moving finger takes at each press. A cell is pressed
// more times by a finger that's more strides wide, and fewer on a diagonal, where they're longer.
fn grip_for(radius: u8, heading: Heading) -> Grip {
  presses_in_256ths = span(radius) * max(heading.x.abs(), heading.y.abs()) / stride_for(radius)
  if presses_in_256ths <= 256 { whole } else { whole * 256 / presses_in_256ths }
}
