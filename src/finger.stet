// A fingertip, and what it does to the paint under it.

part finger/resize, finger/stretch, finger/streaks, finger/weights

import ./grid { Grid, Heading, Line, Point, Region, comes_before, passes_near_point, rim }
import ./paint {
  Amounts, Dry, Primary, Share, Wet, dries_as_needed, dry_total, lacks, stays_put, wet_total, whole,
}
import ./spare { Dab, is_stowable, spare_total, stow }

// A finger's load is a square of spots, 2 * radius + 1 on a side, stored row by row. Each spot
// has paint of its own, which is why a smear has streaks. Only the circle inside the square touches
// the canvas. `spare` has the rest of the finger's paint, and is empty unless its size has changed.
pub data Finger { radius: u8, load: List<Wet>, spare: List<Dab> = [], pace: Pace? = none }
  where load.size == span(radius) * span(radius) and every dab in spare { dab.spot < load.size }

// A finger with a radius over 20 doesn't press at every cell. This is where its drag has got to,
// and how many cells it has moved across and down since it last pressed. The game can leave it
// alone.
pub data Pace { at: Point, across: u8 = 0, down: u8 = 0 }

fn span(radius: u8) -> Int { 2 * Int(radius) + 1 }

// How much of a primary is on the finger, with its spare paint.
pub spec fn Finger.amount(self, primary: Primary) -> Int {
  wet_total(@load, primary) + spare_total(@spare, primary)
}

pub spec fn Finger.lacks(self, primary: Primary) -> Bool {
  lacks(@load, primary) and every dab in @spare { dab.amount(primary) == 0 }
}

spec fn total(load: [Wet], wet: [Wet], dry: [Dry], primary: Primary) -> Int {
  wet_total(load, primary) + wet_total(wet, primary) + dry_total(dry, primary)
}

// A finger on this line comes near enough to the cell to touch it, or to leave a ridge there.
pub spec fn can_reach(radius: Int, line: Line, grid: Grid, at: Int) -> Bool {
  line.passes(grid.x_of(at), grid.y_of(at), radius + radius / 4 + 2)
}

// None of this primary is on the finger, or wet in a cell that it can reach from the line.
spec fn is_absent_along(primary: Primary, tip: Finger, wet: [Wet], grid: Grid, line: Line) -> Bool {
  tip.lacks(primary) and every at, cell in wet {
    cell.amount(primary) == 0 or not can_reach(tip.radius, line, grid, at)
  }
}

// The same, for a finger at one point.
spec fn is_absent_at(primary: Primary, tip: Finger, wet: [Wet], grid: Grid, center: Point) -> Bool {
  lacks(tip.load, primary) and every at, cell in wet {
    cell.amount(primary) == 0 or not grid.is_near(center, reach(tip.radius), at)
  }
}

// The paint that a finger at this point holds against a cell. It's blank if they don't touch.
spec fn spot_over(tip: Finger, center: Point, grid: Grid, at: Int) -> Wet {
  claim result == Wet {} or grid.is_near(center, tip.radius, at)

  (across, down, radius) = (grid.x_of(at) - center.x, grid.y_of(at) - center.y, Int(tip.radius))
  if across * across + down * down > radius * radius + radius { return Wet {} }

  tip.load.get((down + radius) * (2 * radius + 1) + across + radius) else Wet {}
}

// A finger that's pressed here has dried a trace or the older paint in each cell where all three
// primaries met, and nothing else.
pub spec fn is_dried_by_press(
  tip: Finger,
  center: Point,
  grid: Grid,
  wet: [Wet],
  before: [Dry],
  after: [Dry],
) -> Bool {
  before.size == wet.size and after.size == wet.size and every at in 0..wet.size {
    dries_as_needed(spot_over(tip, center, grid, at), wet[at], before[at], after[at])
  }
}

// A spot and a cell are in balance when the spot holds this many times as much paint.
const stickiness = 8

// A spot gives this many times less to the ridge than it would take from a cell.
const ridge_divisor = 14

// The most times that a cell is pressed as a finger passes over it. Amounts are whole numbers, so
// with more presses, each one's share of thin paint would be lost in the rounding.
const most_presses = 41

// The share of a cell's paint that the middle of a finger takes in one press.
type Grip = Share where it >= whole / most_presses

// Returns a clean finger, which covers 2 * radius + 1 cells across.
export fn Finger.new(radius: u8) -> Finger {
  Finger { radius, load: List.filled(span(radius) * span(radius), Wet {}) }
}

// Wipes the finger, and coats it with this paint. Each spot gets the whole coat, or half of it in a
// groove of the fingerprint. About 50,000 in all makes a thick trail, and a coat of 0 just wipes
// it.
export fn Finger.dip(edit self, coat: Wet) {
  @spare.clear()
  thin_coat = Wet { red: coat.red / 2, yellow: coat.yellow / 2, blue: coat.blue / 2 }
  radius = Int(@radius)
  for down in -radius..=radius {
    for across in -radius..=radius {
      edit spot = @load[spot_at(@radius, across, down)]
      spot = if across * across + down * down >= rim(@radius) {
        Wet {}
      } else if is_in_groove(i16(across), i16(down)) {
        thin_coat
      } else {
        coat
      }
    }
  }
}

// The grooves are ovals, one inside another. They show in a tap, and draw out into streaks.
fn is_in_groove(across: i16, down: i16) -> Bool {
  (3 * Int(across) * across + 2 * Int(down) * down).isqrt() % 10 >= 6
}

fn spot_at(radius: u8, across: Int, down: Int) -> Int {
  proved require -Int(radius) <= across <= radius, -Int(radius) <= down <= radius
  claim 0 <= result < span(radius) * span(radius)
  claim result % span(radius) == across + radius and result / span(radius) == down + radius

  (down + radius) * span(radius) + across + radius
}

// Drags the finger along a line, or taps it if the line has no length. Returns a region that has
// every cell that it changed.
pub fn Finger.drag(edit self, line: Line, grid: Grid, edit wet: [Wet], edit dry: [Dry]) -> Region {
  proved require wet.size == grid.cell_count(), dry.size == wet.size
  claim every primary: Primary {
    total(@load, wet, dry, primary) + spare_total(@spare, primary)
      == old (total(@load, wet, dry, primary) + spare_total(@spare, primary))
  }

  claim @spare.size <= old @spare.size
  claim stays_put(old dry, dry)
  claim every at in 0..wet.size {
    (wet[at] == (old wet)[at] and dry[at] == (old dry)[at])
      or (grid.is_in(result, at) and can_reach(@radius, line, grid, at))
  }

  claim if line.from == line.to {
    is_dried_by_press(old self, line.to, grid, old wet, old dry, dry)
  }

  claim every primary: Primary {
    if old is_absent_along(primary, self, wet, grid, line) {
      dry == old dry and is_absent_along(primary, self, wet, grid, line)
    }
  }

  if line.from == line.to {
    @press(line.to, whole / 2, grid, edit wet, edit dry)
    @refill()
    return grid.around(line.to, @radius)
  }

  heading = line.heading()
  (first, last) = line.steps_near(grid, @radius)
  var changed = Region {}

  // Step 0 is left out, because the stroke before this one ended there.
  for step in max(first, 1)..=last {
    invariant every at in 0..wet.size {
      (wet[at] == (old wet)[at] and dry[at] == (old dry)[at])
        or (grid.is_in(changed, at) and can_reach(@radius, line, grid, at))
    }

    center = line.point(step)
    if grid.around(center, @radius).is_empty() { continue }

    move = Line { from: line.point(step - 1), to: center }
    grip = advance(edit @pace, move, @radius, heading) else continue

    prove every at in 0..wet.size {
      if grid.is_near(center, reach(@radius), at) { can_reach(@radius, line, grid, at) }
    } by {
      passes_near_point(line, center, grid.x_of(at), grid.y_of(at), reach(@radius))
    }

    @press(center, grip, grid, edit wet, edit dry)
    @squeeze(center, heading, grip, grid, edit wet, edit dry)
    @refill()
    changed = changed.joined(grid.around(center, reach(@radius)))
  }

  changed
}

// Tops the spots up from the spare paint under them.
fn Finger.refill(edit self) {
  claim every primary: Primary { @amount(primary) == old @amount(primary) }
  claim every primary: Primary {
    if old @lacks(primary) { @lacks(primary) }
  }

  claim @spare.size <= old @spare.size
  claim if (old @spare).is_empty() { self == old self }

  for edit dab in @spare { dab.feed(edit @load[Int(dab.spot)]) }
  @spare.retain(dab => not dab.is_empty())
}

// Moves a finger on by one cell. Returns its grip if it presses there, which it does at the first
// step of a drag, and then whenever it has moved a stride across or down.
fn advance(edit pace: Pace?, move: Line, radius: u8, heading: Heading) -> Grip? {
  stride = stride_for(radius)
  before = pace.take()
  if stride == 1 { return grip_for(radius, heading) }

  pace = Pace { at: move.to }
  if before is some(last) and last.at == move.from {
    across = Int(last.across) + if move.to.x == move.from.x { 0 } else { 1 }
    down = Int(last.down) + if move.to.y == move.from.y { 0 } else { 1 }
    if max(across, down) < stride {
      pace = Pace { at: move.to, across: u8(across), down: u8(down) }
      return none
    }

    // A slow diagonal comes as moves across and moves down, so the grip goes by the whole stride.
    whole_stride = Line { from: Point { x: 0, y: 0 }, to: Point { x: i32(across), y: i32(down) } }
    return grip_for(radius, whole_stride.heading())
  }

  grip_for(radius, heading)
}

// Returns how many steps a moving finger takes from one press to the next.
fn stride_for(radius: u8) -> Int { span(radius).ceil_div(most_presses) }

// Returns the share of a cell's paint that a moving finger takes at each press. A cell is pressed
// more times by a finger that's more strides wide, and fewer on a diagonal, where they're longer.
fn grip_for(radius: u8, heading: Heading) -> Grip {
  presses_in_256ths = span(radius) * max(heading.x.abs(), heading.y.abs()) / stride_for(radius)
  if presses_in_256ths <= 256 { whole } else { whole * 256 / presses_in_256ths }
}

// Each spot trades paint with the cell under it. A spot that's off the canvas keeps what it has.
fn Finger.press(
  edit self,
  center: Point,
  grip: Grip,
  grid: Grid,
  edit wet: [Wet],
  edit dry: [Dry],
) {
  proved require wet.size == grid.cell_count(), dry.size == wet.size
  claim every primary: Primary {
    total(@load, wet, dry, primary) == old total(@load, wet, dry, primary)
  }

  claim stays_put(old dry, dry)
  claim every at in 0..wet.size {
    (wet[at] == (old wet)[at] and dry[at] == (old dry)[at]) or grid.is_near(center, @radius, at)
  }

  claim is_dried_by_press(old self, center, grid, old wet, old dry, dry)

  claim every primary: Primary {
    if old is_absent_at(primary, self, wet, grid, center) {
      dry == old dry and is_absent_at(primary, self, wet, grid, center)
    }
  }

  spec start = Scene { tip: self, wet, dry }
  edge = rim(@radius)
  region = grid.around(center, @radius)
  for y in Int(region.top)..region.bottom {
    invariant is_pressed_to(region.left, y, center, grid, start, Scene { tip: self, wet, dry })

    for x in Int(region.left)..region.right {
      invariant is_pressed_to(x, y, center, grid, start, Scene { tip: self, wet, dry })

      (across, down) = (x - center.x, y - center.y)
      inside = edge - across * across - down * down
      if inside <= 0 { continue }

      // The fingertip is round, so it presses more lightly near its rim.
      share = if 4 * inside >= edge { grip } else { grip * 4 * inside / edge }
      at = grid.index(x, y)
      edit spot = @load[spot_at(@radius, across, down)]

      // However lightly a spot touches, it lays something, or it would never come clean.
      laid = max(share / stickiness, 1)
      paint.trade(edit spot, edit wet[at], edit dry[at], taken: share, laid: laid)
    }
  }
}

spec data Scene { tip: Finger, wet: [Wet], dry: [Dry] }

// A press goes row by row, and this says that it has got as far as (x, y).
spec fn is_pressed_to(x: Int, y: Int, center: Point, grid: Grid, was: Scene, now: Scene) -> Bool {
  (radius, size) = (was.tip.radius, was.wet.size)
  now.tip.radius == radius
    and now.wet.size == size
    and was.dry.size == size
    and now.dry.size == size
    and every i, spot in now.tip.load {
      (across, down) = (i % span(radius) - radius, i / span(radius) - radius)
      comes_before(center.x + across, center.y + down, x, y) or spot == was.tip.load[i]
    }
    and every at, cell in was.wet {
      if comes_before(grid.x_of(at), grid.y_of(at), x, y) and grid.is_near(center, radius, at) {
        dries_as_needed(spot_over(was.tip, center, grid, at), cell, was.dry[at], now.dry[at])
      } else {
        now.wet[at] == cell and now.dry[at] == was.dry[at]
      }
    }
}

// Each spot squeezes a little paint out to its own side of the trail. Half a finger's width of
// paint lands in a narrow strip, and so piles up as a ridge. A spot that's off the canvas isn't
// pressed against anything, so it keeps what it has.
fn Finger.squeeze(
  edit self,
  center: Point,
  heading: Heading,
  grip: Grip,
  grid: Grid,
  edit wet: [Wet],
  edit dry: [Dry],
) {
  proved require wet.size == grid.cell_count(), dry.size == wet.size
  claim every primary: Primary {
    total(@load, wet, dry, primary) == old total(@load, wet, dry, primary)
  }

  claim stays_put(old dry, dry)
  claim every at in 0..wet.size {
    (wet[at] == (old wet)[at] and dry[at] == (old dry)[at])
      or grid.is_near(center, reach(@radius), at)
  }

  claim every primary: Primary {
    if old is_absent_at(primary, self, wet, grid, center) {
      dry == old dry and is_absent_at(primary, self, wet, grid, center)
    }
  }

  under = grid.around(center, @radius)
  region = grid.around(center, reach(@radius))
  for down in Int(under.top) - center.y..Int(under.bottom) - center.y {
    // The prover can find this invariant by itself, but only after a long search.
    invariant every primary: Primary {
      if old is_absent_at(primary, self, wet, grid, center) {
        dry == old dry and is_absent_at(primary, self, wet, grid, center)
      }
    }

    for across in Int(under.left) - center.x..Int(under.right) - center.x {
      // It holds within a row too.
      invariant every primary: Primary {
        if old is_absent_at(primary, self, wet, grid, center) {
          dry == old dry and is_absent_at(primary, self, wet, grid, center)
        }
      }

      if across * across + down * down >= rim(@radius) { continue }

      // A spot in the very middle has no side to go to.
      aside = down * heading.x - across * heading.y
      if aside == 0 { continue }

      ahead = across * heading.x + down * heading.y
      (to_across, to_down) = landing(@radius, heading, i32(ahead), i32(aside))
      (x, y) = (center.x + to_across, center.y + to_down)
      if not region.has(x, y) { continue }

      at = grid.index(x, y)
      edit spot = @load[spot_at(@radius, across, down)]
      paint.lay(edit spot, edit wet[at], edit dry[at], grip / ridge_divisor)
    }
  }
}

// Returns where a spot's paint is squeezed to, from the finger's center. `ahead` and `aside` say
// where the spot is, in 256ths of a cell. The ridge starts a little inside the rim, where the
// finger presses lightly, so that no gap shows between it and the trail.
fn landing(radius: u8, heading: Heading, ahead: i32, aside: i32) -> (Int, Int) {
  ridge_start = Int(radius) * 208 + 256
  (along, out) = (Int(ahead) / 2, aside / 3 + if aside < 0 { -ridge_start } else { ridge_start })
  (
    nearest_cell(along * heading.x - out * heading.y),
    nearest_cell(along * heading.y + out * heading.x),
  )
}

// Rounds 65,536ths of a cell to whole cells.
fn nearest_cell(length: Int) -> Int { ((length >> 15) + 1) >> 1 }

// How far from a finger's center its ridges can be.
fn reach(radius: u8) -> u16 { u16(radius) + radius / 4 + 2 }
