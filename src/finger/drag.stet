// A finger's drag. Wherever its pace says to, it presses on the cells under it, squeezes paint out
// to the ridges, and refills its spots from its spare paint.

part of finger

// A spot and a cell are in balance when the spot holds this many times as much paint.
const stickiness = 8

// A spot gives this many times less to the ridge than it would take from a cell.
const ridge_divisor = 14

// A ridge starts one cell beyond this many 256ths of the radius, which is 13/16. That's a little
// inside the rim, where the finger presses lightly, so that no gap shows between it and the trail.
const ridge_fraction = 208

// Drags the finger along a line, or taps it if the line has no length. Returns a region that has
// every cell that it changed.
pub fn Finger.drag(edit self, line: Line, grid: Grid, edit wet: [Wet], edit dry: [Dry]) -> Region {
  proved require wet.size == grid.cell_count(), dry.size == wet.size
  claim every primary: Primary {
    @amount(primary) + canvas_total(wet, dry, primary)
      == old (@amount(primary) + canvas_total(wet, dry, primary))
  }

  claim @spare.size <= old @spare.size
  claim stays_put(old dry, dry)
  claim every at in 0..wet.size {
    (wet[at] == (old wet)[at] and dry[at] == (old dry)[at])
      or (grid.is_in(result, at) and can_reach(@radius, line, grid, at))
  }

  claim if line.from == line.to {
    is_dried_by_press(old self, line.to, grid, old wet, old dry, dry)
  }

  claim every primary: Primary {
    if old is_absent_along(primary, self, wet, grid, line) {
      dry == old dry and is_absent_along(primary, self, wet, grid, line)
    }
  }

  if line.from == line.to {
    @press(line.to, whole / 2, grid, edit wet, edit dry)
    @refill()
    return grid.around(line.to, @radius)
  }

  heading = line.heading()
  (first, last) = line.steps_near(grid, @radius)
  var changed = Region {}

  // Step 0 is left out, because the stroke before this one ended there.
  for step in max(first, 1)..=last {
    invariant every at in 0..wet.size {
      (wet[at] == (old wet)[at] and dry[at] == (old dry)[at])
        or (grid.is_in(changed, at) and can_reach(@radius, line, grid, at))
    }

    // The prover can find this invariant by itself, but only after a long search.
    invariant every primary: Primary {
      if old is_absent_along(primary, self, wet, grid, line) {
        dry == old dry and is_absent_along(primary, self, wet, grid, line)
      }
    }

    center = line.point(step)
    if grid.around(center, @radius).is_empty() { continue }

    move = Line { from: line.point(step - 1), to: center }
    course = advance(edit @pace, move, stride_for(@radius), heading) else continue
    grip = grip_for(@radius, course)

    prove every at in 0..wet.size {
      if grid.is_near(center, reach(@radius), at) { can_reach(@radius, line, grid, at) }
    } by {
      passes_near_point(line, center, grid.x_of(at), grid.y_of(at), reach(@radius))
    }

    @press(center, grip, grid, edit wet, edit dry)
    @squeeze(center, heading, grip, grid, edit wet, edit dry)
    @refill()
    changed = changed.joined(grid.around(center, reach(@radius)))
  }

  changed
}

// Each spot trades paint with the cell under it. A spot that's off the canvas keeps what it has.
fn Finger.press(
  edit self,
  center: Point,
  grip: Grip,
  grid: Grid,
  edit wet: [Wet],
  edit dry: [Dry],
) {
  proved require wet.size == grid.cell_count(), dry.size == wet.size
  claim every primary: Primary {
    wet_total(@load, primary) + canvas_total(wet, dry, primary)
      == old (wet_total(@load, primary) + canvas_total(wet, dry, primary))
  }

  claim stays_put(old dry, dry)
  claim every at in 0..wet.size {
    (wet[at] == (old wet)[at] and dry[at] == (old dry)[at]) or grid.is_near(center, @radius, at)
  }

  claim is_dried_by_press(old self, center, grid, old wet, old dry, dry)

  spec start = Scene { tip: old self, wet: old wet, dry: old dry }
  claim stays_absent(center, grid, start, Scene { tip: self, wet, dry })

  edge = rim(@radius)
  region = grid.around(center, @radius)
  for y in Int(region.top)..region.bottom {
    invariant is_pressed_to(region.left, y, center, grid, start, Scene { tip: self, wet, dry })

    for x in Int(region.left)..region.right {
      invariant is_pressed_to(x, y, center, grid, start, Scene { tip: self, wet, dry })

      (across, down) = (x - center.x, y - center.y)
      inside = edge - across * across - down * down
      if inside <= 0 { continue }

      // The fingertip is round, so it presses more lightly near its rim.
      share = if 4 * inside >= edge { grip } else { grip * 4 * inside / edge }
      at = grid.index(x, y)
      edit spot = @load[spot_at(@radius, across, down)]

      // However lightly a spot touches, it lays something, or it would never come clean.
      laid = max(share / stickiness, 1)
      paint.trade(edit spot, edit wet[at], edit dry[at], taken: share, laid: laid)
    }
  }
}

// Each spot squeezes a little paint out to its own side of the trail. Half a finger's width of
// paint lands in a narrow strip, and so piles up as a ridge. A spot that's off the canvas isn't
// pressed against anything, so it keeps what it has.
fn Finger.squeeze(
  edit self,
  center: Point,
  heading: Heading,
  grip: Grip,
  grid: Grid,
  edit wet: [Wet],
  edit dry: [Dry],
) {
  proved require wet.size == grid.cell_count(), dry.size == wet.size
  claim every primary: Primary {
    wet_total(@load, primary) + canvas_total(wet, dry, primary)
      == old (wet_total(@load, primary) + canvas_total(wet, dry, primary))
  }

  claim stays_put(old dry, dry)
  claim every at in 0..wet.size {
    (wet[at] == (old wet)[at] and dry[at] == (old dry)[at])
      or grid.is_near(center, reach(@radius), at)
  }

  spec start = Scene { tip: old self, wet: old wet, dry: old dry }
  claim stays_absent(center, grid, start, Scene { tip: self, wet, dry })

  under = grid.around(center, @radius)
  region = grid.around(center, reach(@radius))
  for down in Int(under.top) - center.y..Int(under.bottom) - center.y {
    // The prover can find this invariant by itself, but only after a long search.
    invariant stays_absent(center, grid, start, Scene { tip: self, wet, dry })

    for across in Int(under.left) - center.x..Int(under.right) - center.x {
      // It holds within a row too.
      invariant stays_absent(center, grid, start, Scene { tip: self, wet, dry })

      if across * across + down * down >= rim(@radius) { continue }

      // A spot in the very middle has no side to go to.
      aside = down * heading.x - across * heading.y
      if aside == 0 { continue }

      ahead = across * heading.x + down * heading.y
      (to_across, to_down) = landing(@radius, heading, i32(ahead), i32(aside))
      (x, y) = (center.x + to_across, center.y + to_down)
      if not region.has(x, y) { continue }

      at = grid.index(x, y)
      edit spot = @load[spot_at(@radius, across, down)]
      paint.lay(edit spot, edit wet[at], edit dry[at], grip / ridge_divisor)
    }
  }
}

// Returns where a spot's paint is squeezed to, from the finger's center. `ahead` and `aside` say
// where the spot is, in 256ths of a cell.
fn landing(radius: u8, heading: Heading, ahead: i32, aside: i32) -> (Int, Int) {
  ridge_start = Int(radius) * ridge_fraction + 256
  (along, out) = (Int(ahead) / 2, aside / 3 + if aside < 0 { -ridge_start } else { ridge_start })
  (
    nearest_cell(along * heading.x - out * heading.y),
    nearest_cell(along * heading.y + out * heading.x),
  )
}

// Rounds 65,536ths of a cell to whole cells.
fn nearest_cell(length: Int) -> Int { ((length >> 15) + 1) >> 1 }

// How far from a finger's center its ridges can be.
fn reach(radius: u8) -> u16 { u16(radius) + radius / 4 + 2 }

// Tops the spots up from the spare paint under them.
fn Finger.refill(edit self) {
  claim every primary: Primary { @amount(primary) == old @amount(primary) }
  claim every primary: Primary {
    if old @lacks(primary) { @lacks(primary) }
  }

  claim @spare.size <= old @spare.size
  claim if (old @spare).is_empty() { self == old self }

  for edit dab in @spare { dab.feed(edit @load[Int(dab.spot)]) }
  @spare.retain(dab => not dab.is_empty())
}

// A finger on this line comes near enough to the cell to touch it, or to leave a ridge there.
pub spec fn can_reach(radius: Int, line: Line, grid: Grid, at: Int) -> Bool {
  line.passes(grid.x_of(at), grid.y_of(at), radius + radius / 4 + 2)
}

// None of this primary is on the finger, or wet in a cell that it can reach from the line.
spec fn is_absent_along(primary: Primary, tip: Finger, wet: [Wet], grid: Grid, line: Line) -> Bool {
  tip.lacks(primary) and every at, cell in wet {
    cell.amount(primary) == 0 or not can_reach(tip.radius, line, grid, at)
  }
}

// A finger that's pressed here has dried a trace or the older paint in each cell where all three
// primaries met, and nothing else.
pub spec fn is_dried_by_press(
  tip: Finger,
  center: Point,
  grid: Grid,
  wet: [Wet],
  before: [Dry],
  after: [Dry],
) -> Bool {
  before.size == wet.size and after.size == wet.size and every at in 0..wet.size {
    dries_as_needed(spot_over(tip, center, grid, at), wet[at], before[at], after[at])
  }
}

// The paint that a finger at this point holds against a cell. It's blank if they don't touch.
spec fn spot_over(tip: Finger, center: Point, grid: Grid, at: Int) -> Wet {
  claim result == Wet {} or grid.is_near(center, tip.radius, at)

  (across, down, radius) = (grid.x_of(at) - center.x, grid.y_of(at) - center.y, Int(tip.radius))
  if across * across + down * down > radius * radius + radius { return Wet {} }

  tip.load.get((down + radius) * (2 * radius + 1) + across + radius) else Wet {}
}
