// A fingertip, and what it does to the paint under it.

import ./grid { Grid, Line, Point, Region }
import ./paint { Dry, Share, Wet, whole }

// A finger's load is a square of spots, one for each cell under it, stored row by row. Each spot
// has paint of its own, which is why a smear has streaks. Only the circle inside the square touches
// the canvas.
pub data Finger { radius: u8, load: List<Wet> } where load.size == span(radius) * span(radius)

fn span(radius: u8) -> Int { 2 * Int(radius) + 1 }

// A spot and a cell are in balance when the spot holds this many times as much paint.
const stickiness = 8

// Returns a clean finger, which covers 2 * radius + 1 cells across.
export fn Finger.new(radius: u8) -> Finger {
  Finger { radius, load: List.filled(span(radius) * span(radius), Wet {}) }
}

// Wipes the finger, and coats each spot that touches the canvas with this paint. About 20,000 in
// all makes a thick trail, and no paint leaves the finger clean.
export fn Finger.dip(edit self, coat: Wet) {
  radius = Int(@radius)
  for down in -radius..=radius {
    for across in -radius..=radius {
      is_touching = across * across + down * down < rim(@radius)
      @load[spot_at(@radius, across, down)] = if is_touching { coat } else { Wet {} }
    }
  }
}

// A spot touches the canvas if the square of its distance from the center is less than this.
fn rim(radius: u8) -> Int { Int(radius) * radius + radius + 1 }

fn spot_at(radius: u8, across: Int, down: Int) -> Int {
  proved require -Int(radius) <= across <= radius, -Int(radius) <= down <= radius
  claim 0 <= result < span(radius) * span(radius)

  (down + radius) * span(radius) + across + radius
}

// Drags the finger along a line, or taps it if the line has no length. Returns a region that has
// every cell that it changed.
pub fn Finger.drag(edit self, line: Line, grid: Grid, edit wet: [Wet], edit dry: [Dry]) -> Region {
  proved require wet.size == grid.cell_count(), dry.size == wet.size

  if line.from == line.to { return @press(line.to, whole / 2, grid, edit wet, edit dry) }

  // A wider finger passes over each cell more times, so it takes less each time.
  grip = whole / span(@radius)
  (first, last) = line.steps_near(grid, @radius)
  var changed = Region {}
  for step in first..=last {
    changed = changed.joined(@press(line.point(step), grip, grid, edit wet, edit dry))
  }

  changed
}

// Each spot trades paint with the cell under it. A spot that's off the canvas keeps what it has.
fn Finger.press(
  edit self,
  center: Point,
  grip: Share,
  grid: Grid,
  edit wet: [Wet],
  edit dry: [Dry],
) -> Region {
  proved require wet.size == grid.cell_count(), dry.size == wet.size

  region = grid.around(center, @radius)
  for y in Int(region.top)..region.bottom {
    for x in Int(region.left)..region.right {
      (across, down) = (x - center.x, y - center.y)
      if across * across + down * down >= rim(@radius) { continue }

      at = grid.index(x, y)
      edit spot = @load[spot_at(@radius, across, down)]
      paint.pick_up(edit spot, edit wet[at], grip)
      paint.lay(edit spot, edit wet[at], edit dry[at], grip / stickiness)
    }
  }

  region
}
