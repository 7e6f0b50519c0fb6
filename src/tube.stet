// A tube, which squirts paint onto the canvas.

import ./grid { Grid, Line, Point, Region, rim }
import ./paint { Amounts, Dry, Primary, Wet, dry_total, stays_put, wet_total }

// How deep each primary is at a tube's center. This isn't a Wet, because a tube with all three has
// to be refused as a Problem, and a bad Wet would end the game.
pub data Depths { red: u16 = 0, yellow: u16 = 0, blue: u16 = 0 }

pub fn Depths.is_mud(self) -> Bool { @red > 0 and @yellow > 0 and @blue > 0 }

pub spec fn canvas_total(wet: [Wet], dry: [Dry], primary: Primary) -> Int {
  wet_total(wet, primary) + dry_total(dry, primary)
}

// Squirts paint along a line. Returns a region that has every cell that it changed, and the paint
// that it added.
pub fn drag(
  depths: Depths,
  radius: u8,
  line: Line,
  grid: Grid,
  edit wet: [Wet],
  edit dry: [Dry],
) -> (Region, Amounts) {
  proved require wet.size == grid.cell_count(), dry.size == wet.size, not depths.is_mud()
  claim every primary: Primary {
    canvas_total(wet, dry, primary)
      == old canvas_total(wet, dry, primary) + result.1.amount(primary)
  }

  claim stays_put(old dry, dry)

  (first, last) = line.steps_near(grid, radius)
  var changed = Region {}, added = Amounts {}
  for step in first..=last {
    center = line.point(step)
    added = added.plus(press(depths, radius, center, grid, edit wet, edit dry))
    changed = changed.joined(grid.around(center, radius))
  }

  (changed, added)
}

// Offers a drop to each cell that the tube covers, and returns how much paint landed.
fn press(
  depths: Depths,
  radius: u8,
  center: Point,
  grid: Grid,
  edit wet: [Wet],
  edit dry: [Dry],
) -> Amounts {
  proved require wet.size == grid.cell_count(), dry.size == wet.size, not depths.is_mud()
  claim every primary: Primary {
    canvas_total(wet, dry, primary) == old canvas_total(wet, dry, primary) + result.amount(primary)
  }

  claim stays_put(old dry, dry)

  edge = rim(radius)
  region = grid.around(center, radius)
  var added = Amounts {}
  for y in Int(region.top)..region.bottom {
    for x in Int(region.left)..region.right {
      (across, down) = (x - center.x, y - center.y)
      inside = edge - across * across - down * down
      if inside <= 0 { continue }

      at = grid.index(x, y)
      added.add(paint.top_up(depths.drop(u16(inside), u16(edge)), edit wet[at], edit dry[at]))
    }
  }

  added
}

// Returns `inside / edge` of each primary. That makes a dome, which is deepest at the center.
inline fn Depths.drop(self, inside: u16, edge: u16) -> Wet {
  proved require not @is_mud(), 0 < inside <= edge

  Wet {
    red: u16(u32(@red) * inside / edge),
    yellow: u16(u32(@yellow) * inside / edge),
    blue: u16(u32(@blue) * inside / edge),
  }
}
