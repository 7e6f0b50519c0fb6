// A tube, which squirts paint onto the canvas.

import ./canvas { Canvas, canvas_total, canvas_total_fits }
import ./grid { Grid, Line, Point, Region, comes_before, rim }
import ./paint { Amounts, Cell, Dry, Primary, Wet, is_topped_up, stays_put }

// How deep each primary is at a tube's center. This isn't a Wet, because a tube with all three has
// to be refused as a Problem, and a bad Wet would end the game.
pub data Depths { red: u16 = 0, yellow: u16 = 0, blue: u16 = 0 }

pub fn Depths.is_mud(self) -> Bool { @red > 0 and @yellow > 0 and @blue > 0 }

// The drop that a tube at this point offers to a cell. It's blank if the cell isn't covered.
spec fn drop_at(depths: Depths, radius: u8, center: Point, grid: Grid, at: Int) -> Wet {
  (d, r) = (grid.distance_squared(center, at), radius * radius + radius + 1)
  if depths.is_mud() or d >= r { return Wet {} }

  Wet {
    red: u16(depths.red * (r - d) / r),
    yellow: u16(depths.yellow * (r - d) / r),
    blue: u16(depths.blue * (r - d) / r),
  }
}

// A tube has made one blob here, and nothing else has happened.
pub spec fn is_blob(
  depths: Depths,
  radius: u8,
  center: Point,
  grid: Grid,
  was: Canvas,
  now: Canvas,
) -> Bool {
  every at in 0..grid.cell_count() {
    is_topped_up(drop_at(depths, radius, center, grid, at), was.cell(at), now.cell(at))
  }
}

pub proof fn second_blob_adds_nothing(
  depths: Depths,
  radius: u8,
  center: Point,
  grid: Grid,
  was: Canvas,
  once: Canvas,
  twice: Canvas,
) {
  require once.wet.size == grid.cell_count(), once.dry.size == once.wet.size
  require twice.wet.size == grid.cell_count(), twice.dry.size == once.wet.size
  require is_blob(depths, radius, center, grid, was, once)
  require is_blob(depths, radius, center, grid, once, twice)
  claim twice.wet == once.wet and twice.dry == once.dry
}

// Squirts paint along a line. Returns a region that has every cell that it changed, and the paint
// that it added.
pub fn drag(
  depths: Depths,
  radius: u8,
  line: Line,
  grid: Grid,
  edit wet: [Wet],
  edit dry: [Dry],
) -> (Region, Amounts) {
  proved require wet.size == grid.cell_count(), dry.size == wet.size, not depths.is_mud()
  claim every primary: Primary {
    canvas_total(wet, dry, primary)
      == old canvas_total(wet, dry, primary) + result.1.amount(primary)
  }

  claim stays_put(old dry, dry)

  claim every at in 0..wet.size {
    (wet[at] == (old wet)[at] and dry[at] == (old dry)[at])
      or (grid.is_in(result.0, at) and line.covers(radius, grid, at))
  }

  spec start = Canvas { wet: old wet, dry: old dry }
  claim if line.from == line.to {
    is_blob(depths, radius, line.to, grid, start, Canvas { wet, dry })
  }

  (first, last) = line.steps_near(grid, radius)

  // A blob that's off the canvas has no steps to make.
  prove if line.from == line.to and first > last {
    is_blob(depths, radius, line.to, grid, start, start)
  } by {
    prove every at in 0..wet.size { not grid.is_covered(line.to, radius, at) }
  }

  var changed = Region {}, added = Amounts {}
  for step in first..last + 1 {
    invariant every primary: Primary {
      canvas_total(wet, dry, primary) == old canvas_total(wet, dry, primary) + added.amount(primary)
    }

    invariant if line.from == line.to {
      if step == first {
        wet == old wet and dry == old dry
      } else {
        is_blob(depths, radius, line.to, grid, start, Canvas { wet, dry })
      }
    }

    center = line.point(step)
    more = press(depths, radius, center, grid, edit wet, edit dry)
    proof canvas_total_fits(old wet, old dry)
    added = added.plus(more)
    changed = changed.joined(grid.around(center, radius))
  }

  (changed, added)
}

// Offers a drop to each cell that the tube covers, and returns how much paint landed.
fn press(
  depths: Depths,
  radius: u8,
  center: Point,
  grid: Grid,
  edit wet: [Wet],
  edit dry: [Dry],
) -> Amounts {
  proved require wet.size == grid.cell_count(), dry.size == wet.size, not depths.is_mud()
  claim every primary: Primary {
    canvas_total(wet, dry, primary) == old canvas_total(wet, dry, primary) + result.amount(primary)
  }

  claim stays_put(old dry, dry)

  claim every at in 0..wet.size {
    (wet[at] == (old wet)[at] and dry[at] == (old dry)[at]) or grid.is_covered(center, radius, at)
  }

  spec start = Canvas { wet: old wet, dry: old dry }
  claim is_blob(depths, radius, center, grid, start, Canvas { wet, dry })

  edge = rim(radius)
  region = grid.around(center, radius)
  var added = Amounts {}
  for y in Int(region.top)..region.bottom {
    for x in Int(region.left)..region.right {
      invariant every at in 0..wet.size {
        if grid.is_covered(center, radius, at)
            and comes_before(grid.x_of(at), grid.y_of(at), x, y) {
          is_topped_up(drop_at(depths, radius, center, grid, at), start.cell(at), Cell {
            wet: wet[at],
            dry: dry[at],
          })
        } else {
          wet[at] == (old wet)[at] and dry[at] == (old dry)[at]
        }
      }

      (across, down) = (x - center.x, y - center.y)
      inside = edge - across * across - down * down
      if inside <= 0 { continue }

      at = grid.index(x, y)
      added.add(paint.top_up(depths.drop(u16(inside), u16(edge)), edit wet[at], edit dry[at]))
    }
  }

  added
}

// Returns `inside / edge` of each primary. That makes a dome, which is deepest at the center.
inline fn Depths.drop(self, inside: u16, edge: u16) -> Wet {
  proved require not @is_mud(), 0 < inside <= edge

  Wet {
    red: u16(u32(@red) * inside / edge),
    yellow: u16(u32(@yellow) * inside / edge),
    blue: u16(u32(@blue) * inside / edge),
  }
}
