// A sponge, which takes wet paint off the canvas.

import ./grid { Grid, Line, Point, Region, comes_before, rim }
import ./paint { Amounts, Primary, Wet, wet_total }

// Drags a sponge along a line. Returns a region that has every cell that it changed, and the paint
// that it took.
pub fn drag(radius: u8, line: Line, grid: Grid, edit wet: [Wet]) -> (Region, Amounts) {
  proved require wet.size == grid.cell_count()
  claim every primary: Primary {
    wet_total(wet, primary) + result.1.amount(primary) == old wet_total(wet, primary)
  }

  claim every at, cell in wet {
    if line.covers(radius, grid, at) {
      cell == Wet {} and grid.is_in(result.0, at)
    } else {
      cell == (old wet)[at]
    }
  }

  (first, last) = line.steps_near(grid, radius)
  var changed = Region {}, taken = Amounts {}
  for step in first..last + 1 {
    invariant every primary: Primary {
      wet_total(wet, primary) + taken.amount(primary) == old wet_total(wet, primary)
    }

    invariant every at, cell in wet {
      if line.covers_before(step, radius, grid, at) {
        cell == Wet {} and grid.is_in(changed, at)
      } else {
        cell == (old wet)[at]
      }
    }

    center = line.point(step)
    taken = taken.plus(press(radius, center, grid, edit wet))
    changed = changed.joined(grid.around(center, radius))
  }

  (changed, taken)
}

// Empties the cells that the sponge covers, and returns what was in them.
fn press(radius: u8, center: Point, grid: Grid, edit wet: [Wet]) -> Amounts {
  proved require wet.size == grid.cell_count()
  claim every primary: Primary {
    wet_total(wet, primary) + result.amount(primary) == old wet_total(wet, primary)
  }

  claim every at, cell in wet {
    cell == if grid.is_covered(center, radius, at) { Wet {} } else { (old wet)[at] }
  }

  edge = rim(radius)
  region = grid.around(center, radius)
  var taken = Amounts {}
  for y in Int(region.top)..region.bottom {
    for x in Int(region.left)..region.right {
      invariant every at, cell in wet {
        is_done =
          grid.is_covered(center, radius, at) and comes_before(grid.x_of(at), grid.y_of(at), x, y)
        cell == if is_done { Wet {} } else { (old wet)[at] }
      }

      (across, down) = (x - center.x, y - center.y)
      if across * across + down * down >= edge { continue }

      taken.add(replace(edit wet[grid.index(x, y)], Wet {}))
    }
  }

  taken
}
