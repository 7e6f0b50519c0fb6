// What the proofs of a drag say about one press.

part of finger

spec data Scene { tip: Finger, wet: [Wet], dry: [Dry] }

// None of this primary is on the finger's spots, or wet in a cell that it can reach from one point.
spec fn is_absent_at(primary: Primary, tip: Finger, wet: [Wet], grid: Grid, center: Point) -> Bool {
  lacks(tip.load, primary) and every at, cell in wet {
    cell.amount(primary) == 0 or not grid.is_near(center, reach(tip.radius), at)
  }
}

// If a primary was absent, it still is, and nothing has dried.
spec fn stays_absent(center: Point, grid: Grid, was: Scene, now: Scene) -> Bool {
  every primary: Primary {
    if is_absent_at(primary, was.tip, was.wet, grid, center) {
      now.dry == was.dry and is_absent_at(primary, now.tip, now.wet, grid, center)
    }
  }
}

// A press goes row by row, and this says that it has got as far as (x, y).
spec fn is_pressed_to(x: Int, y: Int, center: Point, grid: Grid, was: Scene, now: Scene) -> Bool {
  (radius, size) = (was.tip.radius, was.wet.size)
  now.tip.radius == radius
    and now.wet.size == size
    and was.dry.size == size
    and now.dry.size == size
    and every i, spot in now.tip.load {
      (across, down) = (i % span(radius) - radius, i / span(radius) - radius)
      comes_before(center.x + across, center.y + down, x, y) or spot == was.tip.load[i]
    }
    and every at, cell in was.wet {
      if comes_before(grid.x_of(at), grid.y_of(at), x, y) and grid.is_near(center, radius, at) {
        dries_as_needed(spot_over(was.tip, center, grid, at), cell, was.dry[at], now.dry[at])
      } else {
        now.wet[at] == cell and now.dry[at] == was.dry[at]
      }
    }
}
