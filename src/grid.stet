// The canvas's shape, and the cells that a stroke passes on its way across.

pub type Position = i32 where it >= 0

// The canvas's size, in cells. Each grid is stored row by row from the top left, with no padding.
pub data Grid { width: Position, height: Position }

// A point can be anywhere, on the canvas or off it.
pub data Point { x: i32, y: i32 }

// The cells where left <= x < right and top <= y < bottom. It can hang over any edge of the canvas.
pub data Region { left: i32 = 0, top: i32 = 0, right: i32 = 0, bottom: i32 = 0 }

pub fn Grid.cell_count(self) -> Int { Int(@width) * Int(@height) }

pub fn Grid.index(self, x: Int, y: Int) -> Int {
  proved require 0 <= x < @width, 0 <= y < @height
  claim 0 <= result < @cell_count()
  claim @x_of(result) == x and @y_of(result) == y

  y * Int(@width) + x
}

// Where the cell with this index is.
pub spec fn Grid.x_of(self, at: Int) -> Int {
  if @width == 0 { 0 } else { at % @width }
}

pub spec fn Grid.y_of(self, at: Int) -> Int {
  if @width == 0 { 0 } else { at / @width }
}

// Each index is one cell of the canvas.
pub proof fn Grid.locate(self, at: Int) {
  about @x_of(at)

  require 0 <= at < @cell_count()

  claim 0 <= @x_of(at) < @width and 0 <= @y_of(at) < @height
  claim at == @y_of(at) * @width + @x_of(at)
}

pub spec fn Grid.is_in(self, region: Region, at: Int) -> Bool {
  region.left <= @x_of(at) < region.right and region.top <= @y_of(at) < region.bottom
}

// The cell is at most `reach` from a point, both across and down.
pub spec fn Grid.is_near(self, center: Point, reach: Int, at: Int) -> Bool {
  magnitude(@x_of(at) - center.x) <= reach and magnitude(@y_of(at) - center.y) <= reach
}

// The square of a cell's distance from a point.
pub spec fn Grid.distance_squared(self, center: Point, at: Int) -> Int {
  (across, down) = (@x_of(at) - center.x, @y_of(at) - center.y)
  across * across + down * down
}

// A tube or a sponge at this point covers the cell.
pub spec fn Grid.is_covered(self, center: Point, radius: Int, at: Int) -> Bool {
  claim if result and radius >= 0 { @is_near(center, radius, at) }

  @distance_squared(center, at) < radius * radius + radius + 1
}

// The order in which cells are visited, row by row.
pub spec fn comes_before(x: Int, y: Int, next_x: Int, next_y: Int) -> Bool {
  y < next_y or (y == next_y and x < next_x)
}

// This is `abs`, for a proof's numbers, which have no limit.
spec fn magnitude(n: Int) -> Int {
  if n < 0 { -n } else { n }
}

// Returns the part of a rectangle that's on the canvas.
pub fn Grid.clip(self, left: Int, top: Int, right: Int, bottom: Int) -> Region {
  Region {
    left: i32(left.clamp(0, @width)),
    top: i32(top.clamp(0, @height)),
    right: i32(right.clamp(0, @width)),
    bottom: i32(bottom.clamp(0, @height)),
  }
}

// Returns the cells that are at most `reach` from a point, both across and down.
pub fn Grid.around(self, center: Point, reach: u16) -> Region {
  (x, y) = (Int(center.x), Int(center.y))
  @clip(x - reach, y - reach, x + reach + 1, y + reach + 1)
}

// A round tool covers a cell if the square of its distance from the center is less than this.
pub fn rim(radius: u8) -> Int { Int(radius) * radius + radius + 1 }

// Adds a margin on every side of a region, unless it's empty.
pub fn Grid.widened(self, region: Region, margin: u16) -> Region {
  if region.is_empty() { return Region {} }

  Region { left, top, right, bottom } = region
  @clip(Int(left) - margin, Int(top) - margin, Int(right) + margin, Int(bottom) + margin)
}

pub fn Region.is_empty(self) -> Bool { @left >= @right or @top >= @bottom }

pub fn Region.has(self, x: Int, y: Int) -> Bool { @left <= x < @right and @top <= y < @bottom }

// Returns the smallest region that covers both.
pub fn Region.joined(self, other: Region) -> Region {
  if other.is_empty() { return self }
  if @is_empty() { return other }

  Region {
    left: min(@left, other.left),
    top: min(@top, other.top),
    right: max(@right, other.right),
    bottom: max(@bottom, other.bottom),
  }
}

// A straight line, walked one cell at a time. Step 0 is at `from`, and the last is at `to`.
pub data Line { from: Point, to: Point }

fn Line.across(self) -> Int { Int(@to.x) - @from.x }
fn Line.down(self) -> Int { Int(@to.y) - @from.y }
fn Line.last_step(self) -> Int { max(@across().abs(), @down().abs()) }
fn Line.is_mostly_across(self) -> Bool { @across().abs() >= @down().abs() }

// The line passes within `reach` of a cell, both across and down, give or take half a cell. This
// is plain geometry, and doesn't depend on how the line is walked.
pub spec fn Line.passes(self, x: Int, y: Int, reach: Int) -> Bool {
  opaque
  (across, down) = (@to.x - @from.x, @to.y - @from.y)
  aside = (y - @from.y) * across - (x - @from.x) * down
  min(@from.x, @to.x) - reach <= x <= max(@from.x, @to.x) + reach
    and min(@from.y, @to.y) - reach <= y <= max(@from.y, @to.y) + reach
    and 2 * magnitude(aside) <= (2 * reach + 1) * (magnitude(across) + magnitude(down))
}

// A tube or a sponge covers the cell at one of the line's steps, before step `end`.
pub spec fn Line.covers_before(self, end: Int, radius: Int, grid: Grid, at: Int) -> Bool {
  any step in 0..@last_step() + 1 { step < end and grid.is_covered(@point(step), radius, at) }
}

pub spec fn Line.covers(self, radius: Int, grid: Grid, at: Int) -> Bool {
  any step in 0..@last_step() + 1 { grid.is_covered(@point(step), radius, at) }
}

// Whatever is near a point on the line is near the line.
pub proof fn passes_near_point(line: Line, center: Point, x: Int, y: Int, reach: Int) {
  require line.passes(center.x, center.y, 0)
  require magnitude(x - center.x) <= reach, magnitude(y - center.y) <= reach
  claim line.passes(x, y, reach)

  (across, down) = (line.to.x - line.from.x, line.to.y - line.from.y)
  prove magnitude((y - center.y) * across) <= reach * magnitude(across)
  prove magnitude((x - center.x) * down) <= reach * magnitude(down)
}

// A direction, as an arrow that's 256 long.
pub data Heading { x: Component, y: Component }
pub type Component = Int where -256 <= it <= 256

pub fn Line.heading(self) -> Heading {
  proved require @from != @to

  (x, y) = (F64(@across()), F64(@down()))
  scale = 256.0 / (x * x + y * y).sqrt()
  Heading {
    x: (x * scale).round().to_int_clamped(-256, 256),
    y: (y * scale).round().to_int_clamped(-256, 256),
  }
}

pub fn Line.point(self, step: Int) -> Point {
  proved require 0 <= step <= @last_step()
  claim @passes(result.x, result.y, 0)

  if step == 0 { return @from }

  steps = @last_step()
  (x, y) = (between(@from.x, @to.x, step, steps), between(@from.y, @to.y, step, steps))

  // Along the longer axis the point is exact, and along the other it's off by half a cell at most.
  prove 2 * magnitude((y - @from.y) * @across() - (x - @from.x) * @down()) <= steps

  Point { x, y }
}

// Returns the whole number nearest to `step / steps` of the way from one number to the other.
fn between(from: i32, to: i32, step: Int, steps: Int) -> i32 {
  proved require 1 <= step <= steps < 1 << 32
  claim min(from, to) <= result <= max(from, to)
  claim if steps == to - from { result == from + step }
  claim if steps == from - to { result == from - step }
  claim 2 * magnitude((result - from) * steps - (to - from) * step) <= steps

  // Both factors are under 2^32, so the sum fits in a u64.
  moved = Int((u64((Int(to) - from).abs()) * u64(step) + u64(steps / 2)) / u64(steps))
  i32(if to >= from { Int(from) + moved } else { Int(from) - moved })
}

// Returns the first and last of a run of steps, which has every one that comes within `reach` of
// the canvas. So the work depends on the canvas's size, however long the line is.
pub fn Line.steps_near(self, grid: Grid, reach: u16) -> (Int, Int) {
  claim 0 <= result.0 and result.1 <= @last_step()
  claim result.1 - result.0 < max(grid.width, grid.height) + 2 * reach
  claim every step in 0..@last_step() + 1 {
    result.0 <= step <= result.1 or grid.around(@point(step), reach).is_empty()
  }

  // Each step moves exactly one cell along the line's longer axis.
  (start, distance, side) = if @is_mostly_across() {
    (Int(@from.x), @across(), Int(grid.width))
  } else {
    (Int(@from.y), @down(), Int(grid.height))
  }

  (low, high) = (-Int(reach), side - 1 + reach)
  (first, last) = if distance >= 0 {
    (low - start, high - start)
  } else {
    (start - high, start - low)
  }

  (max(first, 0), min(last, @last_step()))
}
