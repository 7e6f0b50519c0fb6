// What the tests in this folder paint on. Each starts with `Easel(width, height, …)`, and the easel
// then checks the rules that must always hold after every smear, squirt and wipe.

import /fingerpaint { Report, SpongeStroke, Stroke, TubeStroke }
import /src/finger { Finger }
import /src/grid { Grid, Point, Region }
import /src/paint { Amounts, Dry, Primary, Wet }
import /src/shading { Pixel }
import /src/tube { Depths }

pub const unshaded = Pixel { red: 0, green: 0, blue: 0, alpha: 0 }

// Everything that a game keeps between frames.
pub data Easel {
  grid: Grid,
  wet: List<Wet>,
  dry: List<Dry>,
  fingers: List<Finger>,
  pixels: List<Pixel>,
}

// Returns a shaded canvas, with a clean finger of each radius. Every cell has `ground` as its wet
// paint, and `crust` as its dry.
pub fn Easel.new(
  width: u16,
  height: u16,
  radii: [u8] = [],
  ground: Wet = Wet {},
  crust: Dry = Dry {},
) -> Easel {
  grid = Grid { width: i32(width), height: i32(height) }
  var easel = Easel {
    grid,
    wet: List.filled(grid.cell_count(), ground),
    dry: List.filled(grid.cell_count(), crust),
    fingers: radii.map(radius => Finger.new(radius)),
    pixels: [],
  }

  easel.pixels = easel.shaded_afresh()
  easel
}

// Sets the wet paint at each (x, y), and shades it, as a game that loads a picture would.
pub fn Easel.cover(edit self, paint_at: fn(Int, Int) -> Wet) {
  width = @grid.width
  for at, edit cell in @wet { cell = paint_at(at % width, at / width) }
  @pixels = @shaded_afresh()
}

// Smears, and expects that the rules were kept.
pub fn Easel.smear(edit self, strokes: [Stroke]) -> Region {
  before = copy self
  shaded = @smear_unchecked(strokes)
  expect_rules_kept(before, self, shaded)
  shaded
}

// This is for a screen that's out of date on purpose, and so breaks a rule from the start.
pub fn Easel.smear_unchecked(edit self, strokes: [Stroke]) -> Region {
  fingerpaint.smear(@grid, edit @wet, edit @dry, edit @fingers, strokes, edit @pixels)
}

// Squirts, and expects that the rules were kept.
pub fn Easel.squirt(edit self, strokes: [TubeStroke]) -> Report {
  before = copy self
  report = fingerpaint.squirt(@grid, edit @wet, edit @dry, strokes, edit @pixels)
  expect_rules_kept(before, self, report.region, added: report.paint)
  report
}

// Wipes, and expects that the rules were kept.
pub fn Easel.wipe(edit self, strokes: [SpongeStroke]) -> Report {
  before = copy self
  report = fingerpaint.wipe(@grid, edit @wet, @dry, strokes, edit @pixels)
  expect_rules_kept(before, self, report.region, taken: report.paint)
  report
}

// The paint adds up, none is mud, the dry paint has stayed put, and the screen has kept up.
fn expect_rules_kept(
  before: Easel,
  after: Easel,
  shaded: Region,
  added: Amounts = Amounts {},
  taken: Amounts = Amounts {},
) {
  (now_total, old_total) = (after.totals(), before.totals())
  gain = [added.red - taken.red, added.yellow - taken.yellow, added.blue - taken.blue]
  for i in 0..3 { expect now_total[i] == old_total[i] + gain[i] }
  expect after.pixels == after.shaded_afresh()

  for at, cell in after.wet {
    expect cell.red == 0 or cell.yellow == 0 or cell.blue == 0

    (was, now) = (before.dry[at], after.dry[at])
    expect now.red >= was.red and now.yellow >= was.yellow and now.blue >= was.blue
    expect now == was or (now.red, now.yellow, now.blue) != (was.red, was.yellow, was.blue)

    (x, y) = (at % after.grid.width, at / after.grid.width)
    is_inside = shaded.left <= x < shaded.right and shaded.top <= y < shaded.bottom
    expect is_inside or after.pixels[at] == before.pixels[at]
  }
}

pub fn Easel.wet_at(self, x: Int, y: Int) -> Wet { @wet[y * @grid.width + x] }

pub fn Easel.wet_red(self) -> Int { @wet.sum(cell => Int(cell.red)) }

// Adds up a primary, wet or dry, in some of the cells.
pub fn Easel.laid(self, primary: Primary, is_counted: fn(Int, Int) -> Bool) -> Int {
  var sum = 0
  for at, cell in @wet {
    if is_counted(at % @grid.width, at / @grid.width) {
      sum += cell.amount(primary) + @dry[at].amount(primary)
    }
  }

  sum
}

// Counts the red, yellow and blue, without the library's help.
pub fn Easel.totals(self) -> [Int; 3] {
  var red = 0, yellow = 0, blue = 0
  for cell in @wet + @fingers.flat_map(each_finger => each_finger.load) {
    (red, yellow, blue) = (red + cell.red, yellow + cell.yellow, blue + cell.blue)
  }

  for dab in @fingers.flat_map(each_finger => each_finger.spare) {
    (red, yellow, blue) = (red + dab.red, yellow + dab.yellow, blue + dab.blue)
  }

  for cell in @dry {
    (red, yellow, blue) = (red + cell.red, yellow + cell.yellow, blue + cell.blue)
  }

  [red, yellow, blue]
}

pub fn Easel.shaded_afresh(self) -> List<Pixel> {
  var pixels = List.filled(@wet.size, unshaded)
  fingerpaint.shade(
    @grid,
    @wet,
    @dry,
    Region { right: @grid.width, bottom: @grid.height },
    edit pixels,
  )
  pixels
}

pub fn amounts(dry: Dry) -> (u32, u32, u32) { (dry.red, dry.yellow, dry.blue) }

pub fn move(x0: i32, y0: i32, x1: i32, y1: i32, finger: u32 = 0, radius: u8? = none) -> Stroke {
  Stroke { finger, from: Point { x: x0, y: y0 }, to: Point { x: x1, y: y1 }, radius }
}

pub fn tap_at(x: i32, y: i32, finger: u32 = 0, radius: u8? = none) -> Stroke {
  move(x, y, x, y, finger, radius)
}

pub fn rope(x0: i32, y0: i32, x1: i32, y1: i32, radius: u8, depths: Depths) -> TubeStroke {
  TubeStroke { from: Point { x: x0, y: y0 }, to: Point { x: x1, y: y1 }, radius, paint: depths }
}

pub fn blob(x: i32, y: i32, radius: u8, depths: Depths) -> TubeStroke {
  rope(x, y, x, y, radius, depths)
}

pub fn rub(x0: i32, y0: i32, x1: i32, y1: i32, radius: u8) -> SpongeStroke {
  SpongeStroke { from: Point { x: x0, y: y0 }, to: Point { x: x1, y: y1 }, radius }
}
