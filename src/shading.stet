// Turns paint into pixels.

part proofs/shading

import ./grid { Grid, Region, comes_before }
import ./paint { Dry, Wet, opaque }

// Alpha is always 255.
pub data Pixel { red: u8, green: u8, blue: u8, alpha: u8 = 255 }

const paper = Pixel { red: 255, green: 252, blue: 245 }
const white = Pixel { red: 255, green: 255, blue: 255 }
const red = Pixel { red: 238, green: 36, blue: 52 }
const orange = Pixel { red: 255, green: 140, blue: 20 }
const yellow = Pixel { red: 255, green: 224, blue: 24 }
const green = Pixel { red: 24, green: 200, blue: 76 }
const blue = Pixel { red: 8, green: 108, blue: 240 }
const purple = Pixel { red: 150, green: 56, blue: 210 }

// How far a slope can take a color toward white, or toward its shadow, in 256ths.
const brightest = 110
const darkest = 150

// The most that the side lights add to a slope, so that they stay weaker than the main one.
const most_side_light = 36

type Slope = Int where -512 <= it <= 512 + most_side_light

// A pixel depends on its own cell and the four beside it.
pub const light_reach = 1

// Brown is a red, an orange or a yellow that's dark. The tests have a measure of their own.
pub spec fn looks_muddy(pixel: Pixel) -> Bool {
  is_brown = pixel.blue <= pixel.green <= pixel.red < 200
  is_brown or is_gray(pixel.high(), pixel.low())
}

// Gray is a color whose highest and lowest channels are close, unless it's nearly white.
spec fn is_gray(high: Int, low: Int) -> Bool {
  (high < 200 and high - low < 50) or (high < 230 and high - low < 10)
}

// Every channel of the paper is at least 245.
pub spec fn looks_white(pixel: Pixel) -> Bool { pixel.low() >= 170 }

spec fn is_bright(pixel: Pixel) -> Bool { pixel.high() - pixel.low() >= 100 }

spec fn Pixel.high(self) -> u8 { max(@red, max(@green, @blue)) }
spec fn Pixel.low(self) -> u8 { min(@red, min(@green, @blue)) }

// The pixel that shows a cell's paint.
pub spec fn look(grid: Grid, wet: [Wet], dry: [Dry], at: Int) -> Pixel {
  opaque

  claim not looks_muddy(result) and result.alpha == 255

  // No paint makes solid dry paint look white, and a flat coat on it is bright.
  claim if 0 <= at < wet.size and dry.size == wet.size and dry[at].surface.is_solid() {
    not looks_white(result) and (is_bright(result) or not is_flat(grid, wet, at))
  }

  if not (0 <= at < wet.size and dry.size == wet.size) { return paper }

  (x, y) = (grid.x_of(at), grid.y_of(at))
  slope = slope_to_light(
    left: u32(depth_at(x - 1, y, grid, wet)),
    above: u32(depth_at(x, y - 1, grid, wet)),
    right: u32(depth_at(x + 1, y, grid, wet)),
    below: u32(depth_at(x, y + 1, grid, wet)),
  )
  lit(color_of(wet[at].over(dry[at].surface)), slope)
}

spec fn is_flat(grid: Grid, wet: [Wet], at: Int) -> Bool {
  (x, y) = (grid.x_of(at), grid.y_of(at))
  depth_at(x - 1, y, grid, wet) == depth_at(x + 1, y, grid, wet)
    and depth_at(x, y - 1, grid, wet) == depth_at(x, y + 1, grid, wet)
}

// How thick the wet paint is in the cell that's nearest to (x, y).
spec fn depth_at(x: Int, y: Int, grid: Grid, wet: [Wet]) -> Int {
  if wet.size != grid.cell_count() or grid.width == 0 or grid.height == 0 { return 0 }

  wet[grid.index(max(min(x, grid.width - 1), 0), max(min(y, grid.height - 1), 0))].thickness()
}

// Each pixel in the region shows its cell's paint, and the others are as they were.
pub spec fn is_shaded(
  region: Region,
  grid: Grid,
  wet: [Wet],
  dry: [Dry],
  before: [Pixel],
  after: [Pixel],
) -> Bool {
  before.size == after.size and every at, pixel in after {
    pixel == if grid.is_in(region, at) { look(grid, wet, dry, at) } else { before[at] }
  }
}

// A change to the paint alters the look of no cell that's further from it than `light_reach`.
pub proof fn looks_change_nearby(
  changed: Region,
  stale: Region,
  grid: Grid,
  old_wet: [Wet],
  old_dry: [Dry],
  wet: [Wet],
  dry: [Dry],
) {
  require wet.size == grid.cell_count(), dry.size == wet.size
  require old_wet.size == wet.size, old_dry.size == wet.size
  require stale == grid.widened(changed, light_reach)
  require every at in 0..wet.size {
    grid.is_in(changed, at) or (wet[at] == old_wet[at] and dry[at] == old_dry[at])
  }

  claim every at in 0..wet.size {
    grid.is_in(stale, at) or look(grid, wet, dry, at) == look(grid, old_wet, old_dry, at)
  }
}

pub fn shade(grid: Grid, wet: [Wet], dry: [Dry], region: Region, edit pixels: [Pixel]) {
  proved require wet.size == grid.cell_count(), dry.size == wet.size, pixels.size == wet.size
  claim is_shaded(region, grid, wet, dry, old pixels, pixels)

  (width, height) = (Int(grid.width), Int(grid.height))
  for y in max(Int(region.top), 0)..min(region.bottom, height) {
    for x in max(Int(region.left), 0)..min(region.right, width) {
      invariant every at, pixel in pixels {
        is_done = grid.is_in(region, at) and comes_before(grid.x_of(at), grid.y_of(at), x, y)
        pixel == if is_done { look(grid, wet, dry, at) } else { (old pixels)[at] }
      }

      // A cell on the edge stands in for its missing neighbor.
      slope = slope_to_light(
        left: u32(wet[grid.index(max(x - 1, 0), y)].thickness()),
        above: u32(wet[grid.index(x, max(y - 1, 0))].thickness()),
        right: u32(wet[grid.index(min(x + 1, width - 1), y)].thickness()),
        below: u32(wet[grid.index(x, min(y + 1, height - 1))].thickness()),
      )

      at = grid.index(x, y)
      pixels[at] = lit(color_of(wet[at].over(dry[at].surface)), slope)
      prove pixels[at] == look(grid, wet, dry, at)
    }
  }
}

// Equal parts of two primaries make their secondary color, and the rest of the larger one tints it.
// Paper shows through thin paint.
fn color_of(seen: Wet) -> Pixel {
  claim is_vivid(result)
  claim if seen.thickness() >= nearly_opaque { is_strong(result) }

  if seen.thickness() == 0 { return paper }

  (a, b, first, middle, second) = if seen.blue == 0 {
    (Int(seen.red), Int(seen.yellow), red, orange, yellow)
  } else if seen.red == 0 {
    (Int(seen.yellow), Int(seen.blue), yellow, green, blue)
  } else {
    (Int(seen.blue), Int(seen.red), blue, purple, red)
  }

  lean = (a - b).abs() * 256 / (a + b)
  (primary, cover) = (if a > b { first } else { second }, min(a + b, opaque) * 256 / opaque)
  proof mixture_is_vivid(middle, primary, lean, cover)
  proof thick_mixture_is_strong(middle, primary, lean, cover)
  on_paper(middle, primary, lean, cover)
}

// The hue leans from a secondary color toward a primary, and covers the paper. Both are in 256ths.
inline fn on_paper(secondary: Pixel, primary: Pixel, lean: Int, cover: Int) -> Pixel {
  proved require 0 <= lean <= 256, 0 <= cover <= 256

  blend(paper, blend(secondary, primary, lean), cover)
}

// Returns how much a cell faces the light, from the depth of wet paint on each side of it. The
// slope is measured against the paint's thickness, so that a deep puddle doesn't glare.
fn slope_to_light(left: u32, above: u32, right: u32, below: u32) -> Slope {
  claim if left == right and above == below { result == 0 }

  (across, down) = (Int(right) - left, Int(below) - above)
  if across == 0 and down == 0 { return 0 }

  // The main light is at the top left, and misses a ridge that runs toward it. So a slope that
  // faces the top right or the bottom left gets a side light. Those cast no shadows, or they'd add
  // up with the main light to one from another angle, which would miss other ridges.
  sideways = if (across < 0) == (down < 0) { 0 } else { min(across.abs(), down.abs()) }
  depth = Int(left) + above + right + below + 4 * opaque
  (across + down) * 512 / depth + min(sideways * 512 / depth, most_side_light)
}

// Wet paint shines where it faces the light, and is in shadow where it faces away.
fn lit(color: Pixel, slope: Slope) -> Pixel {
  claim if is_vivid(color) { not looks_muddy(result) }
  claim if is_strong(color) { not looks_white(result) }
  claim if slope == 0 { result == color }

  if slope == 0 { return color }

  if slope > 0 {
    proof shine_is_clean(color, min(2 * slope, brightest))
    blend(color, white, min(2 * slope, brightest))
  } else {
    proof shadow_is_clean(color, min(-3 * slope, darkest))
    blend(color, shadow_of(color), min(-3 * slope, darkest))
  }
}

// A shadow is the color seen through itself. Adding black would turn orange brown, and pale paint
// gray.
fn shadow_of(color: Pixel) -> Pixel {
  Pixel { red: squared(color.red), green: squared(color.green), blue: squared(color.blue) }
}

fn squared(channel: u8) -> u8 { u8(Int(channel) * channel / 255) }

// Goes from one color to another, by `part` 256ths.
inline fn blend(from: Pixel, to: Pixel, part: Int) -> Pixel {
  proved require 0 <= part <= 256

  Pixel {
    red: blend_channel(from.red, to.red, part),
    green: blend_channel(from.green, to.green, part),
    blue: blend_channel(from.blue, to.blue, part),
  }
}

fn blend_channel(from: u8, to: u8, part: Int) -> u8 {
  proved require 0 <= part <= 256

  u8((Int(from) * (256 - part) + Int(to) * part) / 256)
}
