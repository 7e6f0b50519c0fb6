// Finger paint that smears, for a game that keeps the touch input and the screen.

// A panic would end the game, so a release has to prove every index and sum.
must not panic

import ./src/canvas { Canvas, canvas_total, canvas_total_fits }
import ./src/finger { Finger, can_reach, is_dried_by_press }
import ./src/grid { Grid, Line, Point, Region }
import ./src/paint { Amounts, Dry, Primary, Wet, stays_put, wet_total }
import ./src/shading {
  Pixel, is_shaded, light_reach, look, looks_change_nearby, looks_muddy, looks_white,
}
import ./src/sponge
import ./src/tube { Depths, is_blob }

// A finger's move, from where it was to where it is. `finger` is an index into the fingers. If the
// two points are the same, it's a tap. If it gives a radius, the finger takes that size as the
// stroke starts, and keeps it.
pub data Stroke { finger: u32, from: Point, to: Point, radius: u8? = none }

// A tube's move. It acts at both ends, and at every point between them, so a still tube makes a
// blob and a moving one a rope. At least one of its three primaries has to be 0.
pub data TubeStroke { from: Point, to: Point, radius: u8, paint: Depths }

// A sponge's move, which acts at the same points as a tube's.
pub data SpongeStroke { from: Point, to: Point, radius: u8 }

// What a squirt or a wipe did: the region to redraw, and the paint that it added or took.
pub data Report { region: Region = Region {}, paint: Amounts = Amounts {} }

pub type Problem = wrong_grid_size | unknown_finger | muddy_tube

// Each grid has one item for each cell of the canvas.
spec fn sizes_match(grid: Grid, wet: [Wet], dry: [Dry], pixels: [Pixel]) -> Bool {
  wet.size == Int(grid.width) * grid.height and dry.size == wet.size and pixels.size == wet.size
}

// A pixel shows the paint that's there now, unless it was already out of date and that look hasn't
// changed.
spec fn keeps_up(grid: Grid, was: Canvas, now: Canvas, before: [Pixel], after: [Pixel]) -> Bool {
  before.size == after.size and every at, pixel in after {
    seen = look(grid, now.wet, now.dry, at)
    pixel == seen or (pixel == before[at] and seen == look(grid, was.wet, was.dry, at))
  }
}

// The region is on the canvas, and has every pixel that changed.
spec fn has_every_change(region: Region, grid: Grid, before: [Pixel], after: [Pixel]) -> Bool {
  0 <= region.left <= region.right <= grid.width
    and 0 <= region.top <= region.bottom <= grid.height
    and before.size == after.size
    and every at, pixel in after { pixel == before[at] or grid.is_in(region, at) }
}

// All of a primary that's on the canvas and the fingers, whether it's wet, dry or spare.
spec fn total(wet: [Wet], dry: [Dry], fingers: [Finger], primary: Primary) -> Int {
  canvas_total(wet, dry, primary) + fingers.sum(tip => tip.amount(primary))
}

spec fn is_named(finger: Int, strokes: [Stroke]) -> Bool {
  any stroke in strokes { stroke.finger == finger }
}

// A finger's radius after the first `count` strokes: the last that one of its own gave, if any did.
spec fn radius_after(count: Int, finger: Int, start: u8, strokes: [Stroke]) -> u8 {
  decreases count

  stroke = strokes.get(count - 1) else return start
  if stroke.finger == finger and stroke.radius is some(radius) { return radius }

  radius_after(count - 1, finger, start, strokes)
}

// The finger as it is once the stroke has started.
spec fn sized_for(stroke: Stroke, tip: Finger) -> Finger {
  if stroke.radius is some(radius) and radius != tip.radius { tip.resized(radius) } else { tip }
}

// A stroke reaches this cell, going by the size that its finger has for that stroke.
spec fn is_reached(at: Int, grid: Grid, fingers: [Finger], strokes: [Stroke]) -> Bool {
  any i, stroke in strokes {
    stroke.finger < fingers.size
      and can_reach(
        radius_after(i + 1, stroke.finger, fingers[stroke.finger].radius, strokes),
        Line { from: stroke.from, to: stroke.to },
        grid,
        at,
      )
  }
}

// None of this primary is on a finger that has a stroke, or wet in a cell that a stroke reaches.
spec fn is_absent(
  primary: Primary,
  grid: Grid,
  wet: [Wet],
  fingers: [Finger],
  strokes: [Stroke],
) -> Bool {
  every i, tip in fingers { tip.lacks(primary) or not is_named(i, strokes) }
    and every at, cell in wet {
      cell.amount(primary) == 0 or not is_reached(at, grid, fingers, strokes)
    }
}

// Makes the strokes in order, and shades the pixels that they change. Returns a region that has all
// of those, for the game to copy to the screen.
export fn smear(
  grid: Grid,
  edit wet: [Wet],
  edit dry: [Dry],
  edit fingers: [Finger],
  strokes: [Stroke],
  edit pixels: [Pixel],
) -> Region fails Problem {
  // No paint is made or lost, wherever the strokes go.
  claim every primary: Primary {
    total(wet, dry, fingers, primary) == old total(wet, dry, fingers, primary)
  }

  // No wet paint is mud.
  claim every cell in wet {
    any primary: Primary { cell.amount(primary) == 0 }
  }

  claim every tip in fingers {
    every spot in tip.load {
      any primary: Primary { spot.amount(primary) == 0 }
    }
      and every dab in tip.spare {
        any primary: Primary { dab.amount(primary) == 0 }
      }
  }

  // Dry paint never moves, and its surface changes only where more dries on top.
  claim stays_put(old dry, dry)

  // Paint dries only where a third primary lands, so none does unless the strokes meet all three.
  claim every primary: Primary {
    if old is_absent(primary, grid, wet, fingers, strokes) { dry == old dry }
  }

  // A tap dries paint in just the cells where all three primaries meet: the least trace if there is
  // one, and otherwise the older paint.
  claim if succeeds and strokes is [tap] and tap.from == tap.to {
    tip = sized_for(tap, (old fingers)[tap.finger])
    is_dried_by_press(tip, tap.to, grid, old wet, old dry, dry)
  }

  // A finger that has no stroke keeps its load.
  claim every i, tip in fingers { tip == (old fingers)[i] or is_named(i, strokes) }

  // Each finger ends at the last size that one of its strokes gave, or else at the one that it had.
  claim if succeeds {
    every i, tip in fingers {
      tip.radius == radius_after(strokes.size, i, (old fingers)[i].radius, strokes)
    }
  }

  // Only a change of size makes spare paint, so a game that makes none can still count by `load`.
  claim every i, tip in fingers {
    tip.spare.size <= (old fingers)[i].spare.size or any stroke in strokes {
      stroke.finger == i and stroke.radius is some(radius) and radius != (old fingers)[i].radius
    }
  }

  // Paint that's far from every stroke stays as it is.
  claim if succeeds {
    every at in 0..wet.size {
      (wet[at] == (old wet)[at] and dry[at] == (old dry)[at])
        or is_reached(at, grid, old fingers, strokes)
    }
  }

  // The screen keeps up, and the game can copy the region that's returned.
  claim if succeeds {
    keeps_up(grid, Canvas { wet: old wet, dry: old dry }, Canvas { wet, dry }, old pixels, pixels)
      and has_every_change(result, grid, old pixels, pixels)
  }

  // The picture never turns brown or gray.
  claim every at, pixel in pixels { pixel == (old pixels)[at] or not looks_muddy(pixel) }

  // New paint never makes solid dry paint look white.
  claim if succeeds {
    every at, pixel in pixels {
      pixel == (old pixels)[at] or not ((old dry)[at].surface.is_solid() and looks_white(pixel))
    }
  }

  claim terminates

  // Only the game's own mistakes are refused, and then nothing changes.
  claim succeeds
    == (sizes_match(grid, wet, dry, pixels)
      and every stroke in strokes { stroke.finger < fingers.size })
  claim if fails {
    wet == old wet and dry == old dry and fingers == old fingers and pixels == old pixels
  }

  check_sizes(grid, wet.size, dry.size, pixels.size)
  if strokes.any(stroke => stroke.finger >= fingers.size) { fail :unknown_finger }

  // Each stroke is shaded by itself, so the canvas between two hands costs nothing.
  var shaded = Region {}
  for done, stroke in strokes {
    invariant every i, tip in fingers {
      tip.radius == radius_after(done, i, (old fingers)[i].radius, strokes)
    }

    invariant every i, tip in fingers {
      before = (old fingers)[i]
      (tip.radius == before.radius and tip.spare.size <= before.spare.size)
        or any other in strokes {
          other.finger == i and other.radius is some(radius) and radius != before.radius
        }
    }

    invariant if done == 0 { wet == old wet and dry == old dry and fingers == old fingers }
    invariant if done > 0 and strokes is [tap] and tap.from == tap.to {
      sized = sized_for(tap, (old fingers)[tap.finger])
      is_dried_by_press(sized, tap.to, grid, old wet, old dry, dry)
    }

    invariant every primary: Primary {
      if old is_absent(primary, grid, wet, fingers, strokes) {
        dry == old dry
          and every i, tip in fingers { tip.lacks(primary) or not is_named(i, strokes) }
          and every at, cell in wet {
            cell.amount(primary) == 0 or not is_reached(at, grid, old fingers, strokes)
          }
      }
    }

    spec was = Canvas { wet, dry }
    line = Line { from: stroke.from, to: stroke.to }
    edit tip = fingers[Int(stroke.finger)]
    if stroke.radius is some(radius) and radius != tip.radius { tip = tip.resized(radius) }
    changed = tip.drag(line, grid, edit wet, edit dry)
    stale = shade_around(changed, grid, proof_only(was), wet, dry, edit pixels)
    shaded = shaded.joined(stale)
  }

  shaded
}

// Returns the blob, if the strokes are all that same one.
spec fn held_still(strokes: [TubeStroke]) -> TubeStroke? {
  blob = try strokes.first()
  if blob.from == blob.to and every stroke in strokes { stroke == blob } { blob } else { none }
}

// Squirts the strokes in order, and shades the pixels that they change. Returns a region that has
// all of those, and how much paint was added.
export fn squirt(
  grid: Grid,
  edit wet: [Wet],
  edit dry: [Dry],
  strokes: [TubeStroke],
  edit pixels: [Pixel],
) -> Report fails Problem {
  // The canvas gains exactly what's reported.
  claim if succeeds {
    every primary: Primary {
      canvas_total(wet, dry, primary)
        == old canvas_total(wet, dry, primary) + result.paint.amount(primary)
    }
  }

  // Dry paint never moves, and its surface changes only where more dries on top.
  claim stays_put(old dry, dry)

  // No wet paint is mud.
  claim every cell in wet {
    any primary: Primary { cell.amount(primary) == 0 }
  }

  // A blob tops each cell up by the rule for a drop, and repeating it in the frame adds nothing.
  spec start = Canvas { wet: old wet, dry: old dry }
  claim if succeeds and held_still(strokes) is some(blob) {
    is_blob(blob.paint, blob.radius, blob.to, grid, start, Canvas { wet, dry })
  }

  // A cell that no tube covers keeps its paint.
  claim if succeeds {
    every at in 0..wet.size {
      (wet[at] == (old wet)[at] and dry[at] == (old dry)[at]) or any stroke in strokes {
        Line { from: stroke.from, to: stroke.to }.covers(stroke.radius, grid, at)
      }
    }
  }

  // The screen keeps up, and the game can copy the region that's returned.
  claim if succeeds {
    keeps_up(grid, start, Canvas { wet, dry }, old pixels, pixels)
      and has_every_change(result.region, grid, old pixels, pixels)
  }

  claim terminates

  // Only the game's own mistakes are refused, and then nothing changes.
  claim succeeds
    == (sizes_match(grid, wet, dry, pixels) and every stroke in strokes {
      stroke.paint.red == 0 or stroke.paint.yellow == 0 or stroke.paint.blue == 0
    })

  claim if fails { wet == old wet and dry == old dry and pixels == old pixels }

  check_sizes(grid, wet.size, dry.size, pixels.size)
  if strokes.any(stroke => stroke.paint.is_mud()) { fail :muddy_tube }

  var report = Report {}
  for i, stroke in strokes {
    invariant if held_still(strokes) is some(blob) {
      if i == 0 {
        wet == old wet and dry == old dry
      } else {
        is_blob(blob.paint, blob.radius, blob.to, grid, start, Canvas { wet, dry })
      }
    }

    spec was = Canvas { wet, dry }
    line = Line { from: stroke.from, to: stroke.to }
    (changed, added) = tube.drag(stroke.paint, stroke.radius, line, grid, edit wet, edit dry)
    prove if i > 0 and held_still(strokes) is not none { wet == was.wet and dry == was.dry } by {
      now = Canvas { wet, dry }
      tube.second_blob_adds_nothing(stroke.paint, stroke.radius, stroke.to, grid, start, was, now)
    }

    stale = shade_around(changed, grid, proof_only(was), wet, dry, edit pixels)
    proof canvas_total_fits(old wet, old dry)
    proof canvas_total_fits(wet, dry)
    report = Report { region: report.region.joined(stale), paint: report.paint.plus(added) }
  }

  report
}

spec fn is_wiped(at: Int, grid: Grid, strokes: [SpongeStroke]) -> Bool {
  any stroke in strokes {
    Line { from: stroke.from, to: stroke.to }.covers(stroke.radius, grid, at)
  }
}

// Takes all of the wet paint from the cells that the strokes cover, and shades the pixels that they
// change. Returns a region that has all of those, and how much paint was taken.
export fn wipe(
  grid: Grid,
  edit wet: [Wet],
  dry: [Dry],
  strokes: [SpongeStroke],
  edit pixels: [Pixel],
) -> Report fails Problem {
  // The canvas loses exactly what's reported. Its dry paint is only read.
  claim if succeeds {
    every primary: Primary {
      wet_total(wet, primary) == old wet_total(wet, primary) - result.paint.amount(primary)
    }
  }

  // The cells that a sponge covers are emptied, and the others keep their paint.
  claim if succeeds {
    every at, cell in wet {
      cell == if is_wiped(at, grid, strokes) { Wet {} } else { (old wet)[at] }
    }
  }

  // The screen keeps up, and the game can copy the region that's returned.
  claim if succeeds {
    keeps_up(grid, Canvas { wet: old wet, dry: dry }, Canvas { wet, dry }, old pixels, pixels)
      and has_every_change(result.region, grid, old pixels, pixels)
  }

  claim terminates

  // Only grids of the wrong size are refused, and then nothing changes.
  claim succeeds == sizes_match(grid, wet, dry, pixels)
  claim if fails { wet == old wet and pixels == old pixels }

  check_sizes(grid, wet.size, dry.size, pixels.size)

  var report = Report {}
  for stroke in strokes {
    spec was = Canvas { wet, dry }
    line = Line { from: stroke.from, to: stroke.to }
    (changed, taken) = sponge.drag(stroke.radius, line, grid, edit wet)
    stale = shade_around(changed, grid, proof_only(was), wet, dry, edit pixels)
    report = Report { region: report.region.joined(stale), paint: report.paint.plus(taken) }
  }

  report
}

// Works out the pixels in a region, or in the part of it that's on the canvas. Call it for the
// first frame, and after you change the grids yourself, with a margin of one cell.
export fn shade(grid: Grid, wet: [Wet], dry: [Dry], region: Region, edit pixels: [Pixel])
    fails Problem {
  claim succeeds == sizes_match(grid, wet, dry, pixels)
  claim if succeeds {
    is_shaded(region, grid, wet, dry, old pixels, pixels)
  } else {
    pixels == old pixels
  }

  claim every at, pixel in pixels { pixel == (old pixels)[at] or not looks_muddy(pixel) }

  check_sizes(grid, wet.size, dry.size, pixels.size)
  shading.shade(grid, wet, dry, region, edit pixels)
}

// Shades the cells that have changed since the canvas was `was`, and those whose light depends on
// them. Returns the region that it shaded.
fn shade_around(
  changed: Region,
  grid: Grid,
  was: ProofOnly<Canvas>,
  wet: [Wet],
  dry: [Dry],
  edit pixels: [Pixel],
) -> Region {
  proved require sizes_match(grid, wet, dry, pixels), sizes_match(grid, was.wet, was.dry, pixels)
  proved require every at in 0..wet.size {
    grid.is_in(changed, at) or (wet[at] == was.wet[at] and dry[at] == was.dry[at])
  }

  claim keeps_up(grid, was, Canvas { wet, dry }, old pixels, pixels)
  claim has_every_change(result, grid, old pixels, pixels)

  stale = grid.widened(changed, light_reach)

  // The pixels outside that margin look as they did, so they needn't be shaded.
  proof looks_change_nearby(changed, stale, grid, was.wet, was.dry, wet, dry)
  shading.shade(grid, wet, dry, stale, edit pixels)
  stale
}

fn check_sizes(grid: Grid, wet: Size, dry: Size, pixels: Size) fails Problem {
  claim succeeds == (wet == grid.cell_count() and dry == wet and pixels == wet)

  if wet != grid.cell_count() or dry != wet or pixels != wet { fail :wrong_grid_size }
}
