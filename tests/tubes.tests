// Squirting: blobs, ropes, and what dries under them.

import /fingerpaint { TubeStroke }
import /src/grid { Region }
import /src/paint { Amounts, Dry, Tint, Wet }
import /src/tube { Depths }
import ./easel { Easel, amounts, blob, rope, rub }
import ./generated { Mixture, Sweep }

test "a still tube makes a domed blob, and holding it there adds nothing" {
  red = Depths { red: 7000 }
  var easel = Easel(9, 9)
  report = easel.squirt([blob(4, 4, 2, red)])
  expect report.paint == Amounts { red: 79_000 }
  expect report.region == Region { left: 1, top: 1, right: 8, bottom: 8 }
  expect easel.wet.count(cell => cell != Wet {}) == 21
  expect [(4, 4), (5, 4), (5, 5), (6, 4), (6, 5), (6, 6)].map(((x, y)) => easel.wet_at(x, y).red)
    == [7000, 6000, 5000, 3000, 2000, 0]

  once = copy easel
  expect easel.squirt([blob(4, 4, 2, red)]).paint == Amounts {}
  expect easel == once

  var corner = Easel(9, 9)
  expect corner.squirt([blob(0, 0, 2, red)]).paint == Amounts { red: 34_000 }
}

test "a tube that stops adds no more" (ground: Mixture, sweep: Sweep, mixture: Mixture) {
  var easel = Easel(13, 10, ground: ground.wet())
  stroke = sweep.rope(mixture)
  _ = easel.squirt([stroke])
  (stopped, still) = (copy easel, TubeStroke { ..stroke, from: stroke.to })
  expect easel.squirt([still, still]).paint == Amounts {}
  expect easel == stopped
}

// A tube of radius 0 squirts on a canvas of one cell. Returns its paint, and what's reported.
fn squirted(depths: Depths, ground: Wet, crust: Dry = Dry {}) -> (Wet, Dry, Amounts) {
  var easel = Easel(1, 1, ground: ground, crust: crust)
  report = easel.squirt([blob(0, 0, 0, depths)])
  (easel.wet[0], easel.dry[0], report.paint)
}

test "a tube tops a cell up" {
  expect squirted(Depths { red: 5000 }, Wet { red: 2000, yellow: 3000 })
    == (Wet { red: 5000, yellow: 3000 }, Dry {}, Amounts { red: 3000 })
  expect squirted(Depths { red: 5000, yellow: 1000 }, Wet { red: 6000 })
    == (Wet { red: 6000, yellow: 1000 }, Dry {}, Amounts { yellow: 1000 })
}

test "a tube's third primary dries the older paint, unless it's a trace or there's no room" {
  orange = Wet { red: 3000, yellow: 3000 }
  dried = Dry { red: 3000, yellow: 3000, surface: Tint { red: 3000, yellow: 3000 } }
  expect squirted(Depths { blue: 81 }, orange) == (Wet { blue: 81 }, dried, Amounts { blue: 81 })
  expect squirted(Depths { blue: 80 }, orange) == (orange, Dry {}, Amounts {})

  (green, full) = (Depths { yellow: 2000, blue: 2000 }, Dry { red: 4_294_967_295 })
  expect squirted(green, orange)
    == (Wet { yellow: 2000, blue: 2000 }, dried, Amounts { yellow: 2000, blue: 2000 })
  expect squirted(green, orange, full) == (orange, full, Amounts {})
}

test "under a tube, the cell's part of a trace dries out of sight" {
  expect squirted(Depths { blue: 5000 }, Wet { red: 80, yellow: 3000 })
    == (Wet { yellow: 3000, blue: 5000 }, Dry { red: 80 }, Amounts { blue: 5000 })
  expect squirted(Depths { yellow: 5000, blue: 40 }, Wet { red: 3000, blue: 30 })
    == (Wet { red: 3000, yellow: 5000 }, Dry { blue: 30 }, Amounts { yellow: 5000 })
  expect squirted(Depths { blue: 30 }, Wet { red: 30, yellow: 30 })
    == (Wet { yellow: 30, blue: 30 }, Dry { red: 30 }, Amounts { blue: 30 })
}

test "a moving tube lays a rope, however its stroke is cut, and however far it runs" {
  (orange, blue) = (Wet { red: 3000, yellow: 3000 }, Depths { blue: 7000 })
  stops: List<List<i32>> = [[-30, 50], [-30, 7, 50], [i32.min_value(), i32.max_value()]]
  xs = stops[each(0..3)]
  var easel = Easel(20, 9, ground: orange)
  report = easel.squirt(List.filled_by(xs.size - 1, i => rope(xs[i], 4, xs[i + 1], 4, 2, blue)))
  expect report.paint == Amounts { blue: 500_000 }

  depths: [u16; 9] = [0, 0, 3000, 6000, 7000, 6000, 3000, 0, 0]
  for at, cell in easel.wet {
    depth = depths[at / 20]
    expect cell == if depth > 0 { Wet { blue: depth } } else { orange }
    expect amounts(easel.dry[at]) == if depth > 0 { (3000, 3000, 0) } else { (0, 0, 0) }
  }
}

test "a wide tube skips no point" {
  radius = each(u8(20), 21, 255)
  var easel = Easel(40, 1)
  _ = easel.squirt([rope(5, 0, 34, 0, radius, Depths { red: 65_535 })])
  for x, cell in easel.wet { expect (cell.red == 65_535) == (5 <= x <= 34) }
}

test "the widest, deepest blob is counted exactly, and so is wiping it off" {
  blank = Easel(511, 511)
  var easel = copy blank
  expect easel.squirt([blob(255, 255, 255, Depths { yellow: 65_535 })]).paint
    == Amounts { yellow: 6_720_064_363 }
  expect easel.wipe([rub(255, 255, 255, 255, radius: 255)]).paint
    == Amounts { yellow: 6_720_064_363 }
  expect easel == blank
}

test "a squirt that's refused changes nothing" {
  var easel = Easel(9, 9)
  before = copy easel
  red = blob(4, 4, 2, Depths { red: 7000 })
  mud = blob(9000, -9000, 2, Depths { red: 1, yellow: 1, blue: 1 })
  expect easel.squirt([red, mud]) fails :muddy_tube
  expect easel == before

  easel.grid.height = 8
  expect easel.squirt([red]) fails :wrong_grid_size
  expect easel.squirt([mud]) fails :wrong_grid_size
  expect easel == Easel { ..before, grid: easel.grid }
}

test "any squirt keeps the rules, even on a canvas with no room" (stroke: TubeStroke) {
  var easel = Easel(each(u16(0), 1, 7), each(u16(0), 1, 5), ground: Wet { red: 500, yellow: 500 })
  if stroke.paint.red > 0 and stroke.paint.yellow > 0 and stroke.paint.blue > 0 {
    expect easel.squirt([stroke]) fails :muddy_tube
  }

  _ = easel.squirt([TubeStroke { ..stroke, paint: Depths { ..stroke.paint, red: 0 } }])
}
