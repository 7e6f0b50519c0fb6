// Wiping wet paint off.

import /fingerpaint { SpongeStroke }
import /src/grid { Region }
import /src/paint { Amounts, Dry, Tint, Wet }
import /src/tube { Depths }
import ./easel { Easel, rope, rub }

test "a sponge takes the wet paint from a round patch, and the dry paint shows again" {
  crust = Dry { red: 2000, surface: Tint { red: 2000 } }
  var easel = Easel(9, 9, ground: Wet { yellow: 3000, blue: 10 }, crust: crust)
  report = easel.wipe([rub(4, 4, 4, 4, radius: 2)])
  expect report.paint == Amounts { yellow: 21 * 3000, blue: 21 * 10 }
  expect report.region == Region { left: 1, top: 1, right: 8, bottom: 8 }
  expect easel.wet_at(6, 5) == Wet {} and easel.wet_at(6, 6).yellow == 3000
  expect easel.pixels[4 * 9 + 4] == Easel(1, 1, crust: crust).pixels[0]
}

test "a sponge acts at both ends, and skips nothing between them, however wide it is" {
  radius = each(u8(0), 1, 20, 21, 255)
  var easel = Easel(600, 1, ground: Wet { blue: 1 })

  // Only the bottom of the sponge is on the canvas, so that a step that's skipped would show.
  y = -i32(radius)
  _ = easel.wipe([rub(290, y, 307, y, radius)])
  half_width = Int(radius).isqrt()
  for x, cell in easel.wet {
    expect (cell == Wet {}) == (290 - half_width <= x <= 307 + half_width)
  }
}

test "a sponge across a rope shows the dry paint under it, and the paper beside it" {
  orange = Wet { red: 3000, yellow: 3000 }
  var easel = Easel(20, 9, ground: orange)
  _ = easel.squirt([rope(-30, 4, 50, 4, 2, Depths { blue: 7000 })])
  before = copy easel
  expect easel.wipe([rub(10, -5, 10, 20, radius: 1)]).paint
    == Amounts { red: 36_000, yellow: 36_000, blue: 75_000 }
  for at, cell in easel.wet {
    expect cell == if 9 <= at % 20 <= 11 { Wet {} } else { before.wet[at] }
  }

  expect easel.pixels[4 * 20 + 10] == Easel(1, 1, ground: orange).pixels[0]
  expect easel.pixels[10] == Easel(1, 1).pixels[0]
  expect easel.dry == before.dry
}

test "a wipe with grids of the wrong size changes nothing" {
  var easel = Easel(9, 9, ground: Wet { yellow: 2000 })
  match each(0..3) {
    0 => easel.wet.push(Wet {})
    1 => easel.dry.truncate(80)
    else => easel.pixels.clear()
  }

  before = copy easel
  expect easel.wipe([rub(1, 1, 7, 7, radius: 2)]) fails :wrong_grid_size
  expect easel == before
}

test "any wipe keeps the rules, even on a canvas with no room" (stroke: SpongeStroke) {
  var easel = Easel(each(u16(0), 1, 7), each(u16(0), 1, 5), ground: Wet { red: 500, yellow: 500 })
  _ = easel.wipe([stroke])
}
