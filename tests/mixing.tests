// What a smear does to colors: two primaries mix, however thick they are, and a third dries paint.

import /src/colors { paints, pairs }
import /src/paint { Dry, Primary, Wet }
import /src/tube { Depths }
import ./easel { Easel, amounts, move, rope, tap_at }
import ./generated { Move, small_easel }

test "two primaries never dry, however they're stirred" (moves: List<Move>) {
  pair = each(0..3)
  (first, second) = (pairs(9000, 0)[pair], pairs(0, 9000)[pair])
  var easel = Easel(13, 10, radii: [0, 2, 5], ground: first)
  easel.fingers[0].dip(second)
  easel.fingers[1].dip(second)
  _ = easel.smear(moves.map(m => m.stroke()))
  expect easel.dry.all(cell => cell == Dry {})
}

test "smearing a thick red-orange, in a rope or all over, keeps its color" {
  var easel = Easel(900, 101, radii: [20])
  if each(true, false) {
    _ = easel.squirt([rope(40, 50, 500, 50, 35, Depths { red: 30_000, yellow: 10_000 })])
  } else {
    easel.cover((_, _) => Wet { red: 63_000, yellow: 21_000 })
  }

  _ = easel.smear([tap_at(50, 50), move(50, 50, 850, 50)])
  for cell in easel.wet {
    expect cell.red < 1000 or 27 * Int(cell.yellow) <= 10 * Int(cell.red) <= 33 * Int(cell.yellow)
  }
}

test "one mixture keeps its color through any smears, however thick it is" (moves: List<Move>) {
  (first, second) = each((3, 1), (1, 2), (5, 4))
  (pair, most) = (each(0..3), max(first, second))
  (on_canvas, on_finger) = each((65_535, 0), (65_535, 65_535), (30_000, 60_000))
  [ground, coat] = [on_canvas, on_finger].map(depth => {
    pairs(u16(depth / most * first), u16(depth / most * second))[pair]
  }) else panic("there are two")

  var easel = small_easel(ground)
  for edit tip in easel.fingers { tip.dip(coat) }
  _ = easel.smear(moves.first_items(6).map(m => m.stroke()))
  for cell in easel.wet + easel.fingers.flat_map(tip => tip.load) {
    for primary in Primary.all {
      due = cell.thickness() * ground.amount(primary) / ground.thickness()
      expect (cell.amount(primary) - due).abs() <= 30 + cell.thickness() / 200
    }
  }
}

test "different mixtures still mix, even if the finger and the canvas are both full" {
  (red, orange) = (Wet { red: 65_535 }, Wet { red: 65_535, yellow: 65_535 })
  (coat, ground) = each((red, orange), (orange, red))
  var easel = Easel(60, 31, radii: [6], ground: ground)
  easel.fingers[0].load.fill(coat)
  _ = easel.smear([move(20, 15, 40, 15)])

  // That's so in the trail, in its ridges and on the finger.
  for (paint, was) in [
    (easel.wet_at(24, 15), ground),
    (easel.wet_at(24, 22), ground),
    (easel.fingers[0].load[6 * 13 + 6], coat),
  ] {
    expect (Int(paint.yellow) - was.yellow).abs() >= 1000
  }
}

test "red through yellow makes wet orange, and blue through that dries it" {
  var easel = Easel(40, 40, radii: [3], ground: Wet { yellow: 2000 })
  easel.fingers[0].dip(Wet { red: 20_000 })
  _ = easel.smear([move(5, 20, 35, 20)])
  orange = easel.wet_at(20, 20)
  expect orange.red > 0 and orange.yellow > 0
  expect easel.dry.all(cell => cell == Dry {})

  easel.fingers[0].dip(Wet { blue: 20_000 })
  _ = easel.smear([move(20, 20, 20, 20)])
  under = easel.dry[20 * 40 + 20]
  expect (under.red, under.yellow, under.blue) == (u32(orange.red), u32(orange.yellow), 0)
  expect easel.wet_at(20, 20).blue == easel.wet_at(20, 20).thickness() > 0
}

test "a ridge dries a mixture too, and doesn't muddy it" {
  var easel = Easel(60, 31, radii: [6], ground: Wet { red: 900, yellow: 900 })
  easel.fingers[0].dip(Wet { blue: 40_000 })
  _ = easel.smear([move(10, 15, 50, 15)])
  expect easel.wet_at(30, 22).blue == easel.wet_at(30, 22).thickness() > 0
  expect (easel.dry[22 * 60 + 30].red, easel.dry[22 * 60 + 30].yellow) == (900, 900)
}

test "a drag dries the cells where a third primary lands, and no others" {
  (ground, coat) = (paints(700)[each(0..6)], paints(30_000)[each(0..6)])
  (dx, dy) = each((1, 0), (0, -1), (-1, 1))
  var easel = Easel(25, 25, radii: [3], ground: ground)
  easel.fingers[0].dip(coat)
  _ = easel.smear([move(i32(12 - 5 * dx), i32(12 - 5 * dy), i32(12 + 5 * dx), i32(12 + 5 * dy))])

  if Primary.all.any(primary => ground.amount(primary) + coat.amount(primary) == 0) {
    expect easel.dry.all(cell => cell == Dry {})
    return
  }

  for step in -5..=5 {
    expect easel.wet_at(12 + step * dx, 12 + step * dy) != ground
  }

  for at, cell in easel.wet {
    has_landed = cell != ground
    for primary in Primary.all {
      expect easel.dry[at].amount(primary) == if has_landed { ground.amount(primary) } else { 0 }
      expect not has_landed or (cell.amount(primary) > 0) == (coat.amount(primary) > 0)
    }
  }
}

test "a blue trail doesn't rub out the orange under it, however thin it gets" {
  var easel = Easel(400, 21, radii: [3], ground: Wet { red: 1500, yellow: 1500 })
  easel.fingers[0].dip(Wet { blue: 50_000 })
  _ = easel.smear([move(5, 10, 395, 10)])
  expect easel.wet.any(cell => 300 < cell.blue < 380)

  // Even where it shines, some channel is far below the paper's 245.
  expect easel.pixels.all(pixel => min(pixel.red, min(pixel.green, pixel.blue)) < 170)
}

// A finger of radius 0 is dipped, and taps a canvas of one cell.
fn tapped(coat: Wet, ground: Wet) -> Easel {
  var easel = Easel(1, 1, radii: [0], ground: ground)
  easel.fingers[0].dip(coat)
  _ = easel.smear([move(0, 0, 0, 0)])
  easel
}

test "blue on yellow with a trace of red makes green" {
  blue = Wet { blue: 50_000 }
  easel = tapped(blue, Wet { red: 80, yellow: 5000 })
  expect easel.dry[0] == Dry { red: 80 }
  expect easel.wet[0].yellow > 0 and easel.wet[0].blue > 0
  expect easel.wet == tapped(blue, Wet { yellow: 5000 }).wet
  pixel = easel.pixels[0]
  expect pixel.green > pixel.red + 50 and pixel.green > pixel.blue + 50

  more = tapped(blue, Wet { red: 81, yellow: 5000 })
  expect amounts(more.dry[0]) == (81, 5000, 0)
  expect more.wet[0].blue == more.wet[0].thickness() > 0
}

test "a trace of blue on a finger leaves orange wet, and looking the same" {
  orange = Wet { red: 3000, yellow: 3000 }
  easel = tapped(Wet { blue: 640 }, orange)
  expect easel.dry[0] == Dry { blue: 640 }
  expect easel.fingers[0].load[0].blue == 0
  expect easel.pixels == Easel(1, 1, ground: orange).pixels
  expect amounts(tapped(Wet { blue: 641 }, orange).dry[0]) == (3000, 3000, 0)
}

test "yellow with a trace of blue mixes with red" {
  easel = tapped(Wet { yellow: 50_000, blue: 40 }, Wet { red: 3000 })
  expect easel.dry[0] == Dry { blue: 40 }
  expect easel.wet[0].red > 0 and easel.wet[0].yellow > 0
}

test "of two traces the lesser dries, or on a tie the red" {
  blue = Wet { blue: 50_000 }
  expect tapped(blue, Wet { red: 30, yellow: 30 }).dry[0] == Dry { red: 30 }
  expect tapped(blue, Wet { red: 30, yellow: 29 }).dry[0] == Dry { yellow: 29 }
  expect tapped(blue, Wet { yellow: 30 }).dry[0] == Dry {}
}

test "a finger with a trace of blue dries none of the orange that it crosses" {
  var easel = Easel(300, 80, radii: [20], ground: Wet { red: 3000, yellow: 3000 })
  easel.fingers[0].dip(Wet { blue: each(u16(40), 640) })
  blue = easel.totals()[2]

  // It makes no difference whether it taps first.
  if each(true, false) { _ = easel.smear([move(50, 40, 50, 40)]) }
  _ = easel.smear([move(50, 40, 250, 40)])
  expect easel.dry.all(cell => cell == Dry { blue: cell.blue })
  expect easel.dry.sum(cell => Int(cell.blue)) == blue
  expect easel.fingers[0].load.all(spot => spot.blue == 0)
  expect easel.fingers[0].load.any(spot => spot.red > 0 and spot.yellow > 0)
}

test "a ridge dries a trace by itself too" {
  var easel = Easel(60, 31, radii: [6], ground: Wet { red: 80, yellow: 900 })
  easel.fingers[0].dip(Wet { blue: 40_000 })
  _ = easel.smear([move(10, 15, 50, 15)])
  expect easel.wet_at(30, 22).yellow >= 900 and easel.wet_at(30, 22).blue > 0
  expect easel.dry[22 * 60 + 30] == Dry { red: 80 }
}
