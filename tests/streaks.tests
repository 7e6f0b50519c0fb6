// What becomes of a finger's streaks when its size changes, as seen in its trail.

import /src/colors { paints }
import /src/finger { Finger }
import /src/paint { Dry, Primary, Wet }
import /src/tube { Depths }
import ./easel { Easel, move, rope, tap_at }

test "a trail carries on in the same colors across its new width, in the same order" {
  (from, to) = each((10, 30), (30, 10), (20, 21), (25, 15))
  var easel = Easel(240, 101, radii: [u8(from)])

  // The finger picks its streaks up from the canvas.
  easel.cover((x, y) => {
    streak = paints(9000)[if y < 50 - from / 3 { 0 } else if y <= 50 + from / 3 { 1 } else { 2 }]
    if x < 60 { streak } else { Wet {} }
  })

  _ = easel.smear([move(0, 50, 120, 50)])
  _ = easel.smear([move(120, 50, 239, 50, radius: u8(to))])
  for down in -to..=to {
    cell = easel.wet_at(170, 50 + down)
    expect cell != Wet {}
    if down.abs() <= to / 10 { expect cell.yellow == cell.thickness() }

    // As with any finger, some of the middle streak is squeezed out to the ridges.
    if down < -to * 2 / 3 { expect cell.red > 0 and cell.blue == 0 }
    if down > to * 2 / 3 { expect cell.blue > 0 and cell.red == 0 }
  }
}

// A finger of 20 picks streaks up from rows of paint, and lays them on blank paper at a new size.
fn streaks_laid_at(radius: u8, paint_in_row: fn(Int) -> Wet) -> Easel {
  var easel = Easel(301, 101, radii: [20])
  easel.cover((x, y) => if x <= 80 { paint_in_row(y) } else { Wet {} })
  _ = easel.smear([tap_at(50, 50), move(150, 50, 250, 50, radius: radius)])
  easel
}

test "a blue line doesn't jump to a faint blue stain when the finger shrinks" {
  easel = streaks_laid_at(each(u8(19), 15, 10), y => match y {
    37 => Wet { blue: 20_000 }
    64 => Wet { yellow: 20_000, blue: 10 }
    0..=59 => Wet { red: 10_000, yellow: 10_000 }
    else => Wet { yellow: 20_000 }
  })

  expect easel.laid(:blue, (x, y) => x > 100 and y >= 50) <= 500
}

test "a red line in green doesn't jump to the reddish blue below it" {
  var easel = Easel(260, 101, radii: [20])
  easel.cover((x, y) => match y {
    _ if x >= 80 => Wet {}
    40 => Wet { red: 60_000 }
    0..=64 => Wet { yellow: 10_000, blue: 10_000 }
    else => Wet { red: 100, blue: 20_000 }
  })

  _ = easel.smear([tap_at(40, 50), move(130, 50, 220, 50, radius: each(u8(15), 10))])
  expect easel.laid(:red, (x, y) => x >= 90 and y >= 50) <= 10_000
}

test "a green edge stays on its own side when the finger grows" {
  (from, to, edge) = each((5, 8, 207), (15, 25, 221))
  var easel = Easel(201, 201, radii: [u8(from)])
  easel.cover((x, y) => match x + y {
    _ if not (30 <= x <= 70 and 130 <= y <= 170) => Wet {}
    _ if x + y >= edge => Wet { blue: 60_000 }
    197 => Wet { yellow: 20_000, blue: 10 }
    else => Wet { yellow: 20_000 }
  })

  _ = easel.smear([tap_at(50, 150), move(110, 90, 160, 40, radius: u8(to))])
  expect easel.laid(:blue, (x, y) => y < 125 and x + y > 200) >= 2000
  expect easel.laid(:blue, (x, y) => y < 125 and x + y <= 200) <= 500
}

fn orange_in_red(is_streak: Bool) -> Wet {
  Wet { red: 20_000, yellow: if is_streak { 20_000 } else { 0 } }
}

test "an orange streak in red gets no yellower when the finger shrinks" {
  easel = streaks_laid_at(19, y => orange_in_red(37 <= y <= 38))
  for at, cell in easel.wet {
    expect at % 301 <= 100 or cell.red < 100 or 100 * Int(cell.yellow) <= 105 * Int(cell.red)
  }

  column = List.filled_by(101, y => easel.wet_at(170, y))
  expect column.any(cell => cell.red >= 100 and 100 * Int(cell.yellow) >= 75 * Int(cell.red))
}

test "an orange streak in red gets no redder when the finger grows" {
  cell = streaks_laid_at(30, y => orange_in_red(49 <= y <= 51)).wet_at(170, 50)
  expect 0 < 95 * Int(cell.red) <= 100 * Int(cell.yellow) <= 105 * Int(cell.red)
}

test "a streak ends where a primary changes by over 2½ times" {
  (lower, thin_total) = each((u16(2501), 355_000), (u16(2500), 348_604))
  var easel = Easel(101, 101, radii: [20])
  for at, edit spot in easel.fingers[0].load {
    (across, down) = (at % 41 - 20, at / 41 - 20)
    if across * across + down * down <= 420 {
      spot = Wet { red: if at / 41 < 13 { 1000 } else { lower } }
    }
  }

  expect easel.fingers[0].load[..13 * 41].sum(spot => Int(spot.red)) == 355_000
  _ = easel.smear([tap_at(-900, -900, radius: 30)])
  expect easel.fingers[0].load.filter(spot => spot.red < 800).sum(spot => Int(spot.red))
    == thin_total
}

// Returns how much of a primary is on a finger's spots, and how much is spare.
fn held(tip: Finger, primary: Primary) -> (Int, Int) {
  spare = tip.spare.sum(dab => Int([dab.red, dab.yellow, dab.blue][Int(primary)]))
  (tip.load.sum(spot => spot.amount(primary)), spare)
}

test "a hidden streak doesn't come back just because the finger grows" {
  var easel = Easel(6000, 101, radii: [20])
  easel.cover((x, y) => match y {
    _ if x > 80 => Wet {}
    37 => Wet { blue: 20_000 }
    else => Wet { red: 10_000, yellow: 10_000 }
  })

  _ = easel.smear([tap_at(50, 50)])
  expect held(easel.fingers[0], :blue) == (264_699, 0)
  for radius in [u8(19), 20] {
    _ = easel.smear([tap_at(-900, -900, radius: radius)])
    expect held(easel.fingers[0], :blue) == (0, 264_699)
  }

  // It comes out in its own rows and in the ridge, once the orange on top has run out.
  _ = easel.smear([move(150, 50, 5950, 50)])
  expect easel.laid(:blue, (x, _) => 100 < x < 383) == 0 < easel.laid(:blue, (x, _) => x == 383)
  expect easel.laid(:blue, (x, y) => x > 100 and y is not 28 | 29 | 37 | 38) == 0
  for row in [28, 29, 37, 38] { expect easel.laid(:blue, (x, y) => x > 100 and y == row) > 0 }
  expect held(easel.fingers[0], :blue) == (0, 0)
}

test "a painting with changes of size comes out exactly as it always did" {
  var easel = Easel(300, 121, radii: [20])
  _ = easel.squirt([
    rope(20, 44, 100, 44, 8, Depths { red: 7000 }),
    rope(20, 60, 100, 60, 8, Depths { yellow: 7000 }),
    rope(20, 76, 100, 76, 8, Depths { blue: 7000 }),
  ])

  _ = easel.smear([tap_at(30, 60)])
  for i, radius in [u8(20), 26, 12, 3, 45, 18] {
    _ = easel.smear([move(i32(30 + 40 * i), 60, i32(70 + 40 * i), 60, radius: radius)])
  }

  expect easel.dry.all(cell => cell == Dry {})
  expect Primary.all.map(primary => easel.laid(primary, (_, _) => true))
    == [6_034_041, 5_425_230, 6_031_617]
  expect Primary.all.map(primary => held(easel.fingers[0], primary))
    == [(1_157_791, 0), (1_684_021, 82_581), (1_142_528, 17_687)]
  expect easel.wet_at(130, 50) == Wet { red: 1109, yellow: 3 }
  expect easel.wet_at(250, 72) == Wet { yellow: 15, blue: 266 }
}
