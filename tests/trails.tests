// The marks that a finger leaves: taps, trails and ridges, on the canvas and at its edges.

import /fingerpaint { Stroke }
import /src/colors { paints }
import /src/finger { Finger }
import /src/grid { Point }
import /src/paint { Primary, Wet, opaque }
import /src/shading { Pixel }
import ./easel { Easel, move, unshaded }

test "a tap leaves a round dot" {
  var easel = Easel(9, 9, radii: [2])
  easel.fingers[0].dip(Wet { blue: 20_000 })
  _ = easel.smear([move(4, 4, 4, 4)])
  expect easel.wet_at(4, 4).blue >= opaque
  expect [(2, 4), (6, 4), (4, 2), (4, 6)].all(((x, y)) => easel.wet_at(x, y).blue > 0)
  expect easel.wet_at(0, 0) == Wet {}
}

test "a tap marks just the cells under the finger, and is lighter at the rim" {
  var easel = Easel(15, 15, radii: [4])
  easel.fingers[0].load.fill(Wet { blue: 20_000 })
  _ = easel.smear([move(7, 7, 7, 7)])
  for at, cell in easel.wet {
    (across, down) = (at % 15 - 7, at / 15 - 7)
    expect (cell.blue > 0) == (across * across + down * down <= 20)
  }

  expect easel.wet_at(7, 7).blue > easel.wet_at(11, 7).blue > easel.wet_at(11, 9).blue
}

test "the corners of a finger's load never touch the canvas" {
  var easel = Easel(30, 30, radii: [4])
  for corner in [0, 8, 72, 80] { easel.fingers[0].load[corner] = Wet { red: 20_000 } }
  _ = easel.smear([move(10, 10, 10, 10), move(10, 10, 20, 15)])
  expect easel.wet.all(cell => cell == Wet {})
}

test "a dipped finger leaves a trail that fades as its paint runs out" {
  var easel = Easel(900, 21, radii: [3])
  easel.fingers[0].dip(Wet { red: 20_000 })
  _ = easel.smear([move(5, 10, 895, 10)])
  expect easel.wet_at(15, 10).red > easel.wet_at(40, 10).red > easel.wet_at(70, 10).red > 0
  expect easel.fingers[0] == Finger.new(3)
}

test "even the rim of a wide finger comes clean" {
  // On a diagonal, this radius has two spots that barely touch, and have no side to squeeze to.
  var easel = Easel(200, 200, radii: [49])
  easel.fingers[0].dip(Wet { red: 2 })
  _ = easel.smear([move(50, 50, 149, 149)])
  expect easel.fingers[0].load.count(spot => spot != Wet {}) == 0
}

test "a clean finger picks up paint, and drags it the way that it's going" {
  var easel = Easel(80, 21, radii: [4])
  easel.cover((x, _) => if 35 <= x < 45 { Wet { yellow: 8000 } } else { Wet {} })
  _ = easel.smear([move(10, 10, 70, 10)])
  expect easel.wet_at(20, 10) == Wet {}
  expect easel.wet_at(40, 10).yellow < 8000
  expect easel.wet_at(60, 10).yellow > 0
}

// Drags a clean finger out of a stain, and returns whether any of it ends up on the blank paper.
fn drags_stain(radius: Int, stain: u16) -> Bool {
  span = 2 * radius + 1
  var easel = Easel(u16(4 * span), 1, radii: [u8(radius)])
  easel.cover((x, _) => if x < 2 * span { Wet { red: stain } } else { Wet {} })
  _ = easel.smear([move(0, 0, i32(4 * span - 1), 0)])
  easel.wet[2 * span..].any(cell => cell.red > 0)
}

test "how faint a stain can be dragged depends on the finger" {
  expect drags_stain(5, 23) and not drags_stain(5, 22)
  expect drags_stain(20, 83) and not drags_stain(20, 82)
  expect drags_stain(each(0..=255), 83)
}

test "a wide finger moves paint that's thick enough to hide the paper" {
  orange = Wet { red: 512, yellow: 512 }
  var easel = Easel(700, 3, radii: [128])
  easel.cover((x, _) => if x < 400 { orange } else { Wet {} })

  _ = easel.smear([move(0, 1, 699, 1)])
  expect easel.wet_at(200, 1).thickness() < orange.thickness()
  expect easel.wet_at(450, 1).thickness() > 0
}

// A canvas that's one cell wide keeps a test of every radius cheap.
test "a finger of any size drags thin paint along, and no color is left behind" {
  radius = each(0..=255)
  (is_across, is_forward) = (each(true, false), each(true, false))
  span = 2 * radius + 1
  (length, ground) = (4 * span, Wet { red: 3000, yellow: 256 })
  (width, height) = if is_across { (length, 1) } else { (1, length) }
  var easel = Easel(u16(width), u16(height), radii: [u8(radius)])
  (start, end) = if is_forward { (0, length - 1) } else { (length - 1, 0) }
  way = (end - start).sign()
  easel.cover((x, y) => if (x + y - start).abs() < 2 * span { ground } else { Wet {} })

  (from, to) = (i32(start), i32(end))
  _ = easel.smear([if is_across { move(from, 0, to, 0) } else { move(0, from, 0, to) }])
  (furrow, trail) = (easel.wet[start + way * span], easel.wet[start + way * (2 * span + radius)])
  for primary in [Primary.red, Primary.yellow] {
    expect furrow.amount(primary) <= ground.amount(primary) * 2 / 3
    expect trail.amount(primary) >= ground.amount(primary) / 20
  }
}

test "a finger plows a furrow through wet paint, with a ridge on each side" {
  (dx, dy) = each((1, 0), (-1, 0), (0, 1), (0, -1), (1, 1), (-1, 1), (2, -1))
  var easel = Easel(101, 101, radii: [6], ground: Wet { blue: 3000 })
  _ = easel.smear([
    move(i32(50 - 40 * dx), i32(50 - 40 * dy), i32(50 + 40 * dx), i32(50 + 40 * dy)),
  ])

  expect easel.wet_at(50, 50).blue < 2500
  for side in [-1, 1] {
    heights = List.filled_by(12, i => easel.wet_at(50 - side * i * dy, 50 + side * i * dx).blue)
    expect heights.any(height => height > 3600)
    expect heights.last() == 3000
  }
}

test "a finger of radius 0 leaves no ridges" {
  var easel = Easel(12, 9, radii: [0])
  easel.fingers[0].dip(Wet { blue: 20_000 })
  _ = easel.smear([move(1, 4, 9, 4)])
  for at, cell in easel.wet {
    expect (cell.blue > 0) == (at / 12 == 4 and 2 <= at % 12 <= 9)
  }
}

// Returns how much the most varied channel varies across a thick stroke that runs this way, in a
// strip 10 cells wide and 100 from the start. Only cells whose paint hides the paper count.
fn contrast_across(coat: Wet, degrees: Int) -> Int {
  (dx, dy) = (F64(degrees).to_radians().cos(), F64(degrees).to_radians().sin())
  (x0, y0, x1, y1) = (
    from_middle(-125.0 * dx),
    from_middle(-125.0 * dy),
    from_middle(125.0 * dx),
    from_middle(125.0 * dy),
  )
  var easel = Easel(320, 320, radii: [20])
  easel.fingers[0].dip(coat)
  _ = easel.smear([move(x0, y0, x0, y0), move(x0, y0, x1, y1)])

  var strip = List<Pixel>()
  for at, cell in easel.wet {
    along = F64(at % 320 - x0) * dx + F64(at / 320 - y0) * dy
    if 95.0 <= along < 105.0 and cell.thickness() >= opaque { strip.push(easel.pixels[at]) }
  }

  max(
    range_of(strip.map(pixel => pixel.red)),
    max(range_of(strip.map(pixel => pixel.green)), range_of(strip.map(pixel => pixel.blue))),
  )
}

fn from_middle(offset: F64) -> i32 { i32(160 + (offset.round().to_int() else panic("too far"))) }

fn range_of(values: [u8]) -> Int {
  (values.max() else panic("no paint")) - (values.min() else panic("no paint"))
}

test "ridges show in each primary, in the eight directions of the compass and between them" {
  coat = paints(50_000)[each(0..3)]
  expect contrast_across(coat, 15 * each(0..24)) >= 40
}

test "a spot's paint goes to the ridge on its own side, and at its own end of the finger" {
  (dx, dy) = each((1, 0), (-1, 0), (0, 1), (0, -1))
  (across, down) = each((4, 4), (4, -4), (-4, 4), (-4, -4))
  var easel = Easel(31, 31, radii: [8])
  easel.fingers[0].load[(8 + down) * 17 + 8 + across] = Wet { red: 20_000 }
  _ = easel.smear([move(i32(15 - dx), i32(15 - dy), 15, 15)])

  // It marks the cell under it, and one at the rim.
  (x, y) = if dy == 0 { (across / 2, 9 * down.sign()) } else { (9 * across.sign(), down / 2) }
  expect easel.wet_at(15 + across, 15 + down).red > 0 and easel.wet_at(15 + x, 15 + y).red > 0
  expect easel.wet.count(cell => cell.red > 0) == 2
}

test "a finger that runs off the edge brings its paint back with it" {
  var easel = Easel(20, 20, radii: [3])
  easel.fingers[0].dip(Wet { red: 20_000 })
  before = easel.totals()
  far = each(100, i32.max_value())
  _ = easel.smear([move(15, 3, far, 3)])
  load = copy easel.fingers[0].load
  expect easel.smear([move(far, 3, far, -far), move(far, -far, far, 15)]).is_empty()
  expect easel.fingers[0].load == load

  _ = easel.smear([move(far, 15, -far, 15)])
  expect easel.wet_at(15, 15).red > 0
  expect easel.totals() == before
}

test "a finger that passes just outside the edge keeps its paint" {
  var easel = Easel(40, 20, radii: [6])
  easel.fingers[0].dip(Wet { red: 40_000 })
  easel.pixels.fill(unshaded)
  before = copy easel
  stroke = each(move(0, -7, 39, -7), move(0, 26, 39, 26), move(-7, 0, -7, 19), move(46, 0, 46, 19))
  expect easel.smear_unchecked([stroke]).is_empty()
  expect easel == before
}

test "a finger paints the edge even if its center is off the canvas" {
  var easel = Easel(20, 20, radii: [6])
  easel.fingers[0].dip(Wet { red: 40_000 })
  (stroke, x, y) = each(
    (move(-20, 10, -6, 10), 0, 10),
    (move(40, 10, 25, 10), 19, 10),
    (move(10, -20, 10, -6), 10, 0),
    (move(10, 40, 10, 25), 10, 19),
  )
  _ = easel.smear([stroke])
  expect easel.wet_at(x, y).red > 0
}

test "the half of a finger that's off the canvas keeps its paint" {
  var easel = Easel(40, 20, radii: [6])
  easel.fingers[0].dip(Wet { red: 40_000 })
  load = copy easel.fingers[0].load
  _ = easel.smear([move(-20, 10, 0, 10)])
  for at, spot in easel.fingers[0].load {
    is_off_canvas = at % 13 < 6
    expect (spot == load[at]) == (is_off_canvas or load[at] == Wet {})
  }
}

test "any stroke keeps the rules, even on a canvas with no room" (from: Point, to: Point) {
  var easel =
    Easel(each(u16(0), 1, 7), each(u16(0), 1, 5), radii: [2], ground: Wet { red: 500, yellow: 500 })
  easel.fingers[0].dip(Wet { blue: 65_535 })
  _ = easel.smear([Stroke { finger: 0, from, to }])
}
