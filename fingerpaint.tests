// Whole calls: what `shade` draws, how a frame's strokes are made, and what's refused. Each other
// subject has a file in tests/.

import random
import ./src/colors { paints }
import ./tests/easel { Easel, move, tap_at, unshaded }
import ./tests/generated { Hand, Move, small_easel }

test "only the region is shaded, up to the canvas's edge" {
  var pixels = [unshaded; 6]
  region = Region { left: 1, top: 1, right: 50, bottom: 50 }
  shade(Grid { width: 3, height: 2 }, [Wet {}; 6], [Dry {}; 6], region, edit pixels)
  expect pixels.map(pixel => pixel.alpha) == [0, 0, 0, 0, 255, 255]
}

// The edges are plain numbers, so that a Region's type can't narrow what's tried.
test "any rectangle can be shaded, whichever edges it hangs over" {
  edges: List<i32> = [i32.min_value(), -1, 0, 1, 2, 3, 4, i32.max_value()]
  for left in edges {
    for top in edges {
      for right in edges {
        for bottom in edges { expect_shades_exactly(left, top, right, bottom) }
      }
    }
  }
}

fn expect_shades_exactly(left: i32, top: i32, right: i32, bottom: i32) {
  var pixels = [unshaded; 6]
  region = Region { left, top, right, bottom }
  shade(Grid { width: 3, height: 2 }, [Wet {}; 6], [Dry {}; 6], region, edit pixels)
  for at, pixel in pixels {
    expect (pixel != unshaded) == (left <= at % 3 < right and top <= at / 3 < bottom)
  }
}

test "grids of the wrong size aren't shaded" {
  (wet, dry, screen) = each((5, 6, 6), (6, 7, 6), (6, 6, 0), (4, 4, 4))
  var pixels = List.filled(screen, unshaded)
  grid = Grid { width: 3, height: 2 }
  expect shade(
    grid,
    List.filled(wet, Wet {}),
    List.filled(dry, Dry {}),
    Region {},
    edit pixels,
  ) fails :wrong_grid_size
}

test "each stroke is made by the finger that it names" {
  var easel = Easel(40, 9, radii: [0, 1, 2, 3])
  coats = [Wet { red: 9000 }, Wet { yellow: 9000 }, Wet { blue: 9000 }, Wet { red: 900, blue: 900 }]
  for i, coat in coats { easel.fingers[i].dip(coat) }

  // The same stroke is made by that finger alone, on another canvas.
  named = each(0..4)
  var alone = Easel { ..easel, fingers: [easel.fingers[named]] }
  _ = alone.smear([move(4, 4, 30, 4)])

  var fingers_after = copy easel.fingers
  fingers_after[named] = alone.fingers[0]
  _ = easel.smear([move(4, 4, 30, 4, finger: u32(named))])
  expect easel == Easel { ..alone, fingers: fingers_after }
}

test "a frame is its strokes in order, each made by its own finger alone" (moves: List<Move>) {
  var easel = small_easel(Wet { yellow: 2000 })
  var model = copy easel, fingers = copy easel.fingers
  for m in moves {
    model.fingers = [fingers[Int(m.finger)]]
    _ = model.smear([Stroke { ..m.stroke(), finger: 0 }])
    fingers[Int(m.finger)] = model.fingers[0]
  }

  _ = easel.smear(moves.map(m => m.stroke()))
  expect easel == Easel { ..model, fingers }
}

test "the region that's returned goes no further than the ridges and their shadows" {
  var easel = Easel(60, 40, radii: [4])
  expect easel.smear([]).is_empty()
  expect easel.smear([move(20, 20, 20, 20)]) == Region { left: 15, top: 15, right: 26, bottom: 26 }
  expect easel.smear([move(20, 20, 90, 20)]) == Region { left: 13, top: 12, right: 60, bottom: 29 }
}

test "a frame that's refused changes nothing" {
  var easel = Easel(9, 9, radii: [2], ground: Wet { yellow: 2000 })
  easel.pixels.fill(unshaded)
  before = copy easel
  expect easel.smear([move(1, 1, 7, 7), move(1, 1, 7, 7, finger: 1)]) fails :unknown_finger
  expect easel == before

  easel.grid.height = 8
  expect easel.smear([move(1, 1, 7, 7)]) fails :wrong_grid_size
  expect easel.wet == before.wet
}

test "a smear with a wrong grid and an unknown finger is refused for the grid" {
  var easel = Easel(9, 9, radii: [2], ground: Wet { yellow: 2000 })
  easel.pixels.fill(unshaded)
  easel.grid.height = 8
  before = copy easel
  expect easel.smear([move(1, 1, 7, 7), move(1, 1, 7, 7, finger: 1)]) fails :wrong_grid_size
  expect easel == before
}

type Play = dip(Hand, Wet) | frame(List<Move>)

test "the rules hold through any play" (ground: Wet, crust: Dry, plays: List<Play>) {
  var easel = small_easel(ground, crust)
  for play in plays {
    match play {
      :dip(hand, coat) => easel.fingers[Int(hand)].dip(coat)
      :frame(moves) => _ = easel.smear(moves.map(m => m.stroke()))
    }
  }
}

// Returns a checksum of the canvas and the loads after three fingers have scribbled.
fn scribbled(radii: [u8], gives_radius: Bool) -> Int {
  var easel = Easel(90, 70, radii, ground: Wet { yellow: 900 }), rng = random.new(17)
  for frame in 0..120 {
    hand = frame % 3
    if frame % 7 == 0 { easel.fingers[hand].dip(paints(50_000)[rng.below(6)]) }

    (x, y) = (i32(rng.below(130) - 20), i32(rng.below(110) - 20))
    stroke = move(x, y, x + i32(rng.below(41) - 20), y + i32(rng.below(41) - 20), u32(hand))
    radius = easel.fingers[hand].radius
    strokes = [tap_at(x, y, u32(hand)), stroke]
    _ = easel.smear(strokes.map(s => if gives_radius { Stroke { ..s, radius } } else { s }))
  }

  numbers = (easel.wet + easel.fingers.flat_map(tip => tip.load)).flat_map(
    cell => Primary.all.map(primary => cell.amount(primary))
  )
    + easel.dry.flat_map(cell => Primary.all.map(primary => cell.amount(primary)))
    + easel.pixels.map(pixel => Int(pixel.red) * 65_536 + Int(pixel.green) * 256 + pixel.blue)
  var sum = 0
  for number in numbers { sum = (sum * 31 + number) % 1_000_000_007 }
  sum
}

// The numbers are from the library as it was at 59dd30e. No spot or cell fills up in these
// paintings.
test "fingers of up to 20 that never change size paint what they always did" {
  (radii, checksum) = each(
    ([u8(0), 7, 20], 868_061_810),
    ([u8(1), 12, 19], 232_670_557),
    ([u8(20), 20, 20], 459_633_407),
  )
  expect scribbled(radii, gives_radius: each(false, true)) == checksum
}
