// How often a moving finger presses, however its drag is cut into strokes.

import random
import /fingerpaint { Stroke }
import /src/paint { Wet }
import ./easel { Easel, move, tap_at }
import ./generated { Small }

// Returns the canvas after a finger that's dipped in red has gone through these points, with no
// taps.
fn dragged_through(points: [(Int, Int)], radius: u8, side: u16) -> Easel {
  var easel = Easel(side, side, radii: [radius])
  easel.fingers[0].dip(Wet { red: 50_000 })
  _ = easel.smear(List.filled_by(points.size - 1, i => {
    move(i32(points[i].0), i32(points[i].1), i32(points[i + 1].0), i32(points[i + 1].1))
  }))

  easel
}

test "a finger of 20 presses at every cell, one of 21 at every 2nd, and the widest at every 13th" {
  (radius, end, laid) = each(
    (20, 301, 227_064),
    (20, 302, 451_368),
    (21, 301, 480_759),
    (21, 302, 480_759),
    (21, 303, 944_570),
    (255, 301, 37_799_405),
    (255, 313, 37_799_405),
    (255, 314, 74_806_379),
  )
  expect dragged_through([(300, 300), (end, 300)], u8(radius), side: 601).wet_red() == laid
}

test "it makes no difference how a drag is cut into strokes" {
  var whole = Easel(30, 30, radii: [3], ground: Wet { yellow: 2000 })
  whole.fingers[0].dip(Wet { red: 20_000 })
  var cut = copy whole
  _ = whole.smear([move(2, 2, 25, 25)])
  _ = cut.smear([move(2, 2, 3, 3), move(3, 3, 17, 17)])
  _ = cut.smear([move(17, 17, 25, 25)])
  expect cut.wet == whole.wet and cut.fingers == whole.fingers
}

test "a wide finger keeps its pace, even if it moves one cell in each frame" {
  (dx, dy) = each((1, 0), (0, -1), (-1, 1))
  var whole = Easel(30, 30, radii: [45], ground: Wet { yellow: 2000 })
  whole.fingers[0].dip(Wet { red: 20_000 })
  var slow = copy whole
  _ = whole.smear([move(4, 4, i32(4 + 20 * dx), i32(4 + 20 * dy))])
  for i in 0..20 {
    (x, y) = (4 + i * dx, 4 + i * dy)
    _ = slow.smear([move(i32(x), i32(y), i32(x + dx), i32(y + dy))])
  }

  expect whole.wet_at(4, 4).red > 0
  expect slow.wet == whole.wet and slow.fingers == whole.fingers
}

test "a wide finger keeps its pace, even if it's dipped or changes size in every frame" {
  is_dipped = each(false, true)
  var steady = Easel(30, 30, radii: [100])
  steady.fingers[0].dip(Wet { red: 20_000 })
  var busy = copy steady
  _ = steady.smear([move(0, 15, 30, 15)])
  for x in 0..30 {
    if is_dipped { busy.fingers[0].dip(Wet { red: 20_000 }) }
    _ = busy.smear([move(i32(x), 15, i32(x + 1), 15, radius: u8(100 + x % 2))])
  }

  expect (busy.wet_red() - steady.wet_red()).abs() <= steady.wet_red() / 10
}

// Makes one stroke, and returns how much red it laid.
fn Easel.red_laid_by(edit self, stroke: Stroke) -> Int {
  before = @wet_red()
  _ = @smear([stroke])
  @wet_red() - before
}

test "a tap doesn't restart a wide finger's pace" {
  var easel = dragged_through([(100, 150), (101, 150)], radius: 100, side: 301)
  expect easel.wet_red() == 5_705_141

  _ = easel.smear([tap_at(101, 150)])
  expect easel.red_laid_by(move(101, 150, 105, 150)) == 0
  expect easel.red_laid_by(move(105, 150, 106, 150)) == 3_701_009
}

test "a wide finger's last drag makes no difference to one that starts elsewhere" {
  var used = Easel(30, 30, radii: [100]), fresh = copy used
  _ = used.smear([move(3, 3, 3 + each(i32(1), 2, 3, 4, 5), 3)])
  used.fingers[0].dip(Wet { red: 20_000 })
  fresh.fingers[0].dip(Wet { red: 20_000 })
  expect used.smear([move(9, 9, 17, 12)]) == fresh.smear([move(9, 9, 17, 12)])
  expect used.wet == fresh.wet and used.fingers == fresh.fingers
}

test "a wide finger that goes slowly along a diagonal leaves its trail" {
  (radius, least_cells) = each((u8(50), 52_000), (u8(41), 42_000))
  points = List.filled_by(201, i => (102 + (3 * i + 1) / 2, 101 + 3 * i / 2))
  slow = dragged_through(points, radius, side: 600)
  for i in 0..=300 { expect slow.wet_at(102 + i, 101 + i).red > 0 }
  expect slow.wet.count(cell => cell.red > 0) >= least_cells

  at_once = dragged_through([(102, 101), (402, 401)], radius, side: 600).wet_red()
  expect (slow.wet_red() - at_once).abs() <= at_once / 4
}

test "a diagonal that comes as stairs lays about what one stroke does" {
  expect dragged_through([(100, 100), (250, 250)], radius: 50, side: 400).wet_red() == 85_527_910

  stairs = List.filled_by(301, i => (100 + (i + 1) / 2, 100 + i / 2))
  expect dragged_through(stairs, radius: 50, side: 400).wet_red() == 81_647_818
}

// A slow drag makes short moves, which may turn any way.
type Wide = u8 where it > 20
type Nudge = Int where -3 <= it <= 3

test "any drag leaves a mark, wherever it starts" (
  radius: Wide,
  start: (Small, Small),
  nudges: List<(Nudge, Nudge)>,
) {
  var points: List<(Int, Int)> = [(start.0, start.1)]
  for (dx, dy) in nudges.first_items(6).filter(nudge => nudge != (0, 0)) {
    (x, y) = points[points.size - 1]
    points.push((x + dx, y + dy))
  }

  expect points.size == 1 or dragged_through(points, radius, side: 7).wet_red() > 0
}

test "a drag lays about as much paint, however it's cut into strokes" {
  var rng = random.new(u64(each(0..60)))
  radius = u8([21, 41, 50, 62, 100, 255][rng.below(6)])
  (x0, y0) = (rng.below(13), rng.below(13))
  (across, down) = [(90, 90), (90, 80), (45, 90), (90, 10)][rng.below(4)]

  // The game sees the cell that the touch is in, as often as every third of a cell.
  var points: List<(Int, Int)> = [(x0, y0)], time = 0
  (pace, lead) = ([1, 3, 4, 5, 12][rng.below(5)], rng.below(270))
  while time < 270 {
    time = min(time + pace, 270)
    point = (x0 + (across * time + lead) / 270, y0 + down * time / 270)
    if points.last() != point { points.push(point) }
  }

  cut = dragged_through(points, radius, side: 100)
  at_once = dragged_through([(x0, y0), (x0 + across, y0 + down)], radius, side: 100).wet_red()
  expect (cut.wet_red() - at_once).abs() <= at_once / 4
}

test "a wide finger that rubs back and forth keeps laying paint, however short its moves" {
  (radius, start, reach) = (each(u8(21), 50, 255), each(0..13), each(1, 2, 7))
  points = List.filled_by(41, i => (start + i % 2 * reach, 10))
  half = dragged_through(points[..21], radius, side: 20).wet_red()
  expect 0 < half < dragged_through(points, radius, side: 20).wet_red()
}

test "a wide finger leaves a furrow and ridges with no gaps between its presses" {
  (dx, dy) = each((1, 0), (0, -1), (-1, 1), (2, -1))

  // A ridge builds up as the finger loads, so it gets a run-up of three widths.
  var easel = Easel(801, 801, radii: [64], ground: Wet { blue: 3000 })
  _ = easel.smear([
    move(i32(400 - 400 * dx), i32(400 - 400 * dy), i32(400 + 400 * dx), i32(400 + 400 * dy)),
  ])

  for along in 0..12 {
    (x, y) = (400 + along * dx, 400 + along * dy)
    expect easel.wet_at(x, y).blue < 2000
    for side in [-1, 1] {
      heights = List.filled_by(90 / max(dx.abs(), dy.abs()), i => {
        easel.wet_at(x - side * i * dy, y + side * i * dx).blue
      })

      expect heights.any(height => height > 3600)
    }
  }
}
