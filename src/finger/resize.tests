import random
import /src/colors { pairs }

test "rows keep their order at any two sizes, with none left out and none far from its place" {
  radius = each(u8(0), 1, 2, 5, 20, 21, 254, 255)
  for other in 0..=255 {
    bands = overlaps(radius, u8(other))
    expect bands[0].first == -other and bands[bands.size - 1].last == other
    for row, band in bands {
      expect band.first <= band.last
      if row == 0 { continue }

      expect 0 <= band.first - bands[row - 1].last <= 1

      // The top edge of this row is in the band's first row, give or take two of the taller rows.
      (own, others) = (F64(span(radius)), F64(span(u8(other))))
      (edge, top) = (F64(row) / own, F64(band.first + other) / others)
      slack = 2.0 / min(own, others)
      expect top - slack <= edge <= top + 1.0 / others + slack
    }
  }
}

fn is_touching(radius: u8, at: Int) -> Bool {
  (at % span(radius) - radius).pow(2) + (at / span(radius) - radius).pow(2) < rim(radius)
}

fn touching_count(radius: u8) -> Int {
  List.filled_by(span(radius) * span(radius), at => at).count(at => is_touching(radius, at))
}

// Returns a finger with these streaks from its top to its bottom, or from its left to its right.
fn streaked(radius: u8, streaks: [Wet], is_upright: Bool = false) -> Finger {
  var tip = Finger.new(radius)
  for at, edit spot in tip.load {
    place = if is_upright { at % span(radius) } else { at / span(radius) }
    if is_touching(radius, at) { spot = streaks[place * streaks.size / span(radius)] }
  }

  tip
}

test "an even coat's picture is even at any size, and leaves the corners blank" {
  (from, to) = (each(u8(0), 1, 2, 7, 20, 90), each(u8(0), 1, 3, 19, 21, 100))
  red = 600.0 * F64(touching_count(from)) / F64(touching_count(to))
  for at, weights in streaked(from, [Wet { red: 600 }]).stretched_picture(to).layers[0] {
    expect if is_touching(to, at) {
      (weights.red / red - 1.0).abs() < 1e-9
    } else {
      weights.red == 0.0
    }
  }
}

test "streaks that shrink into one spot mix, unless that would make mud" {
  (red, yellow, blue) = (Wet { red: 900 }, Wet { yellow: 900 }, Wet { blue: 900 })
  expect streaked(1, [red, yellow, red]).resized(0).load == [Wet { red: 5400, yellow: 2700 }]

  tip = streaked(1, [red, yellow, blue]).resized(0)
  expect tip.load == [Wet { red: 2700, yellow: 2700 }]
    and tip.spare == [Dab { spot: 0, blue: 2700 }]
}

// Counts the red, yellow and blue, without the library's help.
fn Finger.totals(self) -> (Int, Int, Int) {
  (
    @load.sum(spot => Int(spot.red)) + @spare.sum(dab => Int(dab.red)),
    @load.sum(spot => Int(spot.yellow)) + @spare.sum(dab => Int(dab.yellow)),
    @load.sum(spot => Int(spot.blue)) + @spare.sum(dab => Int(dab.blue)),
  )
}

test "an even coat stays even, and keeps its color, whether it's resized at once or step by step" {
  (from, to) = each((0, 20), (5, 30), (30, 5), (20, 21), (20, 0), (255, 0), (255, 2))
  start = streaked(u8(from), [Wet { red: 60_000, yellow: 20_000 }])
  var tip = start.resized(u8(to))
  if from < 255 and each(false, true) {
    tip = start
    while tip.radius != to { tip = tip.resized(u8(tip.radius + (to - tip.radius).sign())) }
  }

  expect tip.totals() == start.totals()
  red = min(start.totals().0 / touching_count(u8(to)), 57_000)
  for at, spot in tip.load {
    if not is_touching(u8(to), at) {
      expect spot == Wet {}
      continue
    }

    // Each step can round by one.
    expect (spot.red - red).abs() <= 10 and (spot.yellow - red / 3).abs() <= 10
  }
}

fn primaries(spot: Wet) -> (Bool, Bool, Bool) { (spot.red > 0, spot.yellow > 0, spot.blue > 0) }

// Each streak is unmixed, and in its place, but for `blur` spots on each side of its edges.
fn expect_streaks(tip: Finger, streaks: [Wet], is_upright: Bool, blur: Int) {
  size = span(tip.radius)
  for at, spot in tip.load {
    if not is_touching(tip.radius, at) { continue }

    place = if is_upright { at % size } else { at / size }
    (low, high) = (max(place - blur, 0), min(place + blur, size - 1))
    streak = low * streaks.size / size
    expect spot != Wet {}
    if streak == high * streaks.size / size { expect primaries(spot) == primaries(streaks[streak]) }
  }
}

fn streak_sets() -> List<List<Wet>> {
  (red, yellow, blue) = (Wet { red: 50_000 }, Wet { yellow: 50_000 }, Wet { blue: 9000 })
  (orange, green) = (Wet { red: 3000, yellow: 1000 }, Wet { yellow: 40_000, blue: 40_000 })
  [[red, yellow, blue], [orange, blue], [green, red, green], [orange, green]]
}

test "streaks keep their colors and their order at a new size" {
  (streaks, is_upright) = (streak_sets()[each(0..4)], each(false, true))
  (from, to) = each((20, 21), (21, 20), (10, 40), (40, 10), (25, 15), (15, 25), (255, 20))
  start = streaked(u8(from), streaks, is_upright)
  tip = start.resized(u8(to))
  expect tip.totals() == start.totals()
  expect_streaks(tip, streaks, is_upright, blur: (2 * to).ceil_div(min(from, to)))
}

test "streaks don't blur or drift, however often the size changes" {
  (streaks, is_upright) = (streak_sets()[each(0..4)], each(false, true))
  start = streaked(25, streaks, is_upright)
  var tip = copy start, rng = random.new(1)
  for _ in 0..300 { tip = tip.resized(u8(15 + rng.below(11))) }
  tip = tip.resized(25)
  expect tip.totals() == start.totals()
  expect_streaks(tip, streaks, is_upright, blur: 3)
}

test "paint doesn't gather in lumps, however often the size changes" {
  // One finger has a single mixture, and the other shades from red-orange to yellow-orange.
  step = each(u16(0), 200)
  streaks =
    List.filled_by(51, row => Wet { red: 14_000 - step * u16(row), yellow: 2000 + step * u16(row) })
  start = streaked(25, streaks).resized(15)
  var tip = copy start, rng = random.new(1)
  for _ in 0..2000 { tip = tip.resized(u8(15 + rng.below(11))) }
  for at, spot in tip.resized(15).load {
    was = start.load[at].thickness()
    expect (spot.thickness() - was).abs() <= was / 10
  }
}

test "a streak that has no spot of its own waits under the one where it was" {
  orange = Wet { red: 300, yellow: 300 }
  var start = streaked(20, [orange])
  start.load[spot_at(20, 0, -20)] = Wet { blue: 500 }
  tip = start.resized(2)
  expect tip.spare == [Dab { spot: u32(spot_at(2, 0, -2)), blue: 500 }]
  expect tip.load.all(spot => spot.blue == 0)
}

test "a streak that's two spots wide on the narrower finger is never hidden" {
  (from, to) = (each(u8(4), 5, 8, 15, 19, 20, 25, 30), each(u8(3), 5, 10, 15, 19, 20, 25))
  (orange, blue) = (Wet { red: 9000, yellow: 9000 }, Wet { blue: 9000 })
  width = (2 * span(from)).ceil_div(min(span(from), span(to)))
  for top in 0..=span(from) - width {
    rows = List.filled_by(span(from), row => if top <= row < top + width { blue } else { orange })
    tip = streaked(from, rows).resized(to)
    expect List.filled_by(span(to), row => tip.load[row * span(to) + to]).any(spot => spot.blue > 0)
  }
}

test "no spot is linked to one that's over two spots from its place, even on the widest fingers" {
  (from, to) = each((248, 208), (208, 248), (156, 128), (128, 156), (255, 254), (255, 3), (3, 255))
  (own, other) = (span(u8(from)), span(u8(to)))
  for link in links_between(u8(from), u8(to)) {
    for (a, b) in [(link.from % own, link.to % other), (link.from / own, link.to / other)] {
      gap = max(a * other - (b + 1) * own, b * own - (a + 1) * other)
      expect gap <= 2 * max(own, other)
    }
  }
}

test "three primaries on a finger of one spot stay apart, with the middle color on top" {
  (side, middle) = each(
    (Wet { red: 90, yellow: 30 }, Wet { blue: 60 }),
    (Wet { blue: 60 }, Wet { red: 90, yellow: 30 }),
    (Wet { yellow: 60 }, Wet { red: 90, blue: 30 }),
    (Wet { yellow: 90, blue: 30 }, Wet { red: 60 }),
  )
  tip = streaked(1, [side, middle, side]).resized(0)
  expect tip.load == [Wet { red: 3 * middle.red, yellow: 3 * middle.yellow, blue: 3 * middle.blue }]
  expect tip.spare
    == [Dab { spot: 0, red: 6 * side.red, yellow: 6 * side.yellow, blue: 6 * side.blue }]
}

type Narrow = u8 where it <= 8

test "any load keeps its paint at any sizes, and none is left in a corner" (
  spots: List<Wet>,
  first: Narrow,
  radii: List<Narrow>,
) {
  var tip = Finger.new(first)
  if not spots.is_empty() {
    for at, edit spot in tip.load { spot = spots[at % spots.size] }
  }

  totals = tip.totals()
  for radius in radii {
    tip = tip.resized(radius)
    expect tip.radius == radius and tip.totals() == totals
    for at, spot in tip.load { expect is_touching(radius, at) or spot == Wet {} }
    expect tip.spare.all(dab => is_touching(radius, Int(dab.spot)))
  }
}

// Returns one or two primaries, each of which may be anything from the faintest stain to thick.
fn any_color(edit rng: random.Rng) -> Wet {
  amounts: [u16; 7] = [0, 10, 100, 3000, 10_000, 20_000, 60_000]
  (a, b) = (amounts[rng.below(7)], amounts[rng.below(7)])
  pairs(a, b)[rng.below(3)]
}

// Returns a finger with a few streaks of any color, width, length and slant, which may be just a
// dot or graze the rim. Some fade along their length, and some are hidden as spare paint.
fn any_finger(edit rng: random.Rng) -> Finger {
  radius = u8(rng.below(31))
  var tip = streaked(radius, [any_color(edit rng)])
  for _ in 0..rng.below(7) {
    (color, fade, is_hidden) = (any_color(edit rng), rng.below(3), rng.below(6) == 0)
    (x, y) = (rng.below(span(radius)), rng.below(span(radius)))
    (dx, dy) = [(1, 0), (0, 1), (1, 1), (1, -1), (2, 1)][rng.below(5)]
    (width, length) = ([1, 1, 2, 3, 12][rng.below(5)], [0, 3, 99, 99][rng.below(4)])
    for at, edit spot in tip.load {
      (across, down) = (at % span(radius) - x, at / span(radius) - y)
      far = max(across.abs(), down.abs())
      if not (is_touching(radius, at) and far <= length and 0 <= across * dx + down * dy < width) {
        continue
      }

      (red, yellow, blue) = (color.red, u16(Int(color.yellow) * 9 / (9 + fade * far)), color.blue)
      if is_hidden {
        tip.spare.push(Dab { spot: u32(at), red, yellow, blue })
      } else {
        spot = Wet { red, yellow, blue }
      }
    }
  }

  tip
}

// Returns the red, yellow and blue of each spot's own color, and then of each dab that's under it.
fn Finger.colors(self) -> List<List<[Int; 3]>> {
  var colors = List.filled(@load.size, List<[Int; 3]>())
  for at, spot in @load { colors[at].push([spot.red, spot.yellow, spot.blue]) }
  for dab in @spare { colors[Int(dab.spot)].push([dab.red, dab.yellow, dab.blue]) }
  colors
}

// Returns the spots of another finger that are in the same place as this one, give or take two
// spots of the narrower finger, across and down.
fn same_place(radius: u8, at: Int, other: u8) -> List<Int> {
  (own, others) = (span(radius), span(other))
  [columns, rows] = [at % own, at / own].map(row => {
    List.filled_by(others, i => i).filter(i => {
      ((row - radius) * others - (i - other) * own).abs() <= 2 * max(own, others)
    })
  }) else panic("there are two")

  rows.flat_map(y => columns.map(x => y * others + x))
}

// The paint on each spot of one finger is in the same place on the other. It can be spread more
// thinly, since a finger's rows aren't all stretched alike, and a unit can be rounded off.
fn expect_found_nearby(tip: Finger, other: Finger) {
  others = other.colors()
  for at, colors in tip.colors() {
    nearby = same_place(tip.radius, at, other.radius).flat_map(i => others[i])
    for primary in 0..3 {
      expect colors.sum(color => color[primary]) <= 4 * nearby.sum(color => color[primary]) + 1
    }
  }
}

test "a change of size leaves each color where it was, and puts none where it wasn't" {
  var rng = random.new(u64(each(0..300)))
  before = any_finger(edit rng)
  after = before.resized(u8(rng.below(31)))
  expect_found_nearby(before, after)
  expect_found_nearby(after, before)
}

test "a streak keeps all of its own paint, wherever it is, and however narrow" {
  (from, to) = each((20, 19), (20, 10), (19, 20), (5, 8), (15, 25), (25, 15))
  ground = each(Wet {}, Wet { yellow: 9000 }, Wet { red: 9000, yellow: 9000 })
  plain = streaked(u8(from), [ground])

  // One blue dot is near the top, and another is anywhere in the lower half.
  for at in plain.load.size / 2 + span(u8(from))..plain.load.size {
    if not is_touching(u8(from), at) { continue }

    var start = copy plain
    start.load[spot_at(u8(from), 1, 1 - from)] = Wet { blue: 5000 }
    start.load[at] = Wet { blue: 7000 }
    colors = start.resized(u8(to)).colors()
    upper = colors[..(to - 1) * span(u8(to))].flat_map(layers => layers)
    expect upper.sum(color => color[2]) == 5000
  }
}

// A blend can't have more of one primary, for its amount of another, than all of its parts do. Each
// amount may be out by a unit or two.
fn could_be_blend(color: [Int; 3], parts: [[Int; 3]]) -> Bool {
  [(0, 1), (1, 0), (1, 2), (2, 1), (2, 0), (0, 2)].all(((a, b)) => {
    color[a] <= 2 or parts.any(part => {
      part[a] > 0 and (color[a] - 2) * (part[b] - 1) <= (color[b] + 2) * (part[a] + 1)
    })
  })
}

test "a change of size makes no color but a blend of those that were in that place" {
  var rng = random.new(u64(each(0..300)))
  before = any_finger(edit rng)
  after = before.resized(u8(rng.below(31)))
  old_colors = before.colors()
  for at, colors in after.colors() {
    nearby = same_place(after.radius, at, before.radius).flat_map(i => old_colors[i])
    for color in colors { expect could_be_blend(color, nearby) }
  }
}

test "mixtures that would make mud together each keep their own color" {
  (orange, green) = (Wet { red: 3000, yellow: 1000 }, Wet { yellow: 4000, blue: 2000 })
  start = streaked(20, List.filled_by(41, row => if row % 2 == 0 { orange } else { green }))
  for colors in start.resized(u8(each(0..=30))).colors() {
    for [red, yellow, blue] in colors {
      expect (if blue == 0 { red - 3 * yellow } else { yellow - 2 * blue }).abs() <= 6
    }
  }
}
