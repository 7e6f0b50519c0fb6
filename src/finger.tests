test "a ridge is within the finger's reach, so none of it is cut off" (x: i8, y: i8) {
  if x == 0 and y == 0 { return }

  heading = Line { from: Point { x: 0, y: 0 }, to: Point { x, y } }.heading()
  radius = each(u8(1), 2, 3, 7, 20, 255)
  for (ahead, aside) in [(256, 1), (-256, -1), (181, -181), (128, 222), (66, 247), (0, 256)] {
    (across, down) = landing(radius, heading, i32(ahead * radius), i32(aside * radius))
    expect max(across.abs(), down.abs()) <= reach(radius)
  }
}

test "a dip replaces the load, and is thinner in the fingerprint's grooves" {
  var tip = Finger.new(4)
  tip.load.fill(Wet { blue: 7 })
  tip.spare.push(Dab { spot: 40, blue: 90_000 })
  tip.dip(Wet { red: 100, yellow: 40 })
  expect tip.load[spot_at(4, 0, 0)] == Wet { red: 100, yellow: 40 }
  expect tip.load[spot_at(4, 4, 0)] == Wet { red: 50, yellow: 20 }
  expect tip.load[spot_at(4, 4, 4)] == Wet {}

  tip.dip(Wet { blue: 60 })
  expect tip.load[spot_at(4, 4, 0)] == Wet { blue: 30 }

  tip.dip(Wet {})
  expect tip == Finger.new(4)
}

test "rows keep their order at any two sizes, with none left out and none far from its place" {
  radius = each(u8(0), 1, 2, 5, 20, 21, 254, 255)
  for other in 0..=255 {
    bands = overlaps(radius, u8(other))
    expect bands[0].first == -other and bands[bands.size - 1].last == other
    for row, band in bands {
      expect band.first <= band.last
      if row == 0 { continue }

      expect 0 <= band.first - bands[row - 1].last <= 1

      // The top edge of this row is in the band's first row, give or take two of the taller rows.
      (own, others) = (F64(span(radius)), F64(span(u8(other))))
      (edge, top) = (F64(row) / own, F64(band.first + other) / others)
      slack = 2.0 / min(own, others)
      expect top - slack <= edge <= top + 1.0 / others + slack
    }
  }
}

fn is_touching(radius: u8, at: Int) -> Bool {
  (at % span(radius) - radius).pow(2) + (at / span(radius) - radius).pow(2) < rim(radius)
}

// Returns a finger with these streaks from its top to its bottom, or from its left to its right.
fn streaked(radius: u8, streaks: [Wet], is_upright: Bool = false) -> Finger {
  var tip = Finger.new(radius)
  for at, edit spot in tip.load {
    place = if is_upright { at % span(radius) } else { at / span(radius) }
    if is_touching(radius, at) { spot = streaks[place * streaks.size / span(radius)] }
  }

  tip
}

test "an even coat's picture is even at any size, and leaves the corners blank" {
  (from, to) = (each(u8(0), 1, 2, 7, 20, 90), each(u8(0), 1, 3, 19, 21, 100))
  for at, weights in streaked(from, [Wet { red: 600 }]).stretched_picture(to) {
    expect weights.red.round() == if is_touching(to, at) { 600.0 } else { 0.0 }
  }
}

test "streaks that shrink into one spot mix, unless that would make mud" {
  (red, yellow, blue) = (Wet { red: 900 }, Wet { yellow: 900 }, Wet { blue: 900 })
  orange = streaked(1, [red, yellow, red]).stretched_picture(0)[0]
  expect (orange.red.round(), orange.yellow.round(), orange.blue) == (600.0, 300.0, 0.0)

  middle = streaked(1, [red, yellow, blue]).stretched_picture(0)[0]
  expect middle.yellow == 900.0 and 0.0 < middle.red < 1e-20 and 0.0 < middle.blue < 1e-20
}
